// All that the desk keeps about one policy.
import json { Json }
import ./drafting
import ./filing { is_filed }
import ./notice { Notice }
import ./policy { Draft, NotReady, Policy }
import ./terms { Change, Terms }

// What a customer has asked for, and the form as it would be filled in from that.
pub data Request { message: Text, draft: Draft }

pub type Folder {
  pub readonly policy: Policy,
  pub draft: Draft = Draft {},
  pub request: Request? = none,
}
  // This is here and not on Policy, which has to take whatever version 1 could have saved.
  // allow(slow-guard): a policy has only so many amendments in its year.
  claim is_filed(@policy.history.entries, @policy.notices)

pub Folder is Json

pub fn Folder.new(policy: Policy, draft: Draft = Draft {}, request: Request? = none) -> Folder {
  proved require is_filed(policy.history.entries, policy.notices)

  Folder { policy, draft, request }
}

pub fn Folder.add_change(edit self, change: Change) {
  previewed = @policy.preview(@draft) else return
  @draft.changes = drafting.with_change(previewed.terms_at(0), @draft.changes, change)
}

// The terms in which to look up the spelling of what's typed on the form, including those between
// the form's own changes, and those that a withdrawn change would leave if it came back. An older
// save may spell a name two ways, so those that the next change would meet come first.
pub fn Folder.known_terms(self) -> List<Terms> {
  previewed = @policy.preview(@draft) else return @policy.history.versions
  history = previewed.replay.history
  at = previewed.start + @draft.changes.size
  var known = history.versions[at..] + history.versions[..at] + @policy.history.versions
  for i, entry in @policy.history.entries {
    if entry.effect() is none {
      known.push(entry.written.applied_to(@policy.history.versions[i]))
    }
  }

  known
}

// Issues the draft, unless its notice is no longer the one that the administrator read. Another
// tab may have changed the form since, or issued it already.
pub fn Folder.issue(edit self, reviewed: Notice) {
  claim if succeeds {
    @policy.notices == old @policy.notices + [reviewed] and @draft.changes.is_empty()
  }

  claim if fails { identical(self, old self) }

  // It's refused for no other reason, and the policy is left with the history that was previewed.
  spec previewed = (old @policy).preview(old @draft)
  claim succeeds == (previewed is some(it) and it.is_ready() and it.notice == reviewed)
  claim if succeeds { previewed?.replay.history == @policy.history }
  claim (@policy.number, @policy.holder, @policy.start)
    == (old @policy.number, old @policy.holder, old @policy.start)

  // The rulings are for positions in the old history, so none may be left for the next amendment.
  claim if succeeds { @draft.rulings.is_empty() and @draft.undoes is none }

  var amended = copy @policy
  if amended.issue(@draft) != reviewed { fail NotReady {} }
  self = Folder { policy: amended }
}

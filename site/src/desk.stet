// The folder that's open, and all that the form can do to it. saving.stet keeps the folders.
import storage
import time { Date }
import ./rules/agenda
import ./rules/folder { Folder }
import ./rules/notice { Notice }
import ./rules/policy { Draft, NotReady, Policy }
import ./rules/review { Ruling }
import ./rules/stretches { compare }
import ./rules/terms { Change, Terms }
import ./samples
import ./saving

// Each tab has its own open folder.
live chosen = storage.slot("open-policy", "", area: :session)

pub live folder =
  saving.folders.first_where(it => it.policy.number == @chosen.value) else saving.folders[0]

pub live policy = @folder.policy
pub live draft = @folder.draft
pub live preview = @policy.preview(@draft)

// Until the form has a date, the year is shown as it is on file.
pub live stretches = @preview?.notice.stretches else compare(@policy.history, @policy.history)

pub live open_conflicts = if @preview is some(it) {
  agenda.to_settle(it.replay).map(i => it.replay.later[i])
} else {
  []
}

pub fn has_open_conflict(amendment: Int) -> Bool {
  @open_conflicts.any(it => it.entry.amendment == amendment)
}

pub fn open(number: Str) { @chosen.set(number) }

// This is none if the open folder has gone, because another tab has just started over.
fn change_folder<R: Owned, E>(make_change: pure fn(edit Folder) -> R fails E) -> ignorable R?
    fails E {
  number = copy @policy.number
  saving.change(saved => {
    at = try saved.folders.find_where(it => it.policy.number == number)
    some(make_change(edit saved.folders[at]))
  })
}

pub fn set_effective(date: Date?) { change_folder(it => it.draft.effective = date) }
pub fn set_reported(date: Date?) { change_folder(it => it.draft.reported = date) }
pub fn set_reason(reason: Str) { change_folder(it => it.draft.reason = reason) }
pub fn set_draft(draft: Draft) { change_folder(it => it.draft = draft) }
pub fn add_change(change: Change) { change_folder(it => it.add_change(change)) }

// Another tab may have put the notice right by now, and then the form is left as it is.
pub fn begin_correction(amendment: Int) {
  change_folder(it => if it.policy.correction(amendment) is some(draft) { it.draft = draft })
}

pub fn begin_reversal(amendment: Int) {
  change_folder(it => if it.policy.reversal(amendment) is some(draft) { it.draft = draft })
}

pub fn take_back(position: Size) {
  change_folder(it => if position < it.draft.changes.size { _ = it.draft.changes.remove(position) })
}

pub fn rule(position: Int, ruling: Ruling) {
  change_folder(it => it.draft.rulings[position] = ruling)
}

pub data NotSaved {}

// A notice only counts as issued once it has been saved.
pub fn issue(reviewed: Notice) {
  saving.reload()
  if saving.is_unreadable { fail NotSaved {} }

  unissued = change_folder(it => {
    was = copy it
    it.issue(reviewed)
    was
  }) else fail NotReady {}

  if saving.has_failed {
    // Otherwise the notice would be saved along with the next change.
    change_folder(it => it = unissued)
    fail NotSaved {}
  }
}

// Opens a folder for a policy that has no amendments yet.
pub fn add_policy(holder: Str, start: Date, opening: Terms) {
  number = saving.change(saved => {
    next = "AU-{samples.first_number + saved.folders.size}"
    added = Policy.open(next, holder, start, opening) else panic("the dialog checks the start date")
    saved.folders.push(Folder(added))
    next
  })

  open(number)
}

pub fn start_over() {
  saving.erase()
  open("")
}

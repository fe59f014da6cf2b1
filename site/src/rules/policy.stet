// A policy, and the one way to change it, which is to issue a notice.
import json { Json }
import time { Date }
import ./charges
import ./filing { charges_none_after_it, follows_on, is_filed, stays_filed }
import ./history { History }
import ./notice { Notice, Undone }
import ./places { places_for }
import ./promises {
  adds_nobody_twice, alters_nothing_unseen, charges_add_up, drops_nothing, ends_nothing_unseen,
  fits_its_place, is_always_insuring, is_in_order, is_priced_right, keeps_days_before,
  keeps_vehicles_apart, keeps_what_fits, leaves_the_past_paid, makes_its_changes, own_place,
  past_stays_paid, records, replays_fairly, settles_everything, spares_the_past,
  takes_off_just_that,
}
import ./rates { YearLength }
import ./replay { Proposal, Replay, replay }
import ./restoring { Originals }
import ./review { Ruling }
import ./stretches
import ./terms { Change, Terms }

part policy_specs, upgrade

// What's on the change form. `rulings` are as in a Proposal, and `undoes` is the number of the
// notice that it puts right.
pub data Draft {
  effective: Date? = none,
  reported: Date? = none,
  reason: Text = "",
  changes: List<Change> = [],
  rulings: Map<Int, Ruling> = Map(),
  undoes: Int? = none,
}

// It has something to put in, or a notice to put right.
pub fn Draft.is_begun(self) -> Bool { not @changes.is_empty() or @undoes is not none }

// What issuing a draft would do. Its figures are provisional until it's ready. `day` is the date on
// the form, and the form's changes begin at `start` in the new history.
pub data Preview { replay: Replay, notice: Notice, day: Int, start: Size }

pub fn Preview.is_ready(self) -> Bool { @notice.is_worth_issuing() and @replay.is_settled() }

// The terms that the form's change at `i` finds. One past the last, they're those that it leaves.
pub fn Preview.terms_at(self, i: Int) -> read Terms { @replay.history.versions[@start + i] }

pub data NotReady {}

pub type Policy {
  pub readonly number: Text,
  pub readonly holder: Text,
  pub readonly start: Date,
  pub readonly history: History,
  pub readonly notices: List<Notice>,
}
  // The year ends with a vehicle, and so does each amendment, by what `History` claims.
  claim @history.latest().has_a_vehicle()
  // No method changes whose policy it is, its year or the terms that it opened with.
  claim every method {
    (@number, @holder, @start) == (old @number, old @holder, old @start)
      and @history.length == old @history.length
      and @history.versions[0] == old @history.versions[0]
  }
  // None parts the notices from the history.
  claim every method {
    if is_filed(old @history.entries, old @notices) { is_filed(@history.entries, @notices) }
  }
  // None edits or removes a notice that has been issued.
  claim every method {
    @notices.size >= old @notices.size and @notices[..old @notices.size] == old @notices
  }

pub Policy is Json {
  version = 2
  fn upgrade(take old: PolicyV1) -> Policy { old.upgraded() }
}

// A policy runs for a year, so this is none if it starts in the calendar's last.
pub fn Policy.open(number: Str, holder: Str, start: Date, opening: Terms) -> Policy? {
  require opening.has_a_vehicle()

  anniversary = try start.plus_months(12)

  // February 29 has its anniversary on the 28th, which is still part of that policy's year.
  leap_day = start.day - anniversary.day
  length = try YearLength.of(time.days_between(start, anniversary) + leap_day)
  Policy { number, holder, start, history: History(opening, length), notices: [] }
}

pub fn Policy.date_of(self, day: Int) -> Date {
  @start.plus_days(day) else panic("a policy's year is within the calendar")
}

// This is none for a date outside the policy's year.
pub fn Policy.day_of(self, date: Date?) -> Int? {
  day = time.days_between(@start, try date)
  if 0 <= day < @history.length { day } else { none }
}

// The notice that corrected or reversed this one.
pub fn Policy.undone_by(self, amendment: Int) -> read Notice? {
  @notices.first_where(it => it.undone?.amendment == amendment)
}

// What putting this notice right would take off. That's none for a reversal or a notice that has
// been put right already, since neither has an entry in the history.
pub fn Policy.to_undo(self, amendment: Int) -> Undone? {
  rank = (try @notices.get(amendment - 1)).rank()
  day = (try @history.entries.first_where(it => it.amendment == amendment)).day
  places = places_for(@history, day, amendment)
  changes = @history.entries[places.off_from..places.off_until].filter_map(it => it.effect())
  Undone { amendment, day, rank, changes }
}

// The form with which a correction of this notice begins.
pub fn Policy.correction(self, amendment: Int) -> Draft? {
  undone = try @to_undo(amendment)
  Draft {
    effective: @date_of(undone.day),
    reason: @notices[amendment - 1].reason,
    changes: undone.changes,
    undoes: amendment,
  }
}

pub fn Policy.reversal(self, amendment: Int) -> Draft? {
  Draft { effective: @date_of((try @to_undo(amendment)).day), undoes: amendment }
}

// How the changes on file stood before the notice that the draft puts right.
fn Policy.originals(self, draft: Draft) -> Originals {
  restoring.originals(@history, @notices, draft.undoes)
}

// What issuing the draft would do, though it may still have conflicts. That's none if its date
// isn't in the year, or if it's to put right a notice that can't be.
pub fn Policy.preview(self, draft: Draft) -> Preview? {
  claim (result is none)
    == (@day_of(draft.effective) is none
      or (draft.undoes is some(number) and @to_undo(number) is none))
  claim if result is some(it) { follows_the_form(it, self, draft) }
  claim if result is some(it) { keeps_its_promises(it, self, draft, @originals(draft)) }

  form_day = try @day_of(draft.effective)
  undone: Undone? = if draft.undoes is some(number) { try @to_undo(number) } else { none }

  // With no changes left a correction is a reversal, whatever date is on the form.
  day = if draft.changes.is_empty() and undone is some(it) { it.day } else { form_day }
  amendment = @notices.size + 1
  proposal = Proposal {
    amendment,
    day,
    changes: draft.changes,
    rulings: draft.rulings,
    undoes: draft.undoes,
    originals: @originals(draft),
  }

  replayed = replay(@history, proposal)
  notice = Notice {
    amendment,
    day,
    reported: draft.reported,
    reason: draft.reason.trim(),
    changes: draft.changes,
    later: replayed.later,
    stretches: stretches.compare(@history, replayed.history),
    charges: charges.compare(@history, replayed.history),
    old_total: @history.premium(),
    new_total: replayed.history.premium(),
    undone,
  }

  // A reversal ignores the form's date, but the form still shows the terms on that date. A change
  // to those would make it a correction that goes last on that day.
  start = if day == form_day { replayed.first_own } else { replayed.history.count_by(form_day) }
  previewed = Preview { replay: replayed, notice, day: form_day, start }
  proof previews_truly(previewed, self, draft, proposal)
  previewed
}

// Puts the draft's notice on file and its changes in force, just as they were previewed. If it
// isn't ready, this fails and changes nothing.
pub fn Policy.issue(edit self, draft: Draft) -> ignorable Notice {
  spec before = old @history
  claim succeeds == ((old self).preview(draft) is some(it) and it.is_ready())
  claim if fails { identical(self, old self) }
  claim if succeeds {
    (old self).preview(draft) is some(it) and result == it.notice and @history == it.replay.history
  }

  // The notice is the next on file, and says what the form did.
  claim if succeeds { @notices == old @notices + [result] }
  claim if succeeds {
    if result.is_reversal() {
      result.undone?.day == result.day
    } else {
      @day_of(draft.effective) == result.day
    }
  }

  claim if succeeds {
    result.undone?.amendment == draft.undoes and takes_off_just_that(result, before)
  }

  claim if succeeds {
    result.changes == draft.changes and makes_its_changes(result, before, @history)
  }

  claim if succeeds {
    result.reported == draft.reported and result.reason == draft.reason.trim()
  }

  // The past is left alone, and each later change is kept or decided.
  claim if succeeds { keeps_days_before(result.effective_day(), before, @history) }
  claim if succeeds { drops_nothing(result, before, @history, draft.rulings) }
  claim if succeeds {
    keeps_what_fits(result, before, @history, draft.rulings, (old self).originals(draft))
  }

  // The terms make sense on every day, and nothing in them changes unseen.
  claim is_always_insuring(@history)
  claim if succeeds { keeps_vehicles_apart(@history) }
  claim if succeeds { adds_nobody_twice(result, before, @history) }
  claim if succeeds { alters_nothing_unseen(result, before, @history) }
  claim if succeeds { ends_nothing_unseen(result, before, @history) }

  // The figures are right to the cent.
  claim if succeeds { is_priced_right(result, before, @history) }
  claim if succeeds { result.adjustment() == @history.premium() - before.premium() }
  claim if succeeds { charges_add_up(result) }
  claim if succeeds { leaves_the_past_paid(result, before) }

  previewed = @preview(draft) else fail NotReady {}
  if not previewed.is_ready() { fail NotReady {} }

  // The other promises are the preview's own.
  spec (notice, after) = (previewed.notice, previewed.replay.history)
  proof past_stays_paid(notice, @history, after)
  proof if is_filed(@history.entries, @notices) {
    stays_filed(@notices, notice, @history, after, draft.rulings)
  }

  @history = previewed.replay.history
  @notices.push(previewed.notice)
  previewed.notice
}

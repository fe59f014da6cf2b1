// A policy, and the one way to change it, which is to issue a notice.
import json { Json }
import time { Date }
import ./charges
import ./filing { charges_none_after_it, is_filed, stays_filed }
import ./history { History }
import ./notice { Notice }
import ./promises {
  accounts_for, is_accounted_for, place_of, alters_nothing_unseen, charges_add_up, drops_nothing,
  ends_nothing_unseen, is_in_order, is_priced_right, keeps_days_before, keeps_vehicles_apart,
  keeps_what_fits, leaves_the_past_paid, makes_its_changes, past_stays_paid,
}
import ./rates { YearLength }
import ./replay { Proposal, Replay, Ruling, replay }
import ./stretches
import ./terms { Change, Terms }

part upgrade

// What's on the change form. `rulings` are as in a Proposal.
pub data Draft {
  effective: Date? = none,
  reported: Date? = none,
  reason: Text = "",
  changes: List<Change> = [],
  rulings: Map<Int, Ruling> = Map(),
}

// What issuing a draft would do. Its figures are provisional until it's ready.
pub data Preview { replay: Replay, notice: Notice }

pub fn Preview.is_ready(self) -> Bool { not @notice.changes.is_empty() and @replay.is_settled() }

pub data NotReady {}

pub type Policy {
  pub readonly number: Text,
  pub readonly holder: Text,
  pub readonly start: Date,
  pub readonly history: History,
  pub readonly notices: List<Notice>,
}
  // No method changes whose policy it is, its year or the terms that it opened with.
  claim every method {
    (@number, @holder, @start) == (old @number, old @holder, old @start)
      and @history.length == old @history.length
      and @history.versions[0] == old @history.versions[0]
  }
  // None parts the notices from the history.
  claim every method {
    if is_filed(old @history.entries, old @notices) { is_filed(@history.entries, @notices) }
  }
  // None edits or removes a notice that has been issued.
  claim every method {
    @notices.size >= old @notices.size and @notices[..old @notices.size] == old @notices
  }

pub Policy is Json {
  version = 2
  fn upgrade(take old: PolicyV1) -> Policy { old.upgraded() }
}

// A policy runs for a year, so this is none if it starts in the calendar's last.
pub fn Policy.open(number: Str, holder: Str, start: Date, opening: Terms) -> Policy? {
  anniversary = try start.plus_months(12)

  // February 29 has its anniversary on the 28th, which is still part of that policy's year.
  leap_day = start.day - anniversary.day
  length = try YearLength.of(time.days_between(start, anniversary) + leap_day)
  Policy { number, holder, start, history: History(opening, length), notices: [] }
}

pub fn Policy.date_of(self, day: Int) -> Date {
  @start.plus_days(day) else panic("a policy's year is within the calendar")
}

// This is none for a date outside the policy's year.
pub fn Policy.day_of(self, date: Date?) -> Int? {
  day = time.days_between(@start, try date)
  if 0 <= day < @history.length { day } else { none }
}

pub fn Policy.preview(self, draft: Draft) -> Preview? {
  claim (result is none) == (@day_of(draft.effective) is none)
  claim if result is some(it) { is_priced_right(it.notice, @history, it.replay.history) }
  claim if result is some(it) and it.is_ready() {
    makes_its_changes(it.notice, @history, it.replay.history)
      and drops_nothing(it.notice, @history, it.replay.history, draft.rulings)
  }

  claim if result is some(it) {
    it.notice.changes == draft.changes
      and it.is_ready() == is_in_order(it.notice, @history, it.replay.history, draft.rulings)
  }

  claim if result is some(it) {
    alters_nothing_unseen(it.notice, @history, it.replay.history)
  }

  claim if result is some(it) { charges_add_up(it.notice) }
  claim if result is some(it) { keeps_what_fits(it.notice, @history, it.replay.history) }

  day = try @day_of(draft.effective)
  amendment = @notices.size + 1
  replayed =
    replay(@history, Proposal { amendment, day, changes: draft.changes, rulings: draft.rulings })
  notice = Notice {
    amendment,
    day,
    reported: draft.reported,
    reason: draft.reason.trim(),
    changes: draft.changes,
    later: replayed.later,
    stretches: stretches.compare(@history, replayed.history),
    charges: charges.compare(@history, replayed.history),
    old_total: @history.premium(),
    new_total: replayed.history.premium(),
  }

  spec first = replayed.places.first()
  spec after = replayed.history
  prove every i, it in notice.later {
    it.is_open()
      or is_accounted_for(
        it,
        after.entries,
        place_of(i, notice, @history),
        draft.rulings.get(first + i),
      )
  } by {
    accounts_for(it, after.entries, place_of(i, notice, @history), draft.rulings.get(first + i))
  }

  prove every i, change in draft.changes {
    (replayed.own[i].conflict is none) == change.fits(after.versions[first + i])
  }

  prove replayed.own.all(it => it.conflict is none)
    == every i, change in draft.changes { change.fits(after.versions[first + i]) }
  Preview { replay: replayed, notice }
}

pub fn Policy.issue(edit self, draft: Draft) -> ignorable Notice {
  spec before = old @history
  claim succeeds == ((old self).preview(draft) is some(it) and it.is_ready())
  claim if fails { identical(self, old self) }
  claim if succeeds {
    (old self).preview(draft) is some(it) and result == it.notice and @history == it.replay.history
  }

  claim if succeeds {
    @notices == old @notices + [result] and @day_of(draft.effective) == result.day
  }

  claim if succeeds {
    result.changes == draft.changes and makes_its_changes(result, before, @history)
  }

  claim if succeeds {
    result.reported == draft.reported and result.reason == draft.reason.trim()
  }

  claim if succeeds { keeps_days_before(result.day, before, @history) }
  claim if succeeds { drops_nothing(result, before, @history, draft.rulings) }
  claim if succeeds { keeps_what_fits(result, before, @history) }
  claim if succeeds { keeps_vehicles_apart(@history) }
  claim if succeeds { alters_nothing_unseen(result, before, @history) }
  claim if succeeds { ends_nothing_unseen(result, before, @history) }
  claim if succeeds { is_priced_right(result, before, @history) }
  claim if succeeds { result.adjustment() == @history.premium() - before.premium() }
  claim if succeeds { charges_add_up(result) }
  claim if succeeds { leaves_the_past_paid(result, before) }

  previewed = @preview(draft) else fail NotReady {}
  if not previewed.is_ready() { fail NotReady {} }
  proof past_stays_paid(previewed.notice, @history, previewed.replay.history)
  prove if is_filed(@history.entries, @notices) {
    is_filed(previewed.replay.history.entries, @notices + [previewed.notice])
  } by {
    prove charges_none_after_it(previewed.notice)
    stays_filed(@notices, previewed.notice, @history, previewed.replay.history, draft.rulings)
  }

  @history = previewed.replay.history
  @notices.push(previewed.notice)
  previewed.notice
}

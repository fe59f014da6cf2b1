// Issues generated amendments in any order of dates, and checks each notice against model.tests,
// which goes through the year a day at a time.
import json
import ./agenda
import ./drawn { Kind, Round, Step, draft_for, is_ready, ordinary, sale }
import ./fixtures { date, opening }
import ./folder { Folder }
import ./model { Fate, PlainPolicy, plain }
import ./policy { Policy }
import ./replay { Replay }
import ./review { Ruling }
import ./settling { replay_of }

fn fate(replayed: Replay, i: Int) -> Fate {
  review = replayed.later[i]
  choices = review.conflict?.choices else []
  restorable =
    choices.filter_map(it => if it is :restore(original) { some(original.change) } else { none })
  warned = restorable.filter(it => it.would_end(agenda.terms_met_by(replayed, i)) is not none)
  Fate { is_raised: review.conflict is not none, restorable, warned }
}

// February 29 is missing, in the middle, on the first day and on the last.
table Year      | start: Str   | length: Int {
  common        | "2026-01-01" | 365
  leap          | "2028-01-01" | 366
  from_leap_day | "2028-02-29" | 366
  to_leap_day   | "2027-03-01" | 366
}

test "each notice agrees with the model, and the notices add up to the premium" (
  year: Year,
  rounds: [Round; 4],
) {
  set_time_limit(120s)
  check_against_the_model(year, rounds.map(ordinary))
}

test "so does each correction and reversal" (year: Year, rounds: [Round; 4], steps: [Step; 5]) {
  set_time_limit(240s)
  check_against_the_model(year, rounds.map(ordinary) + steps)
}

test "so does an amendment that takes off what's now the only vehicle" (
  rounds: [Round; 3],
  between: Kind,
  also: Kind,
  steps: [Step; 3],
) {
  set_time_limit(240s)
  check_against_the_model(:common, sale(rounds, between, also) + steps)
}

fn declines_to_restore(ruling: Ruling) -> Bool {
  ruling.decision is not :restore(_) and (ruling.choices else []).any(it => it is :restore(_))
}

fn check_against_the_model(year: Year, steps: [Step]) {
  var policy =
    Policy.open("P-1", "Ann", date(year.start), opening) else panic("it's in the calendar")
  var model = PlainPolicy { length: year.length, opening: plain(opening) }, billed = 640_00
  for step in steps {
    draft = draft_for(policy, step)
    undone = model.lines.filter(it => it.amendment == draft.undoes)
    (old_day, in_force) = (undone.first()?.day, undone.filter_map(it => it.change))
    moves = old_day is not none
      and step.redo is some(:moved | :moved_and_altered)
      and not draft.changes.is_empty()
    day = if not moves and old_day is some(it) {
      it
    } else {
      step.round.day.number(length: year.length)
    }

    is_empty = draft.changes.is_empty()
    if (is_empty and old_day is none)
        or (not is_empty and day == old_day and draft.changes == in_force) {
      expect not is_ready(policy, draft)
      continue
    }

    effective = min(day, old_day else day)
    before = copy model
    decisions = Map.of(draft.rulings.keys(), at => (at, draft.rulings[at].decision))
    declined = draft.rulings.keys().filter(at => declines_to_restore(draft.rulings[at]))
    fates = model.amend(day, draft.changes, decisions, declined, draft.undoes)
    replayed = replay_of(policy, draft)
    notice = policy.issue(draft)
    billed += notice.adjustment()

    expect (notice.day, notice.effective_day()) == (day, effective)
    expect (notice.undone?.changes else []) == in_force
    expect notice.later == replayed.later
    expect List.filled_by(notice.later.size, i => fate(replayed, i)) == fates
    expect policy.history.entries.map(it => (it.amendment, it.day, it.effect()))
      == model.lines.map(it => (it.amendment, it.day, it.change))

    (old_days, new_days) = (before.days(), model.days())
    expect new_days[..effective] == old_days[..effective]
    expect notice.stretches.flat_map(it => List.filled(it.until - it.from, plain(it.was)))
      == old_days
    expect notice.stretches.flat_map(it => List.filled(it.until - it.from, plain(it.now)))
      == new_days

    (old_prices, new_prices) = (before.prices(), model.prices())
    for it in notice.stretches {
      expect it.old_price == old_prices[it.from..it.until].sum()
      expect it.new_price == new_prices[it.from..it.until].sum()
    }

    expect notice.adjustment() == new_prices.sum() - old_prices.sum()
    expect billed == new_prices.sum()

    // The charges reach the same totals by another road, and no earlier one is disturbed.
    expect notice.charges.filter_map(it => some((it.amendment, try it.was))) == before.charges()
    standing = notice.charges.filter(it => draft.undoes is none or it.amendment != draft.undoes)
    expect standing.map(it => (it.amendment, it.now)) == model.charges()
    expect notice.charges.sum(it => it.was else 0) == notice.old_total
    expect notice.charges.sum(it => it.now) == notice.new_total
    replayed_from = if old_day is none { day + 1 } else { effective }
    expect notice.charges.all(it => it.day >= replayed_from or it.was is none or it.was == it.now)
  }

  expect json.try_decode<Policy>(json.encode(policy)) == policy
  expect json.try_decode<Folder>(json.encode(Folder(policy))) == Folder(policy)
}

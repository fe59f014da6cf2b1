// What each amendment costs. A backdated change can alter that without any conflict: full cover
// costs more on an SUV than it did on the sedan that it replaced.
import json { Json }
import ./history { History }
import ./places { places_for }
import ./rates { Cents, prorate, yearly_rate }

// `amendment` is none for the opening premium, and `was` is none for an amendment that's new.
pub data Charge { amendment: Int?, day: Int, was: Cents?, now: Cents }
pub Charge is Json

pub fn Charge.difference(self) -> Cents { @now - (@was else 0) }

// The opening premium, and then each amendment's charge, in order of effect. One that has been
// taken off keeps its place, and comes to nothing.
pub fn compare(before: History, after: History) -> List<Charge> {
  claim every charge in result {
    if charge.amendment is some(number) {
      after.entries.any(it => it.amendment == number)
        or before.entries.any(it => it.amendment == number)
    }
  }

  claim result.sum(it => it.now) == after.cost_until(after.length)
  claim result.sum(it => it.was else 0) == before.cost_until(before.length)

  var old_charges = by_amendment(before)
  var charges: List<Charge> = [
    Charge {
      amendment: none,
      day: 0,
      was: yearly_rate(before.versions[0]),
      now: yearly_rate(after.versions[0]),
    },
  ]

  new_charges = by_amendment(after)
  for (amendment, day), now in new_charges {
    invariant charges.sum(it => it.now) + _rest.entry_list().sum(it => it.value)
      == after.cost_until(after.length)
    invariant charges.sum(it => it.was else 0) + old_charges.values().sum()
      == before.cost_until(before.length)

    charges.push(Charge { amendment, day, was: old_charges.swap_remove((amendment, day)), now })
  }

  for (amendment, day), was in old_charges {
    invariant charges.sum(it => it.now) == after.cost_until(after.length)
    invariant charges.sum(it => it.was else 0) + _rest.entry_list().sum(it => it.value)
      == before.cost_until(before.length)

    ahead = before.entries[..places_for(before, day, amendment).off_from]
    at = charges.count(
      line => line.amendment is none
        or line.day < day
        or ahead.any(it => it.amendment == line.amendment)
    )
    charges.insert(at, Charge { amendment, day, was, now: 0 })
  }

  charges
}

// An amendment is charged for what it adds to the price of the rest of the year. The keys are the
// amendments' numbers and days.
fn by_amendment(history: History) -> Map<(Int, Int), Cents> {
  claim every key, _ in result { history.entries.any(it => (it.amendment, it.day) == key) }
  claim every it in history.entries { result.has((it.amendment, it.day)) }
  claim yearly_rate(history.versions[0]) + result.values().sum()
    == history.cost_until(history.length)

  var charges = Map<(Int, Int), Cents>()
  for i, entry in history.entries {
    invariant yearly_rate(history.versions[0]) + charges.values().sum() == premium_after(history, i)

    proof runs_on_from_any_day(history, i)
    added = rest_of_year(history, i + 1, entry.day) - rest_of_year(history, i, entry.day)
    prove premium_after(history, i + 1) == premium_after(history, i) + added
    charges.get_or_insert((entry.amendment, entry.day), 0) += added
  }

  proof runs_on_from_any_day(history, history.entries.size)
  charges
}

fn rest_of_year(history: History, version: Int, day: Int) -> Cents {
  claim history.cost_until(day) + result == running_on(history, version, day)

  prorate(yearly_rate(history.versions[version]), day, history.length, history.length)
}

// The premium if a version of the terms ran on from this day to the end of the year.
spec fn running_on(history: History, version: Int, day: Int) -> Int {
  opaque

  rate = yearly_rate(history.versions[version])
  history.cost_until(day) + rate - rate * day / history.length
}

// The premium if the history stopped after this many entries.
spec fn premium_after(history: History, count: Int) -> Int {
  running_on(history, count, first_day(history, count))
}

// The day on which a version begins. One past the last version, that's the end of the year.
spec fn first_day(history: History, version: Int) -> Int {
  if version == 0 { 0 } else { history.entries.get(version - 1)?.day else history.length }
}

// A version comes to the same premium, whether it runs on from its first day or from its end.
proof fn runs_on_from_any_day(history: History, version: Int) {
  require 0 <= version <= history.entries.size

  spec from = first_day(history, version)
  spec until = first_day(history, version + 1)
  claim running_on(history, version, from) == running_on(history, version, until)

  spec rate = yearly_rate(history.versions[version])

  // Each of these days has this version's terms, so their prices add up to one stretch's.
  prove every day in from..until { history.count_by(day) == version }
  prove every end in from..=until {
    history.cost_until(end)
      == history.cost_until(from) + rate * end / history.length - rate * from / history.length
  }
}

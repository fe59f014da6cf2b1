// What each amendment costs. A backdated change can alter that without any conflict: full cover
// costs more on an SUV than it did on the sedan that it replaced.
import json { Json }
import ./history { History }
import ./rates { Cents, prorate, yearly_rate }

// `amendment` is none for the opening premium, and `was` is none for an amendment that's new.
pub data Charge { amendment: Int?, day: Int, was: Cents?, now: Cents }
pub Charge is Json

pub fn Charge.difference(self) -> Cents { @now - (@was else 0) }

// The opening premium, and then each amendment's charge, in order of effect.
pub fn compare(before: History, after: History) -> List<Charge> {
  claim every charge in result {
    if charge.amendment is some(number) { after.entries.any(it => it.amendment == number) }
  }

  old_charges = by_amendment(before)
  var charges: List<Charge> = [
    Charge {
      amendment: none,
      day: 0,
      was: yearly_rate(before.versions[0]),
      now: yearly_rate(after.versions[0]),
    },
  ]

  for (amendment, day), now in by_amendment(after) {
    charges.push(Charge { amendment, day, was: old_charges.get((amendment, day)), now })
  }

  charges
}

// An amendment is charged for what it adds to the price of the rest of the year. The keys are the
// amendments' numbers and days.
fn by_amendment(history: History) -> Map<(Int, Int), Cents> {
  claim every key, _ in result { history.entries.any(it => (it.amendment, it.day) == key) }

  var charges = Map<(Int, Int), Cents>()
  for i, entry in history.entries {
    charges.get_or_insert((entry.amendment, entry.day), 0) += rest_of_year(
      history,
      i + 1,
      entry.day,
    ) - rest_of_year(history, i, entry.day)
  }

  charges
}

fn rest_of_year(history: History, version: Int, day: Int) -> Cents {
  prorate(yearly_rate(history.versions[version]), day, history.length, history.length)
}

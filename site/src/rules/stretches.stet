// Cuts the year into stretches of days, and prices each with and without an amendment.
import json { Json }
import ./history { History }
import ./rates { Cents, prorate, yearly_rate }
import ./terms { Terms }

// The days in `from..until`, with the terms and the price that they had, and those that they get.
pub data Stretch {
  from: Int,
  until: Int,
  was: Terms,
  now: Terms,
  old_price: Cents,
  new_price: Cents,
}

pub Stretch is Json

pub fn Stretch.difference(self) -> Cents { @new_price - @old_price }

// The stretches follow one another from the first day up to `end`, with no gap and no overlap.
pub spec fn tiles(stretches: [Stretch], end: Int) -> Bool {
  (stretches.first()?.from else 0) == 0
    and (stretches.last()?.until else 0) == end
    and (every stretch in stretches { stretch.from < stretch.until })
    and (every i in 1..stretches.size { stretches[i - 1].until == stretches[i].from })
}

// Each of the stretch's days has its terms, and it's priced at their rate.
pub spec fn is_true_to(stretch: Stretch, before: History, after: History) -> Bool {
  (every day in stretch.from..stretch.until {
    before.terms_on(day) == stretch.was and after.terms_on(day) == stretch.now
  })
    and stretch.old_price
      == prorate(yearly_rate(stretch.was), stretch.from, stretch.until, before.length)
    and stretch.new_price
      == prorate(yearly_rate(stretch.now), stretch.from, stretch.until, before.length)
}

// A new stretch begins wherever either history's terms change.
pub fn compare(before: History, after: History) -> List<Stretch> {
  require before.length == after.length
  claim tiles(result, before.length)
  claim every stretch in result { is_true_to(stretch, before, after) }
  claim result.sum(it => it.old_price) == before.cost_until(before.length)
  claim result.sum(it => it.new_price) == after.cost_until(after.length)

  var stretches = List<Stretch>(), from = 0
  while from < before.length {
    invariant 0 <= from <= before.length and tiles(stretches, from)
    invariant every stretch in stretches { is_true_to(stretch, before, after) }
    invariant stretches.sum(it => it.old_price) == before.cost_until(from)
    invariant stretches.sum(it => it.new_price) == after.cost_until(from)

    until = min(next_change(before, from), next_change(after, from))
    stretches.push(Stretch {
      from,
      until,
      was: before.terms_on(from),
      now: after.terms_on(from),
      old_price: price(before, from, until),
      new_price: price(after, from, until),
    })

    from = until
  }

  stretches
}

// The first day after `from` that has other terms, or else the end of the year.
fn next_change(history: History, from: Int) -> Int {
  proved require 0 <= from < history.length
  claim from < result <= history.length
  claim every day in from..result { history.terms_on(day) == history.terms_on(from) }

  for day in from + 1..history.length {
    if history.terms_on(day) != history.terms_on(from) { return day }
  }

  history.length
}

// Pricing a stretch at once comes to the same as pricing each of its days.
fn price(history: History, from: Int, until: Int) -> Cents {
  proved require 0 <= from <= until <= history.length
  proved require every day in from..until { history.terms_on(day) == history.terms_on(from) }
  claim result == prorate(yearly_rate(history.terms_on(from)), from, until, history.length)
  claim history.cost_until(from) + result == history.cost_until(until)

  rate = yearly_rate(history.terms_on(from))
  prove every end in from..=until {
    history.cost_until(end)
      == history.cost_until(from) + rate * end / history.length - rate * from / history.length
  }

  prorate(rate, from, until, history.length)
}

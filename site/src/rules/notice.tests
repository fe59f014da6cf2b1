// Issues generated amendments in any order of dates, and checks each notice against a plain model
// that goes through the year a day at a time.
import json
import ./fixtures { ann, bo, civic, cy, farm, fiat, flat, home, new_policy, opening, rav }
import ./history { Entry }
import ./policy { Draft, Policy }
import ./rates { yearly_rate }
import ./replay { Ruling }
import ./terms { Cover, Terms, Vehicle }

type Pick = Int where 0 <= it <= 2

type Kind =
  | add_car
  | remove_car
  | replace_car
  | cover
  | main_driver
  | add_driver
  | drop_driver
  | move

type Day = first | second | spring | summer | autumn | last

data Wish { kind: Kind, subject: Pick, object: Pick }
data Round { day: Day, wishes: [Wish; 3], choice: Pick }

// There are only a few cars, people and days, so that amendments often collide.
fn change_for(wish: Wish, terms: Terms) -> Change {
  listed = terms.vehicles[wish.subject % terms.vehicles.size]
  driver = terms.drivers[wish.object % terms.drivers.size].name
  vehicle = Vehicle { car: [civic, rav, fiat][wish.object], cover: Cover.all[wish.subject], driver }
  match wish.kind {
    :add_car => :add_vehicle(vehicle)
    :remove_car => :remove_vehicle(listed.car)
    :replace_car => :replace_vehicle(listed.car, vehicle)
    :cover => :set_cover(listed.car, listed.cover, Cover.all[wish.object])
    :main_driver => :set_driver(listed.car, listed.driver, driver)
    :add_driver => :add_driver([bo, cy, ann][wish.subject])
    :drop_driver => :remove_driver([ann, bo, cy][wish.subject].name, driver)
    :move => :move(terms.address, [flat, farm, home][wish.subject])
  }
}

fn settled_draft(policy: Policy, round: Round) -> Draft {
  day = [0, 1, 100, 200, 300, 364][Int(round.day)]
  var draft = Draft { effective: policy.date_of(day) }, terms = copy policy.history.terms_on(day)
  for wish in round.wishes {
    change = change_for(wish, terms)
    if not change.fits(terms) { continue }
    terms = change.applied_to(terms)
    draft.changes.push(change)
  }

  loop {
    replayed = (policy.preview(draft) else panic("the day is in the year")).replay
    at = replayed.later.find_where(it => it.is_open()) else return draft
    conflict = replayed.later[at].conflict else panic("an open review has a conflict")
    decision = conflict.choices[round.choice % conflict.choices.size]
    draft.rulings[replayed.first_later + at] = Ruling { problem: conflict.problem, decision }
  }
}

fn model_days(entries: [Entry]) -> List<Terms> {
  var terms = copy opening, days = List<Terms>()
  for day in 0..365 {
    for entry in entries {
      if entry.day == day { terms = entry.applied_to(terms) }
    }

    days.push(terms)
  }

  days
}

fn model_premium(days: [Terms]) -> Int {
  var total = 0
  for day, terms in days {
    total += yearly_rate(terms) * (day + 1) / 365 - yearly_rate(terms) * day / 365
  }

  total
}

test "each notice agrees with the model, and the notices add up to the premium" (
  rounds: [Round; 4],
) {
  set_time_limit(120s)
  var policy = new_policy(), billed = 640_00
  for round in rounds {
    draft = settled_draft(policy, round)
    if draft.changes.is_empty() { continue }

    before = model_days(policy.history.entries)
    notice = policy.issue(draft)
    after = model_days(policy.history.entries)
    billed += notice.adjustment()

    expect after[..notice.day] == before[..notice.day]
    expect notice.stretches.flat_map(it => List.filled(it.until - it.from, it.now)) == after
    expect notice.adjustment() == model_premium(after) - model_premium(before)
    expect billed == model_premium(after)

    // The charges reach the same totals by another road, and no earlier one is disturbed.
    expect notice.charges.sum(it => it.was else 0) == notice.old_total
    expect notice.charges.sum(it => it.now) == notice.new_total
    expect notice.charges.all(it => it.day > notice.day or it.was is none or it.was == it.now)
  }

  expect json.try_decode<Policy>(json.encode(policy)) == policy
}

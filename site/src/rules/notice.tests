// Issues generated amendments in any order of dates, and checks each notice against model.tests,
// which goes through the year a day at a time.
import json
import ./fixtures { ann, bo, civic, cy, date, farm, fiat, flat, home, new_policy, opening, rav }
import ./folder { Folder }
import ./model { Fate, PlainPolicy, plain }
import ./policy { Draft, Policy }
import ./remedies { Decision }
import ./replay { Conflict, Replay, Ruling }
import ./settling { first_question, replay_of, settled }
import ./terms { Age, Car, Cover, Terms, Vehicle }

type Pick = Int where 0 <= it <= 2

type Kind =
  | add_car
  | remove_car
  | replace_car
  | cover
  | main_driver
  | add_driver
  | drop_driver
  | move
  | age

type Day = first | second | spring | summer | autumn | last

// A new car has its own plate, unless `plate` picks another car's.
data Wish { kind: Kind, subject: Pick, object: Pick, plate: Pick? }
data Round { day: Day, wishes: [Wish; 3], choice: Pick }

// There are only a few cars, people and days, so that amendments often collide.
fn change_for(wish: Wish, terms: Terms) -> Change {
  listed = terms.vehicles[wish.subject % terms.vehicles.size]
  driver = terms.drivers[wish.object % terms.drivers.size].name
  cars = [civic, rav, fiat]
  car = Car { ..cars[wish.object], plate: cars[wish.plate else wish.object].plate }
  vehicle = Vehicle { car, cover: Cover.all[wish.subject], driver }
  match wish.kind {
    :add_car => :add_vehicle(vehicle)
    :remove_car => :remove_vehicle(listed.car)
    :replace_car => :replace_vehicle(listed.car, vehicle)
    :cover => :set_cover(listed.car, listed.cover, Cover.all[wish.object])
    :main_driver => :set_driver(listed.car, listed.driver, driver)
    :add_driver => :add_driver([bo, cy, ann][wish.subject])
    :drop_driver => :remove_driver([ann, bo, cy][wish.subject].name, driver)
    :move => :move(terms.address, [flat, farm, home][wish.subject])
    :age => {
      person = terms.drivers[wish.object % terms.drivers.size]
      :set_age(person.name, person.age, Age.all[wish.subject])
    }
  }
}

fn Day.number(self, length: Int = 365) -> Int { [0, 1, 100, 200, 300, length - 1][Int(self)] }

fn settled_draft(policy: Policy, round: Round) -> Draft {
  day = round.day.number(length: policy.history.length)
  var draft = Draft { effective: policy.date_of(day) }, terms = copy policy.history.terms_on(day)
  for wish in round.wishes {
    change = change_for(wish, terms)
    if not change.fits(terms) { continue }
    terms = change.applied_to(terms)
    draft.changes.push(change)
  }

  settled(policy, draft, it => it.choice(round.choice))
}

// A correction may move the amendment to the round's day, make the round's wishes, or do both.
type Redo = reversed | moved | altered | moved_and_altered

// If it has a `redo`, it puts right one of the latest three notices that still can be.
data Step { round: Round, redo: Redo?, target: Pick }

fn draft_for(policy: Policy, step: Step) -> Draft {
  standing = policy.notices.filter_map(it => policy.correction(it.amendment)).reversed()
  redo = step.redo else return settled_draft(policy, step.round)
  if standing.is_empty() { return settled_draft(policy, step.round) }

  var draft = copy standing[step.target % standing.size]
  if redo is :reversed { draft.changes.clear() }
  if redo is :moved | :moved_and_altered {
    draft.effective = policy.date_of(step.round.day.number(length: policy.history.length))
  }

  if redo is :altered | :moved_and_altered {
    previewed = policy.preview(draft) else panic("the day is in the year")
    draft.changes.extend(
      step.round.wishes.map(it => change_for(it, previewed.terms_at(draft.changes.size)))
    )
  }

  // Which of its own changes fit depends on the decisions on those that it has moved past.
  loop {
    draft = settled(policy, draft, it => it.choice(step.round.choice))
    own = replay_of(policy, draft).own
    _ = draft.changes.remove(own.find_where(it => it.conflict is not none) else return draft)
  }
}

fn is_ready(policy: Policy, draft: Draft) -> Bool { policy.preview(draft)?.is_ready() == true }

fn fate(replayed: Replay, i: Int) -> Fate {
  review = replayed.later[i]
  choices = review.conflict?.choices else []
  restorable =
    choices.filter_map(it => if it is :restore(original) { some(original.change) } else { none })
  warned = restorable.filter(it => it.would_end(replayed.terms_met_by(i)) is not none)
  Fate { is_raised: review.conflict is not none, restorable, warned }
}

// February 29 is missing, in the middle, on the first day and on the last.
table Year      | start: Str   | length: Int {
  common        | "2026-01-01" | 365
  leap          | "2028-01-01" | 366
  from_leap_day | "2028-02-29" | 366
  to_leap_day   | "2027-03-01" | 366
}

test "each notice agrees with the model, and the notices add up to the premium" (
  year: Year,
  rounds: [Round; 4],
) {
  set_time_limit(120s)
  check_against_the_model(year, rounds.map(round => Step { round, redo: none, target: 0 }))
}

test "so does each correction and reversal" (year: Year, rounds: [Round; 4], steps: [Step; 5]) {
  set_time_limit(240s)
  check_against_the_model(year, rounds.map(round => Step { round, redo: none, target: 0 }) + steps)
}

fn wishing(day: Day, kinds: [Kind; 3], round: Round) -> Step {
  var wishes = copy round.wishes
  for i, kind in kinds { wishes[i].kind = kind }
  Step { round: Round { ..round, day, wishes }, redo: none, target: 0 }
}

// A second vehicle comes, and in the autumn one is sold and then another bought. A backdated
// removal may then leave the sold one by itself.
fn sale(rounds: [Round; 3], between: Kind, also: Kind) -> List<Step> {
  var start = wishing(:first, [:add_driver, :add_car, :cover], rounds[0])
  start.round.wishes[1] = Wish { kind: :add_car, subject: 0, object: 1, plate: none }
  [
    start,
    wishing(:autumn, [:remove_car, between, :add_car], rounds[1]),
    wishing(:spring, [:remove_car, also, :drop_driver], rounds[2]),
  ]
}

test "so does an amendment that takes off what's now the only vehicle" (
  rounds: [Round; 3],
  between: Kind,
  also: Kind,
  steps: [Step; 3],
) {
  set_time_limit(240s)
  check_against_the_model(:common, sale(rounds, between, also) + steps)
}

fn declines_to_restore(ruling: Ruling) -> Bool {
  ruling.decision is not :restore(_) and (ruling.choices else []).any(it => it is :restore(_))
}

fn check_against_the_model(year: Year, steps: [Step]) {
  var policy =
    Policy.open("P-1", "Ann", date(year.start), opening) else panic("it's in the calendar")
  var model = PlainPolicy { length: year.length, opening: plain(opening) }, billed = 640_00
  for step in steps {
    draft = draft_for(policy, step)
    undone = model.lines.filter(it => it.amendment == draft.undoes)
    (old_day, in_force) = (undone.first()?.day, undone.filter_map(it => it.change))
    moves = old_day is not none
      and step.redo is some(:moved | :moved_and_altered)
      and not draft.changes.is_empty()
    day = if not moves and old_day is some(it) {
      it
    } else {
      step.round.day.number(length: year.length)
    }

    is_empty = draft.changes.is_empty()
    if (is_empty and old_day is none)
        or (not is_empty and day == old_day and draft.changes == in_force) {
      expect not is_ready(policy, draft)
      continue
    }

    effective = min(day, old_day else day)
    before = copy model
    decisions = Map.of(draft.rulings.keys(), at => (at, draft.rulings[at].decision))
    declined = draft.rulings.keys().filter(at => declines_to_restore(draft.rulings[at]))
    fates = model.amend(day, draft.changes, decisions, declined, draft.undoes)
    replayed = replay_of(policy, draft)
    notice = policy.issue(draft)
    billed += notice.adjustment()

    expect (notice.day, notice.effective_day()) == (day, effective)
    expect (notice.undone?.changes else []) == in_force
    expect notice.later == replayed.later
    expect List.filled_by(notice.later.size, i => fate(replayed, i)) == fates
    expect policy.history.entries.map(it => (it.amendment, it.day, it.effect()))
      == model.lines.map(it => (it.amendment, it.day, it.change))

    (old_days, new_days) = (before.days(), model.days())
    expect new_days[..effective] == old_days[..effective]
    expect notice.stretches.flat_map(it => List.filled(it.until - it.from, plain(it.was)))
      == old_days
    expect notice.stretches.flat_map(it => List.filled(it.until - it.from, plain(it.now)))
      == new_days

    (old_prices, new_prices) = (before.prices(), model.prices())
    for it in notice.stretches {
      expect it.old_price == old_prices[it.from..it.until].sum()
      expect it.new_price == new_prices[it.from..it.until].sum()
    }

    expect notice.adjustment() == new_prices.sum() - old_prices.sum()
    expect billed == new_prices.sum()

    // The charges reach the same totals by another road, and no earlier one is disturbed.
    expect notice.charges.filter_map(it => some((it.amendment, try it.was))) == before.charges()
    standing = notice.charges.filter(it => draft.undoes is none or it.amendment != draft.undoes)
    expect standing.map(it => (it.amendment, it.now)) == model.charges()
    expect notice.charges.sum(it => it.was else 0) == notice.old_total
    expect notice.charges.sum(it => it.now) == notice.new_total
    replayed_from = if old_day is none { day + 1 } else { effective }
    expect notice.charges.all(it => it.day >= replayed_from or it.was is none or it.was == it.now)
  }

  expect json.try_decode<Policy>(json.encode(policy)) == policy
  expect json.try_decode<Folder>(json.encode(Folder(policy))) == Folder(policy)
}

// The decision that leaves a later change as it was before the latest notice.
fn as_before(conflict: Conflict) -> Decision {
  conflict.choices.first_where(it => it is :restore(_))
    else conflict.choices.first_where(it => it == :confirm or it == :rewrite(conflict.change))
    else panic("no choice leaves the change as it was")
}

test "the latest amendment can be reversed to the same terms, for just the opposite amount" (
  rounds: [Round; 4],
  steps: [Step; 2],
  latest: Round,
) {
  set_time_limit(240s)
  check_the_reversal(rounds.map(round => Step { round, redo: none, target: 0 }) + steps, latest)
}

test "so it can after an amendment that takes off the only vehicle" (
  rounds: [Round; 3],
  between: Kind,
  also: Kind,
  latest: Round,
) {
  set_time_limit(240s)
  check_the_reversal(sale(rounds, between, also), latest)
}

fn check_the_reversal(steps: [Step], latest: Round) {
  var policy = new_policy()
  for step in steps {
    draft = draft_for(policy, step)
    if is_ready(policy, draft) { policy.issue(draft) }
  }

  before = copy policy.history
  mistake = settled_draft(policy, latest)
  if mistake.changes.is_empty() { return }
  issued = policy.issue(mistake)
  reversal = policy.reversal(issued.amendment) else panic("the latest amendment can be reversed")
  reversed = policy.issue(settled(policy, reversal, it => as_before(it.conflict)))
  expect reversed.adjustment() == -issued.adjustment()
  for day in 0..365 { expect policy.history.terms_on(day) == before.terms_on(day) }
}

test "a backdated band alters no vehicle and no other driver on any day, whatever is decided" (
  rounds: [Round; 4],
  latest: Round,
) {
  set_time_limit(120s)
  var policy = new_policy()
  for round in rounds {
    draft = settled_draft(policy, round)
    if not draft.changes.is_empty() { policy.issue(draft) }
  }

  before = copy policy.history
  day = latest.day.number()
  change = change_for(Wish { ..latest.wishes[0], kind: :age }, before.terms_on(day))
  :set_age(name, _, age) = change else panic("that's what was wished for")
  draft = Draft { effective: policy.date_of(day), changes: [change] }
  notice = policy.issue(settled(policy, draft, it => it.choice(latest.choice)))

  expect policy.history.terms_on(day).age_of(name) == age
  for it in notice.stretches {
    expect (it.now.vehicles, it.now.address) == (it.was.vehicles, it.was.address)
    expect it.now.drivers.filter(driver => driver.name != name)
      == it.was.drivers.filter(driver => driver.name != name)
  }
}

test "keeping the plate raises the same conflicts as a new plate, and costs the same" (
  rounds: [Round; 3],
  day: Day,
  subject: Pick,
  choices: [Pick; 3],
) {
  set_time_limit(120s)
  var policy = new_policy()
  for round in rounds {
    draft = settled_draft(policy, round)
    if not draft.changes.is_empty() { policy.issue(draft) }
  }

  vehicles = policy.history.terms_on(day.number()).vehicles
  outgoing = vehicles[subject % vehicles.size]
  old_plate = Car { plate: outgoing.car.plate, model: "Jeep", body: :sports }
  new_plate = Car { ..old_plate, plate: "NEW1" }
  var drafts = [old_plate, new_plate].map(car => Draft {
    effective: policy.date_of(day.number()),
    changes: [:replace_vehicle(outgoing.car, Vehicle { ..outgoing, car })],
  })

  while first_question(replay_of(policy, drafts[0])) is some(asked) {
    (position, problem) = (asked.position, asked.conflict.problem)

    // A later car needs the plate too. Only the Jeep that kept it is in that car's way, so the
    // decisions can't be the same.
    if problem is some(:car_listed(car)) and car.plate == old_plate.plate { return }

    // The other draft gets the same ruling, which only counts if it has the same problem and
    // choice.
    ruling = Ruling { problem, decision: asked.choice(choices[position % choices.size]) }
    same = json.encode(ruling).replace(old_plate.plate + `","model":"Jeep`, `NEW1","model":"Jeep`)
    drafts[0].rulings[position] = ruling
    drafts[1].rulings[position] = json.decode<Ruling>(same)
  }

  var with_new_plate = copy policy
  expect policy.issue(drafts[0]).charges == with_new_plate.issue(drafts[1]).charges
  expect policy.history.premium() == with_new_plate.history.premium()
}

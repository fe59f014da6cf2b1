// Turns the values that a test draws into amendments, corrections and reversals that are ready to
// issue.
import ./fixtures { ann, bo, civic, cy, farm, fiat, flat, home, rav }
import ./policy { Draft, Policy }
import ./settling { replay_of, settled }
import ./terms { Age, Car, Change, Cover, Terms, Vehicle }

pub type Pick = Int where 0 <= it <= 2

pub type Kind =
  | add_car
  | remove_car
  | replace_car
  | cover
  | main_driver
  | add_driver
  | drop_driver
  | move
  | age

pub type Day = first | second | spring | summer | autumn | last

// A new car has its own plate, unless `plate` picks another car's.
pub data Wish { kind: Kind, subject: Pick, object: Pick, plate: Pick? }

// An amendment's day and its wishes, and the choice to make at each of its conflicts.
pub data Round { day: Day, wishes: [Wish; 3], choice: Pick }

// There are only a few cars, people and days, so that amendments often collide.
pub fn change_for(wish: Wish, terms: Terms) -> Change {
  listed = terms.vehicles[wish.subject % terms.vehicles.size]
  driver = terms.drivers[wish.object % terms.drivers.size].name
  cars = [civic, rav, fiat]
  car = Car { ..cars[wish.object], plate: cars[wish.plate else wish.object].plate }
  vehicle = Vehicle { car, cover: Cover.all[wish.subject], driver }
  match wish.kind {
    :add_car => :add_vehicle(vehicle)
    :remove_car => :remove_vehicle(listed.car)
    :replace_car => :replace_vehicle(listed.car, vehicle)
    :cover => :set_cover(listed.car, listed.cover, Cover.all[wish.object])
    :main_driver => :set_driver(listed.car, listed.driver, driver)
    :add_driver => :add_driver([bo, cy, ann][wish.subject])
    :drop_driver => :remove_driver([ann, bo, cy][wish.subject].name, driver)
    :move => :move(terms.address, [flat, farm, home][wish.subject])
    :age => {
      person = terms.drivers[wish.object % terms.drivers.size]
      :set_age(person.name, person.age, Age.all[wish.subject])
    }
  }
}

pub fn Day.number(self, length: Int = 365) -> Int { [0, 1, 100, 200, 300, length - 1][Int(self)] }

pub fn settled_draft(policy: Policy, round: Round) -> Draft {
  day = round.day.number(length: policy.history.length)
  var draft = Draft { effective: policy.date_of(day) }, terms = copy policy.history.terms_on(day)
  for wish in round.wishes {
    change = change_for(wish, terms)
    if not change.fits(terms) { continue }
    terms = change.applied_to(terms)
    draft.changes.push(change)
  }

  settled(policy, draft, it => it.choice(round.choice))
}

// A correction may move the amendment to the round's day, make the round's wishes, or do both.
pub type Redo = reversed | moved | altered | moved_and_altered

// If it has a `redo`, it puts right one of the latest three notices that still can be.
pub data Step { round: Round, redo: Redo?, target: Pick }

pub fn ordinary(round: Round) -> Step { Step { round, redo: none, target: 0 } }

pub fn draft_for(policy: Policy, step: Step) -> Draft {
  standing = policy.notices.filter_map(it => policy.correction(it.amendment)).reversed()
  redo = step.redo else return settled_draft(policy, step.round)
  if standing.is_empty() { return settled_draft(policy, step.round) }

  var draft = copy standing[step.target % standing.size]
  if redo is :reversed { draft.changes.clear() }
  if redo is :moved | :moved_and_altered {
    draft.effective = policy.date_of(step.round.day.number(length: policy.history.length))
  }

  if redo is :altered | :moved_and_altered {
    previewed = policy.preview(draft) else panic("the day is in the year")
    draft.changes.extend(
      step.round.wishes.map(it => change_for(it, previewed.terms_at(draft.changes.size)))
    )
  }

  // Which of its own changes fit depends on the decisions on those that it has moved past.
  loop {
    draft = settled(policy, draft, it => it.choice(step.round.choice))
    own = replay_of(policy, draft).own
    _ = draft.changes.remove(own.find_where(it => it.conflict is not none) else return draft)
  }
}

pub fn is_ready(policy: Policy, draft: Draft) -> Bool { policy.preview(draft)?.is_ready() == true }

fn wishing(day: Day, kinds: [Kind; 3], round: Round) -> Step {
  var wishes = copy round.wishes
  for i, kind in kinds { wishes[i].kind = kind }
  ordinary(Round { ..round, day, wishes })
}

// A second vehicle comes, and in the autumn one is sold and then another bought. A backdated
// removal may then leave the sold one by itself.
pub fn sale(rounds: [Round; 3], between: Kind, also: Kind) -> List<Step> {
  var start = wishing(:first, [:add_driver, :add_car, :cover], rounds[0])
  start.round.wishes[1] = Wish { kind: :add_car, subject: 0, object: 1, plate: none }
  [
    start,
    wishing(:autumn, [:remove_car, between, :add_car], rounds[1]),
    wishing(:spring, [:remove_car, also, :drop_driver], rounds[2]),
  ]
}

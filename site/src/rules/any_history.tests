// What holds of an amendment whatever is on file. Each test first issues amendments that it draws.
import json
import ./drawn {
  Day, Kind, Pick, Round, Step, Wish, change_for, draft_for, is_ready, ordinary, sale,
  settled_draft,
}
import ./fixtures { new_policy }
import ./policy { Draft }
import ./remedies { Decision }
import ./review { Conflict, Ruling }
import ./settling { first_question, replay_of, settled }
import ./terms { Car, Vehicle }

// The decision that leaves a later change as it was before the latest notice.
fn as_before(conflict: Conflict) -> Decision {
  conflict.choices.first_where(it => it is :restore(_))
    else conflict.choices.first_where(it => it == :confirm or it == :rewrite(conflict.change))
    else panic("no choice leaves the change as it was")
}

test "the latest amendment can be reversed to the same terms, for just the opposite amount" (
  rounds: [Round; 4],
  steps: [Step; 2],
  latest: Round,
) {
  set_time_limit(240s)
  check_the_reversal(rounds.map(ordinary) + steps, latest)
}

test "so it can after an amendment that takes off the only vehicle" (
  rounds: [Round; 3],
  between: Kind,
  also: Kind,
  latest: Round,
) {
  set_time_limit(240s)
  check_the_reversal(sale(rounds, between, also), latest)
}

fn check_the_reversal(steps: [Step], latest: Round) {
  var policy = new_policy()
  for step in steps {
    draft = draft_for(policy, step)
    if is_ready(policy, draft) { policy.issue(draft) }
  }

  before = copy policy.history
  mistake = settled_draft(policy, latest)
  if mistake.changes.is_empty() { return }
  issued = policy.issue(mistake)
  reversal = policy.reversal(issued.amendment) else panic("the latest amendment can be reversed")
  reversed = policy.issue(settled(policy, reversal, it => as_before(it.conflict)))
  expect reversed.adjustment() == -issued.adjustment()
  for day in 0..365 { expect policy.history.terms_on(day) == before.terms_on(day) }
}

test "a backdated band alters no vehicle and no other driver on any day, whatever is decided" (
  rounds: [Round; 4],
  latest: Round,
) {
  set_time_limit(120s)
  var policy = new_policy()
  for round in rounds {
    draft = settled_draft(policy, round)
    if not draft.changes.is_empty() { policy.issue(draft) }
  }

  before = copy policy.history
  day = latest.day.number()
  change = change_for(Wish { ..latest.wishes[0], kind: :age }, before.terms_on(day))
  :set_age(name, _, age) = change else panic("that's what was wished for")
  draft = Draft { effective: policy.date_of(day), changes: [change] }
  notice = policy.issue(settled(policy, draft, it => it.choice(latest.choice)))

  expect policy.history.terms_on(day).age_of(name) == age
  for it in notice.stretches {
    expect (it.now.vehicles, it.now.address) == (it.was.vehicles, it.was.address)
    expect it.now.drivers.filter(driver => driver.name != name)
      == it.was.drivers.filter(driver => driver.name != name)
  }
}

test "keeping the plate raises the same conflicts as a new plate, and costs the same" (
  rounds: [Round; 3],
  day: Day,
  subject: Pick,
  choices: [Pick; 3],
) {
  set_time_limit(120s)
  var policy = new_policy()
  for round in rounds {
    draft = settled_draft(policy, round)
    if not draft.changes.is_empty() { policy.issue(draft) }
  }

  vehicles = policy.history.terms_on(day.number()).vehicles
  outgoing = vehicles[subject % vehicles.size]
  old_plate = Car { plate: outgoing.car.plate, model: "Jeep", body: :sports }
  new_plate = Car { ..old_plate, plate: "NEW1" }
  var drafts = [old_plate, new_plate].map(car => Draft {
    effective: policy.date_of(day.number()),
    changes: [:replace_vehicle(outgoing.car, Vehicle { ..outgoing, car })],
  })

  while first_question(replay_of(policy, drafts[0])) is some(asked) {
    (position, problem) = (asked.position, asked.conflict.problem)

    // A later car needs the plate too. Only the Jeep that kept it is in that car's way, so the
    // decisions can't be the same.
    if problem is some(:car_listed(car)) and car.plate == old_plate.plate { return }

    // The other draft gets the same ruling, which only counts if it has the same problem and
    // choice.
    ruling = Ruling { problem, decision: asked.choice(choices[position % choices.size]) }
    same = json.encode(ruling).replace(old_plate.plate + `","model":"Jeep`, `NEW1","model":"Jeep`)
    drafts[0].rulings[position] = ruling
    drafts[1].rulings[position] = json.decode<Ruling>(same)
  }

  var with_new_plate = copy policy
  expect policy.issue(drafts[0]).charges == with_new_plate.issue(drafts[1]).charges
  expect policy.history.premium() == with_new_plate.history.premium()
}

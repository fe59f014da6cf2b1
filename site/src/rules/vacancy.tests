// Amendments that take off the only vehicle.
import json
import ./agenda
import ./fixtures { ann, bo, civic, cy, driven, family_policy, fiat, kia, rav }
import ./policy { Draft, Policy }
import ./settling { replay_of, settled }
import ./terms { Car, Change, Problem, Terms }

type Pick = Int where 0 <= it <= 3
type Wish = remove(Pick) | add(Pick, is_for_bo: Bool) | replace(Pick, Pick) | ann_leaves | bo_leaves

const cars: List<Car> = [civic, kia, fiat, rav]

// Issues those of the wishes that fit in turn, and returns them.
fn amend(edit policy: Policy, day: Int, wishes: [Wish]) -> List<Change> {
  var terms = copy policy.history.terms_on(day), changes = List<Change>()
  for wish in wishes {
    change = wish.change(terms)
    if not change.fits(terms) { continue }
    terms = change.applied_to(terms)
    changes.push(change)
  }

  if not changes.is_empty() {
    policy.issue(Draft { effective: policy.date_of(day), changes })
  }

  changes
}

fn Wish.change(self, terms: Terms) -> Change {
  match self {
    :remove(n) => :remove_vehicle(terms.vehicles[n % terms.vehicles.size].car)
    :add(n, is_for_bo) => :add_vehicle(driven(cars[n], if is_for_bo { bo } else { ann }))
    :replace(n, new) =>
      :replace_vehicle(terms.vehicles[n % terms.vehicles.size].car, driven(cars[new], bo))
    :ann_leaves => :remove_driver("Ann", none)
    :bo_leaves => :remove_driver("Bo", none)
  }
}

test "a removal is only raised as the last if its amendment ends up adding no vehicle" (
  sold: Pick,
  wishes: [Wish; 4],
  same_day: Wish,
  keeps_bo: Bool,
  picks: [Pick; 5],
) {
  var policy = family_policy()
  _ = amend(edit policy, 200, [Wish.remove(sold)] + wishes[..])
  _ = amend(edit policy, 200, [same_day])
  var changes: List<Change> = [:remove_vehicle(fiat)]
  if not keeps_bo { changes.push(:remove_driver("Bo", none)) }
  draft = Draft { effective: policy.date_of(100), changes }
  notice = policy.issue(settled(policy, draft, it => it.choice(picks[it.position % picks.size])))

  for day in 0..365 { expect not policy.history.terms_on(day).vehicles.is_empty() }
  for i, review in notice.later {
    rest = notice.later[i + 1..].filter(it => it.entry.amendment == review.entry.amendment)
    if rest.any(it => it.outcome(0).effect() is some(:add_vehicle(_))) {
      expect review.conflict?.problem is not some(:last_car(_))
    }
  }
}

// On day 200 the Civic is sold, and then these changes are made.
fn after_the_sale(rest: List<Change>) -> Policy {
  var policy = family_policy()
  sale = [Change.remove_vehicle(civic)] + rest
  policy.issue(Draft { effective: policy.date_of(200), changes: sale })
  policy
}

// It removes the Fiat from day 100, and then makes these changes.
fn losing(policy: Policy, changes: List<Change>) -> Draft {
  Draft { effective: policy.date_of(100), changes: [Change.remove_vehicle(fiat)] + changes }
}

// The problems that the page asks about.
fn asked(policy: Policy, draft: Draft) -> List<Problem?> {
  replayed = replay_of(policy, draft)
  agenda.to_settle(replayed).map(i => replayed.later[i].conflict?.problem)
}

test "another amendment's addition on the same day doesn't count" {
  var policy = after_the_sale([])
  policy.issue(Draft { effective: policy.date_of(200), changes: [:add_vehicle(driven(rav, ann))] })
  expect asked(policy, losing(policy, [])) == [some(:last_car(civic))]
}

test "the sold car's driver can leave before the new one comes" {
  var policy = after_the_sale([:remove_driver("Ann", none), :add_vehicle(driven(kia, bo))])
  policy.issue(losing(policy, []))
  terms = policy.history.terms_on(200)
  expect (terms.vehicles, terms.drivers) == ([driven(kia, bo)], [bo])
}

test "if the new one's driver has gone, that's all that's asked until it's decided" {
  policy =
    after_the_sale([:add_driver(cy), :remove_driver("Ann", none), :add_vehicle(driven(kia, bo))])
  draft = losing(policy, [:remove_driver("Bo", none)])
  expect asked(policy, draft) == [some(:driver_missing("Bo"))]
}

test "no vehicle is added beside the sold one, though its driver has to stay too" {
  var policy =
    after_the_sale([:remove_driver("Ann", none), :replace_vehicle(fiat, driven(rav, bo))])
  policy.issue(settled(policy, losing(policy, [:remove_driver("Bo", none)]), it => it.choice(0)))
  expect policy.history.terms_on(200).vehicles == [driven(civic, ann)]
}

test "a removal of a car that has gone can be made to the only one, if another follows" {
  var policy = after_the_sale([:add_vehicle(driven(rav, ann))])
  policy.issue(
    settled(policy, losing(policy, [:replace_vehicle(civic, driven(kia, ann))]), it => it.choice(0))
  )
  expect policy.history.terms_on(200).vehicles == [driven(rav, ann)]
}

test "a removal and an addition with the same plate are restored together" {
  var policy = after_the_sale([:add_vehicle(driven(kia, bo))])
  policy.issue(settled(policy, losing(policy, [:remove_driver("Bo", none)]), it => it.choice(1)))
  expect policy.history.terms_on(200).vehicles == [driven(civic, ann)]

  policy.issue(settled(policy, Draft { ..losing(policy, []), undoes: 3 }, it => it.choice(0)))
  expect policy.history.terms_on(200).vehicles == [driven(kia, bo)]
}

test "a saved policy isn't read if one of its amendments leaves no vehicle" {
  var policy = after_the_sale([:add_vehicle(driven(rav, ann))])
  policy.issue(losing(policy, []))
  saved = json.encode(policy)
  expect json.try_decode<Policy>(saved) == policy

  // The addition becomes another day's, or is withdrawn.
  addition = `"day":200,"written":{"add_vehicle"`
  damaged = each(addition.replace("200", "201"), `"decision":"withdraw",` + addition)
  expect saved.contains(addition)
  expect json.try_decode<Policy>(saved.replace(addition, damaged)) is none
}

// Amendments that take off the only vehicle.
import ./fixtures { ann, bo, civic, driven, fiat, kia, new_policy, rav }
import ./policy { Draft, Policy }
import ./terms { Car, Change, Terms }

type Pick = Int where 0 <= it <= 3
type Wish = remove(Pick) | add(Pick, is_for_bo: Bool) | replace(Pick, Pick) | ann_leaves | bo_leaves

const cars: List<Car> = [civic, kia, fiat, rav]

// Issues those of the wishes that fit in turn, and returns them.
fn amend(edit policy: Policy, day: Int, wishes: [Wish]) -> List<Change> {
  var terms = copy policy.history.terms_on(day), changes = List<Change>()
  for wish in wishes {
    change = wish.change(terms)
    if not change.fits(terms) { continue }
    terms = change.applied_to(terms)
    changes.push(change)
  }

  if not changes.is_empty() {
    policy.issue(Draft { effective: policy.date_of(day), changes })
  }

  changes
}

fn Wish.change(self, terms: Terms) -> Change {
  match self {
    :remove(n) => :remove_vehicle(terms.vehicles[n % terms.vehicles.size].car)
    :add(n, is_for_bo) => :add_vehicle(driven(cars[n], if is_for_bo { bo } else { ann }))
    :replace(n, new) =>
      :replace_vehicle(terms.vehicles[n % terms.vehicles.size].car, driven(cars[new], bo))
    :ann_leaves => :remove_driver("Ann", none)
    :bo_leaves => :remove_driver("Bo", none)
  }
}

// Ann drives the Civic, and Bo the Fiat.
fn family() -> Policy {
  var policy = new_policy()
  changes: List<Change> = [:add_driver(bo), :add_vehicle(driven(fiat, bo))]
  policy.issue(Draft { effective: policy.date_of(10), changes })
  policy
}

// Settles the first conflict that's open, until none is.
fn settled(policy: Policy, take draft: Draft, picks: [Pick]) -> Draft {
  for _ in 0..50 {
    replayed = (policy.preview(draft) else panic("the day is in the year")).replay
    at = replayed.later.find_where(it => it.is_open()) else return draft
    conflict = replayed.later[at].conflict else panic("it's open")
    decision = conflict.choices[picks[at % picks.size] % conflict.choices.size]
    draft.rulings[replayed.places.position(at)] = conflict.ruling(decision)
  }

  panic("the same conflicts keep coming back")
}

test "a removal is only raised as the last if its amendment ends up adding no vehicle" (
  sold: Pick,
  wishes: [Wish; 4],
  same_day: Wish,
  keeps_bo: Bool,
  picks: [Pick; 5],
) {
  var policy = family()
  _ = amend(edit policy, 200, [Wish.remove(sold)] + wishes[..])
  _ = amend(edit policy, 200, [same_day])
  var changes: List<Change> = [:remove_vehicle(fiat)]
  if not keeps_bo { changes.push(:remove_driver("Bo", none)) }
  notice = policy.issue(settled(policy, Draft { effective: policy.date_of(100), changes }, picks))

  for day in 0..365 { expect not policy.history.terms_on(day).vehicles.is_empty() }
  for i, review in notice.later {
    rest = notice.later[i + 1..].filter(it => it.entry.amendment == review.entry.amendment)
    if rest.any(it => it.outcome(0).effect() is some(:add_vehicle(_))) {
      expect review.conflict?.problem is not some(:last_car(_))
    }
  }
}

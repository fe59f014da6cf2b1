import json { Json }
import ./fixtures { ann, bo, civic, date, driven, fiat, kia, new_policy, opening, rav }
import ./history { Entry, Revision, SavedHistory }
import ./policy { Draft, Policy }
import ./restoring { Original }
import ./review { Ruling }
import ./terms { Change, Cover, Terms, Vehicle }

type Pick = Int where 0 <= it <= 2
type Kind = add | remove | replace | cover | main_driver
data Step { kind: Kind, named: Pick, other: Pick }

// Takes a step as the page did when it knew a vehicle by its plate alone, and returns the change
// that it saved. That's none if the change didn't fit.
fn by_plate_alone(edit vehicles: List<Vehicle>, step: Step) -> Change? {
  cars = [civic, kia, fiat]
  (named, incoming) = (cars[step.named], driven(cars[step.other], ann))
  is_free = vehicles.all(it => it.car.plate != incoming.car.plate)
  at = try vehicles.find_where(it => it.car.plate == named.plate)
  was = copy vehicles[at]
  match step.kind {
    :add if is_free => {
      vehicles.push(incoming)
      :add_vehicle(incoming)
    }
    :remove if vehicles.size > 1 => {
      _ = vehicles.remove(at)
      :remove_vehicle(named)
    }
    :replace if is_free => {
      vehicles[at] = incoming
      :replace_vehicle(named, incoming)
    }
    :cover => {
      vehicles[at].cover = Cover.all[step.other]
      :set_cover(named, was.cover, vehicles[at].cover)
    }
    :main_driver => {
      vehicles[at].driver = [ann, bo][step.other % 2].name
      :set_driver(named, was.driver, vehicles[at].driver)
    }
    else => none
  }
}

// Versions only count inside a type that's saved, as the desk's is.
data Kept { policy: Policy }
Kept is Json { is_saved = true }

fn in_version_1(start: Terms, entries: List<Entry>) -> Text {
  json.fill(
    `{"policy":{"number":"P-1","holder":"Ann","start":"2026-01-01","history":?,"notices":[]}}`,
    SavedHistory { length: 365, opening: start, entries },
  )
}

test "a history that was saved when only plates were compared keeps its terms" (
  steps: [Step; 12],
  is_rewritten: Bool,
) {
  start = Change.add_driver(bo).applied_to(opening)
  var vehicles = copy start.vehicles, expected = List<List<Vehicle>>(), entries = List<Entry>()
  for day, step in steps {
    if by_plate_alone(edit vehicles, step) is some(change) {
      decision: Revision? = if is_rewritten { :rewrite(change) } else { none }
      entries.push(Entry { amendment: day + 1, day, written: change, decision })
    }

    expected.push(vehicles)
  }

  kept = json.decode<Kept>(in_version_1(start, entries))
  expect List.filled_by(steps.size, day => kept.policy.history.terms_on(day).vehicles) == expected
  expect kept.policy.history.entries.map(it => it.written) == entries.map(it => it.written)
  expect json.try_decode<Kept>(json.encode(kept)) == kept
}

test "a policy in version 1 isn't read if it made no sense even by plate" {
  entry = Entry { amendment: 1, day: 0, written: :set_cover(fiat, :liability, :full) }
  expect json.decode<Kept>(in_version_1(opening, [entry])) fails json.Error { path: "policy", .. }
}

test "a change that was made to another car with its plate is restored for that car" {
  var policy = new_policy()
  cover_the_kia = Change.set_cover(kia, :liability, :full)
  policy.issue(Draft {
    effective: date("2026-07-01"),
    changes: [:set_cover(civic, :liability, :full)],
  })

  var draft = Draft {
    effective: date("2026-02-01"),
    changes: [:replace_vehicle(civic, driven(kia, ann))],
  }

  draft.rulings[0] = Ruling { problem: :car_missing(civic), decision: :rewrite(cover_the_kia) }
  policy.issue(draft)
  draft = Draft {
    effective: date("2026-04-01"),
    changes: [:replace_vehicle(kia, driven(rav, ann))],
  }

  draft.rulings[1] = Ruling { problem: :car_missing(kia), decision: :withdraw }
  policy.issue(draft)

  // Version 1 wouldn't have rewritten July's cover, so notice 3 would list it for the Civic.
  var notices = copy policy.notices
  notices[2].later[0].entry.decision = none
  expect restoring.originals(policy.history, notices, 3).values()
    == [[Original { notice: 3, change: cover_the_kia }]]
}

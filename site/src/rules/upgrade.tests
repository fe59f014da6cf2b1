import json { Json }
import ./fixtures { ann, bo, civic, driven, fiat, kia, opening }
import ./history { Entry, Revision, SavedHistory }
import ./policy { Policy }
import ./terms { Change, Cover, Terms, Vehicle }

type Pick = Int where 0 <= it <= 2
type Kind = add | remove | replace | cover | main_driver
data Step { kind: Kind, named: Pick, other: Pick }

// Takes a step as the page did when it knew a vehicle by its plate alone, and returns the change
// that it saved. That's none if the change didn't fit.
fn by_plate_alone(edit vehicles: List<Vehicle>, step: Step) -> Change? {
  cars = [civic, kia, fiat]
  (named, incoming) = (cars[step.named], driven(cars[step.other], ann))
  is_free = vehicles.all(it => it.car.plate != incoming.car.plate)
  at = try vehicles.find_where(it => it.car.plate == named.plate)
  was = copy vehicles[at]
  match step.kind {
    :add if is_free => {
      vehicles.push(incoming)
      :add_vehicle(incoming)
    }
    :remove if vehicles.size > 1 => {
      _ = vehicles.remove(at)
      :remove_vehicle(named)
    }
    :replace if is_free => {
      vehicles[at] = incoming
      :replace_vehicle(named, incoming)
    }
    :cover => {
      vehicles[at].cover = Cover.all[step.other]
      :set_cover(named, was.cover, vehicles[at].cover)
    }
    :main_driver => {
      vehicles[at].driver = [ann, bo][step.other % 2].name
      :set_driver(named, was.driver, vehicles[at].driver)
    }
    else => none
  }
}

// Versions only count inside a type that's saved, as the desk's is.
data Kept { policy: Policy }
Kept is Json { is_saved = true }

fn in_version_1(start: Terms, entries: List<Entry>) -> Text {
  json.fill(
    `{"policy":{"number":"P-1","holder":"Ann","start":"2026-01-01","history":?,"notices":[]}}`,
    SavedHistory { length: 365, opening: start, entries },
  )
}

test "a history that was saved when only plates were compared keeps its terms" (
  steps: [Step; 12],
  is_rewritten: Bool,
) {
  start = Change.add_driver(bo).applied_to(opening)
  var vehicles = copy start.vehicles, expected = List<List<Vehicle>>(), entries = List<Entry>()
  for day, step in steps {
    if by_plate_alone(edit vehicles, step) is some(change) {
      decision: Revision? = if is_rewritten { :rewrite(change) } else { none }
      entries.push(Entry { amendment: day + 1, day, written: change, decision })
    }

    expected.push(vehicles)
  }

  kept = json.decode<Kept>(in_version_1(start, entries))
  expect List.filled_by(steps.size, day => kept.policy.history.terms_on(day).vehicles) == expected
  expect kept.policy.history.entries.map(it => it.written) == entries.map(it => it.written)
  expect json.try_decode<Kept>(json.encode(kept)) == kept
}

test "a policy in version 1 isn't read if it made no sense even by plate" {
  entry = Entry { amendment: 1, day: 0, written: :set_cover(fiat, :liability, :full) }
  expect json.decode<Kept>(in_version_1(opening, [entry])) fails json.Error { path: "policy", .. }
}

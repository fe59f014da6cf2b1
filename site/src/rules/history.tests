import json
import ./fixtures { ann, bo, civic, driven, farm, fiat, flat, history_of, home, opening, rav }
import ./terms { Car, Cover, Vehicle }

test "a change takes effect on its own day, and the last of a day's changes wins" {
  history =
    history_of([(100, :move(home, flat)), (200, :move(flat, farm)), (200, :move(farm, home))])
  expect [0, 99, 100, 199, 200, 364].map(day => history.terms_on(day).address)
    == [home, home, flat, flat, home, home]
  expect history.through(199) == history_of([(100, :move(home, flat))])
}

test "an entry that was rewritten or withdrawn takes effect as it was decided" {
  entry = Entry { amendment: 1, day: 0, written: :move(farm, flat) }
  expect not entry.fits(opening)
  expect Entry { ..entry, decision: :rewrite(:move(home, flat)) }.applied_to(opening).address
    == flat
  expect Entry { ..entry, written: :move(home, flat), decision: :withdraw }.applied_to(opening)
    == opening
}

test "the premium adds up the year's days" {
  expect history_of([]).premium() == 640_00

  // The last 73 days are a fifth of the year, at $180 more.
  expect history_of([(292, :add_driver(bo))]).premium() == 640_00 + 36_00
  expect history_of([(0, :add_driver(bo))]).premium() == 820_00
}

test "a saved history reads back, unless it has been made senseless" {
  history = history_of([(100, :move(home, flat)), (200, :add_driver(bo))])
  saved = json.encode(history)
  expect json.try_decode<History>(saved) == history
  expect json.try_decode<History>(saved.replace("200", "99")) is none
  expect json.try_decode<History>(saved.replace("200", "365")) is none
}

type Pick = Int where 0 <= it <= 2
type Kind = add | remove | replace | cover | main_driver
data Step { kind: Kind, named: Pick, other: Pick }

// Takes a step as the page did when it knew a vehicle by its plate alone, and returns the change
// that it saved. That's none if the change didn't fit.
fn by_plate_alone(edit vehicles: List<Vehicle>, step: Step) -> Change? {
  cars = [civic, Car { ..rav, plate: civic.plate }, fiat]
  (named, incoming) = (cars[step.named], driven(cars[step.other], ann))
  is_free = vehicles.all(it => it.car.plate != incoming.car.plate)
  at = try vehicles.find_where(it => it.car.plate == named.plate)
  was = copy vehicles[at]
  match step.kind {
    :add if is_free => {
      vehicles.push(incoming)
      :add_vehicle(incoming)
    }
    :remove if vehicles.size > 1 => {
      _ = vehicles.remove(at)
      :remove_vehicle(named)
    }
    :replace if is_free => {
      vehicles[at] = incoming
      :replace_vehicle(named, incoming)
    }
    :cover => {
      vehicles[at].cover = Cover.all[step.other]
      :set_cover(named, was.cover, vehicles[at].cover)
    }
    :main_driver => {
      vehicles[at].driver = [ann, bo][step.other % 2].name
      :set_driver(named, was.driver, vehicles[at].driver)
    }
    else => none
  }
}

test "a history that was saved when only plates were compared keeps its terms" (
  steps: [Step; 12],
  is_rewritten: Bool,
) {
  start = Change.add_driver(bo).applied_to(opening)
  var vehicles = copy start.vehicles, expected = List<List<Vehicle>>(), entries = List<Entry>()
  for day, step in steps {
    if by_plate_alone(edit vehicles, step) is some(change) {
      decision: Decision? = if is_rewritten { :rewrite(change) } else { none }
      entries.push(Entry { amendment: day + 1, day, written: change, decision })
    }

    expected.push(vehicles)
  }

  saved = json.encode(SavedHistory { length: 365, opening: start, entries })
  history = json.decode<History>(saved)
  expect List.filled_by(steps.size, day => history.terms_on(day).vehicles) == expected
  expect history.entries.map(it => it.written) == entries.map(it => it.written)
  expect json.try_decode<History>(json.encode(history)) == history
}

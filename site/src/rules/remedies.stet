// The ways to settle a change that no longer makes sense.
import ./outlook { Outlook }
import ./restoring { Original }
import ./terms { Car, Change, Lapse, Terms, Vehicle }

pub type Parts = List<Change> where it.size >= 2

// What the administrator does about a conflict. A change that's split is made as all of these
// parts, and one that's confirmed or left stays as it stands.
pub type Decision = rewrite(Change) | split(Parts) | confirm | withdraw | restore(Original) | leave

pub fn Decision.restores_the_whole(self) -> Bool {
  self is :restore(original) and original.is_whole
}

pub fn Decision.adds_a_vehicle(self) -> Bool {
  self is :rewrite(:add_vehicle(_)) | :restore(Original { change: :add_vehicle(_), .. })
}

// The decisions on offer, with withdrawing the change last. `found` has the terms that the change
// found on file. The helpers below only guess at what was meant, and the guesses that don't fit are
// dropped here.
pub fn remedies(
  change: Change,
  found: read Terms?,
  terms: Terms,
  outlook: Outlook,
) -> List<Decision> {
  spec is_lapse = change.problem_on_replay(found, terms) is some(:lapse(_))

  // There's always a way out, and no way out is itself a conflict.
  claim result.has(:withdraw)
  claim every decision in result { decision is not :restore(_) | :leave }
  claim result.has(:confirm) == is_lapse
    and if is_lapse { change.fits(terms) and change.is_sound_on(terms) }
  claim every decision in result {
    if decision is :rewrite(other) { outlook.allows(other, terms) and other.is_sound_on(terms) }
  }

  claim every decision in result {
    if decision is :split(parts) { fit_in_turn(parts, terms) }
  }

  // No rewrite does something that the customer never asked for.
  claim every decision in result {
    if decision is :rewrite(other) {
      if is_lapse { only_carries_over(change, other, terms) } else { keeps_the_aim(change, other) }
    }
  }

  // A split leaves out no part, and comes first whenever there are several.
  spec left = parts_left(change, terms)
  claim every decision in result {
    if decision is :split(parts) { parts == left }
  }

  claim every decision in result {
    if decision is :split(parts) {
      every part in parts { part.is_sound_on(terms) }
    }
  }

  claim if left.size >= 2 { result[0] is :split(_) }

  if change.problem_on_replay(found, terms) is some(:lapse(lapse)) {
    return carry_overs(lapse) + [Decision.confirm, Decision.withdraw]
  }

  var offered = List<Decision>()
  if Parts.of(parts_left(change, terms)) is some(parts) { offered.push(:split(parts)) }
  for guess in guesses(change, terms) {
    if outlook.allows(guess, terms) and guess.applied_to(terms) != terms {
      offered.push(:rewrite(guess))
    }
  }

  offered.push(:withdraw)
  offered
}

// Each of these fits, and will still fit once those before it have been made.
pub spec fn fit_in_turn(parts: [Change], terms: Terms) -> Bool {
  every n, part in parts {
    part.fits(terms) and every k in 0..n { parts[k].leaves_room_for(part) }
  }
}

// What's left to do of an addition or a replacement whose new car is on the policy already.
fn parts_left(change: Change, terms: Terms) -> List<Change> {
  claim fit_in_turn(result, terms)
  claim every part in result { part.is_sound_on(terms) }
  claim every part in result { keeps_the_aim(change, part) }

  wanted = match change {
    :add_vehicle(vehicle) | :replace_vehicle(_, vehicle) => vehicle
    else => return []
  }

  listed = terms.vehicles[terms.position_of(wanted.car) else return []]
  var parts = List<Change>()
  if listed.cover != wanted.cover {
    parts.push(:set_cover(listed.car, listed.cover, wanted.cover))
  }

  if listed.driver != wanted.driver {
    parts.push(:set_driver(listed.car, listed.driver, wanted.driver))
  }

  if change is :replace_vehicle(outgoing, _) { parts.push(:remove_vehicle(outgoing)) }

  // The driver may not be listed, and the outgoing car may have gone.
  parts.filter(part => part.fits(terms))
}

// It's the same replacement, but the new vehicle may have the outgoing one's cover or main driver.
spec fn only_carries_over(change: Change, rewrite: Change, terms: Terms) -> Bool {
  (:replace_vehicle(outgoing, wanted), :replace_vehicle(car, got)) =
    (change, rewrite) else return false
  car == outgoing and got.car == wanted.car and any it in terms.vehicles {
    it.car.is_same_as(outgoing)
      and (got.cover == wanted.cover or got.cover == it.cover)
      and (got.driver == wanted.driver or got.driver == it.driver)
  }
}

fn carry_overs(lapse: Lapse) -> List<Decision> {
  Lapse { outgoing, incoming, .. } = lapse
  var offered = List<Decision>()
  if lapse.cover is some(cover) and lapse.driver is some(driver) {
    offered.push(:rewrite(:replace_vehicle(outgoing, Vehicle { ..incoming, cover, driver })))
  }

  if lapse.cover is some(cover) {
    offered.push(:rewrite(:replace_vehicle(outgoing, Vehicle { ..incoming, cover })))
  }

  if lapse.driver is some(driver) {
    offered.push(:rewrite(:replace_vehicle(outgoing, Vehicle { ..incoming, driver })))
  }

  offered
}

// Any other rewrite may pick another vehicle to act on, or another main driver. It never brings in
// another vehicle, sets another cover, removes another driver or moves somewhere else. Nor does it
// set another age band, or another driver's.
spec fn keeps_the_aim(change: Change, rewrite: Change) -> Bool {
  match (change, rewrite) {
    (:add_vehicle(wanted) | :replace_vehicle(_, wanted), :add_vehicle(got))
      | (:replace_vehicle(_, wanted), :replace_vehicle(_, got)) =>
        got.car == wanted.car and got.cover == wanted.cover
    (:add_vehicle(wanted) | :replace_vehicle(_, wanted), :set_cover(car, _, to)) =>
      car.is_same_as(wanted.car) and to == wanted.cover
    (:add_vehicle(wanted) | :replace_vehicle(_, wanted), :set_driver(car, _, to)) =>
      car.is_same_as(wanted.car) and to == wanted.driver
    (:replace_vehicle(outgoing, _), :remove_vehicle(car)) => car == outgoing
    (:remove_vehicle(_), :remove_vehicle(_)) | (:set_driver(_, _, _), :set_driver(_, _, _)) => true
    (:set_cover(_, _, wanted), :set_cover(_, _, to)) => to == wanted
    (:remove_driver(wanted, _), :remove_driver(name, _)) => name == wanted
    (:move(_, wanted), :move(_, to)) => to == wanted
    (:set_age(driver, _, wanted), :set_age(name, _, to)) => name == driver and to == wanted
    else => false
  }
}

fn guesses(change: Change, terms: Terms) -> List<Change> {
  claim every guess in result { keeps_the_aim(change, guess) }

  match change {
    :add_vehicle(vehicle) | :replace_vehicle(_, vehicle) if terms.has_car(vehicle.car) =>
      parts_left(change, terms)
    :add_vehicle(vehicle) => with_a_driver(vehicle, terms).map(it => :add_vehicle(it))
    :remove_vehicle(car) => like(car, terms).map(it => :remove_vehicle(it.car))
    :replace_vehicle(outgoing, incoming) => replacements(outgoing, incoming, terms)
    :set_cover(car, _, to) => like(car, terms).map(it => :set_cover(it.car, it.cover, to))
    :set_driver(car, _, to) => like(car, terms).flat_map(it => handovers(it, to, terms))
    :add_driver(_) => []
    :remove_driver(name, _) => terms.drivers.map(heir => :remove_driver(name, heir.name))
    :move(_, to) => [:move(terms.address, to)]
    :set_age(name, _, to) => [:set_age(name, terms.age_of(name) else return [], to)]
  }
}

// The vehicle with this car, or if that has gone, all those that could have taken its place.
fn like(car: Car, terms: Terms) -> List<Vehicle> {
  terms.vehicles.filter(it => it.car.is_same_as(car) or not terms.has_car(car))
}

// This driver's name, or if they have gone, the names of all those who could stand in.
fn stand_ins(name: Text, terms: Terms) -> List<Text> {
  if terms.has_driver(name) { [name] } else { terms.drivers.map(driver => driver.name) }
}

fn with_a_driver(vehicle: Vehicle, terms: Terms) -> List<Vehicle> {
  stand_ins(vehicle.driver, terms).map(driver => Vehicle { ..vehicle, driver })
}

fn handovers(vehicle: Vehicle, to: Text, terms: Terms) -> List<Change> {
  stand_ins(to, terms).map(name => :set_driver(vehicle.car, vehicle.driver, name))
}

fn replacements(outgoing: Car, incoming: Vehicle, terms: Terms) -> List<Change> {
  var found = List<Change>()
  for vehicle in with_a_driver(incoming, terms) {
    for other in like(outgoing, terms) { found.push(:replace_vehicle(other.car, vehicle)) }
    if not terms.has_car(outgoing) { found.push(:add_vehicle(vehicle)) }
  }

  // If another car has the plate that the new one needs, the old one can still go.
  if terms.is_plate_taken(incoming.car.plate, outgoing) { found.push(:remove_vehicle(outgoing)) }
  found
}

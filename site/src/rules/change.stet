// The changes that an amendment can make, and when each of them makes sense.
part of terms

// A change says what it expects to find, as well as what it leaves. That's how a replay can tell
// that the ground has shifted under it, where it would otherwise overwrite the backdated change.
pub type Change =
  | add_vehicle(Vehicle)
  | remove_vehicle(Car)
  | replace_vehicle(outgoing: Car, incoming: Vehicle)
  | set_cover(car: Car, from: Cover, to: Cover)
  | set_driver(car: Car, from: Text, to: Text)
  | add_driver(Driver)
  | remove_driver(name: Text, successor: Text?)  // The successor takes over their vehicles.
  | move(from: Address, to: Address)
  | set_age(name: Text, from: Age, to: Age)

// Why a change makes no sense. Each case holds what the change ran into.
pub type Problem =
  | car_missing(Car)
  | car_listed(Car)  // Its plate is taken, whether by this car or another.
  | last_car(Car)
  | other_cover(Car, Cover)
  | other_driver(Car, Text)
  | driver_missing(Text)
  | driver_listed(Text)
  | still_drives(Text, Car)
  | other_address(Address)
  | same_car(Car)
  | lapse(Lapse)
  | other_age(Text, Age)

// The cover and main driver that a replacement would end. Each is none if it wouldn't.
pub data Lapse { outgoing: Car, incoming: Vehicle, cover: Cover?, driver: Text? }

// What a change brings in is `listed` already, with another body or band than it's `written` with.
pub type Mismatch = body(listed: Car, written: Body) | age(listed: Age, written: Age)

pub Change is Json
pub Problem is Json

pub fn Change.problem(self, terms: Terms) -> Problem? {
  claim if result is none | some(:last_car(_)) { @is_sound_on(terms) }

  match self {
    :add_driver(driver) if terms.namesake(driver.name) is not none => :driver_listed(driver.name)
    :remove_vehicle(car) if terms.vehicles.size == 1 and terms.has_car(car) => :last_car(car)
    else => @obstacle(terms)
  }
}

// Why it can't be made at all. That compares names letter for letter, since an earlier version of
// the page could list one driver in two spellings, and what it issued has to stand.
fn Change.obstacle(self, terms: Terms) -> Problem? {
  match self {
    :add_vehicle(vehicle) => arrival_problem(vehicle, none, terms)
    :remove_vehicle(car) => if terms.has_car(car) { none } else { :car_missing(car) }
    :replace_vehicle(outgoing, incoming) => replacement_problem(outgoing, incoming, terms)
    :set_cover(car, from, _) => {
      at = terms.position_of(car) else return :car_missing(car)
      found = terms.vehicles[at].cover
      if found == from { none } else { :other_cover(car, found) }
    }
    :set_driver(car, from, to) => {
      at = terms.position_of(car) else return :car_missing(car)
      if not terms.has_driver(to) { return :driver_missing(to) }
      found = terms.vehicles[at].driver
      if found == from { none } else { :other_driver(car, found) }
    }
    :add_driver(driver) if terms.has_driver(driver.name) => :driver_listed(driver.name)
    :add_driver(_) => none
    :remove_driver(name, successor) => departure_problem(name, successor, terms)
    :move(from, _) => if from == terms.address { none } else { :other_address(terms.address) }
    :set_age(name, from, _) => {
      found = terms.age_of(name) else return :driver_missing(name)
      if found == from { none } else { :other_age(name, found) }
    }
  }
}

fn arrival_problem(vehicle: Vehicle, outgoing: Car?, terms: Terms) -> Problem? {
  if terms.has_car(vehicle.car) or terms.is_plate_taken(vehicle.car.plate, outgoing) {
    return :car_listed(vehicle.car)
  }

  if terms.has_driver(vehicle.driver) { none } else { :driver_missing(vehicle.driver) }
}

fn replacement_problem(outgoing: Car, incoming: Vehicle, terms: Terms) -> Problem? {
  if incoming.car.is_same_as(outgoing) { return :same_car(outgoing) }
  if arrival_problem(incoming, outgoing, terms) is some(problem) { return problem }
  if terms.has_car(outgoing) { none } else { :car_missing(outgoing) }
}

fn departure_problem(name: Text, successor: Text?, terms: Terms) -> Problem? {
  if not terms.has_driver(name) { return :driver_missing(name) }
  driven = try terms.vehicles.first_where(vehicle => vehicle.driver == name)
  heir = successor else return :still_drives(name, driven.car)
  if heir == name { return :still_drives(name, driven.car) }
  if terms.has_driver(heir) { none } else { :driver_missing(heir) }
}

pub fn Change.fits(self, terms: Terms) -> Bool {
  claim if result { @is_sound_on(terms) }

  @problem(terms) is none
}

pub fn Change.is_possible(self, terms: Terms) -> Bool { @obstacle(terms) is none }

// The problem with replaying a change, given the terms that it `found` on file, if it's on file. A
// driver's removal doesn't name the vehicles that it hands over, nor a replacement the cover and
// the main driver that it ends, so only those terms can tell whether they have changed since.
pub fn Change.problem_on_replay(self, found: read Terms?, terms: Terms) -> Problem? {
  spec fits = @fits(terms)
  claim if result is none { fits and @is_sound_on(terms) }
  claim if found is none or not fits { result == @problem(terms) }
  claim if result is none | some(:last_car(_)) and found is some(on_file) {
    @spares_the_rest(on_file, terms, @applied_to(terms))
  }

  // A replacement that fits is raised just when it would end something that was backdated.
  claim if found is some(on_file) and fits {
    (result is some(:lapse(_))) == not @ends_nothing_backdated(on_file, terms)
  }

  if @problem(terms) is some(problem) { return problem }
  on_file = try found
  match self {
    :remove_driver(name, _) => {
      gained =
        try terms.vehicles.first_where(it => it.driver == name and not on_file.drives(name, it.car))
      :still_drives(name, gained.car)
    }
    :replace_vehicle(_, _) => :lapse(try only_backdated(try @would_end(terms), on_file))
    else => none
  }
}

// If it's a replacement, the outgoing vehicle's cover and main driver that the new one doesn't get.
pub fn Change.would_end(self, terms: Terms) -> Lapse? {
  :replace_vehicle(outgoing, incoming) = self else return none
  now = terms.vehicles[try terms.position_of(outgoing)]
  var ended = Lapse { outgoing, incoming, cover: none, driver: none }
  if now.cover != incoming.cover { ended.cover = now.cover }
  if now.driver != incoming.driver { ended.driver = now.driver }
  if ended.cover is none and ended.driver is none { none } else { ended }
}

// Leaves out what the outgoing vehicle already has on file.
fn only_backdated(take ended: Lapse, on_file: Terms) -> Lapse? {
  filed = on_file.vehicles[try on_file.position_of(ended.outgoing)]
  if ended.cover == filed.cover { ended.cover = none }
  if ended.driver == filed.driver { ended.driver = none }
  if ended.cover is none and ended.driver is none { none } else { ended }
}

pub fn Change.mismatch(self, terms: Terms) -> Mismatch? {
  match self {
    :add_vehicle(vehicle) | :replace_vehicle(_, vehicle) => {
      listed = terms.vehicles[try terms.position_of(vehicle.car)].car
      if listed.body == vehicle.car.body { none } else { :body(listed, vehicle.car.body) }
    }
    :add_driver(driver) => {
      listed = (try terms.namesake(driver.name)).age
      if listed == driver.age { none } else { :age(listed, driver.age) }
    }
    else => none
  }
}

// It adds no driver whom these terms have already, in whatever spelling.
pub spec fn Change.adds_no_namesake(self, terms: Terms) -> Bool {
  :add_driver(driver) = self else return true
  every it in terms.drivers { spelling.name_key(it.name) != spelling.name_key(driver.name) }
}

// What a history needs of any change that's put into it now.
pub spec fn Change.is_sound_on(self, terms: Terms) -> Bool {
  @is_possible(terms) and @adds_no_namesake(terms)
}

// The vehicle that the change names is on the policy, and every other one is left as it was.
pub spec fn Change.keeps_to_its_vehicle(self, before: Terms, after: Terms) -> Bool {
  opaque

  match self {
    :remove_vehicle(car)
      | :replace_vehicle(car, _)
      | :set_cover(car, _, _)
      | :set_driver(car, _, _) => before.vehicles.any(it => it.car.is_same_as(car))
        and every it in before.vehicles { it.car.is_same_as(car) or after.vehicles.has(it) }
    :add_vehicle(_) => every it in before.vehicles { after.vehicles.has(it) }
    :add_driver(_) | :remove_driver(_, _) | :move(_, _) | :set_age(_, _, _) => true
  }
}

// A change is written for the vehicle that it names, and a driver's removal for those that they
// drove in the terms that it found.
pub spec fn Change.is_written_for(self, vehicle: Car, found: Terms) -> Bool {
  match self {
    :remove_vehicle(car)
      | :replace_vehicle(car, _)
      | :set_cover(car, _, _)
      | :set_driver(car, _, _) => vehicle.is_same_as(car)
    :remove_driver(name, _) =>
      found.vehicles.any(it => it.driver == name and it.car.is_same_as(vehicle))
    :add_vehicle(_) | :add_driver(_) | :move(_, _) | :set_age(_, _, _) => false
  }
}

// Every vehicle that the change wasn't written for is left as it was.
pub spec fn Change.spares_the_rest(self, found: Terms, before: Terms, after: Terms) -> Bool {
  opaque

  every it in before.vehicles { @is_written_for(it.car, found) or after.vehicles.has(it) }
}

// If it's a replacement, the outgoing vehicle's cover is either the one that it `found` on file or
// the new vehicle's, and so is its main driver. So it ends neither of them that was backdated.
pub spec fn Change.ends_nothing_backdated(self, found: Terms, before: Terms) -> Bool {
  opaque

  :replace_vehicle(outgoing, incoming) = self else return true
  every now in before.vehicles {
    every filed in found.vehicles {
      if now.car.is_same_as(outgoing) and filed.car.is_same_as(outgoing) {
        (now.cover == filed.cover or now.cover == incoming.cover)
          and (now.driver == filed.driver or now.driver == incoming.driver)
      }
    }
  }
}

// The vehicles, the address and every other driver are as they were, and nobody has come or gone.
spec fn alters_only_the_age_of(name: Text, before: Terms, after: Terms) -> Bool {
  (after.vehicles, after.address) == (before.vehicles, before.address)
    and after.drivers.size == before.drivers.size
    and every i, was in before.drivers {
      after.drivers[i].name == was.name and (was.name == name or after.drivers[i] == was)
    }
}

// Making this change can't stop the other from fitting.
pub spec fn Change.leaves_room_for(self, other: Change) -> Bool {
  (self, other) is (:set_cover(_, _, _), :set_driver(_, _, _) | :remove_vehicle(_))
    | (:set_driver(_, _, _), :remove_vehicle(_))
}

// Returns the terms after the change. One that isn't possible leaves them as they are.
pub fn Change.applied_to(self, terms: Terms) -> Terms {
  claim if @is_possible(terms) { @keeps_to_its_vehicle(terms, result) }
  claim if @fits(terms) and terms.has_a_vehicle() { result.has_a_vehicle() }
  claim if self is :set_age(name, _, to) {
    alters_only_the_age_of(name, terms, result)
      and if @fits(terms) { result.drivers.has(Driver { name, age: to }) }
  }

  claim every other: Change {
    if @leaves_room_for(other) and other.fits(terms) {
      if other.fits(result) returns fits { fits }
    }
  }

  if not @is_possible(terms) { return terms }

  var vehicles = copy terms.vehicles, drivers = copy terms.drivers, address = copy terms.address
  match self {
    :add_vehicle(vehicle) => vehicles.push(vehicle)
    :remove_vehicle(car) => _ = vehicles.remove(position(car, terms))
    :replace_vehicle(outgoing, incoming) => vehicles[position(outgoing, terms)] = incoming
    :set_cover(car, _, to) => vehicles[position(car, terms)].cover = to
    :set_driver(car, _, to) => vehicles[position(car, terms)].driver = to
    :add_driver(driver) => drivers.push(driver)
    :remove_driver(name, successor) => {
      drivers.retain(driver => driver.name != name)
      if successor is some(heir) {
        vehicles = vehicles.map(vehicle => handed(vehicle, name, heir))
      }
    }
    :move(_, to) => address = to
    :set_age(name, _, age) =>
      drivers = drivers.map(it => if it.name == name { Driver { name, age } } else { it })
  }

  Terms { vehicles, drivers, address }
}

fn position(car: Car, terms: Terms) -> Size {
  terms.position_of(car) else panic("a change that's possible names a car on the policy")
}

fn handed(vehicle: Vehicle, from: Text, to: Text) -> Vehicle {
  if vehicle.driver == from { Vehicle { ..vehicle, driver: to } } else { vehicle }
}

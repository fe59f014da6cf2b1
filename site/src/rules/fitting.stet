// Whether a change can be made to some terms. There are three tests, each stricter than the last.
//
// - `is_possible` is for a change that's in a history already. It's all that `applied_to` needs.
// - `fits` is for a change that's entered or offered now, and `problem` says why one doesn't.
// - `problem_on_replay` is for a change on file that meets other terms than it first did.
//
// The last two refuse to take the only vehicle. Where the amendment may go on to add another, ask
// through its Outlook, which can excuse that. `is_sound_on` is only for claims.
part of terms

pub fn Change.fits(self, terms: Terms) -> Bool {
  claim if result { @is_sound_on(terms) }

  @problem(terms) is none
}

pub fn Change.problem(self, terms: Terms) -> Problem? {
  claim if result is none | some(:last_car(_)) { @is_sound_on(terms) }

  match self {
    :add_driver(driver) if terms.namesake(driver.name) is not none => :driver_listed(driver.name)
    :remove_vehicle(car) if terms.vehicles.size == 1 and terms.has_car(car) => :last_car(car)
    else => @why_impossible(terms)
  }
}

// This compares names letter for letter, since an earlier version of the page could list one driver
// in two spellings, and what it issued has to stand. It also lets the only vehicle go, since
// `History` asks for a vehicle between amendments, and not between changes.
pub fn Change.is_possible(self, terms: Terms) -> Bool { @why_impossible(terms) is none }

fn Change.why_impossible(self, terms: Terms) -> Problem? {
  match self {
    :add_vehicle(vehicle) => arrival_problem(vehicle, none, terms)
    :remove_vehicle(car) => if terms.has_car(car) { none } else { :car_missing(car) }
    :replace_vehicle(outgoing, incoming) => replacement_problem(outgoing, incoming, terms)
    :set_cover(car, from, _) => {
      at = terms.position_of(car) else return :car_missing(car)
      found = terms.vehicles[at].cover
      if found == from { none } else { :other_cover(car, found) }
    }
    :set_driver(car, from, to) => {
      at = terms.position_of(car) else return :car_missing(car)
      if not terms.has_driver(to) { return :driver_missing(to) }
      found = terms.vehicles[at].driver
      if found == from { none } else { :other_driver(car, found) }
    }
    :add_driver(driver) if terms.has_driver(driver.name) => :driver_listed(driver.name)
    :add_driver(_) => none
    :remove_driver(name, successor) => departure_problem(name, successor, terms)
    :move(from, _) => if from == terms.address { none } else { :other_address(terms.address) }
    :set_age(name, from, _) => {
      found = terms.age_of(name) else return :driver_missing(name)
      if found == from { none } else { :other_age(name, found) }
    }
  }
}

fn arrival_problem(vehicle: Vehicle, outgoing: Car?, terms: Terms) -> Problem? {
  if terms.has_car(vehicle.car) or terms.is_plate_taken(vehicle.car.plate, outgoing) {
    return :car_listed(vehicle.car)
  }

  if terms.has_driver(vehicle.driver) { none } else { :driver_missing(vehicle.driver) }
}

fn replacement_problem(outgoing: Car, incoming: Vehicle, terms: Terms) -> Problem? {
  if incoming.car.is_same_as(outgoing) { return :same_car(outgoing) }
  if arrival_problem(incoming, outgoing, terms) is some(problem) { return problem }
  if terms.has_car(outgoing) { none } else { :car_missing(outgoing) }
}

fn departure_problem(name: Text, successor: Text?, terms: Terms) -> Problem? {
  if not terms.has_driver(name) { return :driver_missing(name) }
  driven = try terms.vehicles.first_where(vehicle => vehicle.driver == name)
  heir = successor else return :still_drives(name, driven.car)
  if heir == name { return :still_drives(name, driven.car) }
  if terms.has_driver(heir) { none } else { :driver_missing(heir) }
}

// The problem with replaying a change, given the terms that it `found` on file, if it's on file. A
// driver's removal doesn't name the vehicles that it hands over, nor a replacement the cover and
// the main driver that it ends, so only those terms can tell whether they have changed since.
pub fn Change.problem_on_replay(self, found: read Terms?, terms: Terms) -> Problem? {
  spec fits = @fits(terms)
  claim if result is none { fits and @is_sound_on(terms) }
  claim if found is none or not fits { result == @problem(terms) }
  claim if result is none | some(:last_car(_)) and found is some(on_file) {
    @spares_the_rest(on_file, terms, @applied_to(terms))
  }

  // A replacement that fits is raised just when it would end something that was backdated.
  claim if found is some(on_file) and fits {
    (result is some(:lapse(_))) == not @ends_nothing_backdated(on_file, terms)
  }

  if @problem(terms) is some(problem) { return problem }
  on_file = try found
  match self {
    :remove_driver(name, _) => {
      gained =
        try terms.vehicles.first_where(it => it.driver == name and not on_file.drives(name, it.car))
      :still_drives(name, gained.car)
    }
    :replace_vehicle(_, _) => :lapse(try only_backdated(try @would_end(terms), on_file))
    else => none
  }
}

// If it's a replacement, the outgoing vehicle's cover and main driver that the new one doesn't get.
pub fn Change.would_end(self, terms: Terms) -> Lapse? {
  :replace_vehicle(outgoing, incoming) = self else return none
  now = terms.vehicles[try terms.position_of(outgoing)]
  var ended = Lapse { outgoing, incoming, cover: none, driver: none }
  if now.cover != incoming.cover { ended.cover = now.cover }
  if now.driver != incoming.driver { ended.driver = now.driver }
  if ended.cover is none and ended.driver is none { none } else { ended }
}

// Leaves out what the outgoing vehicle already has on file.
fn only_backdated(take ended: Lapse, on_file: Terms) -> Lapse? {
  filed = on_file.vehicles[try on_file.position_of(ended.outgoing)]
  if ended.cover == filed.cover { ended.cover = none }
  if ended.driver == filed.driver { ended.driver = none }
  if ended.cover is none and ended.driver is none { none } else { ended }
}

pub fn Change.mismatch(self, terms: Terms) -> Mismatch? {
  match self {
    :add_vehicle(vehicle) | :replace_vehicle(_, vehicle) => {
      listed = terms.vehicles[try terms.position_of(vehicle.car)].car
      if listed.body == vehicle.car.body { none } else { :body(listed, vehicle.car.body) }
    }
    :add_driver(driver) => {
      listed = (try terms.namesake(driver.name)).age
      if listed == driver.age { none } else { :age(listed, driver.age) }
    }
    else => none
  }
}

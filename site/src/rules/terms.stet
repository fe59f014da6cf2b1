// What a policy covers on one day, or partway through an amendment: its vehicles, its drivers and
// its address.
import json { Json }
import unicode
import ./spelling

part change, change_specs, fitting

pub table Body | label: Str {
  compact      | "Compact"
  sedan        | "Sedan"
  suv          | "SUV"
  pickup       | "Pickup"
  sports       | "Sports car"
}

pub table Cover | label: Str {
  liability     | "Liability"
  collision     | "Collision"
  full          | "Full cover"
}

pub table Age | label: Str {
  young       | "Under 25"
  adult       | "25 to 69"
  senior      | "70 or over"
}

pub table Area | label: Str {
  rural        | "Rural"
  suburb       | "Suburb"
  city         | "City"
}

// A car is known by its plate and its model together, and a driver by their name.
pub data Car { plate: Text, model: Text, body: Body }
pub data Driver { name: Text, age: Age }
pub data Address { street: Text, area: Area }

// A plate can move to another car, so it isn't enough that the plates match.
pub fn Car.is_same_as(self, other: Car) -> Bool {
  @plate == other.plate and (@model == other.model or model_key(@model) == model_key(other.model))
}

fn model_key(model: Str) -> Text { unicode.name_key(unicode.words(model).join(" ")) }

// A car as it's insured, with the name of its main driver.
pub data Vehicle { car: Car, cover: Cover, driver: Text }

pub type Terms {
  pub readonly vehicles: List<Vehicle>,
  pub readonly drivers: List<Driver>,
  pub readonly address: Address,
}
  // Each vehicle has someone on the policy to drive it.
  // allow(slow-guard): a household has only a few vehicles and drivers.
  claim every vehicle in @vehicles { @drivers.any(driver => driver.name == vehicle.driver) }
  // No two vehicles share a plate, and no two drivers a name, so nothing is charged twice.
  // allow(slow-guard): a household has only a few vehicles and drivers.
  claim every later in 0..@vehicles.size {
    every earlier in 0..later { @vehicles[earlier].car.plate != @vehicles[later].car.plate }
  }
  // allow(slow-guard): a household has only a few vehicles and drivers.
  claim every later in 0..@drivers.size {
    every earlier in 0..later { @drivers[earlier].name != @drivers[later].name }
  }

pub Terms is Json

pub fn Terms.new(car: Car, cover: Cover, driver: Driver, address: Address) -> Terms {
  Terms { vehicles: [Vehicle { car, cover, driver: driver.name }], drivers: [driver], address }
}

// Terms are only without one partway through an amendment, as `History` claims.
pub fn Terms.has_a_vehicle(self) -> Bool { not @vehicles.is_empty() }

pub fn Terms.without_vehicles(self) -> Terms { Terms { ..self, vehicles: [] } }

pub fn Terms.position_of(self, car: Car) -> Size? {
  @vehicles.find_where(vehicle => vehicle.car.is_same_as(car))
}

pub fn Terms.has_car(self, car: Car) -> Bool { @position_of(car) is not none }

pub fn Terms.car_with_plate(self, plate: Str) -> Car? {
  @vehicles.first_where(vehicle => vehicle.car.plate == plate)?.car
}

// The plate of a car that's being replaced doesn't count as taken. If another car has it, then the
// outgoing one has gone, and that's the problem to raise.
pub fn Terms.is_plate_taken(self, plate: Text, outgoing: Car?) -> Bool {
  outgoing?.plate != plate and @car_with_plate(plate) is not none
}

fn Terms.drives(self, name: Str, car: Car) -> Bool {
  @vehicles.any(vehicle => vehicle.driver == name and vehicle.car.is_same_as(car))
}

pub fn Terms.has_driver(self, name: Str) -> Bool { @drivers.any(driver => driver.name == name) }

// The driver who has this name, in whatever spelling.
fn Terms.namesake(self, name: Str) -> Driver? {
  key = spelling.name_key(name)
  @drivers.first_where(it => spelling.name_key(it.name) == key)
}

pub fn Terms.age_of(self, name: Str) -> Age? { @drivers.first_where(it => it.name == name)?.age }

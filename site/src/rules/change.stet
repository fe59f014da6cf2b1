// The changes that an amendment can make, and what each does. fitting.stet says when one can be
// made.
part of terms

// A change says what it expects to find, as well as what it leaves. That's how a replay can tell
// that the ground has shifted under it, where it would otherwise overwrite the backdated change.
pub type Change =
  | add_vehicle(Vehicle)
  | remove_vehicle(Car)
  | replace_vehicle(outgoing: Car, incoming: Vehicle)
  | set_cover(car: Car, from: Cover, to: Cover)
  | set_driver(car: Car, from: Text, to: Text)
  | add_driver(Driver)
  | remove_driver(name: Text, successor: Text?)  // The successor takes over their vehicles.
  | move(from: Address, to: Address)
  | set_age(name: Text, from: Age, to: Age)

// Why a change makes no sense. Each case holds what the change ran into.
pub type Problem =
  | car_missing(Car)
  | car_listed(Car)  // Its plate is taken, whether by this car or another.
  | last_car(Car)
  | other_cover(Car, Cover)
  | other_driver(Car, Text)
  | driver_missing(Text)
  | driver_listed(Text)
  | still_drives(Text, Car)
  | other_address(Address)
  | same_car(Car)
  | lapse(Lapse)
  | other_age(Text, Age)

// The cover and main driver that a replacement would end. Each is none if it wouldn't.
pub data Lapse { outgoing: Car, incoming: Vehicle, cover: Cover?, driver: Text? }

// What a change brings in is `listed` already, with another body or band than it's `written` with.
pub type Mismatch = body(listed: Car, written: Body) | age(listed: Age, written: Age)

pub Change is Json
pub Problem is Json

// Returns the terms after the change. One that isn't possible leaves them as they are.
pub fn Change.applied_to(self, terms: Terms) -> Terms {
  claim if @is_possible(terms) { @keeps_to_its_vehicle(terms, result) }
  claim if @fits(terms) and terms.has_a_vehicle() { result.has_a_vehicle() }
  claim if self is :set_age(name, _, to) {
    alters_only_the_age_of(name, terms, result)
      and if @fits(terms) { result.drivers.has(Driver { name, age: to }) }
  }

  claim every other: Change {
    if @leaves_room_for(other) and other.fits(terms) {
      if other.fits(result) returns fits { fits }
    }
  }

  if not @is_possible(terms) { return terms }

  var vehicles = copy terms.vehicles, drivers = copy terms.drivers, address = copy terms.address
  match self {
    :add_vehicle(vehicle) => vehicles.push(vehicle)
    :remove_vehicle(car) => _ = vehicles.remove(position(car, terms))
    :replace_vehicle(outgoing, incoming) => vehicles[position(outgoing, terms)] = incoming
    :set_cover(car, _, to) => vehicles[position(car, terms)].cover = to
    :set_driver(car, _, to) => vehicles[position(car, terms)].driver = to
    :add_driver(driver) => drivers.push(driver)
    :remove_driver(name, successor) => {
      drivers.retain(driver => driver.name != name)
      if successor is some(heir) {
        vehicles = vehicles.map(vehicle => handed(vehicle, name, heir))
      }
    }
    :move(_, to) => address = to
    :set_age(name, _, age) =>
      drivers = drivers.map(it => if it.name == name { Driver { name, age } } else { it })
  }

  Terms { vehicles, drivers, address }
}

fn position(car: Car, terms: Terms) -> Size {
  terms.position_of(car) else panic("a change that's possible names a car on the policy")
}

fn handed(vehicle: Vehicle, from: Text, to: Text) -> Vehicle {
  if vehicle.driver == from { Vehicle { ..vehicle, driver: to } } else { vehicle }
}

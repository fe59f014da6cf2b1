// What the claims say of a change. Nothing here runs, and code can't call it.
part of terms

// It adds no driver whom these terms have already, in whatever spelling.
pub spec fn Change.adds_no_namesake(self, terms: Terms) -> Bool {
  :add_driver(driver) = self else return true
  every it in terms.drivers { spelling.name_key(it.name) != spelling.name_key(driver.name) }
}

// What a history needs of any change that's put into it now. `fits` and `Outlook.allows` claim it.
pub spec fn Change.is_sound_on(self, terms: Terms) -> Bool {
  @is_possible(terms) and @adds_no_namesake(terms)
}

// The vehicle that the change names is on the policy, and every other one is left as it was.
pub spec fn Change.keeps_to_its_vehicle(self, before: Terms, after: Terms) -> Bool {
  opaque

  match self {
    :remove_vehicle(car)
      | :replace_vehicle(car, _)
      | :set_cover(car, _, _)
      | :set_driver(car, _, _) => before.vehicles.any(it => it.car.is_same_as(car))
        and every it in before.vehicles { it.car.is_same_as(car) or after.vehicles.has(it) }
    :add_vehicle(_) => every it in before.vehicles { after.vehicles.has(it) }
    :add_driver(_) | :remove_driver(_, _) | :move(_, _) | :set_age(_, _, _) => true
  }
}

// A change is written for the vehicle that it names, and a driver's removal for those that they
// drove in the terms that it found.
pub spec fn Change.is_written_for(self, vehicle: Car, found: Terms) -> Bool {
  match self {
    :remove_vehicle(car)
      | :replace_vehicle(car, _)
      | :set_cover(car, _, _)
      | :set_driver(car, _, _) => vehicle.is_same_as(car)
    :remove_driver(name, _) =>
      found.vehicles.any(it => it.driver == name and it.car.is_same_as(vehicle))
    :add_vehicle(_) | :add_driver(_) | :move(_, _) | :set_age(_, _, _) => false
  }
}

// Every vehicle that the change wasn't written for is left as it was.
pub spec fn Change.spares_the_rest(self, found: Terms, before: Terms, after: Terms) -> Bool {
  opaque

  every it in before.vehicles { @is_written_for(it.car, found) or after.vehicles.has(it) }
}

// If it's a replacement, the outgoing vehicle's cover is either the one that it `found` on file or
// the new vehicle's, and so is its main driver. So it ends neither of them that was backdated.
pub spec fn Change.ends_nothing_backdated(self, found: Terms, before: Terms) -> Bool {
  opaque

  :replace_vehicle(outgoing, incoming) = self else return true
  every now in before.vehicles {
    every filed in found.vehicles {
      if now.car.is_same_as(outgoing) and filed.car.is_same_as(outgoing) {
        (now.cover == filed.cover or now.cover == incoming.cover)
          and (now.driver == filed.driver or now.driver == incoming.driver)
      }
    }
  }
}

// The vehicles, the address and every other driver are as they were, and nobody has come or gone.
spec fn alters_only_the_age_of(name: Text, before: Terms, after: Terms) -> Bool {
  (after.vehicles, after.address) == (before.vehicles, before.address)
    and after.drivers.size == before.drivers.size
    and every i, was in before.drivers {
      after.drivers[i].name == was.name and (was.name == name or after.drivers[i] == was)
    }
}

// Making this change can't stop the other from fitting.
pub spec fn Change.leaves_room_for(self, other: Change) -> Bool {
  (self, other) is (:set_cover(_, _, _), :set_driver(_, _, _) | :remove_vehicle(_))
    | (:set_driver(_, _, _), :remove_vehicle(_))
}

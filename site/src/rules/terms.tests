import ./fixtures { ann, bo, civic, cy, driven, family, farm, fiat, flat, home, kia, opening, rav }
import ./model { plain }
import ./outlook { followed }
import ./rates { yearly_rate }

fn after(change: Change) -> Terms { change.applied_to(family) }
fn problem_of(change: Change) -> Problem? { change.problem(family) }

test "two cars are the same only if their plates and their models match" {
  honda = Car { ..civic, model: "Honda Civic" }
  for model in ["Honda Civic", "HONDA CIVIC", " honda  civic ", "Honda\u{a0}Civic"] {
    expect honda.is_same_as(Car { ..honda, model, body: :suv })
  }

  for model in ["2024 Honda Civic", "HondaCivic", "Civic"] {
    expect not honda.is_same_as(Car { ..honda, model })
  }

  expect not honda.is_same_as(Car { ..honda, plate: "CIV2" })
  expect Car { ..civic, model: "Škoda" }.is_same_as(Car { ..civic, model: "šKODA" })
}

test "vehicles are added, replaced and removed" {
  (first, second, third) = (driven(civic, ann), driven(fiat, bo), driven(rav, bo))
  expect after(:add_vehicle(third)) == Terms { ..family, vehicles: [first, second, third] }
  expect after(:replace_vehicle(civic, third)) == Terms { ..family, vehicles: [third, second] }
  expect after(:remove_vehicle(civic)) == Terms { ..family, vehicles: [second] }
}

test "a cover, a main driver or an address changes, and nothing else does" {
  expect after(:set_cover(fiat, :liability, :full)).vehicles
    == [driven(civic, ann), Vehicle { car: fiat, cover: :full, driver: "Bo" }]
  expect after(:set_driver(civic, "Ann", "Bo")).vehicles == [driven(civic, bo), driven(fiat, bo)]
  expect after(:move(home, flat)) == Terms { ..family, address: flat }
}

test "an age band changes, and nothing else does" {
  expect after(:set_age("Bo", :young, :adult))
    == Terms { ..family, drivers: [ann, Driver { name: "Bo", age: :adult }] }
}

test "a change of band needs its driver, in the band that it was written for" {
  expect problem_of(:set_age("Cy", :senior, :adult)) == some(:driver_missing("Cy"))
  expect problem_of(:set_age("Bo", :adult, :senior)) == some(:other_age("Bo", :young))
}

test "a driver who leaves hands their vehicles on" {
  left = after(:remove_driver("Bo", "Ann"))
  expect left.drivers == [ann]
  expect left.vehicles == [driven(civic, ann), driven(fiat, ann)]
}

test "a change to a vehicle needs the vehicle as it was written for" {
  expect problem_of(:remove_vehicle(rav)) == some(:car_missing(rav))
  expect problem_of(:set_cover(rav, :liability, :full)) == some(:car_missing(rav))
  expect problem_of(:set_driver(rav, "Ann", "Bo")) == some(:car_missing(rav))
  expect problem_of(:set_cover(civic, :collision, :full)) == some(:other_cover(civic, :liability))
  expect problem_of(:set_driver(fiat, "Ann", "Bo")) == some(:other_driver(fiat, "Bo"))
  expect Change.replace_vehicle(fiat, driven(rav, ann)).problem(opening) == some(:car_missing(fiat))
}

test "a change isn't made to another car that has the plate" {
  changes: List<Change> = [
    :remove_vehicle(kia),
    :replace_vehicle(kia, driven(rav, ann)),
    :set_cover(kia, :liability, :full),
    :set_driver(kia, "Ann", "Bo"),
  ]
  for change in changes { expect problem_of(change) == some(:car_missing(kia)) }
}

test "two cars never share a plate" {
  expect problem_of(:add_vehicle(driven(kia, ann))) == some(:car_listed(kia))
  expect problem_of(:replace_vehicle(fiat, driven(kia, ann))) == some(:car_listed(kia))
}

test "a replacement can keep the plate, unless it has the same model too" {
  expect after(:replace_vehicle(civic, driven(kia, bo))).vehicles
    == [driven(kia, bo), driven(fiat, bo)]
  twin = Car { ..civic, model: "CIVIC", body: :suv }
  expect problem_of(:replace_vehicle(civic, driven(twin, ann))) == some(:same_car(civic))
  expect problem_of(:replace_vehicle(civic, driven(Car { ..twin, plate: "CIV2" }, ann))) is none
}

test "a replacement that keeps the plate meets the same problems as any other" {
  jeep = Car { ..civic, model: "Jeep" }
  expect problem_of(:replace_vehicle(kia, driven(jeep, ann))) == some(:car_missing(kia))
  expect problem_of(:replace_vehicle(kia, driven(civic, ann))) == some(:car_listed(civic))
  expect Change.replace_vehicle(civic, driven(kia, bo)).problem(opening)
    == some(:driver_missing("Bo"))
}

test "nothing is listed twice, and the last vehicle stays" {
  expect problem_of(:add_vehicle(driven(fiat, ann))) == some(:car_listed(fiat))
  expect problem_of(:replace_vehicle(civic, driven(fiat, ann))) == some(:car_listed(fiat))
  expect problem_of(:add_driver(Driver { name: "Bo", age: :adult })) == some(:driver_listed("Bo"))
  expect Change.remove_vehicle(civic).problem(opening) == some(:last_car(civic))
}

test "a driver isn't added in another spelling, and the conflict has the band that they're in" {
  added = Change.add_driver(Driver { name: each("bo", " BO", "B\u{ad}o"), age: :senior })
  expect problem_of(added) is some(:driver_listed(_))
  expect added.mismatch(family) == some(:age(:young, :senior))
}

test "no vehicle is left without a driver" {
  expect problem_of(:remove_driver("Bo", none)) == some(:still_drives("Bo", fiat))
  expect problem_of(:remove_driver("Bo", "Bo")) == some(:still_drives("Bo", fiat))
  expect problem_of(:remove_driver("Bo", "Cy")) == some(:driver_missing("Cy"))
  expect problem_of(:set_driver(civic, "Ann", "Cy")) == some(:driver_missing("Cy"))
  expect Change.add_vehicle(driven(rav, bo)).problem(opening) == some(:driver_missing("Bo"))
}

test "a move starts from the address on the policy, or changes nothing" {
  expect problem_of(:move(farm, flat)) == some(:other_address(home))
  expect after(:move(farm, flat)) == family
}

// Every change that can be made of a few cars, people and addresses, whether it fits or not.
fn every_change() -> List<Change> {
  cars = [civic, Car { ..civic, model: "CIVIC" }, kia, fiat, rav]
  people = [ann, bo, cy]
  var changes: List<Change> = [:move(home, flat), :move(flat, farm), :move(flat, home)]
  for driver in people {
    changes.extend([Change.add_driver(driver), Change.remove_driver(driver.name, none)])
    for heir in people { changes.push(:remove_driver(driver.name, heir.name)) }
    for from in Age.all {
      for to in Age.all { changes.push(:set_age(driver.name, from, to)) }
    }
  }

  for car in cars {
    changes.push(:remove_vehicle(car))
    for from in Cover.all {
      for to in Cover.all { changes.push(:set_cover(car, from, to)) }
    }

    for driver in people {
      changes.push(:add_vehicle(driven(car, driver)))
      for from in people { changes.push(:set_driver(car, from.name, driver.name)) }
      for outgoing in cars {
        changes.push(:replace_vehicle(outgoing, driven(car, driver)))
      }
    }
  }

  changes
}

test "a change fits just when the model says so, and leaves its terms and its rate" (
  picks: [u8; 6],
) {
  set_time_limit(120s)
  changes = every_change()
  var terms = copy family
  for pick in picks {
    for change in changes {
      expected = plain(terms).after(change)
      expect followed.allows(change, terms) == (expected is not none)
      expect change.fits(terms) == (expected is some(it) and not it.vehicles.is_empty())
      expect plain(change.applied_to(terms)) == (expected else plain(terms))
    }

    fitting = changes.filter(it => it.fits(terms))
    terms = fitting[Int(pick) % fitting.size].applied_to(terms)
    expect yearly_rate(terms) == plain(terms).rate()
  }
}

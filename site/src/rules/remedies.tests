import ./fixtures { ann, bo, civic, cy, driven, family, farm, fiat, flat, home, kia, opening, rav }

fn offered(change: Change, terms: Terms = family) -> List<Decision> {
  remedies(change, none, terms, Outlook {})
}

fn rewrites(change: Change, terms: Terms = family) -> List<Change> {
  offered(change, terms: terms)
    .filter_map(it => if it is :rewrite(other) { some(other) } else { none })
}

test "a change to a car that has gone can be made to another" {
  expect rewrites(:set_cover(rav, :collision, :full))
    == [:set_cover(civic, :liability, :full), :set_cover(fiat, :liability, :full)]
  expect rewrites(:remove_vehicle(rav)) == [:remove_vehicle(civic), :remove_vehicle(fiat)]
  expect rewrites(:set_driver(rav, "Ann", "Bo")) == [:set_driver(civic, "Ann", "Bo")]
  expect rewrites(:replace_vehicle(fiat, driven(rav, ann)), terms: opening)
    == [:replace_vehicle(civic, driven(rav, ann)), :add_vehicle(driven(rav, ann))]
}

test "a car that has gone has the same choices, whichever car has its plate" {
  expect rewrites(:set_cover(kia, :collision, :full))
    == rewrites(:set_cover(rav, :collision, :full))
  expect rewrites(:remove_vehicle(kia)) == rewrites(:remove_vehicle(rav))
  expect rewrites(:set_driver(kia, "Bo", "Ann")) == [:set_driver(fiat, "Bo", "Ann")]
  incoming = driven(rav, ann)
  expect rewrites(:replace_vehicle(kia, incoming))
    == [:replace_vehicle(civic, incoming), :replace_vehicle(fiat, incoming), :add_vehicle(incoming)]
}

test "a car that only has a newcomer's plate isn't offered the newcomer's cover or driver" {
  wanted = Vehicle { car: kia, cover: :full, driver: "Bo" }
  expect rewrites(:add_vehicle(wanted)).is_empty()
  expect rewrites(:replace_vehicle(fiat, wanted)) == [:remove_vehicle(fiat)]
}

test "a replacement that keeps a plate can only take the place of the car that has it" {
  jeep = driven(Car { ..kia, model: "Jeep" }, ann)
  expect rewrites(:replace_vehicle(kia, jeep)) == [:replace_vehicle(civic, jeep)]
  expect rewrites(:replace_vehicle(civic, driven(kia, cy)))
    == [:replace_vehicle(civic, driven(kia, ann)), :replace_vehicle(civic, driven(kia, bo))]
}

test "a vehicle whose driver has gone can go to another" {
  expect rewrites(:add_vehicle(driven(rav, cy)))
    == [:add_vehicle(driven(rav, ann)), :add_vehicle(driven(rav, bo))]
  expect rewrites(:remove_driver("Bo", none)) == [:remove_driver("Bo", "Ann")]
}

test "a change that finds something else in place can be made anyway" {
  expect rewrites(:move(farm, flat)) == [:move(home, flat)]
  expect rewrites(:set_cover(fiat, :full, :collision)) == [:set_cover(fiat, :liability, :collision)]
}

test "a change of band is only offered for its own driver, and if it still changes something" {
  expect rewrites(:set_age("Bo", :adult, :senior)) == [:set_age("Bo", :young, :senior)]
  expect offered(:set_age("Bo", :adult, :young)) == [:withdraw]
  expect offered(:set_age("Cy", :young, :senior)) == [:withdraw]
}

test "a car that came earlier can still get the later amendment's cover and driver" {
  wanted = Vehicle { car: fiat, cover: :full, driver: "Ann" }
  updates: List<Change> = [:set_cover(fiat, :liability, :full), :set_driver(fiat, "Bo", "Ann")]
  expect rewrites(:add_vehicle(wanted)) == updates
  expect rewrites(:replace_vehicle(civic, wanted)) == updates + [Change.remove_vehicle(civic)]
}

test "a change that has already happened, or can't, can only be withdrawn" {
  expect offered(:add_driver(bo)) == [:withdraw]
  expect offered(:move(farm, home)) == [:withdraw]
  expect offered(:remove_driver("Cy", none)) == [:withdraw]
  expect offered(:remove_vehicle(civic), terms: opening) == [:withdraw]
}

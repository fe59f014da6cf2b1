import ./fixtures { ann, bo, civic, driven, farm, fiat, flat, home, opening, rav }

fn entered(steps: [Change]) -> List<Change> {
  var changes = List<Change>()
  for step in steps { changes = with_change(opening, changes, step) }
  changes
}

test "a second thought replaces the first" {
  expect entered([
    :set_cover(civic, :liability, :collision),
    :add_driver(bo),
    :set_cover(civic, :collision, :full),
  ]) == [:set_cover(civic, :liability, :full), :add_driver(bo)]
  expect entered([:move(home, flat), :move(flat, farm)]) == [:move(home, farm)]
  expect entered([
    :replace_vehicle(civic, driven(rav, ann)),
    :replace_vehicle(rav, driven(fiat, ann)),
  ]) == [:replace_vehicle(civic, driven(fiat, ann))]
  expect entered([:add_vehicle(driven(rav, ann)), :set_cover(rav, :liability, :full)])
    == [:add_vehicle(Vehicle { car: rav, cover: :full, driver: "Ann" })]
}

test "a change that's put back leaves nothing" {
  expect entered([:move(home, flat), :move(flat, home)]).is_empty()
  expect entered([:add_driver(bo), :remove_driver("Bo", none)]).is_empty()
  expect entered([:add_vehicle(driven(rav, ann)), :remove_vehicle(rav)]).is_empty()
}

test "changes stay apart if folding them would alter the outcome" {
  other_car: List<Change> = [:add_vehicle(driven(rav, ann)), :set_cover(civic, :liability, :full)]
  expect entered(other_car) == other_car
  driver_comes_later: List<Change> = [
    :add_vehicle(driven(rav, ann)),
    :add_driver(bo),
    :set_driver(rav, "Ann", "Bo"),
  ]
  expect entered(driver_comes_later) == driver_comes_later
}

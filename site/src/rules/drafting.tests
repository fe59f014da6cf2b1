import ./fixtures { ann, bo, civic, cy, driven, farm, fiat, flat, home, opening, rav }

fn entered(steps: [Change]) -> List<Change> {
  var changes = List<Change>()
  for step in steps { changes = with_change(opening, changes, step) }
  changes
}

test "a second thought replaces the first" {
  expect entered([
    :set_cover(civic, :liability, :collision),
    :add_driver(bo),
    :set_cover(civic, :collision, :full),
  ]) == [:set_cover(civic, :liability, :full), :add_driver(bo)]
  expect entered([:move(home, flat), :move(flat, farm)]) == [:move(home, farm)]
  expect entered([
    :replace_vehicle(civic, driven(rav, ann)),
    :replace_vehicle(rav, driven(fiat, ann)),
  ]) == [:replace_vehicle(civic, driven(fiat, ann))]
  expect entered([:add_vehicle(driven(rav, ann)), :set_cover(rav, :liability, :full)])
    == [:add_vehicle(Vehicle { car: rav, cover: :full, driver: "Ann" })]
}

test "a change that's put back leaves nothing" {
  expect entered([:move(home, flat), :move(flat, home)]).is_empty()
  expect entered([:add_driver(bo), :remove_driver("Bo", none)]).is_empty()
  expect entered([:add_vehicle(driven(rav, ann)), :remove_vehicle(rav)]).is_empty()
}

test "changes stay apart if folding them would alter the outcome" {
  other_car: List<Change> = [:add_vehicle(driven(rav, ann)), :set_cover(civic, :liability, :full)]
  expect entered(other_car) == other_car
  driver_comes_later: List<Change> = [
    :add_vehicle(driven(rav, ann)),
    :add_driver(bo),
    :set_driver(rav, "Ann", "Bo"),
  ]
  expect entered(driver_comes_later) == driver_comes_later
}

// The terms that the form shows, on which a change that doesn't fit has no effect.
fn shown(changes: [Change]) -> Terms {
  var terms = copy opening
  for change in changes { terms = change.applied_to(terms) }
  terms
}

fn picking(changes: List<Change>, name: Text, to: Age) -> List<Change> {
  from = shown(changes).age_of(name) else panic("they're listed")
  with_change(opening, changes, :set_age(name, from, to))
}

const ann_is_senior = Change.set_age("Ann", :adult, :senior)
const ann_is_young = Change.set_age("Ann", :adult, :young)

test "a band that's picked again leaves one change in its place, or none" {
  // The second move doesn't fit.
  other = each(Change.move(home, flat), Change.move(farm, flat))
  expect picking([other], "Ann", :senior) == [other, ann_is_senior]
  expect picking([ann_is_senior, other], "Ann", :young) == [ann_is_young, other]
  expect picking([ann_is_senior, other], "Ann", :adult) == [other]
}

test "a band that no longer fits the date gives way to the next pick" {
  expect picking([:set_age("Ann", :young, :adult)], "Ann", :senior) == [ann_is_senior]
}

test "a band alters its own driver's addition, if that's what lists them" {
  expect picking([:add_driver(bo), :add_driver(cy), ann_is_senior], "Bo", :adult)
    == [:add_driver(Driver { ..bo, age: :adult }), :add_driver(cy), ann_is_senior]
  expect picking([:add_driver(ann)], "Ann", :senior) == [:add_driver(ann), ann_is_senior]
}

type Person = Int where 0 <= it <= 2
type Entered = joins(Person, Age) | leaves(Person, Person) | ages(Person, Age, Age) | drives(Person)

fn Entered.change(self) -> Change {
  names: List<Text> = ["Ann", "Bo", "Cy"]
  match self {
    :joins(who, age) => :add_driver(Driver { name: names[who], age })
    :leaves(who, heir) => :remove_driver(names[who], names[heir])
    :ages(who, from, to) => :set_age(names[who], from, to)
    :drives(who) => :set_driver(civic, "Ann", names[who])
  }
}

test "whatever is on the form, a pick sets just that band, and another pick adds no change" (
  steps: [Entered; 6],
  age: Age,
  again: Age,
) {
  changes = steps.map(it => it.change())
  before = shown(changes)
  for driver in before.drivers.filter(it => it.age != age) {
    picked = picking(changes, driver.name, age)
    expect shown(picked) == Change.set_age(driver.name, driver.age, age).applied_to(before)
    if outcome(opening, changes) is not none { expect outcome(opening, picked) is not none }
    expect picking(picked, driver.name, again).size <= max(changes.size, picked.size)
  }
}

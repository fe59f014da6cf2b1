// A slow, plain model of a policy, written from README.md and the sheet of rates. It shares the
// program's types and calls none of its functions, so that one slip can't be in both.
import ./remedies { Decision }
import ./terms { Address, Car, Change, Driver, Terms, Vehicle }

pub data PlainTerms { vehicles: List<Vehicle>, drivers: List<Driver>, address: Address }

pub fn plain(terms: Terms) -> PlainTerms {
  PlainTerms { vehicles: terms.vehicles, drivers: terms.drivers, address: terms.address }
}

fn is_same_car(a: Car, b: Car) -> Bool {
  a.plate == b.plate and a.model.lower_ascii() == b.model.lower_ascii()
}

fn PlainTerms.find(self, car: Car) -> Size? { @vehicles.find_where(it => is_same_car(it.car, car)) }

fn PlainTerms.is_sound(self) -> Bool {
  names = Set.of(@drivers.map(it => it.name))
  @vehicles.all(it => names.has(it.driver))
    and Set.of(@drivers.map(it => it.name.lower_ascii())).size == @drivers.size
    and Set.of(@vehicles.map(it => it.car.plate)).size == @vehicles.size
}

// This is none if the change doesn't find what it was written for, or leaves unsound terms. They
// may have no vehicle, since that's only asked of a day.
pub fn PlainTerms.after(self, change: Change) -> PlainTerms? {
  var next = copy self
  match change {
    :add_vehicle(vehicle) => next.vehicles.push(vehicle)
    :remove_vehicle(car) => _ = next.vehicles.remove(try @find(car))
    :replace_vehicle(outgoing, incoming) => {
      if is_same_car(outgoing, incoming.car) { return none }
      next.vehicles[try @find(outgoing)] = incoming
    }
    :set_cover(car, from, to) => {
      at = try @find(car)
      if @vehicles[at].cover != from { return none }
      next.vehicles[at].cover = to
    }
    :set_driver(car, from, to) => {
      at = try @find(car)
      if @vehicles[at].driver != from { return none }
      next.vehicles[at].driver = to
    }
    :add_driver(driver) => next.drivers.push(driver)
    :remove_driver(name, successor) => {
      _ = next.drivers.remove(try @drivers.find_where(it => it.name == name))
      for edit vehicle in next.vehicles {
        if vehicle.driver == name { vehicle.driver = try successor }
      }
    }
    :move(from, to) => {
      if @address != from { return none }
      next.address = to
    }
    :set_age(name, from, to) => next.drivers[try @drivers.find(Driver { name, age: from })].age = to
  }

  if next.is_sound() { next } else { none }
}

// The yearly rate in cents.
pub fn PlainTerms.rate(self) -> Int {
  area = match @address.area {
    :rural => 90
    :suburb => 100
    :city => 130
  }

  var cents = 0
  for driver in @drivers {
    (fee, age) = match driver.age {
      :young => (180_00, 160)
      :adult => (40_00, 100)
      :senior => (60_00, 115)
    }

    cents += fee
    for vehicle in @vehicles {
      if vehicle.driver != driver.name { continue }
      body = match vehicle.car.body {
        :compact => 520_00
        :sedan => 600_00
        :suv => 740_00
        :pickup => 680_00
        :sports => 1100_00
      }

      cover = match vehicle.cover {
        :liability => 100
        :collision => 145
        :full => 180
      }

      cents += body * cover * area * age / (100 * 100 * 100)
    }
  }

  cents
}

// A change keeps the name that it's given as it's entered, and a part adds what it was written as.
pub data Name { amendment: Int, nth: Int, part: Change? = none }

// `change` is none once it has been withdrawn.
pub data Line { amendment: Int, day: Int, name: Name, change: Change? }

// For each notice, `disturbed` has how the changes stood that it, or one that it corrected, has
// rewritten, split or withdrawn.
pub data PlainPolicy {
  length: Int,
  opening: PlainTerms,
  lines: List<Line> = [],
  disturbed: List<Map<Name, Change>> = [],
}

// Each day's terms.
pub fn PlainPolicy.days(self) -> List<PlainTerms> {
  var terms = copy @opening, days = List<PlainTerms>()
  for day in 0..@length {
    for line in @lines {
      if line.day == day {
        terms = line.made_to(terms) else panic("a line on file doesn't fit")
      }
    }

    if terms.vehicles.is_empty() { panic("a day has no vehicle") }
    days.push(terms)
  }

  days
}

fn Line.made_to(self, terms: PlainTerms) -> PlainTerms? { terms.after(@change else return terms) }

// The cars that the line takes off these terms, or lists in another way.
fn Line.alters(self, terms: PlainTerms) -> List<Car> {
  next = @made_to(terms) else panic("only a line that fits is asked")
  terms.vehicles.filter(it => not next.vehicles.has(it)).map(it => it.car)
}

// The line replaces a car whose cover or main driver is neither as it's `on_file` nor the new
// car's.
fn Line.ends_something(self, on_file: PlainTerms, terms: PlainTerms) -> Bool {
  some(:replace_vehicle(outgoing, new)) = @change else return false
  was = on_file.vehicles[on_file.find(outgoing) else panic("a line on file doesn't fit")]
  now = terms.vehicles[terms.find(outgoing) else panic("only a line that fits is asked")]
  not [was.cover, new.cover].has(now.cover) or not [was.driver, new.driver].has(now.driver)
}

// Each day's price.
pub fn PlainPolicy.prices(self) -> List<Int> {
  var prices = List<Int>()
  for day, terms in @days() {
    rate = terms.rate()
    prices.push(rate * (day + 1) / @length - rate * day / @length)
  }

  prices
}

// What each amendment adds to the premium of those before it, in order of effect.
pub fn PlainPolicy.charges(self) -> List<(Int?, Int)> {
  var paid = PlainPolicy { ..self, lines: [] }.prices().sum()
  var charges: List<(Int?, Int)> = [(none, paid)]
  for i, line in @lines {
    if @lines.get(i + 1)?.amendment == line.amendment { continue }
    premium = PlainPolicy { ..self, lines: @lines[..i + 1] }.prices().sum()
    charges.push((line.amendment, premium - paid))
    paid = premium
  }

  charges
}

// The change replaces a car with one that has another cover or main driver.
fn PlainTerms.calls_for_a_warning(self, change: Change) -> Bool {
  :replace_vehicle(outgoing, new) = change else return false
  @vehicles.any(it => is_same_car(it.car, outgoing) and Vehicle { ..it, car: new.car } != new)
}

// Whether a later line was raised, the changes that it could be restored to, and those of them that
// come with a warning.
pub data Fate { is_raised: Bool, restorable: List<Change>, warned: List<Change> }

fn PlainPolicy.push(edit self, edit terms: PlainTerms, line: Line) {
  terms = line.made_to(terms) else panic("a line that's put on file doesn't fit")
  @lines.push(line)
}

// The change can be made, and doesn't take the last vehicle unless one is still to come.
fn PlainTerms.allows(self, change: Change, is_to_come: Bool) -> Bool {
  next = @after(change) else return false
  is_to_come or @vehicles.is_empty() or not next.vehicles.is_empty()
}

// The names under which the line at this position could come back as it was. The whole is asked
// about at the first of its parts.
fn restorable_names(
  on_file: [Line],
  position: Int,
  inherited: Map<Name, Change>,
  terms: PlainTerms,
  is_to_come: Bool,
) -> List<Name> {
  line = on_file[position]
  whole = Name { ..line.name, part: none }
  var names: List<Name> = [line.name]
  if line.name != whole
      and not on_file[..position].any(it => Name { ..it.name, part: none } == whole) {
    names.insert(0, whole)
  }

  names.filter(
    name => inherited.get(name) is some(was)
      and terms.allows(was, is_to_come)
      and (name, some(was)) != (line.name, line.change)
  )
}

// Goes through the rest of this line's amendment as if it had left no vehicle. Returns whether one
// is added, and the terms that the lines meet until then, by their positions.
fn without_a_vehicle(
  on_file: [Line],
  position: Int,
  inherited: Map<Name, Change>,
  decisions: Map<Int, Decision>,
  before: PlainTerms,
) -> (Bool, Map<Int, PlainTerms>) {
  var terms = PlainTerms { ..before, vehicles: [] }, met = Map<Int, PlainTerms>()
  for at in position + 1..on_file.size {
    line = on_file[at]
    if line.amendment != on_file[position].amendment { break }
    met[at] = terms
    is_raised = line.made_to(terms) is none
      or not restorable_names(on_file, at, inherited, terms, false).is_empty()
    made: Change? = match decisions.get(at) {
      _ if not is_raised => line.change
      some(:leave) => line.change
      some(:rewrite(other)) => other
      some(:restore(original)) => original.change
      else => none
    }

    terms = terms.after(made else continue) else continue
    if not terms.vehicles.is_empty() { return (true, met) }
  }

  (false, met)
}

// Takes off the amendment that's `undone`, slots the new one in, and returns each later line's
// fate. `decisions` has what to do about those that were raised, by their old positions, and
// `declined` the positions of those that were offered back in vain.
pub fn PlainPolicy.amend(
  edit self,
  day: Int,
  changes: [Change],
  decisions: Map<Int, Decision>,
  declined: [Int],
  undone: Int?,
) -> List<Fate> {
  on_file = replace(edit @lines, [])
  amendment = @disturbed.size + 1
  inherited: Map<Name, Change> = if undone is some(number) { @disturbed[number - 1] } else { Map() }
  old_place = on_file.find_where(it => it.amendment == undone)
  place = on_file.find_where(it => it.day > day or (it.day == day and it.amendment == undone))
    else on_file.size

  var terms = copy @opening, next_found = copy @opening, fates = List<Fate>()
  var disturbed = copy inherited, made_whole: Name? = none
  var supposed = Map<Int, PlainTerms>()
  for position in 0..=on_file.size {
    if position == place {
      for nth, change in changes {
        @push(edit terms, Line { amendment, day, name: Name { amendment, nth }, change })
      }
    }

    line = on_file.get(position) else break
    found = copy next_found
    next_found = line.made_to(found) else panic("a line on file doesn't fit")
    whole = Name { ..line.name, part: none }
    if line.amendment == undone { continue }
    if position < place and position < (old_place else place) {
      @push(edit terms, line)
      continue
    }

    if whole == made_whole {
      fates.push(Fate { is_raised: false, restorable: [], warned: [] })
      continue
    }

    (is_added, met) = without_a_vehicle(on_file, position, inherited, decisions, terms)
    is_to_come = is_added and not supposed.has(position)
    fits = line.change is none or line.change is some(it) and terms.allows(it, is_to_come)
    var names = restorable_names(on_file, position, inherited, terms, is_to_come)

    // While a removal is held back, an addition can come back as if that had been made.
    if supposed.get(position) is some(vacant) and (line.change is none or not fits) {
      additions = restorable_names(on_file, position, inherited, vacant, false)
      if additions.any(name => inherited[name] is :add_vehicle(_))
          or line.change is some(:add_vehicle(_) | :replace_vehicle(_, _)) {
        names = additions
      }
    }

    is_restored = not names.is_empty() and decisions.get(position) is some(:restore(_))
    var wanted = List<Change>()
    if line.change is some(change) and not is_restored { wanted.push(change) }
    if inherited.get(line.name) is some(was) and not declined.has(position) { wanted.push(was) }
    if wanted.any(it => terms.allows(it, true) and not terms.allows(it, is_to_come)) {
      for at, vacant in met { _ = supposed.get_or_insert(at, vacant) }
    }

    meant = line.alters(found)
    is_raised = not names.is_empty()
      or not fits
      or line.alters(terms).any(car => not meant.any(it => is_same_car(it, car)))
      or line.ends_something(found, terms)
    restorable = names.map(name => inherited[name])
    warned = restorable.filter(it => terms.calls_for_a_warning(it))
    fates.push(Fate { is_raised, restorable, warned })

    decision: Decision = if is_raised {
      decisions.get(position) else panic("a conflict wasn't raised")
    } else {
      :leave
    }

    made: List<Line> = match decision {
      :rewrite(other) => [Line { ..line, change: other }]
      :split(parts) =>
        parts.map(it => Line { ..line, name: Name { ..whole, part: it }, change: it })
      :confirm | :leave => [line]
      :withdraw => [Line { ..line, change: none }]
      :restore(original) => {
        name = if original.is_whole { whole } else { line.name }
        if name != line.name { made_whole = name }
        [Line { ..line, name, change: inherited[name] }]
      }
    }

    for it in made { @push(edit terms, it) }
    if decision is :rewrite(_) | :split(_) | :withdraw and line.change is some(was) {
      _ = disturbed.get_or_insert(line.name, was)
    }
  }

  @disturbed.push(disturbed)
  fates
}

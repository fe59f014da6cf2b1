// A slow, plain model of a policy, written from README.md and the sheet of rates. It shares the
// program's types and calls none of its functions, so that one slip can't be in both.
import ./remedies { Decision }
import ./terms { Address, Car, Change, Driver, Terms, Vehicle }

pub data PlainTerms { vehicles: List<Vehicle>, drivers: List<Driver>, address: Address }

pub fn plain(terms: Terms) -> PlainTerms {
  PlainTerms { vehicles: terms.vehicles, drivers: terms.drivers, address: terms.address }
}

fn is_same_car(a: Car, b: Car) -> Bool {
  a.plate == b.plate and a.model.lower_ascii() == b.model.lower_ascii()
}

fn PlainTerms.find(self, car: Car) -> Size? { @vehicles.find_where(it => is_same_car(it.car, car)) }

fn PlainTerms.is_sound(self) -> Bool {
  names = Set.of(@drivers.map(it => it.name))
  not @vehicles.is_empty()
    and @vehicles.all(it => names.has(it.driver))
    and Set.of(@drivers.map(it => it.name.lower_ascii())).size == @drivers.size
    and Set.of(@vehicles.map(it => it.car.plate)).size == @vehicles.size
}

// This is none if the change doesn't find what it was written for, or leaves unsound terms.
pub fn PlainTerms.after(self, change: Change) -> PlainTerms? {
  var next = copy self
  match change {
    :add_vehicle(vehicle) => next.vehicles.push(vehicle)
    :remove_vehicle(car) => _ = next.vehicles.remove(try @find(car))
    :replace_vehicle(outgoing, incoming) => {
      if is_same_car(outgoing, incoming.car) { return none }
      next.vehicles[try @find(outgoing)] = incoming
    }
    :set_cover(car, from, to) => {
      at = try @find(car)
      if @vehicles[at].cover != from { return none }
      next.vehicles[at].cover = to
    }
    :set_driver(car, from, to) => {
      at = try @find(car)
      if @vehicles[at].driver != from { return none }
      next.vehicles[at].driver = to
    }
    :add_driver(driver) => next.drivers.push(driver)
    :remove_driver(name, successor) => {
      _ = next.drivers.remove(try @drivers.find_where(it => it.name == name))
      for edit vehicle in next.vehicles {
        if vehicle.driver == name { vehicle.driver = try successor }
      }
    }
    :move(from, to) => {
      if @address != from { return none }
      next.address = to
    }
    :set_age(name, from, to) => next.drivers[try @drivers.find(Driver { name, age: from })].age = to
  }

  if next.is_sound() { next } else { none }
}

// The yearly rate in cents.
pub fn PlainTerms.rate(self) -> Int {
  area = match @address.area {
    :rural => 90
    :suburb => 100
    :city => 130
  }

  var cents = 0
  for driver in @drivers {
    (fee, age) = match driver.age {
      :young => (180_00, 160)
      :adult => (40_00, 100)
      :senior => (60_00, 115)
    }

    cents += fee
    for vehicle in @vehicles {
      if vehicle.driver != driver.name { continue }
      body = match vehicle.car.body {
        :compact => 520_00
        :sedan => 600_00
        :suv => 740_00
        :pickup => 680_00
        :sports => 1100_00
      }

      cover = match vehicle.cover {
        :liability => 100
        :collision => 145
        :full => 180
      }

      cents += body * cover * area * age / (100 * 100 * 100)
    }
  }

  cents
}

// A change keeps the name that it's given as it's entered, and a part adds what it was written as.
pub data Name { amendment: Int, nth: Int, part: Change? = none }

// `change` is none once it has been withdrawn.
pub data Line { amendment: Int, day: Int, name: Name, change: Change? }

// For each notice, `disturbed` has how the changes stood that it, or one that it corrected, has
// rewritten, split or withdrawn.
pub data PlainPolicy {
  length: Int,
  opening: PlainTerms,
  lines: List<Line> = [],
  disturbed: List<Map<Name, Change>> = [],
}

// Each day's terms.
pub fn PlainPolicy.days(self) -> List<PlainTerms> {
  var terms = copy @opening, days = List<PlainTerms>()
  for day in 0..@length {
    for line in @lines {
      if line.day == day {
        terms = line.made_to(terms) else panic("a line on file doesn't fit")
      }
    }

    days.push(terms)
  }

  days
}

fn Line.made_to(self, terms: PlainTerms) -> PlainTerms? { terms.after(@change else return terms) }

// The cars that the line takes off these terms, or lists in another way.
fn Line.alters(self, terms: PlainTerms) -> List<Car> {
  next = @made_to(terms) else panic("only a line that fits is asked")
  terms.vehicles.filter(it => not next.vehicles.has(it)).map(it => it.car)
}

// The line replaces a car whose cover or main driver is neither as it's `on_file` nor the new
// car's.
fn Line.ends_something(self, on_file: PlainTerms, terms: PlainTerms) -> Bool {
  some(:replace_vehicle(outgoing, new)) = @change else return false
  was = on_file.vehicles[on_file.find(outgoing) else panic("a line on file doesn't fit")]
  now = terms.vehicles[terms.find(outgoing) else panic("only a line that fits is asked")]
  not [was.cover, new.cover].has(now.cover) or not [was.driver, new.driver].has(now.driver)
}

// Each day's price.
pub fn PlainPolicy.prices(self) -> List<Int> {
  var prices = List<Int>()
  for day, terms in @days() {
    rate = terms.rate()
    prices.push(rate * (day + 1) / @length - rate * day / @length)
  }

  prices
}

// What each amendment adds to the premium of those before it, in order of effect.
pub fn PlainPolicy.charges(self) -> List<(Int?, Int)> {
  var paid = PlainPolicy { ..self, lines: [] }.prices().sum()
  var charges: List<(Int?, Int)> = [(none, paid)]
  for i, line in @lines {
    if @lines.get(i + 1)?.amendment == line.amendment { continue }
    premium = PlainPolicy { ..self, lines: @lines[..i + 1] }.prices().sum()
    charges.push((line.amendment, premium - paid))
    paid = premium
  }

  charges
}

// The change replaces a car with one that has another cover or main driver.
fn PlainTerms.calls_for_a_warning(self, change: Change) -> Bool {
  :replace_vehicle(outgoing, new) = change else return false
  @vehicles.any(it => is_same_car(it.car, outgoing) and Vehicle { ..it, car: new.car } != new)
}

// Whether a later line was raised, the changes that it could be restored to, and those of them that
// come with a warning.
pub data Fate { is_raised: Bool, restorable: List<Change>, warned: List<Change> }

fn PlainPolicy.push(edit self, edit terms: PlainTerms, line: Line) {
  terms = line.made_to(terms) else panic("a line that's put on file doesn't fit")
  @lines.push(line)
}

// Takes off the amendment that's `undone`, slots the new one in, and returns each later line's
// fate. `decisions` has what to do about those that were raised, by their old positions.
pub fn PlainPolicy.amend(
  edit self,
  day: Int,
  changes: [Change],
  decisions: Map<Int, Decision>,
  undone: Int?,
) -> List<Fate> {
  on_file = replace(edit @lines, [])
  amendment = @disturbed.size + 1
  inherited: Map<Name, Change> = if undone is some(number) { @disturbed[number - 1] } else { Map() }
  old_place = on_file.find_where(it => it.amendment == undone)
  place = on_file.find_where(it => it.day > day or (it.day == day and it.amendment == undone))
    else on_file.size

  var terms = copy @opening, next_found = copy @opening, fates = List<Fate>()
  var disturbed = copy inherited, made_whole: Name? = none
  for position in 0..=on_file.size {
    if position == place {
      for nth, change in changes {
        @push(edit terms, Line { amendment, day, name: Name { amendment, nth }, change })
      }
    }

    line = on_file.get(position) else break
    found = copy next_found
    next_found = line.made_to(found) else panic("a line on file doesn't fit")
    whole = Name { ..line.name, part: none }
    if line.amendment == undone { continue }
    if position < place and position < (old_place else place) {
      @push(edit terms, line)
      continue
    }

    if whole == made_whole {
      fates.push(Fate { is_raised: false, restorable: [], warned: [] })
      continue
    }

    // The whole is asked about at the first of its parts.
    var names: List<Name> = [line.name]
    if line.name != whole
        and not on_file[..position].any(it => Name { ..it.name, part: none } == whole) {
      names.insert(0, whole)
    }

    names.retain(
      name => inherited.get(name) is some(was)
        and terms.after(was) is not none
        and (name, some(was)) != (line.name, line.change)
    )
    meant = line.alters(found)
    is_raised = not names.is_empty()
      or line.made_to(terms) is none
      or line.alters(terms).any(car => not meant.any(it => is_same_car(it, car)))
      or line.ends_something(found, terms)
    restorable = names.map(name => inherited[name])
    warned = restorable.filter(it => terms.calls_for_a_warning(it))
    fates.push(Fate { is_raised, restorable, warned })

    decision: Decision = if is_raised {
      decisions.get(position) else panic("a conflict wasn't raised")
    } else {
      :leave
    }

    made: List<Line> = match decision {
      :rewrite(other) => [Line { ..line, change: other }]
      :split(parts) =>
        parts.map(it => Line { ..line, name: Name { ..whole, part: it }, change: it })
      :confirm | :leave => [line]
      :withdraw => [Line { ..line, change: none }]
      :restore(original) => {
        name = if original.is_whole { whole } else { line.name }
        if name != line.name { made_whole = name }
        [Line { ..line, name, change: inherited[name] }]
      }
    }

    for it in made { @push(edit terms, it) }
    if decision is :rewrite(_) | :split(_) | :withdraw and line.change is some(was) {
      _ = disturbed.get_or_insert(line.name, was)
    }
  }

  @disturbed.push(disturbed)
  fates
}

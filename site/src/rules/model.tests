// A slow, plain model of a policy, written from README.md and the sheet of rates. It shares the
// program's types and calls none of its functions, so that one slip can't be in both.
import ./remedies { Decision }
import ./terms { Address, Car, Change, Driver, Terms, Vehicle }

pub data PlainTerms { vehicles: List<Vehicle>, drivers: List<Driver>, address: Address }

pub fn plain(terms: Terms) -> PlainTerms {
  PlainTerms { vehicles: terms.vehicles, drivers: terms.drivers, address: terms.address }
}

fn is_same_car(a: Car, b: Car) -> Bool {
  a.plate == b.plate and a.model.lower_ascii() == b.model.lower_ascii()
}

fn PlainTerms.find(self, car: Car) -> Size? { @vehicles.find_where(it => is_same_car(it.car, car)) }

fn PlainTerms.is_sound(self) -> Bool {
  names = Set.of(@drivers.map(it => it.name))
  not @vehicles.is_empty()
    and @vehicles.all(it => names.has(it.driver))
    and names.size == @drivers.size
    and Set.of(@vehicles.map(it => it.car.plate)).size == @vehicles.size
}

// This is none if the change doesn't find what it was written for, or leaves unsound terms.
pub fn PlainTerms.after(self, change: Change) -> PlainTerms? {
  var next = copy self
  match change {
    :add_vehicle(vehicle) => next.vehicles.push(vehicle)
    :remove_vehicle(car) => _ = next.vehicles.remove(try @find(car))
    :replace_vehicle(outgoing, incoming) => {
      if is_same_car(outgoing, incoming.car) { return none }
      next.vehicles[try @find(outgoing)] = incoming
    }
    :set_cover(car, from, to) => {
      at = try @find(car)
      if @vehicles[at].cover != from { return none }
      next.vehicles[at].cover = to
    }
    :set_driver(car, from, to) => {
      at = try @find(car)
      if @vehicles[at].driver != from { return none }
      next.vehicles[at].driver = to
    }
    :add_driver(driver) => next.drivers.push(driver)
    :remove_driver(name, successor) => {
      _ = next.drivers.remove(try @drivers.find_where(it => it.name == name))
      for edit vehicle in next.vehicles {
        if vehicle.driver == name { vehicle.driver = try successor }
      }
    }
    :move(from, to) => {
      if @address != from { return none }
      next.address = to
    }
  }

  if next.is_sound() { next } else { none }
}

// The yearly rate in cents.
pub fn PlainTerms.rate(self) -> Int {
  area = match @address.area {
    :rural => 90
    :suburb => 100
    :city => 130
  }

  var cents = 0
  for driver in @drivers {
    (fee, age) = match driver.age {
      :young => (180_00, 160)
      :adult => (40_00, 100)
      :senior => (60_00, 115)
    }

    cents += fee
    for vehicle in @vehicles {
      if vehicle.driver != driver.name { continue }
      body = match vehicle.car.body {
        :compact => 520_00
        :sedan => 600_00
        :suv => 740_00
        :pickup => 680_00
        :sports => 1100_00
      }

      cover = match vehicle.cover {
        :liability => 100
        :collision => 145
        :full => 180
      }

      cents += body * cover * area * age / (100 * 100 * 100)
    }
  }

  cents
}

// `change` is none once it has been withdrawn.
pub data Line { amendment: Int, day: Int, change: Change? }
pub data PlainPolicy { length: Int, opening: PlainTerms, lines: List<Line> = [] }

// Each day's terms.
pub fn PlainPolicy.days(self) -> List<PlainTerms> {
  var terms = copy @opening, days = List<PlainTerms>()
  for day in 0..@length {
    for line in @lines {
      if line.day == day {
        terms = line.made_to(terms) else panic("a line on file doesn't fit")
      }
    }

    days.push(terms)
  }

  days
}

fn Line.made_to(self, terms: PlainTerms) -> PlainTerms? { terms.after(@change else return terms) }

// The cars that the line takes off these terms, or lists in another way.
fn Line.alters(self, terms: PlainTerms) -> List<Car> {
  next = @made_to(terms) else panic("only a line that fits is asked")
  terms.vehicles.filter(it => not next.vehicles.has(it)).map(it => it.car)
}

// The line replaces a car whose cover or main driver is neither as it's `on_file` nor the new
// car's.
fn Line.ends_something(self, on_file: PlainTerms, terms: PlainTerms) -> Bool {
  some(:replace_vehicle(outgoing, new)) = @change else return false
  was = on_file.vehicles[on_file.find(outgoing) else panic("a line on file doesn't fit")]
  now = terms.vehicles[terms.find(outgoing) else panic("only a line that fits is asked")]
  not [was.cover, new.cover].has(now.cover) or not [was.driver, new.driver].has(now.driver)
}

// Each day's price.
pub fn PlainPolicy.prices(self) -> List<Int> {
  var prices = List<Int>()
  for day, terms in @days() {
    rate = terms.rate()
    prices.push(rate * (day + 1) / @length - rate * day / @length)
  }

  prices
}

// What each amendment adds to the premium of those before it, in order of effect.
pub fn PlainPolicy.charges(self) -> List<(Int?, Int)> {
  var paid = PlainPolicy { ..self, lines: [] }.prices().sum()
  var charges: List<(Int?, Int)> = [(none, paid)]
  for i, line in @lines {
    if @lines.get(i + 1)?.amendment == line.amendment { continue }
    premium = PlainPolicy { ..self, lines: @lines[..i + 1] }.prices().sum()
    charges.push((line.amendment, premium - paid))
    paid = premium
  }

  charges
}

// Slots the amendment in, and returns whether each later line was raised. `decisions` has what to
// do about those that were, by their old positions.
pub fn PlainPolicy.amend(
  edit self,
  day: Int,
  changes: [Change],
  decisions: Map<Int, Decision>,
) -> List<Bool> {
  on_file = copy @lines
  var found = copy @days()[day]
  amendment = (on_file.map(it => it.amendment).max() else 0) + 1
  @lines.retain(it => it.day <= day)
  for change in changes { @lines.push(Line { amendment, day, change }) }

  var terms = copy @days()[day], raised = List<Bool>()
  for position, line in on_file {
    if line.day <= day { continue }
    var made: List<Change?> = [line.change]
    meant = line.alters(found)
    is_raised = line.made_to(terms) is none
      or line.alters(terms).any(car => not meant.any(it => is_same_car(it, car)))
      or line.ends_something(found, terms)
    found = line.made_to(found) else panic("a line on file doesn't fit")
    if is_raised {
      decision = decisions.get(position) else panic("a conflict wasn't raised")
      made = match decision {
        :rewrite(other) => [some(other)]
        :split(parts) => parts.map(it => some(it))
        :restore(original) => [some(original.change)]
        :confirm | :leave => [line.change]
        :withdraw => [none]
      }
    }

    for change in made {
      replayed = Line { ..line, change }
      terms = replayed.made_to(terms) else panic("a rewrite doesn't fit")
      @lines.push(replayed)
    }

    raised.push(is_raised)
  }

  raised
}

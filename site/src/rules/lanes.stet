// Lays the year out for the timeline, with a lane for each vehicle, driver and address.
import ./stretches { Stretch }
import ./terms { Car, Terms }

pub type Subject = vehicle | driver | address
pub type Effect = same | added | removed | changed

// How something is listed for the days in `from..until`, without and with the amendment. It's none
// where it isn't on the policy.
pub data Span { from: Int, until: Int, was: Text?, now: Text? }

// `tag` tells apart two cars of the same model.
pub data Name { subject: Subject, title: Text, tag: Text = "" }
pub data Lane { name: Name, spans: List<Span> }

pub fn Span.effect(self) -> Effect {
  if @was == @now { return :same }
  if @was is none { :added } else if @now is none { :removed } else { :changed }
}

// Vehicles come first, then drivers and then addresses, each in the order that they appear.
pub fn lanes(stretches: [Stretch]) -> List<Lane> {
  var spans = Map<Name, List<Span>>(), cars = List<Car>()
  for stretch in stretches {
    was = listings(stretch.was, edit cars)
    now = listings(stretch.now, edit cars)
    for name in Set.of(was.keys() + now.keys()) {
      span = Span {
        from: stretch.from,
        until: stretch.until,
        was: was.get(name),
        now: now.get(name),
      }

      extend(edit spans.get_or_insert(name, []), span)
    }
  }

  spans
    .map((name, its_spans) => Lane { name, spans: its_spans })
    .sorted_by(lane => Int(lane.name.subject))
}

fn listings(terms: Terms, edit cars: List<Car>) -> Map<Name, Text> {
  var listed = Map<Name, Text>()
  for it in terms.vehicles {
    title = first_spelling(it.car, edit cars)
    listed[Name { subject: :vehicle, title, tag: it.car.plate }] = "{it.cover.label} · {it.driver}"
  }

  for it in terms.drivers {
    listed[Name { subject: :driver, title: it.name }] = it.age.label
  }

  listed[Name { subject: :address, title: terms.address.street }] = terms.address.area.label
  listed
}

// A car that comes back spelled another way stays in its lane. `seen` has the cars so far.
fn first_spelling(car: Car, edit seen: List<Car>) -> Text {
  if seen.first_where(it => it.is_same_as(car)) is some(first) { return first.model }
  seen.push(car)
  car.model
}

fn extend(edit spans: List<Span>, span: Span) {
  if spans.last() is some(last)
      and (last.until, last.was, last.now) == (span.from, span.was, span.now) {
    spans[spans.size - 1].until = span.until
  } else {
    spans.push(span)
  }
}

// Gives each of these days, which are in order, the first row in which its pin has `room` days to
// itself.
pub fn pin_rows(days: [Int], room: Int) -> List<Size> {
  var last_in_row = List<Int>(), rows = List<Size>()
  for day in days {
    row = last_in_row.find_where(last => day - last >= room) else last_in_row.size
    if row == last_in_row.size { last_in_row.push(day) } else { last_in_row[row] = day }
    rows.push(row)
  }

  rows
}

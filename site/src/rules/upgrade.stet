// Reads a policy that was saved in version 1, when a change was made to whichever car had the plate
// that it named.
part of policy

import ./history { Entry, SavedHistory }
import ./terms { Car }

data PolicyV1 {
  number: Text,
  holder: Text,
  start: Date,
  history: SavedHistory,
  notices: List<Notice>,
} where as_charged(history) is not none

pub PolicyV1 is Json

fn PolicyV1.upgraded(self) -> Policy {
  charged = as_charged(@history) else panic("a PolicyV1's history can be read")
  Policy { number: @number, holder: @holder, start: @start, history: charged, notices: @notices }
}

// The notices and the premium have to stand, so a change that was made to another car than it names
// is read as rewritten for that car. This is none if the history makes no sense even so.
fn as_charged(saved: SavedHistory) -> History? {
  var history = History(saved.opening, saved.length)
  for written in saved.entries {
    entry = by_plate(written, history.latest())
    if not history.accepts(entry) { return none }
    history.append(entry)
  }

  if history.latest().has_a_vehicle() { history } else { none }
}

// The later entries that a notice lists, as they're read now. One from version 1 may list a change
// that was being made to another car than it names.
pub fn later_as_charged(notice: Notice) -> List<Entry> {
  var entries = notice.later.map(it => it.entry)

  // Version 1 couldn't put a notice right, so such a notice needs no mending. Nor would the terms
  // below be those that its later entries found, since it replays around what it takes off.
  if notice.undone is not none { return entries }

  stretch = notice.stretches.first_where(it => notice.day < it.until)
    else panic("a notice's stretches cover the year")
  var terms = copy stretch.was
  for edit entry in entries {
    entry = by_plate(entry, terms)
    terms = entry.applied_to(terms)
  }

  entries
}

fn by_plate(entry: Entry, terms: Terms) -> Entry {
  change = entry.effect() else return entry
  if change.is_possible(terms) { return entry }

  made: Change = match change {
    :remove_vehicle(car) => :remove_vehicle(plate_holder(car, terms))
    :replace_vehicle(car, incoming) => :replace_vehicle(plate_holder(car, terms), incoming)
    :set_cover(car, from, to) => :set_cover(plate_holder(car, terms), from, to)
    :set_driver(car, from, to) => :set_driver(plate_holder(car, terms), from, to)
    else => return entry
  }

  Entry { ..entry, decision: :rewrite(made) }
}

fn plate_holder(car: Car, terms: Terms) -> Car { terms.car_with_plate(car.plate) else car }

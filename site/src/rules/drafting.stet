// Keeps a draft's list of changes short. Someone who tries collision and then settles on full
// cover has made one change, and someone who puts it back has made none.
import ./outlook { followed }
import ./terms { Age, Change, Driver, Terms, Vehicle }

// Puts a change on the form, whose changes begin from the terms at `start`.
//
// Most changes are only folded if that's seen to have the same outcome, and there's no outcome
// while one of the form's changes doesn't fit its date. No other change depends on a band, so that
// can be folded even then.
pub fn with_change(start: Terms, changes: [Change], change: Change) -> List<Change> {
  match change {
    :set_age(name, from, to) => with_age(start, changes, name, from, to)
    else => with_same_outcome(start, changes, change)
  }
}

// Adds a change to the list, or folds it into an earlier one where that has the same outcome.
fn with_same_outcome(start: Terms, changes: [Change], change: Change) -> List<Change> {
  claim outcome(start, result) == outcome(start, changes + [change])

  var longhand: List<Change> = changes
  longhand.push(change)
  wanted = outcome(start, longhand) else return longhand

  for at in reverse 0..changes.size {
    var shorter: List<Change> = changes[..at]
    shorter.append(folded(changes[at], change) else continue)
    shorter.extend(changes[at + 1..])
    if outcome(start, shorter) == wanted { return shorter }
  }

  longhand
}

// The terms after all of these changes, or none if one of them doesn't fit or no vehicle is left.
fn outcome(start: Terms, changes: [Change]) -> Terms? {
  var terms = copy start
  for change in changes {
    if not followed.allows(change, terms) { return none }
    terms = change.applied_to(terms)
  }

  if terms.has_a_vehicle() { terms } else { none }
}

// What the two might come to together. This is only a guess, which the caller checks.
fn folded(earlier: Change, later: Change) -> List<Change>? {
  match (earlier, later) {
    (:set_cover(car, from, _), :set_cover(_, _, to)) =>
      unless(from == to, :set_cover(car, from, to))
    (:set_driver(car, from, _), :set_driver(_, _, to)) =>
      unless(from == to, :set_driver(car, from, to))
    (:move(from, _), :move(_, to)) => unless(from == to, :move(from, to))
    (:add_driver(_), :remove_driver(_, _)) | (:add_vehicle(_), :remove_vehicle(_)) => some([])
    (:replace_vehicle(outgoing, _), :remove_vehicle(_)) => some([:remove_vehicle(outgoing)])
    (:add_vehicle(vehicle), _) => some([:add_vehicle(try revised(vehicle, later))])
    (:replace_vehicle(outgoing, vehicle), _) =>
      some([:replace_vehicle(outgoing, try revised(vehicle, later))])
    else => none
  }
}

// Picks a driver's band, by altering the last change that gives them one, if there is such a
// change.
fn with_age(start: Terms, changes: [Change], name: Text, from: Age, to: Age) -> List<Change> {
  var picked = changes + [Change.set_age(name, from, to)], terms = copy start
  for at, earlier in changes {
    if repicked(earlier, terms, name, to) is some(instead) {
      picked = changes[..at] + instead + changes[at + 1..]
    }

    terms = earlier.applied_to(terms)
  }

  picked
}

// What the earlier change comes to, given the terms that it `found`. That's none unless it gives
// this driver a band.
fn repicked(earlier: Change, found: Terms, name: Text, age: Age) -> List<Change>? {
  match (earlier, found.age_of(name)) {
    (:add_driver(driver), none) if driver.name == name => some([:add_driver(Driver { name, age })])
    (:set_age(whose, _, _), some(was)) if whose == name =>
      unless(was == age, :set_age(name, was, age))
    else => none
  }
}

fn unless(cancels_out: Bool, change: Change) -> List<Change> {
  if cancels_out { [] } else { [change] }
}

fn revised(vehicle: Vehicle, change: Change) -> Vehicle? {
  match change {
    :set_cover(_, _, cover) => Vehicle { ..vehicle, cover }
    :set_driver(_, _, driver) => Vehicle { ..vehicle, driver }
    :replace_vehicle(_, incoming) => incoming
    else => none
  }
}

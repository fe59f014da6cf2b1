// Keeps a draft's list of changes short. Someone who tries collision and then settles on full
// cover has made one change, and someone who puts it back has made none.
import ./terms { Change, Terms, Vehicle }

// The terms after all of these changes, or none if one of them doesn't fit.
pub fn outcome(start: Terms, changes: [Change]) -> Terms? {
  var terms = copy start
  for change in changes {
    if not change.fits(terms) { return none }
    terms = change.applied_to(terms)
  }

  terms
}

// Adds a change to the list, or folds it into an earlier one where that has the same outcome.
pub fn with_change(start: Terms, changes: [Change], change: Change) -> List<Change> {
  claim outcome(start, result) == outcome(start, changes + [change])

  var longhand: List<Change> = changes
  longhand.push(change)
  wanted = outcome(start, longhand) else return longhand

  for at in reverse 0..changes.size {
    var shorter: List<Change> = changes[..at]
    shorter.append(folded(changes[at], change) else continue)
    shorter.extend(changes[at + 1..])
    if outcome(start, shorter) == wanted { return shorter }
  }

  longhand
}

// What the two might come to together. This is only a guess, which the caller checks.
fn folded(earlier: Change, later: Change) -> List<Change>? {
  match (earlier, later) {
    (:set_cover(car, from, _), :set_cover(_, _, to)) =>
      unless(from == to, :set_cover(car, from, to))
    (:set_driver(car, from, _), :set_driver(_, _, to)) =>
      unless(from == to, :set_driver(car, from, to))
    (:move(from, _), :move(_, to)) => unless(from == to, :move(from, to))
    (:add_driver(_), :remove_driver(_, _)) | (:add_vehicle(_), :remove_vehicle(_)) => some([])
    (:replace_vehicle(outgoing, _), :remove_vehicle(_)) => some([:remove_vehicle(outgoing)])
    (:add_vehicle(vehicle), _) => some([:add_vehicle(try revised(vehicle, later))])
    (:replace_vehicle(outgoing, vehicle), _) =>
      some([:replace_vehicle(outgoing, try revised(vehicle, later))])
    else => none
  }
}

fn unless(cancels_out: Bool, change: Change) -> List<Change> {
  if cancels_out { [] } else { [change] }
}

fn revised(vehicle: Vehicle, change: Change) -> Vehicle? {
  match change {
    :set_cover(_, _, cover) => Vehicle { ..vehicle, cover }
    :set_driver(_, _, driver) => Vehicle { ..vehicle, driver }
    :replace_vehicle(_, incoming) => incoming
    else => none
  }
}

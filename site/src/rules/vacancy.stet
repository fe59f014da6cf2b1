// An amendment may take off the only vehicle, so long as it goes on to add one. Whether it does
// depends on the decisions about its further changes, so those are tried out first.
import json { Json }
import ./replay { Turn, review }
import ./terms { Change, Terms }

// What the rest of its amendment means for an entry. A removal of the only vehicle `is_followed` if
// another would be added after it, and `is_held_back` if it's only for want of one that it isn't
// made.
//
// Then the old vehicle stays, and may have the plate that a new one needs. That isn't what the
// administrator has to settle, so the new one is raised on the terms that it's `supposed` to meet,
// without the old.
pub data Outlook { is_followed: Bool = false, is_held_back: Bool = false, supposed: Terms? = none }
pub Outlook is Json { omits_defaults = true }

// The outlook for the turn at `i`, which meets these terms. If it's held back, this fills in what
// the turns after it are `supposed` to meet.
pub fn look_ahead(turns: [Turn], i: Int, terms: Terms, edit supposed: Map<Int, Terms>) -> Outlook {
  proved require 0 <= i < turns.size
  claim if not terms.has_a_vehicle() { result == Outlook {} }
  claim if result.is_followed {
    entry = turns[i].entry
    gets_a_vehicle(entry.amendment, entry.day, turns[i + 1..], terms.without_vehicles())
  }

  if terms.vehicles.size != 1 { return Outlook {} }
  turn = turns[i]

  // If an earlier removal has looked this far in vain, there's no use in looking again.
  if supposed.has(i) or not may_remove_a_vehicle(turn) {
    return Outlook { is_held_back: is_held_back(turn, terms), supposed: supposed.get(i) }
  }

  spec (amendment, day) = (turn.entry.amendment, turn.entry.day)
  var met = List<Terms>(), vacant = terms.without_vehicles()
  for next in i + 1..turns.size {
    invariant not vacant.has_a_vehicle()
    invariant gets_a_vehicle(amendment, day, turns[next..], vacant)
      == gets_a_vehicle(amendment, day, turns[i + 1..], terms.without_vehicles())

    if not turns[next].entry.shares_amendment(turn.entry) { break }
    met.push(vacant)
    vacant = leaves(turns[next], vacant) else break
    if vacant.has_a_vehicle() { return Outlook { is_followed: true } }
  }

  if not is_held_back(turn, terms) { return Outlook {} }
  for n, it in met { supposed[i + 1 + n] = it }
  Outlook { is_held_back: true }
}

fn may_remove_a_vehicle(turn: Turn) -> Bool {
  turn.entry.effect() is some(:remove_vehicle(_))
    or turn.originals.any(it => it.change is :remove_vehicle(_))
}

// The terms that the turn would leave. That's none if there's no telling, because it does something
// but is a part that may be absorbed.
fn leaves(turn: Turn, vacant: Terms) -> Terms? {
  made = review(turn, vacant, Outlook {}).outcome(0)
  if turn.entry.part is some(:further) and made.effect() is not none { return none }
  made.applied_to(vacant)
}

// There's a vehicle, or these turns will add one before this amendment ends.
pub spec fn gets_a_vehicle(amendment: Int, day: Int, turns: [Turn], terms: Terms) -> Bool {
  if terms.has_a_vehicle() { return true }
  next = turns.first() else return false
  if (next.entry.amendment, next.entry.day) != (amendment, day) { return false }
  left = leaves(next, terms) else return false
  gets_a_vehicle(amendment, day, turns[1..], left)
}

// It would take the only vehicle, as it stands or if it's restored, and the administrator hasn't
// chosen otherwise. That's by restoring another change in its place, or by not restoring this.
fn is_held_back(turn: Turn, terms: Terms) -> Bool {
  if turn.entry.effect() is some(change) and takes_the_last(change, terms) {
    return review(turn, terms, Outlook {}).conflict?.decision is not some(:restore(_))
  }

  turn.originals.any(it => takes_the_last(it.change, terms))
    and review(turn, terms, Outlook { is_followed: true }).conflict?.decision is none
      | some(:restore(_))
}

fn takes_the_last(change: Change, terms: Terms) -> Bool {
  change.problem(terms) is some(:last_car(_))
}

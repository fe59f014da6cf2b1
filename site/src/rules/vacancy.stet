// An amendment may take off the only vehicle, so long as it goes on to add one. Whether it does
// depends on the decisions about its further changes, so those are tried out first.
import ./judging { Turn, alters_only_its_own, is_raised_truly, is_ruled_by, judge, needs_a_ruling }
import ./outlook { Outlook }
import ./review { Review }
import ./terms { Change, Terms }

// The outlook for the turn at `i`, which meets these terms. If it's held back, this fills in what
// the turns after it are `supposed` to meet.
pub fn look_ahead(turns: [Turn], i: Int, terms: Terms, edit supposed: Map<Int, Terms>) -> Outlook {
  proved require 0 <= i < turns.size
  claim if not terms.has_a_vehicle() { result == Outlook {} }
  claim if result.is_followed {
    entry = turns[i].entry
    gets_a_vehicle(entry.amendment, entry.day, turns[i + 1..], terms.without_vehicles())
  }

  if terms.vehicles.size != 1 { return Outlook {} }
  turn = turns[i]

  // If an earlier removal has looked this far in vain, there's no use in looking again.
  if supposed.has(i) or not may_remove_a_vehicle(turn) {
    return Outlook { is_held_back: is_held_back(turn, terms), supposed: supposed.get(i) }
  }

  spec (amendment, day) = (turn.entry.amendment, turn.entry.day)
  var met = List<Terms>(), vacant = terms.without_vehicles()
  for next in i + 1..turns.size {
    invariant not vacant.has_a_vehicle()
    invariant gets_a_vehicle(amendment, day, turns[next..], vacant)
      == gets_a_vehicle(amendment, day, turns[i + 1..], terms.without_vehicles())

    if not turns[next].entry.shares_amendment(turn.entry) { break }
    met.push(vacant)
    vacant = leaves(turns[next], vacant) else break
    if vacant.has_a_vehicle() { return Outlook { is_followed: true } }
  }

  if not is_held_back(turn, terms) { return Outlook {} }
  for n, it in met { supposed[i + 1 + n] = it }
  Outlook { is_held_back: true }
}

fn may_remove_a_vehicle(turn: Turn) -> Bool {
  turn.entry.effect() is some(:remove_vehicle(_))
    or turn.originals.any(it => it.change is :remove_vehicle(_))
}

// The terms that the turn would leave. That's none if there's no telling, because it does something
// but is a part that may be absorbed.
fn leaves(turn: Turn, vacant: Terms) -> Terms? {
  made = review_turn(turn, vacant, Outlook {}).outcome(0)
  if turn.entry.part is some(:further) and made.effect() is not none { return none }
  made.applied_to(vacant)
}

// There's a vehicle, or these turns will add one before this amendment ends.
pub spec fn gets_a_vehicle(amendment: Int, day: Int, turns: [Turn], terms: Terms) -> Bool {
  if terms.has_a_vehicle() { return true }
  next = turns.first() else return false
  if (next.entry.amendment, next.entry.day) != (amendment, day) { return false }
  left = leaves(next, terms) else return false
  gets_a_vehicle(amendment, day, turns[1..], left)
}

// It would take the only vehicle, as it stands or if it's restored, and the administrator hasn't
// chosen otherwise. That's by restoring another change in its place, or by not restoring this.
fn is_held_back(turn: Turn, terms: Terms) -> Bool {
  if turn.entry.effect() is some(change) and takes_the_last(change, terms) {
    return review_turn(turn, terms, Outlook {}).conflict?.decision is not some(:restore(_))
  }

  turn.originals.any(it => takes_the_last(it.change, terms))
    and review_turn(turn, terms, Outlook { is_followed: true }).conflict?.decision is none
      | some(:restore(_))
}

fn takes_the_last(change: Change, terms: Terms) -> Bool {
  change.problem(terms) is some(:last_car(_))
}

// The review is on the terms that the entry is supposed to meet if it's stranded, and else on
// these.
pub fn review_turn(turn: Turn, terms: Terms, outlook: Outlook) -> Review {
  spec made = result.outcome(0)
  claim result.entry == turn.entry and not result.is_absorbed and made.is_possible(terms)
  claim is_fair(result, turn, terms) and made.adds_no_namesake(terms)
  claim alters_only_its_own(result, turn.found, terms, made.applied_to(terms))

  // Only a removal that's followed leaves no vehicle, and only a change that finds one is split.
  claim if terms.has_a_vehicle() and not made.applied_to(terms).has_a_vehicle() {
    outlook.is_followed and made.applied_to(terms) == terms.without_vehicles()
  }

  claim if result.entry_count() > 1 {
    terms.has_a_vehicle() and made.applied_to(terms).has_a_vehicle()
  }

  if outlook.supposed is some(vacant) {
    without = judge(turn, vacant, Outlook { supposed: vacant })
    if is_stranded(without, terms) { return without }
  }

  judge(turn, terms, Outlook { ..outlook, supposed: none })
}

// It could add a vehicle, but it has no effect, and it couldn't have stayed in force on these
// terms.
pub fn is_stranded(review: Review, terms: Terms) -> Bool {
  (review.may_add_a_vehicle()
      or review.entry.effect() is some(:add_vehicle(_) | :replace_vehicle(_, _)))
    and not review.is_absorbed
    and review.outcome(0).effect() is none
    and not (review.entry.effect() is some(change) and change.fits(terms))
}

// An entry is raised just when it no longer makes sense or can be restored, and settled just when
// it has a valid ruling.
pub spec fn is_fair(review: Review, turn: Turn, terms: Terms) -> Bool {
  opaque

  (review.conflict is none) == turn.is_undisturbed(terms, review.outlook)
    and (review.outlook.supposed is none
      or (is_stranded(review, terms) and not review.outlook.is_followed))
    and is_ruled_by(review, turn.ruling)
    and is_raised_truly(review, turn, terms)
    and review.is_open() == needs_a_ruling(turn, terms, review.outlook)
}

// The later entry at `i` is a removal that's held back, or is of that vehicle's driver, so it may
// fit after all. It waits while its amendment may yet add a vehicle, or restore a driver for one.
pub fn is_waiting(later: [Review], i: Int) -> Bool {
  asked = later[i]
  if not asked.is_open() or asked.may_be_restored() { return false }
  from = if asked.conflict?.problem is some(:still_drives(_, _)) { 0 } else { i }
  rest = later[i + 1..].filter(it => it.entry.shares_amendment(asked.entry) and it.is_open())
  later[from..i + 1].any(it => it.entry.shares_amendment(asked.entry) and it.outlook.is_held_back)
    and rest.any(it => it.may_add_a_vehicle() or it.may_be_restored())
}

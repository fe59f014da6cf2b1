// The rule for the only vehicle: an amendment may take it off, so long as it goes on to add one.
//
// Say that September removes the Civic and then adds a Kia for Daniel, and that a backdated change
// has left the Civic as the only vehicle.
//
// 1. If the Kia's addition takes effect, the Civic's removal is *followed*, and is made. That
//    depends on a decision that's further on, so `look_ahead` tries the addition out first.
// 2. If it doesn't, as when Daniel has gone, the removal is *held back*, and the Civic stays.
// 3. The Civic may then have the plate that the Kia needs. That isn't what the administrator has to
//    settle, so `review_turn` judges the Kia on the terms that it's *supposed* to meet, without it.
// 4. That review only stands if it leaves the Kia *stranded*, with no effect. Otherwise it's judged
//    again on the real terms, so that nothing takes effect on terms that it wasn't judged on.
// 5. While the Kia's conflict is open, the Civic's removal is *waiting*. The page doesn't ask about
//    it, since finding the Kia a driver would make it followed after all.
//
// The first three are kept in each review's Outlook, and the last two are worked out from reviews.
import ./judging { Turn, alters_only_its_own, is_judged_fairly, judge }
import ./outlook { Outlook, followed }
import ./review { Review }
import ./terms { Change, Terms }

// The outlook for the turn at `i`, which meets these terms. If it's held back, this fills in what
// the turns after it are `supposed` to meet.
pub fn look_ahead(turns: [Turn], i: Int, terms: Terms, edit supposed: Map<Int, Terms>) -> Outlook {
  proved require 0 <= i < turns.size
  claim if not terms.has_a_vehicle() { result == Outlook {} }
  claim if result.is_followed {
    entry = turns[i].entry
    gets_a_vehicle(entry.amendment, entry.day, turns[i + 1..], terms.without_vehicles())
  }

  if terms.vehicles.size != 1 { return Outlook {} }
  turn = turns[i]

  // If an earlier removal has looked this far in vain, there's no use in looking again.
  if supposed.has(i) or not may_remove_a_vehicle(turn) {
    return Outlook { is_held_back: is_held_back(turn, terms), supposed: supposed.get(i) }
  }

  spec (amendment, day) = (turn.entry.amendment, turn.entry.day)
  var met = List<Terms>(), vacant = terms.without_vehicles()
  for next in i + 1..turns.size {
    invariant gets_a_vehicle(amendment, day, turns[next..], vacant)
      == gets_a_vehicle(amendment, day, turns[i + 1..], terms.without_vehicles())

    if not turns[next].entry.shares_amendment(turn.entry) { break }
    met.push(vacant)
    vacant = leaves(turns[next], vacant) else break
    if vacant.has_a_vehicle() { return followed }
  }

  if not is_held_back(turn, terms) { return Outlook {} }
  for n, it in met { supposed[i + 1 + n] = it }
  Outlook { is_held_back: true }
}

fn may_remove_a_vehicle(turn: Turn) -> Bool {
  turn.entry.effect() is some(:remove_vehicle(_))
    or turn.originals.any(it => it.change is :remove_vehicle(_))
}

// The terms that the turn would leave. That's none if there's no telling, because it does something
// but is a part that may be absorbed.
fn leaves(turn: Turn, vacant: Terms) -> Terms? {
  made = review_turn(turn, vacant, Outlook {}).outcome(0)
  if turn.entry.part is some(:further) and made.effect() is not none { return none }
  made.applied_to(vacant)
}

// It would take the only vehicle, as it stands or if it's restored, and the administrator hasn't
// chosen otherwise. That's by restoring another change in its place, or by not restoring this.
fn is_held_back(turn: Turn, terms: Terms) -> Bool {
  if turn.entry.effect() is some(change) and takes_the_last(change, terms) {
    return judge(turn, terms, Outlook {}).conflict?.decision is not some(:restore(_))
  }

  turn.originals.any(it => takes_the_last(it.change, terms))
    and judge(turn, terms, followed).conflict?.decision is none | some(:restore(_))
}

fn takes_the_last(change: Change, terms: Terms) -> Bool {
  change.problem(terms) is some(:last_car(_))
}

// Judges the entry on the terms that it's supposed to meet if that leaves it stranded, and
// otherwise on these, which it really meets.
pub fn review_turn(turn: Turn, terms: Terms, outlook: Outlook) -> Review {
  spec made = result.outcome(0)
  claim result.entry == turn.entry and not result.is_absorbed and made.is_possible(terms)
  claim is_fair(result, turn, terms) and made.adds_no_namesake(terms)
  claim alters_only_its_own(result, turn.found, terms, made.applied_to(terms))

  // Only a removal that's followed leaves no vehicle, and only a change that finds one is split.
  claim if terms.has_a_vehicle() and not made.applied_to(terms).has_a_vehicle() {
    outlook.is_followed and made.applied_to(terms) == terms.without_vehicles()
  }

  claim if result.entry_count() > 1 {
    terms.has_a_vehicle() and made.applied_to(terms).has_a_vehicle()
  }

  if outlook.supposed is some(vacant) {
    without = judge(turn, vacant, Outlook { supposed: vacant })
    if is_stranded(without, terms) { return without }
  }

  judge(turn, terms, Outlook { ..outlook, supposed: none })
}

// It could add a vehicle, but it has no effect, and it couldn't have stayed in force on these
// terms.
pub fn is_stranded(review: Review, terms: Terms) -> Bool {
  change = review.entry.effect()
  (review.may_add_a_vehicle() or change is some(:add_vehicle(_) | :replace_vehicle(_, _)))
    and not review.is_absorbed
    and review.outcome(0).effect() is none
    and not (change is some(it) and it.fits(terms))
}

// The open conflict at `i` may yet go away, by a decision on a further change of its amendment.
pub fn is_waiting(reviews: [Review], i: Int) -> Bool {
  asked = reviews[i]
  if not asked.is_open() or asked.may_be_restored() { return false }
  (asked.outlook.is_held_back or drives_what_is_held_back(asked, reviews[..i]))
    and reviews[i + 1..].any(it => it.entry.shares_amendment(asked.entry) and may_bring_one(it))
}

// It removes a driver who still has a vehicle, and that's the one that its amendment would have
// taken off by now.
fn drives_what_is_held_back(asked: Review, earlier: [Review]) -> Bool {
  asked.conflict?.problem is some(:still_drives(_, _))
    and earlier.any(it => it.entry.shares_amendment(asked.entry) and it.outlook.is_held_back)
}

// It's undecided, and may add a vehicle, or restore a driver for one.
fn may_bring_one(review: Review) -> Bool {
  review.is_open() and (review.may_add_a_vehicle() or review.may_be_restored())
}

// There's a vehicle, or these turns will add one before this amendment ends.
pub spec fn gets_a_vehicle(amendment: Int, day: Int, turns: [Turn], terms: Terms) -> Bool {
  if terms.has_a_vehicle() { return true }
  next = turns.first() else return false
  if (next.entry.amendment, next.entry.day) != (amendment, day) { return false }
  left = leaves(next, terms) else return false
  gets_a_vehicle(amendment, day, turns[1..], left)
}

// The entry was judged fairly, and on the terms that it `met` unless it's stranded.
pub spec fn is_fair(review: Review, turn: Turn, met: Terms) -> Bool {
  opaque

  outlook = review.outlook
  is_judged_fairly(review, turn, outlook.judged_on(met))
    and (outlook.supposed is none or (is_stranded(review, met) and not outlook.is_followed))
}

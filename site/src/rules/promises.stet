// What an issued notice promises about the histories before and after it. Nothing here runs.
// `Policy.issue` lists the promises as its claims, and `Policy.preview` claims `is_in_order`. The
// other functions are only the words in which those are put.
import ./history { Entry, History }
import ./judging {
  Turn, alters_only_its_own, is_raised_truly, is_ruled_by, knew_each_choice, needs_a_ruling,
}
import ./notice { Notice }
import ./places { Places, places_for }
import ./playing { absorbs_only_parts, is_played }
import ./replay { Proposal, Replay, is_replay_of, turn_at }
import ./restoring { Originals }
import ./review { Review, Ruling, entries_before }
import ./stretches { is_true_to, tiles }
import ./terms { Change }
import ./vacancy { is_stranded }

part promises_lemmas

// The days before this one keep their terms and their price.
pub spec fn keeps_days_before(day: Int, before: History, after: History) -> Bool {
  after.length == before.length and every earlier in 0..day {
    after.terms_on(earlier) == before.terms_on(earlier)
      and after.price_of_day(earlier) == before.price_of_day(earlier)
  }
}

// No day is without a vehicle.
pub spec fn is_always_insuring(history: History) -> Bool {
  every day in 0..history.length { history.terms_on(day).has_a_vehicle() }
}

// Every day is in just one of the notice's stretches, at its own terms and price, and the
// stretches' differences add up to the new total premium minus the old one.
pub spec fn is_priced_right(notice: Notice, before: History, after: History) -> Bool {
  tiles(notice.stretches, before.length)
    and (every stretch in notice.stretches { is_true_to(stretch, before, after) })
    and notice.old_total == before.cost_until(before.length)
    and notice.new_total == after.cost_until(after.length)
    and notice.stretches.sum(it => it.new_price - it.old_price)
      == notice.new_total - notice.old_total
}

// The table of charges comes to the same two totals as the stretches.
pub spec fn charges_add_up(notice: Notice) -> Bool {
  notice.charges.sum(it => it.was else 0) == notice.old_total
    and notice.charges.sum(it => it.now) == notice.new_total
}

// Where the notice's amendment goes, and what it takes off. `places_for` claims what those are.
pub spec fn places_of(notice: Notice, before: History) -> Places {
  places_for(before, notice.day, notice.undone?.amendment)
}

// Where the notice's later change at `i` was on file.
pub spec fn position_of(i: Int, notice: Notice, before: History) -> Int {
  places_of(notice, before).position(i)
}

// Where the notice's own changes begin in the new history.
pub spec fn own_place(notice: Notice, before: History) -> Int {
  places = places_of(notice, before)
  places.first() + entries_before(notice.later, places.passed())
}

// Where the notice's later change at `i` is in the new history. Each part of a change that's split
// has a place of its own.
pub spec fn place_of(i: Int, notice: Notice, before: History) -> Int {
  places = places_of(notice, before)
  own_count = if i < places.passed() { 0 } else { notice.changes.size }
  places.first() + own_count + entries_before(notice.later, i)
}

// Each of the notice's own changes is in force from its day, just as it was entered.
pub spec fn makes_its_changes(notice: Notice, before: History, after: History) -> Bool {
  opaque

  every i, written in notice.changes {
    after.entries[own_place(notice, before) + i]
      == Entry { amendment: notice.amendment, day: notice.day, written }
  }
}

// What's taken off belongs to the amendment that the notice names, and the notice lists it with its
// date. An ordinary amendment takes off nothing.
pub spec fn takes_off_just_that(notice: Notice, before: History) -> Bool {
  places = places_of(notice, before)
  taken_off = before.entries[places.off_from..places.off_until]
  undone = notice.undone else return taken_off.is_empty()
  not taken_off.is_empty()
    and (every it in taken_off { (it.amendment, it.day) == (undone.amendment, undone.day) })
    and undone.changes == taken_off.filter_map(it => it.effect())
}

// The entries before both places are untouched. Each of the rest is taken off or accounted for.
pub spec fn drops_nothing(
  notice: Notice,
  before: History,
  after: History,
  rulings: Map<Int, Ruling>,
) -> Bool {
  opaque

  places = places_of(notice, before)
  first = places.first()
  after.entries[..first] == before.entries[..first]
    and after.entries.size == place_of(notice.later.size, notice, before)
    and first + (places.off_until - places.off_from) + notice.later.size == before.entries.size
    and absorbs_only_parts(notice.later)
    and every i, listed in notice.later {
      position = position_of(i, notice, before)
      listed.entry == before.entries[position]
        and is_accounted_for(
          listed,
          after.entries,
          place_of(i, notice, before),
          rulings.get(position),
        )
    }
}

// The entry that's listed is at `at` as it was, or else the administrator ruled on it, knowing each
// choice, and then the notice has that decision and the entries have just what they decided. An
// absorbed part has no entry, since the whole has come back.
pub spec fn is_accounted_for(listed: Review, entries: [Entry], at: Int, ruling: Ruling?) -> Bool {
  opaque

  was = listed.entry
  if listed.is_absorbed { return listed.conflict is none }

  conflict = listed.conflict else return entries[at] == was
  made = ruling else return false
  conflict.decision == made.decision and knew_each_choice(made, conflict) and match made.decision {
    :rewrite(change) => entries[at] == Entry { ..was, decision: :rewrite(change) }
    :split(parts) => every n, part in parts { is_part_of(was, entries[at + n], part, n == 0) }
    :restore(original) => is_restored(was, entries[at], original.change)
    :confirm | :leave => entries[at] == was
    :withdraw => entries[at] == Entry { ..was, decision: :withdraw }
  }
}

// The part is in force for the same amendment and day, and the first keeps the whole on record.
spec fn is_part_of(was: Entry, now: Entry, part: Change, is_first: Bool) -> Bool {
  (now.amendment, now.day) == (was.amendment, was.day)
    and now.effect() == part
    and now.as_entered() == if is_first { was.as_entered() } else { none }
}

// The change is in force again, for the same amendment and day.
spec fn is_restored(was: Entry, now: Entry, change: Change) -> Bool {
  (now.amendment, now.day) == (was.amendment, was.day)
    and now.effect() == change
    and now.as_entered() == was.as_entered()
}

// A later change that still fits when its turn comes, and can't be restored, is kept whatever
// rulings the form has. Any other is raised truly, and gets one of the decisions on offer.
pub spec fn keeps_what_fits(
  notice: Notice,
  before: History,
  after: History,
  rulings: Map<Int, Ruling>,
  originals: Originals,
) -> Bool {
  opaque

  every i, listed in notice.later {
    turn = turn_at(position_of(i, notice, before), before, rulings, originals)
    listed.is_absorbed or is_kept_or_raised(listed, turn, after, place_of(i, notice, before))
  }
}

spec fn is_kept_or_raised(listed: Review, turn: Turn, after: History, at: Int) -> Bool {
  opaque

  // Only a new vehicle that's left out for now is judged on other terms than those that it meets.
  if listed.outlook.supposed is not none and not is_stranded(listed, after.versions[at]) {
    return false
  }

  terms = listed.outlook.judged_on(after.versions[at])
  if turn.is_undisturbed(terms, listed.outlook) {
    listed.conflict is none and after.entries[at] == turn.entry
  } else {
    listed.conflict is not none and is_raised_truly(listed, turn, terms)
  }
}

// All that it takes to be issued: it alters something, each of the notice's own fits when its turn
// comes, and each later one either fits or has a valid ruling.
pub spec fn is_in_order(
  notice: Notice,
  own: [Review],
  before: History,
  after: History,
  rulings: Map<Int, Ruling>,
  originals: Originals,
) -> Bool {
  notice.is_worth_issuing()
    and fits_its_place(notice, own, before, after)
    and notice.later.size == places_of(notice, before).later_count()
    and has_each_ruling(notice, before, after, rulings, originals)
}

pub spec fn fits_its_place(notice: Notice, own: [Review], before: History, after: History) -> Bool {
  every i, change in notice.changes {
    own[i].outlook.allows(change, after.versions[own_place(notice, before) + i])
  }
}

spec fn has_each_ruling(
  notice: Notice,
  before: History,
  after: History,
  rulings: Map<Int, Ruling>,
  originals: Originals,
) -> Bool {
  opaque

  every i, listed in notice.later {
    turn = turn_at(position_of(i, notice, before), before, rulings, originals)
    terms = listed.outlook.judged_on(after.versions[place_of(i, notice, before)])
    listed.is_absorbed or not needs_a_ruling(turn, terms, listed.outlook)
  }
}

// No change in force takes effect on another vehicle than the one that it names. It only names
// another than it was written for by a decision, which `drops_nothing` accounts for.
pub spec fn keeps_vehicles_apart(history: History) -> Bool {
  every i, entry in history.entries {
    if entry.effect() is some(change) {
      change.keeps_to_its_vehicle(history.versions[i], history.versions[i + 1])
    }
  }
}

// No change that the notice makes, keeps or restores adds a driver who's there already.
pub spec fn adds_nobody_twice(notice: Notice, before: History, after: History) -> Bool {
  opaque

  every at in places_of(notice, before).first()..after.entries.size {
    after.entries[at].adds_no_namesake(after.versions[at])
  }
}

// A later change that isn't raised alters no vehicle but those that it was written for.
pub spec fn alters_nothing_unseen(notice: Notice, before: History, after: History) -> Bool {
  opaque

  every i, listed in notice.later {
    position = position_of(i, notice, before)
    at = place_of(i, notice, before)
    listed.is_absorbed
      or alters_only_its_own(
        listed,
        before.versions[position],
        after.versions[at],
        after.versions[at + 1],
      )
  }
}

// A later replacement only ends a backdated cover or main driver by the administrator's decision.
pub spec fn ends_nothing_unseen(notice: Notice, before: History, after: History) -> Bool {
  opaque

  every i, listed in notice.later {
    position = position_of(i, notice, before)
    at = place_of(i, notice, before)
    if before.entries[position].effect() is some(change)
        and listed.conflict?.decision is none
        and not listed.is_absorbed {
      change.ends_nothing_backdated(before.versions[position], after.versions[at])
    }
  }
}

// Nobody is billed again for days before the effective date, or gets back what they paid for them.
pub spec fn leaves_the_past_paid(notice: Notice, before: History) -> Bool {
  (every it in notice.stretches {
    it.until > notice.effective_day() or it.new_price == it.old_price
  }) and notice.new_total >= before.cost_until(notice.effective_day())
}

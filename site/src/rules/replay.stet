// Slots an amendment into a history, and replays the later ones on top of it.
import ./history { Entry, History }
import ./places { Places, places_for }
import ./remedies { Decision, remedies }
import ./restoring { Original, Originals }
import ./review { Conflict, Review, Ruling, entries_before }
import ./terms { Change, Mismatch, Problem, Terms }
import ./vacancy { Outlook, gets_a_vehicle, look_ahead }

// An amendment that hasn't been issued, and the one on file that it `undoes`, if any. Its rulings
// are keyed by their entries' positions in the history on file.
pub data Proposal {
  amendment: Int,
  day: Int,
  changes: List<Change>,
  rulings: Map<Int, Ruling> = Map(),
  undoes: Int? = none,
  originals: Originals = Map(),
}

// An entry that's to be played. If it's on file, `found` has the terms that it found there.
pub data Turn {
  entry: Entry,
  found: Terms? = none,
  ruling: Ruling? = none,
  originals: List<Original> = [],
}

// `own` has a review of each of the proposal's changes, the first of which is at `first_own` in the
// new history. `later` has one of each entry that was replayed.
pub data Replay {
  history: History,
  own: List<Review>,
  later: List<Review>,
  places: Places,
  first_own: Size,
}

pub fn Replay.is_settled(self) -> Bool {
  @own.all(it => it.conflict is none) and @later.all(it => not it.is_open())
}

// The later entry at `i` is a removal that's held back, or is of that vehicle's driver, so it may
// fit after all. It waits while its amendment may yet add a vehicle, or restore a driver for one.
pub fn Replay.is_waiting(self, i: Int) -> Bool {
  asked = @later[i]
  if not asked.is_open() or asked.may_be_restored() { return false }
  from = if asked.conflict?.problem is some(:still_drives(_, _)) { 0 } else { i }
  rest = @later[i + 1..].filter(it => it.entry.shares_amendment(asked.entry) and it.is_open())
  @later[from..i + 1].any(it => it.entry.shares_amendment(asked.entry) and it.outlook.is_held_back)
    and rest.any(it => it.may_add_a_vehicle() or it.may_be_restored())
}

// The decisions on offer for an entry, of which there are none unless it has to be raised.
pub fn Turn.choices(self, terms: Terms, is_followed: Bool) -> List<Decision> {
  spec problem = @entry.problem_on_replay(@found, terms, is_followed)
  claim result.is_empty()
    == (problem is none
      and not @originals.any(it => it.change.fits(terms, is_followed: is_followed)))

  // Each original that fits is on offer, and no other.
  claim every original: Original {
    result.has(:restore(original))
      == (@originals.has(original) and original.change.fits(terms, is_followed: is_followed))
  }

  // Whatever is decided can go into the history.
  spec may_stay = if @entry.effect() is some(change) { change.is_sound_on(terms) } else { true }
  claim if result.is_empty() { may_stay }
  claim every decision in result {
    match decision {
      :restore(original) => original.change.is_sound_on(terms)
      :rewrite(other) => other.is_sound_on(terms)
      :split(parts) => parts[0].is_sound_on(terms)
      :confirm | :leave => may_stay
      :withdraw => true
    }
  }

  claim if @originals.any(it => it.change.fits(terms, is_followed: is_followed)) {
    result[0] is :restore(_)
  }

  // Only a change that can't stay unquestioned is rewritten, split, confirmed or withdrawn.
  claim every decision in result {
    match decision {
      :restore(_) => true
      :leave => problem is none
      else => problem is not none
        and @entry.effect() is some(change)
        and remedies(change, @found, terms, is_followed: is_followed).has(decision)
    }
  }

  var offered = @originals
    .filter(it => it.change.fits(terms, is_followed: is_followed))
    .map(it => Decision.restore(it))
  if @entry.effect() is some(change)
      and change.problem_on_replay(@found, terms, is_followed) is not none {
    offered.append(remedies(change, @found, terms, is_followed: is_followed))
  } else if not offered.is_empty() {
    offered.push(:leave)
  }

  offered
}

// The review is on the terms that the entry is supposed to meet if it's stranded, and else on
// these.
pub fn review(turn: Turn, terms: Terms, outlook: Outlook) -> Review {
  spec made = result.outcome(0)
  claim result.entry == turn.entry and not result.is_absorbed and made.is_possible(terms)
  claim is_fair(result, turn, terms) and made.adds_no_namesake(terms)
  claim alters_only_its_own(result, turn.found, terms, made.applied_to(terms))

  // Only a removal that's followed leaves no vehicle, and only a change that finds one is split.
  claim if terms.has_a_vehicle() and not made.applied_to(terms).has_a_vehicle() {
    outlook.is_followed and made.applied_to(terms) == terms.without_vehicles()
  }

  claim if result.entry_count() > 1 {
    terms.has_a_vehicle() and made.applied_to(terms).has_a_vehicle()
  }

  if outlook.supposed is some(vacant) {
    without = review_on(turn, vacant, Outlook { supposed: vacant })
    if is_stranded(without, terms) { return without }
  }

  review_on(turn, terms, Outlook { ..outlook, supposed: none })
}

// It could add a vehicle, but it has no effect, and it couldn't have stayed in force on these
// terms.
pub fn is_stranded(review: Review, terms: Terms) -> Bool {
  (review.may_add_a_vehicle()
      or review.entry.effect() is some(:add_vehicle(_) | :replace_vehicle(_, _)))
    and not review.is_absorbed
    and review.outcome(0).effect() is none
    and not (review.entry.effect() is some(change) and change.fits(terms))
}

fn review_on(turn: Turn, terms: Terms, outlook: Outlook) -> Review {
  claim result.entry == turn.entry and not result.is_absorbed and result.outlook == outlook
  claim if result.outcome(0).effect() is some(change) {
    change.fits(terms, is_followed: outlook.is_followed) and change.is_sound_on(terms)
  }

  entry = turn.entry
  choices = turn.choices(terms, outlook.is_followed)
  if choices.is_empty() { return Review { entry, conflict: none, outlook } }
  problem = entry.problem_on_replay(turn.found, terms, outlook.is_followed)

  var decision: Decision? = none
  if turn.ruling is some(it) and it.problem == problem and choices.has(it.decision) {
    // The form may have changed since, so that there's more to think about.
    is_stale = it.choices is some(seen) and choices.any(choice => not seen.has(choice))
    if not is_stale { decision = it.decision }
  }

  mismatch = entry.effect()?.mismatch(terms)
  conflict = Conflict { change: entry.as_shown(), problem, choices, decision, mismatch }
  Review { entry, conflict, outlook }
}

// It still fits, and there's no way to restore it.
pub spec fn Turn.is_undisturbed(self, terms: Terms, outlook: Outlook) -> Bool {
  (met, is_followed) = (outlook.supposed else terms, outlook.is_followed)
  @entry.problem_on_replay(@found, met, is_followed) is none
    and not @originals.any(it => it.change.fits(met, is_followed: is_followed))
}

// An entry is raised just when it no longer makes sense or can be restored, and settled just when
// it has a valid ruling.
pub spec fn is_fair(review: Review, turn: Turn, terms: Terms) -> Bool {
  opaque

  (review.conflict is none) == turn.is_undisturbed(terms, review.outlook)
    and (review.outlook.supposed is none
      or (is_stranded(review, terms) and not review.outlook.is_followed))
    and is_ruled_by(review, turn.ruling)
    and is_raised_truly(review, turn, terms)
    and review.is_open() == needs_a_ruling(turn, terms, review.outlook)
}

// A conflict only has a decision if the administrator made that one, about that very problem, and
// with each of its choices before them.
pub spec fn is_ruled_by(review: Review, ruling: Ruling?) -> Bool {
  conflict = review.conflict else return true
  decision = conflict.decision else return true
  made = ruling else return false
  made.problem == conflict.problem
    and made.decision == decision
    and knew_each_choice(made, conflict)
}

// A ruling that was saved without its choices is taken to have known them.
pub spec fn knew_each_choice(made: Ruling, conflict: Conflict) -> Bool {
  seen = made.choices else return true
  every choice in conflict.choices { seen.has(choice) }
}

// A conflict names the change in force, what that runs into, and the choices that are on offer.
// Any decision is one of those.
pub spec fn is_raised_truly(review: Review, turn: Turn, terms: Terms) -> Bool {
  opaque

  conflict = review.conflict else return true
  (met, is_followed) = (review.outlook.supposed else terms, review.outlook.is_followed)
  conflict.change == turn.entry.as_shown()
    and conflict.problem == turn.entry.problem_on_replay(turn.found, met, is_followed)
    and conflict.choices == turn.choices(met, is_followed)
    and if conflict.decision is some(decision) { conflict.choices.has(decision) }
}

// A change on file that isn't raised alters no vehicle but those that it was written for.
pub spec fn alters_only_its_own(
  review: Review,
  found: read Terms?,
  before: Terms,
  after: Terms,
) -> Bool {
  opaque

  change = review.entry.effect() else return true
  on_file = found else return true
  review.conflict is not none or change.spares_the_rest(on_file, before, after)
}

// The entry has to be raised, and no ruling names its problem, knew of all that's on offer now and
// picks one of its choices.
pub spec fn needs_a_ruling(turn: Turn, terms: Terms, outlook: Outlook) -> Bool {
  opaque

  if turn.is_undisturbed(terms, outlook) { return false }
  made = turn.ruling else return true
  (met, is_followed) = (outlook.supposed else terms, outlook.is_followed)
  choices = turn.choices(met, is_followed)
  if made.choices is some(seen) and choices.any(it => not seen.has(it)) { return true }
  made.problem != turn.entry.problem_on_replay(turn.found, met, is_followed)
    or not choices.has(made.decision)
}

// Reviews the entry, and appends its outcome.
fn play_one(edit history: History, turn: Turn, outlook: Outlook) -> Review {
  proved require 0 <= turn.entry.day < history.length
    and every it in history.entries { it.day <= turn.entry.day }
  proved require history.latest().has_a_vehicle()
    or history.entries.last() is some(last) and turn.entry.shares_amendment(last)
  spec at = old history.entries.size
  claim history.length == old history.length
  claim history.entries.size == at + result.entry_count()
  claim history.entries[..at] == old history.entries
  claim history.versions[..at + 1] == old history.versions
  claim result.entry == turn.entry
    and not result.is_absorbed
    and result.is_recorded(history.entries, at)
  claim every it in history.entries[at..] {
    (it.amendment, it.day) == (turn.entry.amendment, turn.entry.day)
  }

  claim is_fair(result, turn, history.versions[at])
  claim alters_only_its_own(result, turn.found, history.versions[at], history.versions[at + 1])
  claim every k in at..history.entries.size {
    history.entries[k].adds_no_namesake(history.versions[k])
  }

  spec met = (old history).latest()
  claim if not met.has_a_vehicle() {
    history.latest() == review(turn, met, outlook).outcome(0).applied_to(met)
  }

  claim if met.has_a_vehicle() and not history.latest().has_a_vehicle() {
    outlook.is_followed and history.latest() == met.without_vehicles()
  }

  reviewed = review(turn, history.latest(), outlook)
  history.append(reviewed.outcome(0))
  spec after_first = history.latest()
  for n in 1..reviewed.entry_count() {
    invariant history.entries.size == at + n and history.versions[at + 1] == after_first
    invariant reviewed.entry_count() == 1 or history.latest().has_a_vehicle()

    // `fit_in_turn` rules this out, but a proof only knows that `fits` returns once it has run.
    part = reviewed.outcome(n)
    if not part.written.fits(history.latest()) { panic("a change's parts fit in turn") }
    history.append(part)
  }

  reviewed
}

// The review is of this turn, and its outcome is in the history from `at` on.
pub spec fn is_played(review: Review, turn: Turn, history: History, at: Int) -> Bool {
  review.entry == turn.entry
    and review.is_recorded(history.entries, at)
    and if review.is_absorbed {
      review.conflict is none
    } else {
      is_fair(review, turn, history.versions[at])
        and alters_only_its_own(review, turn.found, history.versions[at], history.versions[at + 1])
    }
}

// The further parts of a change that's coming back whole are absorbed, and nothing else is.
pub spec fn absorbs_only_parts(reviews: [Review]) -> Bool {
  every i, it in reviews {
    it.is_absorbed == (i > 0 and reviews[i - 1].absorbs(it.entry))
  }
}

fn play(edit history: History, turns: [Turn]) -> List<Review> {
  proved require every turn in turns {
    0 <= turn.entry.day < history.length
      and every it in history.entries { it.day <= turn.entry.day }
  }

  proved require every i in 1..turns.size { turns[i - 1].entry.day <= turns[i].entry.day }
  proved require history.latest().has_a_vehicle()
  spec start = old history.entries.size
  claim history.latest().has_a_vehicle()
  claim every k in start..history.entries.size {
    history.entries[k].adds_no_namesake(history.versions[k])
  }

  claim history.length == old history.length
  claim history.versions[..start + 1] == old history.versions
  claim history.entries[..start] == old history.entries
  claim history.entries.size == start + entries_before(result, result.size)
  claim every now in history.entries[start..] {
    turns.any(was => (was.entry.amendment, was.entry.day) == (now.amendment, now.day))
  }

  claim result.size == turns.size and absorbs_only_parts(result)
  claim every i, it in result {
    is_played(it, turns[i], history, start + entries_before(result, i))
  }

  var reviews = List<Review>(), supposed = Map<Int, Terms>()
  for i, turn in turns {
    invariant reviews.size == i and history.entries.size == start + entries_before(reviews, i)
    invariant every k, it in reviews {
      is_played(it, turns[k], history, start + entries_before(reviews, k))
    }

    invariant every k in start..history.entries.size {
      history.entries[k].adds_no_namesake(history.versions[k])
    }

    invariant history.latest().has_a_vehicle()
      or history.entries.last() is some(last)
        and gets_a_vehicle(last.amendment, last.day, turns[i..], history.latest())

    reviewed = if reviews.last() is some(last) and last.absorbs(turn.entry) {
      Review { entry: turn.entry, conflict: none, is_absorbed: true }
    } else {
      play_one(edit history, turn, look_ahead(turns, i, history.latest(), edit supposed))
    }

    reviews.push(reviewed)
  }

  reviews
}

pub fn Proposal.entries(self) -> List<Entry> {
  @changes.map(written => Entry { amendment: @amendment, day: @day, written })
}

// The entry at this position on file, with the terms that it found there and all that the form has
// for it.
pub spec fn turn_at(
  position: Int,
  on_file: History,
  rulings: Map<Int, Ruling>,
  originals: Originals,
) -> Turn {
  Turn {
    entry: on_file.entries[position],
    found: on_file.versions[position],
    ruling: rulings.get(position),
    originals: originals.get(position) else [],
  }
}

// The new history has the earlier entries, and then every later one's outcome, with the proposal's
// entries among those.
pub spec fn is_replay_of(replayed: Replay, on_file: History, proposal: Proposal) -> Bool {
  Replay { history: after, own, later, places, first_own } = replayed
  first = places.first()
  after.length == on_file.length
    and places == places_for(on_file, proposal.day, proposal.undoes)
    and later.size == places.later_count()
    and first_own == first + entries_before(later, places.passed())
    and after.entries.size == first + proposal.changes.size + entries_before(later, later.size)
    and first <= first_own
    and first_own + proposal.changes.size <= after.entries.size
    and after.entries[..first] == on_file.entries[..first]
    and after.versions[..first + 1] == on_file.versions[..first + 1]
    and (every now in after.entries[first..] {
      (now.amendment, now.day) == (proposal.amendment, proposal.day)
        or on_file.entries[first..].any(was => (was.amendment, was.day) == (now.amendment, now.day))
    })
    and own.size == proposal.changes.size
    and (every i, it in own {
      it.entry == Entry {
        amendment: proposal.amendment,
        day: proposal.day,
        written: proposal.changes[i],
      }
        and (it.conflict is none) == proposal.changes[i].fits(
          after.versions[first_own + i],
          is_followed: it.outlook.is_followed,
        )
        and (it.conflict is not none or after.entries[first_own + i] == it.entry)
    })
    and absorbs_only_parts(later)
    and every i, it in later {
      own_count = if i < places.passed() { 0 } else { proposal.changes.size }
      turn = turn_at(places.position(i), on_file, proposal.rulings, proposal.originals)
      is_played(it, turn, after, first + own_count + entries_before(later, i))
    }
}

// Takes off the amendment that the proposal undoes, puts the proposal in its own place, and replays
// all that's after either.
pub fn replay(on_file: History, proposal: Proposal) -> Replay {
  require 0 <= proposal.day < on_file.length and on_file.latest().has_a_vehicle()
  claim is_replay_of(result, on_file, proposal)
  claim result.history.latest().has_a_vehicle()
  claim every k in result.places.first()..result.history.entries.size {
    result.history.entries[k].adds_no_namesake(result.history.versions[k])
  }

  places = places_for(on_file, proposal.day, proposal.undoes)
  turns = List.filled_by(places.later_count(), i => {
    position = places.position(i)
    Turn {
      entry: on_file.entries[position],
      found: on_file.versions[position],
      ruling: proposal.rulings.get(position),
      originals: proposal.originals.get(position) else [],
    }
  })

  var history = on_file.truncated(places.first())
  ahead = play(edit history, turns[..places.passed()])
  spec with_ahead = history
  first_own = history.entries.size
  own = play(edit history, proposal.entries().map(entry => Turn { entry }))
  spec with_own = history
  prove every it in own { not it.is_absorbed and it.entry_count() == 1 }
  prove every i in 0..=own.size { entries_before(own, i) == i }
  prove every i, it in own {
    (it.conflict is none) == proposal.changes[i].fits(
      with_own.versions[first_own + i],
      is_followed: it.outlook.is_followed,
    )
  } by {
    raises_a_misfit(it, Turn { entry: it.entry }, with_own.versions[first_own + i])
  }

  behind = play(edit history, turns[places.passed()..])
  spec later = ahead + behind

  prove every i in 0..=ahead.size { entries_before(later, i) == entries_before(ahead, i) }
  prove every i in 0..=behind.size {
    entries_before(later, ahead.size + i)
      == entries_before(ahead, ahead.size) + entries_before(behind, i)
  }

  prove every i, it in ahead {
    is_played(it, turns[i], history, places.first() + entries_before(later, i))
  } by {
    stays_played(it, turns[i], with_ahead, history, places.first() + entries_before(ahead, i))
  }

  prove every i in ahead.size..later.size {
    is_played(later[i], turns[i], history, places.first() + own.size + entries_before(later, i))
  } by {
    prove is_played(
      behind[i - ahead.size],
      turns[i],
      history,
      with_own.entries.size + entries_before(behind, i - ahead.size),
    )
    prove entries_before(later, i)
      == entries_before(ahead, ahead.size) + entries_before(behind, i - ahead.size)
  }

  prove every i, it in later {
    own_count = if i < places.passed() { 0 } else { proposal.changes.size }
    turn = turn_at(places.position(i), on_file, proposal.rulings, proposal.originals)
    is_played(it, turn, history, places.first() + own_count + entries_before(later, i))
  } by {
    spec own_count = if i < places.passed() { 0 } else { proposal.changes.size }
    prove identical(
      turns[i],
      turn_at(places.position(i), on_file, proposal.rulings, proposal.originals),
    )
    prove is_played(
      it,
      turns[i],
      history,
      places.first() + own_count + entries_before(later, i),
    ) by {
      cases i < ahead.size
    }
  }

  Replay { history, own, later: ahead + behind, places, first_own }
}

// A change on the form is raised just when it doesn't fit.
proof fn raises_a_misfit(review: Review, turn: Turn, terms: Terms) {
  require review.entry == turn.entry
    and turn.entry.decision is none
    and is_fair(review, turn, terms)
  require turn.found is none and turn.originals.is_empty()
  claim (review.conflict is none)
    == turn.entry.written.fits(terms, is_followed: review.outlook.is_followed)
}

// Appending to a history doesn't disturb what has been played.
proof fn stays_played(review: Review, turn: Turn, was: History, now: History, at: Int) {
  require is_played(review, turn, was, at) and was.entries.size <= now.entries.size
  require now.entries[..was.entries.size] == was.entries
    and now.versions[..was.versions.size] == was.versions
  claim is_played(review, turn, now, at)
}

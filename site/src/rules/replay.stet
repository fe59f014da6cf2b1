// Slots an amendment into a history, and replays the later ones on top of it.
import ./history { Entry, History }
import ./judging { Turn, alters_only_its_own }
import ./outlook { Outlook }
import ./places { Places, places_for }
import ./restoring { Originals }
import ./review { Review, Ruling, entries_before }
import ./terms { Change, Terms }
import ./vacancy { gets_a_vehicle, is_fair, look_ahead, review_turn }

// An amendment that hasn't been issued, and the one on file that it `undoes`, if any. Its rulings
// are keyed by their entries' positions in the history on file.
pub data Proposal {
  amendment: Int,
  day: Int,
  changes: List<Change>,
  rulings: Map<Int, Ruling> = Map(),
  undoes: Int? = none,
  originals: Originals = Map(),
}

// `own` has a review of each of the proposal's changes, the first of which is at `first_own` in the
// new history. `later` has one of each entry that was replayed.
pub data Replay {
  history: History,
  own: List<Review>,
  later: List<Review>,
  places: Places,
  first_own: Size,
}

pub fn Replay.is_settled(self) -> Bool {
  @own.all(it => it.conflict is none) and @later.all(it => not it.is_open())
}

// Reviews the entry, and appends its outcome.
fn play_one(edit history: History, turn: Turn, outlook: Outlook) -> Review {
  proved require 0 <= turn.entry.day < history.length
    and every it in history.entries { it.day <= turn.entry.day }
  proved require history.latest().has_a_vehicle()
    or history.entries.last() is some(last) and turn.entry.shares_amendment(last)
  spec at = old history.entries.size
  claim history.length == old history.length
  claim history.entries.size == at + result.entry_count()
  claim history.entries[..at] == old history.entries
  claim history.versions[..at + 1] == old history.versions
  claim result.entry == turn.entry
    and not result.is_absorbed
    and result.is_recorded(history.entries, at)
  claim every it in history.entries[at..] {
    (it.amendment, it.day) == (turn.entry.amendment, turn.entry.day)
  }

  claim is_fair(result, turn, history.versions[at])
  claim alters_only_its_own(result, turn.found, history.versions[at], history.versions[at + 1])
  claim every k in at..history.entries.size {
    history.entries[k].adds_no_namesake(history.versions[k])
  }

  spec met = (old history).latest()
  claim if not met.has_a_vehicle() {
    history.latest() == review_turn(turn, met, outlook).outcome(0).applied_to(met)
  }

  claim if met.has_a_vehicle() and not history.latest().has_a_vehicle() {
    outlook.is_followed and history.latest() == met.without_vehicles()
  }

  reviewed = review_turn(turn, history.latest(), outlook)
  history.append(reviewed.outcome(0))
  spec after_first = history.latest()
  for n in 1..reviewed.entry_count() {
    invariant history.entries.size == at + n and history.versions[at + 1] == after_first
    invariant reviewed.entry_count() == 1 or history.latest().has_a_vehicle()

    // `fit_in_turn` rules this out, but a proof only knows that `fits` returns once it has run.
    part = reviewed.outcome(n)
    if not part.written.fits(history.latest()) { panic("a change's parts fit in turn") }
    history.append(part)
  }

  reviewed
}

// The review is of this turn, and its outcome is in the history from `at` on.
pub spec fn is_played(review: Review, turn: Turn, history: History, at: Int) -> Bool {
  review.entry == turn.entry
    and review.is_recorded(history.entries, at)
    and if review.is_absorbed {
      review.conflict is none
    } else {
      is_fair(review, turn, history.versions[at])
        and alters_only_its_own(review, turn.found, history.versions[at], history.versions[at + 1])
    }
}

// The further parts of a change that's coming back whole are absorbed, and nothing else is.
pub spec fn absorbs_only_parts(reviews: [Review]) -> Bool {
  every i, it in reviews {
    it.is_absorbed == (i > 0 and reviews[i - 1].absorbs(it.entry))
  }
}

fn play(edit history: History, turns: [Turn]) -> List<Review> {
  proved require every turn in turns {
    0 <= turn.entry.day < history.length
      and every it in history.entries { it.day <= turn.entry.day }
  }

  proved require every i in 1..turns.size { turns[i - 1].entry.day <= turns[i].entry.day }
  proved require history.latest().has_a_vehicle()
  spec start = old history.entries.size
  claim history.latest().has_a_vehicle()
  claim every k in start..history.entries.size {
    history.entries[k].adds_no_namesake(history.versions[k])
  }

  claim history.length == old history.length
  claim history.versions[..start + 1] == old history.versions
  claim history.entries[..start] == old history.entries
  claim history.entries.size == start + entries_before(result, result.size)
  claim every now in history.entries[start..] {
    turns.any(was => (was.entry.amendment, was.entry.day) == (now.amendment, now.day))
  }

  claim result.size == turns.size and absorbs_only_parts(result)
  claim every i, it in result {
    is_played(it, turns[i], history, start + entries_before(result, i))
  }

  var reviews = List<Review>(), supposed = Map<Int, Terms>()
  for i, turn in turns {
    invariant reviews.size == i and history.entries.size == start + entries_before(reviews, i)
    invariant every k, it in reviews {
      is_played(it, turns[k], history, start + entries_before(reviews, k))
    }

    invariant every k in start..history.entries.size {
      history.entries[k].adds_no_namesake(history.versions[k])
    }

    invariant history.latest().has_a_vehicle()
      or history.entries.last() is some(last)
        and gets_a_vehicle(last.amendment, last.day, turns[i..], history.latest())

    reviewed = if reviews.last() is some(last) and last.absorbs(turn.entry) {
      Review { entry: turn.entry, conflict: none, is_absorbed: true }
    } else {
      play_one(edit history, turn, look_ahead(turns, i, history.latest(), edit supposed))
    }

    reviews.push(reviewed)
  }

  reviews
}

pub fn Proposal.entries(self) -> List<Entry> {
  @changes.map(written => Entry { amendment: @amendment, day: @day, written })
}

// The entry at this position on file, with the terms that it found there and all that the form has
// for it.
pub spec fn turn_at(
  position: Int,
  on_file: History,
  rulings: Map<Int, Ruling>,
  originals: Originals,
) -> Turn {
  Turn {
    entry: on_file.entries[position],
    found: on_file.versions[position],
    ruling: rulings.get(position),
    originals: originals.get(position) else [],
  }
}

// The new history has the earlier entries, and then every later one's outcome, with the proposal's
// entries among those.
pub spec fn is_replay_of(replayed: Replay, on_file: History, proposal: Proposal) -> Bool {
  Replay { history: after, own, later, places, first_own } = replayed
  first = places.first()
  after.length == on_file.length
    and places == places_for(on_file, proposal.day, proposal.undoes)
    and later.size == places.later_count()
    and first_own == first + entries_before(later, places.passed())
    and after.entries.size == first + proposal.changes.size + entries_before(later, later.size)
    and first <= first_own
    and first_own + proposal.changes.size <= after.entries.size
    and after.entries[..first] == on_file.entries[..first]
    and after.versions[..first + 1] == on_file.versions[..first + 1]
    and (every now in after.entries[first..] {
      (now.amendment, now.day) == (proposal.amendment, proposal.day)
        or on_file.entries[first..].any(was => (was.amendment, was.day) == (now.amendment, now.day))
    })
    and own.size == proposal.changes.size
    and (every i, it in own {
      it.entry == Entry {
        amendment: proposal.amendment,
        day: proposal.day,
        written: proposal.changes[i],
      }
        and (it.conflict is none)
          == it.outlook.allows(proposal.changes[i], after.versions[first_own + i])
        and (it.conflict is not none or after.entries[first_own + i] == it.entry)
    })
    and absorbs_only_parts(later)
    and every i, it in later {
      own_count = if i < places.passed() { 0 } else { proposal.changes.size }
      turn = turn_at(places.position(i), on_file, proposal.rulings, proposal.originals)
      is_played(it, turn, after, first + own_count + entries_before(later, i))
    }
}

// Takes off the amendment that the proposal undoes, puts the proposal in its own place, and replays
// all that's after either.
pub fn replay(on_file: History, proposal: Proposal) -> Replay {
  require 0 <= proposal.day < on_file.length and on_file.latest().has_a_vehicle()
  claim is_replay_of(result, on_file, proposal)
  claim result.history.latest().has_a_vehicle()
  claim every k in result.places.first()..result.history.entries.size {
    result.history.entries[k].adds_no_namesake(result.history.versions[k])
  }

  places = places_for(on_file, proposal.day, proposal.undoes)
  turns = List.filled_by(places.later_count(), i => {
    position = places.position(i)
    Turn {
      entry: on_file.entries[position],
      found: on_file.versions[position],
      ruling: proposal.rulings.get(position),
      originals: proposal.originals.get(position) else [],
    }
  })

  var history = on_file.truncated(places.first())
  ahead = play(edit history, turns[..places.passed()])
  spec with_ahead = history
  first_own = history.entries.size
  own = play(edit history, proposal.entries().map(entry => Turn { entry }))
  spec with_own = history
  prove every it in own { not it.is_absorbed and it.entry_count() == 1 }
  prove every i in 0..=own.size { entries_before(own, i) == i }
  prove every i, it in own {
    (it.conflict is none)
      == it.outlook.allows(proposal.changes[i], with_own.versions[first_own + i])
  } by {
    raises_a_misfit(it, Turn { entry: it.entry }, with_own.versions[first_own + i])
  }

  behind = play(edit history, turns[places.passed()..])
  spec later = ahead + behind

  prove every i in 0..=ahead.size { entries_before(later, i) == entries_before(ahead, i) }
  prove every i in 0..=behind.size {
    entries_before(later, ahead.size + i)
      == entries_before(ahead, ahead.size) + entries_before(behind, i)
  }

  prove every i, it in ahead {
    is_played(it, turns[i], history, places.first() + entries_before(later, i))
  } by {
    stays_played(it, turns[i], with_ahead, history, places.first() + entries_before(ahead, i))
  }

  prove every i in ahead.size..later.size {
    is_played(later[i], turns[i], history, places.first() + own.size + entries_before(later, i))
  } by {
    prove is_played(
      behind[i - ahead.size],
      turns[i],
      history,
      with_own.entries.size + entries_before(behind, i - ahead.size),
    )
    prove entries_before(later, i)
      == entries_before(ahead, ahead.size) + entries_before(behind, i - ahead.size)
  }

  prove every i, it in later {
    own_count = if i < places.passed() { 0 } else { proposal.changes.size }
    turn = turn_at(places.position(i), on_file, proposal.rulings, proposal.originals)
    is_played(it, turn, history, places.first() + own_count + entries_before(later, i))
  } by {
    spec own_count = if i < places.passed() { 0 } else { proposal.changes.size }
    prove identical(
      turns[i],
      turn_at(places.position(i), on_file, proposal.rulings, proposal.originals),
    )
    prove is_played(
      it,
      turns[i],
      history,
      places.first() + own_count + entries_before(later, i),
    ) by {
      cases i < ahead.size
    }
  }

  Replay { history, own, later: ahead + behind, places, first_own }
}

// A change on the form is raised just when it doesn't fit.
proof fn raises_a_misfit(review: Review, turn: Turn, terms: Terms) {
  require review.entry == turn.entry
    and turn.entry.decision is none
    and is_fair(review, turn, terms)
  require turn.found is none and turn.originals.is_empty()
  claim (review.conflict is none) == review.outlook.allows(turn.entry.written, terms)
}

// Appending to a history doesn't disturb what has been played.
proof fn stays_played(review: Review, turn: Turn, was: History, now: History, at: Int) {
  require is_played(review, turn, was, at) and was.entries.size <= now.entries.size
  require now.entries[..was.entries.size] == was.entries
    and now.versions[..was.versions.size] == was.versions
  claim is_played(review, turn, now, at)
}

// What `replay` claims of its result, and the lemmas that prove it. Nothing here runs.
part of replay

// The entry at this position on file, with the terms that it found there and all that the form has
// for it.
pub spec fn turn_at(
  position: Int,
  on_file: History,
  rulings: Map<Int, Ruling>,
  originals: Originals,
) -> Turn {
  Turn {
    entry: on_file.entries[position],
    found: on_file.versions[position],
    ruling: rulings.get(position),
    originals: originals.get(position) else [],
  }
}

// The new history has the earlier entries, and then every later one's outcome, with the proposal's
// entries among those.
pub spec fn is_replay_of(replayed: Replay, on_file: History, proposal: Proposal) -> Bool {
  Replay { history: after, own, later, places, first_own } = replayed
  first = places.first()
  after.length == on_file.length
    and places == places_for(on_file, proposal.day, proposal.undoes)
    and later.size == places.later_count()
    and first_own == first + entries_before(later, places.passed())
    and after.entries.size == first + proposal.changes.size + entries_before(later, later.size)
    and first <= first_own
    and first_own + proposal.changes.size <= after.entries.size
    and after.entries[..first] == on_file.entries[..first]
    and after.versions[..first + 1] == on_file.versions[..first + 1]
    and (every now in after.entries[first..] {
      (now.amendment, now.day) == (proposal.amendment, proposal.day)
        or on_file.entries[first..].any(was => (was.amendment, was.day) == (now.amendment, now.day))
    })
    and makes_or_raises(own, proposal, after, first_own)
    and absorbs_only_parts(later)
    and every i, it in later {
      own_count = if i < places.passed() { 0 } else { proposal.changes.size }
      turn = turn_at(places.position(i), on_file, proposal.rulings, proposal.originals)
      is_played(it, turn, after, first + own_count + entries_before(later, i))
    }
}

// Each of the proposal's changes is raised just when it doesn't fit, and is otherwise made as it
// was entered. They're in the history from `start` on.
spec fn makes_or_raises(own: [Review], proposal: Proposal, after: History, start: Int) -> Bool {
  own.size == proposal.changes.size and every i, it in own {
    written = proposal.changes[i]
    it.entry == Entry { amendment: proposal.amendment, day: proposal.day, written }
      and (it.conflict is none) == it.outlook.allows(written, after.versions[start + i])
      and (it.conflict is not none or after.entries[start + i] == it.entry)
  }
}

// None of the proposal's changes is split or absorbed, so each leaves just one entry.
proof fn places_its_own(
  own: [Review],
  proposal: Proposal,
  start: Int,
  with_own: History,
  history: History,
) {
  require are_played(own, proposal.turns(), with_own, start) and absorbs_only_parts(own)
  require extends(history, with_own)
  claim entries_before(own, own.size) == own.size
  claim makes_or_raises(own, proposal, history, start)

  prove every it in own { not it.is_absorbed and it.entry_count() == 1 }
  prove every i in 0..=own.size { entries_before(own, i) == i }
  prove every i, it in own {
    (it.conflict is none) == it.outlook.allows(proposal.changes[i], history.versions[start + i])
  } by {
    stays_played(it, Turn { entry: it.entry }, with_own, history, start + i)
    raises_a_misfit(it, Turn { entry: it.entry }, history.versions[start + i])
  }
}

proof fn raises_a_misfit(review: Review, turn: Turn, terms: Terms) {
  require review.entry == turn.entry
    and turn.entry.decision is none
    and is_fair(review, turn, terms)
  require turn.found is none and turn.originals.is_empty()
  claim (review.conflict is none) == review.outlook.allows(turn.entry.written, terms)
}

// The later entries are played in two runs, `ahead` of the form's changes and `behind` them. Taken
// as one list, each of them is still where `is_replay_of` looks for it.
proof fn joins_the_runs(
  ahead: [Review],
  behind: [Review],
  turns: [Turn],
  on_file: History,
  proposal: Proposal,
  with_ahead: History,
  history: History,
) {
  spec places = places_for(on_file, proposal.day, proposal.undoes)
  spec (first, passed) = (places.first(), places.passed())
  spec after_own = first + entries_before(ahead, ahead.size) + proposal.changes.size

  require turns.size == places.later_count() and every i, turn in turns {
    identical(turn, turn_at(places.position(i), on_file, proposal.rulings, proposal.originals))
  }

  require are_played(ahead, turns[..passed], with_ahead, first) and extends(history, with_ahead)
  require are_played(behind, turns[passed..], history, after_own)

  spec later = ahead + behind
  claim entries_before(later, passed) == entries_before(ahead, ahead.size)
  claim entries_before(later, later.size)
    == entries_before(ahead, ahead.size) + entries_before(behind, behind.size)
  claim every i, it in later {
    own_count = if i < passed { 0 } else { proposal.changes.size }
    turn = turn_at(places.position(i), on_file, proposal.rulings, proposal.originals)
    is_played(it, turn, history, first + own_count + entries_before(later, i))
  }

  // Those behind are counted on from the end of those ahead.
  prove every i in 0..=behind.size {
    entries_before(later, ahead.size + i)
      == entries_before(ahead, ahead.size) + entries_before(behind, i)
  }

  // Those ahead were played into a shorter history, which has only been appended to since.
  prove every i, it in ahead {
    is_played(it, turns[i], history, first + entries_before(later, i))
  } by {
    stays_played(it, turns[i], with_ahead, history, first + entries_before(ahead, i))
  }
}

// Judges one entry against the terms that it meets: whether it has to be raised, what's on offer if
// so, and whether the administrator's ruling still settles it.
import ./history { Entry }
import ./outlook { Outlook }
import ./remedies { Decision, remedies }
import ./restoring { Original }
import ./review { Conflict, Review, Ruling }
import ./terms { Problem, Terms }

part judging_specs

// An entry that's to be played. If it's on file, `found` has the terms that it found there.
pub data Turn {
  entry: Entry,
  found: Terms? = none,
  ruling: Ruling? = none,
  originals: List<Original> = [],
}

// Why the entry can't simply stay as it is.
pub fn Turn.problem(self, terms: Terms, outlook: Outlook) -> Problem? {
  problem = @entry.problem_on_replay(@found, terms)
  if outlook.excuses(problem) { none } else { problem }
}

// The decisions on offer for an entry, of which there are none unless it has to be raised.
pub fn Turn.choices(self, terms: Terms, outlook: Outlook) -> List<Decision> {
  spec problem = @problem(terms, outlook)
  claim result.is_empty()
    == (problem is none and not @originals.any(it => outlook.allows(it.change, terms)))

  // Each original that fits is on offer, and no other.
  claim every original: Original {
    result.has(:restore(original))
      == (@originals.has(original) and outlook.allows(original.change, terms))
  }

  // Whatever is decided can go into the history.
  spec may_stay = if @entry.effect() is some(change) { change.is_sound_on(terms) } else { true }
  claim if result.is_empty() { may_stay }
  claim every decision in result {
    match decision {
      :restore(original) => original.change.is_sound_on(terms)
      :rewrite(other) => other.is_sound_on(terms)
      :split(parts) => parts[0].is_sound_on(terms)
      :confirm | :leave => may_stay
      :withdraw => true
    }
  }

  claim if @originals.any(it => outlook.allows(it.change, terms)) { result[0] is :restore(_) }

  // Only a change that can't stay unquestioned is rewritten, split, confirmed or withdrawn.
  claim every decision in result {
    match decision {
      :restore(_) => true
      :leave => problem is none
      else => problem is not none
        and @entry.effect() is some(change)
        and remedies(change, @found, terms, outlook).has(decision)
    }
  }

  var offered =
    @originals.filter(it => outlook.allows(it.change, terms)).map(it => Decision.restore(it))
  if @entry.effect() is some(change) and @problem(terms, outlook) is not none {
    offered.append(remedies(change, @found, terms, outlook))
  } else if not offered.is_empty() {
    offered.push(:leave)
  }

  offered
}

// The entry is kept if nothing is on offer. Otherwise it has a conflict, which is open unless the
// turn's ruling answers it.
pub fn judge(turn: Turn, terms: Terms, outlook: Outlook) -> Review {
  claim result.entry == turn.entry and not result.is_absorbed and result.outlook == outlook
  claim is_judged_fairly(result, turn, terms)
  claim if result.outcome(0).effect() is some(change) { outlook.allows(change, terms) }
  claim if result.outcome(0).effect() is some(change) { change.is_sound_on(terms) }

  entry = turn.entry
  choices = turn.choices(terms, outlook)
  if choices.is_empty() { return Review { entry, conflict: none, outlook } }
  problem = turn.problem(terms, outlook)

  var decision: Decision? = none
  if turn.ruling is some(it) and it.problem == problem and choices.has(it.decision) {
    // The form may have changed since, so that there's more to think about.
    is_stale = it.choices is some(seen) and choices.any(choice => not seen.has(choice))
    if not is_stale { decision = it.decision }
  }

  mismatch = entry.effect()?.mismatch(terms)
  conflict = Conflict { change: entry.as_shown(), problem, choices, decision, mismatch }
  Review { entry, conflict, outlook }
}

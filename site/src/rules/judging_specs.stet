// What the claims mean by judging an entry fairly. Nothing here runs.
part of judging

// It still fits, and there's no way to restore it.
pub spec fn Turn.is_undisturbed(self, terms: Terms, outlook: Outlook) -> Bool {
  (met, is_followed) = (outlook.supposed else terms, outlook.is_followed)
  @entry.problem_on_replay(@found, met, is_followed) is none
    and not @originals.any(it => it.change.fits(met, is_followed: is_followed))
}

// A conflict only has a decision if the administrator made that one, about that very problem, and
// with each of its choices before them.
pub spec fn is_ruled_by(review: Review, ruling: Ruling?) -> Bool {
  conflict = review.conflict else return true
  decision = conflict.decision else return true
  made = ruling else return false
  made.problem == conflict.problem
    and made.decision == decision
    and knew_each_choice(made, conflict)
}

// A ruling that was saved without its choices is taken to have known them.
pub spec fn knew_each_choice(made: Ruling, conflict: Conflict) -> Bool {
  seen = made.choices else return true
  every choice in conflict.choices { seen.has(choice) }
}

// A conflict names the change in force, what that runs into, and the choices that are on offer.
// Any decision is one of those.
pub spec fn is_raised_truly(review: Review, turn: Turn, terms: Terms) -> Bool {
  opaque

  conflict = review.conflict else return true
  (met, is_followed) = (review.outlook.supposed else terms, review.outlook.is_followed)
  conflict.change == turn.entry.as_shown()
    and conflict.problem == turn.entry.problem_on_replay(turn.found, met, is_followed)
    and conflict.choices == turn.choices(met, is_followed)
    and if conflict.decision is some(decision) { conflict.choices.has(decision) }
}

// A change on file that isn't raised alters no vehicle but those that it was written for.
pub spec fn alters_only_its_own(
  review: Review,
  found: read Terms?,
  before: Terms,
  after: Terms,
) -> Bool {
  opaque

  change = review.entry.effect() else return true
  on_file = found else return true
  review.conflict is not none or change.spares_the_rest(on_file, before, after)
}

// The entry has to be raised, and no ruling names its problem, knew of all that's on offer now and
// picks one of its choices.
pub spec fn needs_a_ruling(turn: Turn, terms: Terms, outlook: Outlook) -> Bool {
  opaque

  if turn.is_undisturbed(terms, outlook) { return false }
  made = turn.ruling else return true
  (met, is_followed) = (outlook.supposed else terms, outlook.is_followed)
  choices = turn.choices(met, is_followed)
  if made.choices is some(seen) and choices.any(it => not seen.has(it)) { return true }
  made.problem != turn.entry.problem_on_replay(turn.found, met, is_followed)
    or not choices.has(made.decision)
}

// What the claims mean by judging an entry fairly. Nothing here runs.
part of judging

// An entry is raised just when it no longer makes sense or can be restored, and settled just when
// it has a valid ruling.
pub spec fn is_judged_fairly(review: Review, turn: Turn, terms: Terms) -> Bool {
  (review.conflict is none) == turn.is_undisturbed(terms, review.outlook)
    and (review.conflict is not none or turn.ends_nothing_backdated(terms))
    and is_ruled_by(review, turn.ruling)
    and is_raised_truly(review, turn, terms)
    and review.is_open() == needs_a_ruling(turn, terms, review.outlook)
}

// It still fits, and there's no way to restore it.
pub spec fn Turn.is_undisturbed(self, terms: Terms, outlook: Outlook) -> Bool {
  @problem(terms, outlook) is none and not @originals.any(it => outlook.allows(it.change, terms))
}

// If it's a replacement on file, it ends no cover or main driver that has been backdated.
pub spec fn Turn.ends_nothing_backdated(self, terms: Terms) -> Bool {
  change = @entry.effect() else return true
  on_file = @found else return true
  change.ends_nothing_backdated(on_file, terms)
}

// A conflict only has a decision if the administrator made that one, about that very problem, and
// with each of its choices before them.
pub spec fn is_ruled_by(review: Review, ruling: Ruling?) -> Bool {
  conflict = review.conflict else return true
  decision = conflict.decision else return true
  made = ruling else return false
  made.problem == conflict.problem
    and made.decision == decision
    and knew_each_choice(made, conflict)
}

// A ruling that was saved without its choices is taken to have known them.
pub spec fn knew_each_choice(made: Ruling, conflict: Conflict) -> Bool {
  seen = made.choices else return true
  every choice in conflict.choices { seen.has(choice) }
}

// A conflict names the change in force, what that runs into, and the choices that are on offer.
// Any decision is one of those.
pub spec fn is_raised_truly(review: Review, turn: Turn, terms: Terms) -> Bool {
  opaque

  conflict = review.conflict else return true
  conflict.change == turn.entry.as_shown()
    and conflict.problem == turn.problem(terms, review.outlook)
    and conflict.choices == turn.choices(terms, review.outlook)
    and if conflict.decision is some(decision) { conflict.choices.has(decision) }
}

// A change on file that isn't raised alters no vehicle but those that it was written for.
pub spec fn alters_only_its_own(
  review: Review,
  found: read Terms?,
  before: Terms,
  after: Terms,
) -> Bool {
  opaque

  change = review.entry.effect() else return true
  on_file = found else return true
  review.conflict is not none or change.spares_the_rest(on_file, before, after)
}

// The entry has to be raised, and no ruling names its problem, knew of all that's on offer now and
// picks one of its choices.
pub spec fn needs_a_ruling(turn: Turn, terms: Terms, outlook: Outlook) -> Bool {
  opaque

  if turn.is_undisturbed(terms, outlook) { return false }
  made = turn.ruling else return true
  choices = turn.choices(terms, outlook)
  if made.choices is some(seen) and choices.any(it => not seen.has(it)) { return true }
  made.problem != turn.problem(terms, outlook) or not choices.has(made.decision)
}

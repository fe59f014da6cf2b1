// Slots an amendment into a history, and replays the later ones on top of it.
import json { Json }
import ./history { Entry, History }
import ./remedies { Decision, has_new_part, remedies }
import ./terms { Change, Problem, Terms }

// The administrator's answer to a conflict, with the problem and the choices that they were looking
// at. A form that an earlier version of the page saved doesn't have those choices.
pub data Ruling { problem: Problem, decision: Decision, choices: List<Decision>? = none }
pub Ruling is Json

// An amendment that hasn't been issued. Its rulings are keyed by their entries' positions in the
// history on file.
pub data Proposal {
  amendment: Int,
  day: Int,
  changes: List<Change>,
  rulings: Map<Int, Ruling> = Map(),
}

// A conflict is open until it has a decision.
pub data Conflict { change: Change, problem: Problem, choices: List<Decision>, decision: Decision? }
pub data Review { entry: Entry, conflict: Conflict? }

// `own` has a review of each of the proposal's changes, and `later` one of each entry after its
// day. The first of those is at `first_later` in the history on file.
pub data Replay { history: History, own: List<Review>, later: List<Review>, first_later: Size }

pub fn Conflict.ruling(self, decision: Decision) -> Ruling {
  Ruling { problem: @problem, decision, choices: @choices }
}

pub fn Review.is_open(self) -> Bool { @conflict is some(conflict) and conflict.decision is none }

// How many entries take this one's place in the new history.
pub fn Review.entry_count(self) -> Size {
  claim result >= 1

  if @conflict?.decision is some(:split(parts)) { parts.size } else { 1 }
}

// The nth of those entries. An open conflict is left without effect for now, so that the rest of
// the year can still be shown. Such a history can't be issued.
pub fn Review.outcome(self, n: Int) -> Entry {
  proved require 0 <= n < @entry_count()
  claim (result.amendment, result.day) == (@entry.amendment, @entry.day)

  conflict = @conflict else return @entry
  match conflict.decision {
    some(:rewrite(change)) => Entry { ..@entry, decision: :rewrite(change) }
    some(:split(parts)) => @entry.split_off(parts[n], n == 0)
    some(:confirm) => @entry
    some(:withdraw) | none => Entry { ..@entry, decision: :withdraw }
  }
}

// How many entries the reviews before the one at `i` leave in the new history.
pub spec fn entries_before(reviews: [Review], i: Int) -> Int {
  reviews[..i].sum(it => it.entry_count())
}

// The review's outcome is in these entries, from `at` on.
pub spec fn Review.is_recorded(self, entries: [Entry], at: Int) -> Bool {
  0 <= at
    and at + @entry_count() <= entries.size
    and entries[at] == @outcome(0)
    and every n in 1..@entry_count() { entries[at + n] == @outcome(n) }
}

pub fn Replay.is_settled(self) -> Bool {
  @own.all(it => it.conflict is none) and @later.all(it => not it.is_open())
}

fn review(entry: Entry, found: read Terms?, terms: Terms, ruling: Ruling?) -> Review {
  claim result.entry == entry and result.outcome(0).fits(terms)
  claim is_fair(result, found, terms, ruling)
  claim alters_only_its_own(result, found, terms, result.outcome(0).applied_to(terms))

  change = entry.effect() else return Review { entry, conflict: none }
  problem = change.problem_on_replay(found, terms) else return Review { entry, conflict: none }
  choices = remedies(change, found, terms)

  // The form may have changed since the ruling was made, and then it may no longer hold.
  var decision: Decision? = none
  if ruling is some(it) and it.problem == problem and choices.has(it.decision) {
    is_stale = it.choices is some(seen) and has_new_part(change, terms, seen)
    if not is_stale { decision = it.decision }
  }

  Review { entry, conflict: Conflict { change, problem, choices, decision } }
}

// An entry is raised just when it no longer makes sense, and settled just when it has a valid
// ruling.
pub spec fn is_fair(review: Review, found: read Terms?, terms: Terms, ruling: Ruling?) -> Bool {
  (review.conflict is none) == review.entry.still_fits(found, terms)
    and is_ruled_by(review, ruling)
    and is_raised_truly(review, found, terms)
    and review.is_open() == needs_a_ruling(review.entry, found, terms, ruling)
}

// A conflict only has a decision if the administrator made that one, about that very problem.
pub spec fn is_ruled_by(review: Review, ruling: Ruling?) -> Bool {
  conflict = review.conflict else return true
  decision = conflict.decision else return true
  ruling is some(made) and made.problem == conflict.problem and made.decision == decision
}

// A conflict names the change in force, what that runs into, and the choices that are on offer.
// Any decision is one of those.
pub spec fn is_raised_truly(review: Review, found: read Terms?, terms: Terms) -> Bool {
  opaque

  conflict = review.conflict else return true
  review.entry.effect() == conflict.change
    and conflict.change.problem_on_replay(found, terms) == conflict.problem
    and conflict.choices == remedies(conflict.change, found, terms)
    and if conflict.decision is some(decision) { conflict.choices.has(decision) }
}

// A change on file that isn't raised alters no vehicle but those that it was written for.
pub spec fn alters_only_its_own(
  review: Review,
  found: read Terms?,
  before: Terms,
  after: Terms,
) -> Bool {
  opaque

  change = review.entry.effect() else return true
  on_file = found else return true
  review.conflict is not none or change.spares_the_rest(on_file, before, after)
}

// The entry doesn't fit, and no ruling names its problem, knew of each part that's left and picks
// one of its choices.
pub spec fn needs_a_ruling(
  entry: Entry,
  found: read Terms?,
  terms: Terms,
  ruling: Ruling?,
) -> Bool {
  opaque

  change = entry.effect() else return false
  problem = change.problem_on_replay(found, terms) else return false
  made = ruling else return true
  if made.choices is some(seen) and has_new_part(change, terms, seen) { return true }
  made.problem != problem or not remedies(change, found, terms).has(made.decision)
}

// Reviews the entry, and appends its outcome.
fn play_one(edit history: History, entry: Entry, found: read Terms?, ruling: Ruling?) -> Review {
  proved require 0 <= entry.day < history.length
    and every it in history.entries { it.day <= entry.day }
  spec at = old history.entries.size
  claim history.length == old history.length
  claim history.entries.size == at + result.entry_count()
  claim history.entries[..at] == old history.entries
  claim history.versions[..at + 1] == old history.versions
  claim result.entry == entry and result.is_recorded(history.entries, at)
  claim every it in history.entries[at..] { (it.amendment, it.day) == (entry.amendment, entry.day) }
  claim is_fair(result, found, history.versions[at], ruling)
  claim alters_only_its_own(result, found, history.versions[at], history.versions[at + 1])

  reviewed = review(entry, found, history.latest(), ruling)
  history.append(reviewed.outcome(0))
  spec after_first = history.latest()
  for n in 1..reviewed.entry_count() {
    invariant history.entries.size == at + n and history.versions[at + 1] == after_first

    // `fit_in_turn` rules this out, but a proof only knows that `fits` returns once it has run.
    part = reviewed.outcome(n)
    if not part.fits(history.latest()) { panic("a change's parts fit in turn") }
    history.append(part)
  }

  reviewed
}

// Plays each entry in turn. If the entries are on file, `found` has the terms that each found
// there.
fn play(
  edit history: History,
  entries: [Entry],
  found: [Terms],
  rulings: fn(Int) -> Ruling?,
) -> List<Review> {
  proved require every entry in entries {
    0 <= entry.day < history.length and every it in history.entries { it.day <= entry.day }
  }

  proved require every i in 1..entries.size { entries[i - 1].day <= entries[i].day }
  spec start = old history.entries.size
  claim history.length == old history.length
  claim history.versions[..start + 1] == old history.versions
  claim history.entries[..start] == old history.entries
  claim history.entries.size == start + entries_before(result, result.size)
  claim every now in history.entries[start..] {
    entries.any(was => (was.amendment, was.day) == (now.amendment, now.day))
  }

  claim result.size == entries.size
  claim every i, it in result {
    at = start + entries_before(result, i)
    it.entry == entries[i]
      and it.is_recorded(history.entries, at)
      and is_fair(it, found.get(i), history.versions[at], rulings(i))
      and alters_only_its_own(it, found.get(i), history.versions[at], history.versions[at + 1])
  }

  var reviews = List<Review>()
  for i, entry in entries {
    invariant reviews.size == i and history.entries.size == start + entries_before(reviews, i)
    invariant every k, it in reviews { it.entry == entries[k] }
    invariant every k, it in reviews {
      0 <= entries_before(reviews, k)
        and start + entries_before(reviews, k) + it.entry_count() <= history.entries.size
    }

    invariant every k, it in reviews {
      it.is_recorded(history.entries, start + entries_before(reviews, k))
    }

    invariant every k, it in reviews {
      is_fair(it, found.get(k), history.versions[start + entries_before(reviews, k)], rulings(k))
    }

    invariant every k, it in reviews {
      at = start + entries_before(reviews, k)
      alters_only_its_own(it, found.get(k), history.versions[at], history.versions[at + 1])
    }

    reviewed = play_one(edit history, entry, found.get(i), rulings(i))
    spec earlier = reviews
    reviews.push(reviewed)
    prove every k in 0..=i { entries_before(reviews, k) == entries_before(earlier, k) }
  }

  reviews
}

pub fn Proposal.entries(self) -> List<Entry> {
  @changes.map(written => Entry { amendment: @amendment, day: @day, written })
}

// The proposal goes after any amendment that's on file for the same day.
pub fn replay(on_file: History, proposal: Proposal) -> Replay {
  require 0 <= proposal.day < on_file.length
  spec after = result.history
  spec first = result.first_later
  claim after.length == on_file.length and first == on_file.count_by(proposal.day)

  // The days before the effective date keep their terms.
  claim every day in 0..proposal.day { after.terms_on(day) == on_file.terms_on(day) }
  claim after.versions[0] == on_file.versions[0]

  // The new history has the earlier entries, the proposal's, and then every later one's outcome.
  spec end = first + proposal.changes.size
  claim after.entries[..first] == on_file.entries[..first]
  claim after.entries.size == end + entries_before(result.later, result.later.size)
  claim every now in after.entries {
    now.amendment == proposal.amendment
      or on_file.entries.any(was => was.amendment == now.amendment)
  }

  claim result.own.size == proposal.changes.size
  claim every i, it in result.own {
    it.entry
        == Entry { amendment: proposal.amendment, day: proposal.day, written: proposal.changes[i] }
      and after.entries[first + i] == it.outcome(0)
      and (it.conflict is none) == it.entry.fits(after.versions[first + i])
  }

  claim result.later.size == on_file.entries.size - first
  claim every i, it in result.later {
    at = end + entries_before(result.later, i)
    it.entry == on_file.entries[first + i]
      and it.is_recorded(after.entries, at)
      and is_fair(
        it,
        on_file.versions[first + i],
        after.versions[at],
        proposal.rulings.get(first + i),
      )
      and alters_only_its_own(
        it,
        on_file.versions[first + i],
        after.versions[at],
        after.versions[at + 1],
      )
  }

  first_later = on_file.count_by(proposal.day)
  var history = on_file.through(proposal.day)
  own = play(edit history, proposal.entries(), [], _ => none)
  prove every it in own { it.entry_count() == 1 }
  prove every i in 0..=own.size { entries_before(own, i) == i }
  later = play(
    edit history,
    on_file.entries[first_later..],
    on_file.versions[first_later..],
    i => proposal.rulings.get(first_later + i),
  )
  Replay { history, own, later, first_later }
}

// A later amendment's reviews. The first is of the entry at `position` in the history on file.
pub data Group { amendment: Int, day: Int, position: Int, reviews: List<Review> }

pub fn Replay.groups(self) -> List<Group> {
  claim result.flat_map(group => group.reviews) == @later

  // A ruling is filed under the position that's shown here, so it has to be its own entry's.
  claim every group in result { is_in_place(group, self) }

  var groups = List<Group>()
  for i, it in @later {
    invariant groups.flat_map(group => group.reviews) == @later[..i]
    invariant every group in groups { is_in_place(group, self) }
    invariant if groups.last() is some(last) {
      last.position + last.reviews.size == @first_later + i
    }

    if groups.last()?.amendment == it.entry.amendment {
      groups[groups.size - 1].reviews.push(it)
    } else {
      position = @first_later + i
      groups.push(Group {
        amendment: it.entry.amendment,
        day: it.entry.day,
        position,
        reviews: [it],
      })
    }
  }

  groups
}

spec fn is_in_place(group: Group, replayed: Replay) -> Bool {
  every i, it in group.reviews {
    it.entry.amendment == group.amendment
      and replayed.later.get(group.position + i - replayed.first_later) == it
  }
}

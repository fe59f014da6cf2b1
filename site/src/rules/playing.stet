// Plays entries onto the end of a history, one after another.
import ./history { History }
import ./judging { Turn, alters_only_its_own }
import ./outlook { Outlook }
import ./review { Review, entries_before }
import ./terms { Terms }
import ./vacancy { gets_a_vehicle, is_fair, look_ahead, review_turn }

part playing_specs

// Reviews each turn on the terms that those before it leave, and appends the outcomes.
pub fn play(edit history: History, turns: [Turn]) -> List<Review> {
  proved require every turn in turns {
    0 <= turn.entry.day < history.length
      and every it in history.entries { it.day <= turn.entry.day }
  }

  proved require every i in 1..turns.size { turns[i - 1].entry.day <= turns[i].entry.day }
  proved require history.latest().has_a_vehicle()
  spec start = old history.entries.size
  claim history.latest().has_a_vehicle()
  claim every k in start..history.entries.size {
    history.entries[k].adds_no_namesake(history.versions[k])
  }

  claim history.length == old history.length
  claim history.versions[..start + 1] == old history.versions
  claim history.entries[..start] == old history.entries
  claim history.entries.size == start + entries_before(result, result.size)
  claim every now in history.entries[start..] {
    turns.any(was => (was.entry.amendment, was.entry.day) == (now.amendment, now.day))
  }

  claim are_played(result, turns, history, start) and absorbs_only_parts(result)

  var reviews = List<Review>(), supposed = Map<Int, Terms>()
  for i, turn in turns {
    invariant reviews.size == i and history.entries.size == start + entries_before(reviews, i)
    invariant every k, it in reviews {
      is_played(it, turns[k], history, start + entries_before(reviews, k))
    }

    invariant history.latest().has_a_vehicle()
      or history.entries.last() is some(last)
        and gets_a_vehicle(last.amendment, last.day, turns[i..], history.latest())

    reviewed = if reviews.last() is some(last) and last.absorbs(turn.entry) {
      Review { entry: turn.entry, conflict: none, is_absorbed: true }
    } else {
      play_one(edit history, turn, look_ahead(turns, i, history.latest(), edit supposed))
    }

    reviews.push(reviewed)
  }

  reviews
}

// Reviews the entry, and appends its outcome.
fn play_one(edit history: History, turn: Turn, outlook: Outlook) -> Review {
  proved require 0 <= turn.entry.day < history.length
    and every it in history.entries { it.day <= turn.entry.day }
  proved require history.latest().has_a_vehicle()
    or history.entries.last() is some(last) and turn.entry.shares_amendment(last)
  spec at = old history.entries.size
  claim history.length == old history.length
  claim history.entries.size == at + result.entry_count()
  claim history.entries[..at] == old history.entries
  claim history.versions[..at + 1] == old history.versions
  claim result.entry == turn.entry
    and not result.is_absorbed
    and result.is_recorded(history.entries, at)
  claim every it in history.entries[at..] {
    (it.amendment, it.day) == (turn.entry.amendment, turn.entry.day)
  }

  claim is_fair(result, turn, history.versions[at])
  claim alters_only_its_own(result, turn.found, history.versions[at], history.versions[at + 1])
  claim every k in at..history.entries.size {
    history.entries[k].adds_no_namesake(history.versions[k])
  }

  spec met = (old history).latest()
  claim if not met.has_a_vehicle() {
    history.latest() == review_turn(turn, met, outlook).outcome(0).applied_to(met)
  }

  claim if met.has_a_vehicle() and not history.latest().has_a_vehicle() {
    outlook.is_followed and history.latest() == met.without_vehicles()
  }

  reviewed = review_turn(turn, history.latest(), outlook)
  history.append(reviewed.outcome(0))
  spec after_first = history.latest()
  for n in 1..reviewed.entry_count() {
    invariant history.entries.size == at + n and history.versions[at + 1] == after_first
    invariant reviewed.entry_count() == 1 or history.latest().has_a_vehicle()

    // `fit_in_turn` rules this out, but a proof only knows that `fits` returns once it has run.
    part = reviewed.outcome(n)
    if not part.written.fits(history.latest()) { panic("a change's parts fit in turn") }
    history.append(part)
  }

  reviewed
}

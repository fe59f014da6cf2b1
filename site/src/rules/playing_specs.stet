// What the claims mean by having played a turn. Nothing here runs.
part of playing

// The review is of this turn, and its outcome is in the history from `at` on.
pub spec fn is_played(review: Review, turn: Turn, history: History, at: Int) -> Bool {
  review.entry == turn.entry
    and review.is_recorded(history.entries, at)
    and if review.is_absorbed {
      review.conflict is none
    } else {
      is_fair(review, turn, history.versions[at])
        and alters_only_its_own(review, turn.found, history.versions[at], history.versions[at + 1])
    }
}

// Each review is of its own turn, and their outcomes follow one another from `start` on.
pub spec fn are_played(reviews: [Review], turns: [Turn], history: History, start: Int) -> Bool {
  reviews.size == turns.size and every i, it in reviews {
    is_played(it, turns[i], history, start + entries_before(reviews, i))
  }
}

// The further parts of a change that's coming back whole are absorbed, and nothing else is.
pub spec fn absorbs_only_parts(reviews: [Review]) -> Bool {
  every i, it in reviews {
    it.is_absorbed == (i > 0 and reviews[i - 1].absorbs(it.entry))
  }
}

// The history has only been appended to since it `was` this.
pub spec fn extends(now: History, was: History) -> Bool {
  was.entries.size <= now.entries.size
    and now.entries[..was.entries.size] == was.entries
    and now.versions[..was.versions.size] == was.versions
}

// Appending to a history doesn't disturb what has been played.
pub proof fn stays_played(review: Review, turn: Turn, was: History, now: History, at: Int) {
  require is_played(review, turn, was, at) and extends(now, was)
  claim is_played(review, turn, now, at)
}

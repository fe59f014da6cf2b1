// How the page lays out a replay, and which of its conflicts it asks about. Issuing a notice needs
// none of this.
import ./replay { Replay }
import ./review { Review }
import ./terms { Terms }
import ./vacancy { is_waiting }

// A later amendment's reviews. The first is at `start` among the replay's later ones.
pub data Group { amendment: Int, day: Int, start: Int, reviews: List<Review> }

pub fn groups(replayed: Replay) -> List<Group> {
  claim result.flat_map(group => group.reviews) == replayed.later

  // A ruling's position is worked out from `start`, so that has to lead to its own entry.
  claim every group in result { is_in_place(group, replayed) }

  var found = List<Group>()
  for i, it in replayed.later {
    invariant found.flat_map(group => group.reviews) == replayed.later[..i]
    invariant every group in found { is_in_place(group, replayed) }
    invariant if found.last() is some(last) { last.start + last.reviews.size == i }

    if found.last()?.amendment == it.entry.amendment {
      found[found.size - 1].reviews.push(it)
    } else {
      found.push(Group {
        amendment: it.entry.amendment,
        day: it.entry.day,
        start: i,
        reviews: [it],
      })
    }
  }

  found
}

spec fn is_in_place(group: Group, replayed: Replay) -> Bool {
  every i, it in group.reviews {
    it.entry.amendment == group.amendment and replayed.later.get(group.start + i) == it
  }
}

// Where among the later entries are the conflicts that the administrator has to settle now.
pub fn to_settle(replayed: Replay) -> List<Int> {
  later = replayed.later
  List.filled_by(later.size, i => i).filter(i => later[i].is_open() and not is_waiting(later, i))
}

// The terms that the later entry at `i` meets when its turn comes.
pub fn terms_met_by(replayed: Replay, i: Int) -> read Terms {
  own_count = if i < replayed.places.passed() { 0 } else { replayed.own.size }
  later_count = replayed.later[..i].sum(it => it.entry_count())
  replayed.history.versions[replayed.places.first() + own_count + later_count]
}

// Slots an amendment into a history, and replays the later ones on top of it.
import ./history { Entry, History }
import ./judging { Turn }
import ./places { Places, places_for }
import ./playing { absorbs_only_parts, are_played, extends, is_played, play, stays_played }
import ./restoring { Originals }
import ./review { Review, Ruling, entries_before }
import ./terms { Change, Terms }
import ./vacancy { is_fair }

part replay_specs

// An amendment that hasn't been issued, and the one on file that it `undoes`, if any. Its rulings
// are keyed by their entries' positions in the history on file.
pub data Proposal {
  amendment: Int,
  day: Int,
  changes: List<Change>,
  rulings: Map<Int, Ruling> = Map(),
  undoes: Int? = none,
  originals: Originals = Map(),
}

fn Proposal.turns(self) -> List<Turn> {
  @changes.map(written => Turn { entry: Entry { amendment: @amendment, day: @day, written } })
}

// `own` has a review of each of the proposal's changes, the first of which is at `first_own` in the
// new history. `later` has one of each entry that was replayed.
pub data Replay {
  history: History,
  own: List<Review>,
  later: List<Review>,
  places: Places,
  first_own: Size,
}

pub fn Replay.is_settled(self) -> Bool {
  @own.all(it => it.conflict is none) and @later.all(it => not it.is_open())
}

// Takes off the amendment that the proposal undoes, puts the proposal in its own place, and replays
// all that's after either.
pub fn replay(on_file: History, proposal: Proposal) -> Replay {
  require 0 <= proposal.day < on_file.length and on_file.latest().has_a_vehicle()
  claim is_replay_of(result, on_file, proposal)
  claim result.history.latest().has_a_vehicle()
  claim every k in result.places.first()..result.history.entries.size {
    result.history.entries[k].adds_no_namesake(result.history.versions[k])
  }

  places = places_for(on_file, proposal.day, proposal.undoes)
  turns = List.filled_by(places.later_count(), i => {
    position = places.position(i)
    Turn {
      entry: on_file.entries[position],
      found: on_file.versions[position],
      ruling: proposal.rulings.get(position),
      originals: proposal.originals.get(position) else [],
    }
  })

  // Later entries only come ahead of the proposal if it's a correction that has moved past them.
  var history = on_file.truncated(places.first())
  ahead = play(edit history, turns[..places.passed()])
  spec with_ahead = history
  first_own = history.entries.size
  own = play(edit history, proposal.turns())
  spec with_own = history
  behind = play(edit history, turns[places.passed()..])

  proof places_its_own(own, proposal, first_own, with_own, history)
  proof joins_the_runs(ahead, behind, turns, on_file, proposal, with_ahead, history)
  Replay { history, own, later: ahead + behind, places, first_own }
}

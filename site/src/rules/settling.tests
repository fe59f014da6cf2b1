// Settles a draft's conflicts as the administrator would, in the order that the page asks.
import ./agenda
import ./policy { Draft, Policy }
import ./remedies { Decision }
import ./replay { Replay }
import ./review { Conflict }

// An open conflict, and the position on file under which its ruling is kept.
pub data Question { position: Int, conflict: Conflict }

// Any number picks a choice, so that a test can draw it without knowing how many there are.
pub fn Question.choice(self, pick: Int) -> Decision {
  @conflict.choices[pick % @conflict.choices.size]
}

pub fn replay_of(policy: Policy, draft: Draft) -> Replay {
  (policy.preview(draft) else panic("the day is in the year")).replay
}

// A conflict that waits for another isn't asked about yet.
pub fn first_question(replayed: Replay) -> Question? {
  at = try agenda.to_settle(replayed).first()
  conflict = replayed.later[at].conflict else panic("it's open")
  Question { position: replayed.places.position(at), conflict }
}

// The draft with a ruling on each question in turn, until there are no more.
pub fn settled(policy: Policy, take draft: Draft, decide: fn(Question) -> Decision) -> Draft {
  for _ in 0..50 {
    asked = first_question(replay_of(policy, draft)) else return draft
    draft.rulings[asked.position] = asked.conflict.ruling(decide(asked))
  }

  panic("the same conflicts keep coming back")
}

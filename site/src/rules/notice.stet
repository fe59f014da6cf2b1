// The change notice, which is the one record of an amendment and of all that it disturbed.
import json { Json }
import time { Date }
import ./charges { Charge }
import ./rates { Cents }
import ./replay { Review }
import ./stretches { Stretch }
import ./terms { Change }

pub data Notice {
  amendment: Int,
  day: Int,
  reported: Date?,
  reason: Text,
  changes: List<Change>,
  later: List<Review>,
  stretches: List<Stretch>,
  charges: List<Charge>,
  old_total: Cents,
  new_total: Cents,
}

pub Notice is Json

// The extra premium, or the refund if it's negative. It's added up from the lines that the notice
// shows, and `Policy.issue` claims that it's the difference between the totals.
pub fn Notice.adjustment(self) -> Cents { @stretches.sum(it => it.difference()) }

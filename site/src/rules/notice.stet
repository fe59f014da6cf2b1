// The change notice, which is the one record of an amendment and of all that it disturbed.
import json { Json }
import time { Date }
import ./charges { Charge }
import ./rates { Cents }
import ./review { Review }
import ./stretches { Stretch }
import ./terms { Change }

// The amendment that a notice corrects or reverses, with the changes that it still had in force.
pub data Undone { amendment: Int, day: Int, rank: Int, changes: List<Change> }

// `day` is the amendment's own date. A reversal has no changes, and the day of what it undoes.
pub data Notice {
  amendment: Int,
  day: Int,
  reported: Date?,
  reason: Text,
  changes: List<Change>,
  later: List<Review>,
  stretches: List<Stretch>,
  charges: List<Charge>,
  old_total: Cents,
  new_total: Cents,
  undone: Undone? = none,
}

pub Notice is Json

pub fn Notice.effective_day(self) -> Int { min(@day, @undone?.day else @day) }

pub fn Notice.is_reversal(self) -> Bool { @undone is not none and @changes.is_empty() }

// The amendments of one day take effect in order of rank. That's the order in which they were
// issued, except that a correction on the same date keeps the old amendment's place.
pub fn Notice.rank(self) -> Int {
  if @undone is some(it) and it.day == @day { it.rank } else { @amendment }
}

// It's a correction with the old amendment's date, and its changes in whatever order.
pub fn Notice.alters_nothing(self) -> Bool {
  was = @undone else return false
  was.day == @day
    and not @is_reversal()
    and was.changes.size == @changes.size
    and @changes.all(
      change => @changes.count(it => it == change) == was.changes.count(it => it == change)
    )
}

// It has something to put in or to take off.
pub fn Notice.is_worth_issuing(self) -> Bool {
  if @undone is none { not @changes.is_empty() } else { not @alters_nothing() }
}

// The extra premium, or the refund if it's negative. It's added up from the lines that the notice
// shows, and `Policy.issue` claims that it's the difference between the totals.
pub fn Notice.adjustment(self) -> Cents { @stretches.sum(it => it.difference()) }

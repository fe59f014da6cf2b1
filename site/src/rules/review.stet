// The record of what became of one entry in a replay. Notices save these reviews, and forms save
// the rulings, so any change to these types has to go on reading what's been saved.
import json { Json }
import ./history { Entry }
import ./outlook { Outlook }
import ./remedies { Decision }
import ./terms { Change, Mismatch, Problem }

// The administrator's answer to a conflict, with the problem and the choices that they were looking
// at. A form that an earlier version of the page saved doesn't have those choices.
pub data Ruling { problem: Problem?, decision: Decision, choices: List<Decision>? = none }
pub Ruling is Json

// A conflict is open until it has a decision. It has no problem if the change was only raised
// because it can be restored. One that an earlier version of the page issued has no `mismatch`.
pub data Conflict {
  change: Change,
  problem: Problem?,
  choices: List<Decision>,
  decision: Decision?,
  mismatch: Mismatch? = none,
}

pub fn Conflict.ruling(self, decision: Decision) -> Ruling {
  Ruling { problem: @problem, decision, choices: @choices }
}

fn Conflict.may_restore_the_whole(self) -> Bool {
  if @decision is some(made) {
    made.restores_the_whole()
  } else {
    @choices.any(it => it.restores_the_whole())
  }
}

// A part of a split change is absorbed if the whole is restored in its place, and for as long as
// that's undecided.
pub data Review {
  entry: Entry,
  conflict: Conflict?,
  is_absorbed: Bool = false,
  outlook: Outlook = Outlook {},
}

// A save that has nearly filled the browser's storage mustn't grow just by being written again.
pub Review is Json { omits_defaults = true }

pub fn Review.is_open(self) -> Bool { @conflict is some(conflict) and conflict.decision is none }

pub fn Review.may_be_restored(self) -> Bool { @conflict?.choices.first() is some(:restore(_)) }

pub fn Review.may_add_a_vehicle(self) -> Bool {
  @conflict is some(conflict) and conflict.choices.any(it => it.adds_a_vehicle())
}

// The entry that comes next is a further part of the same change, which may be coming back whole.
pub fn Review.absorbs(self, next: Entry) -> Bool {
  next.part is some(:further)
    and (next.amendment, next.day) == (@entry.amendment, @entry.day)
    and (@is_absorbed or @conflict is some(it) and it.may_restore_the_whole())
}

// How many entries take this one's place in the new history.
pub fn Review.entry_count(self) -> Size {
  claim (result == 0) == @is_absorbed

  if @is_absorbed { return 0 }
  if @conflict?.decision is some(:split(parts)) { parts.size } else { 1 }
}

// The nth of those entries. An open conflict is left without effect for now, so that the rest of
// the year can still be shown. Such a history can't be issued.
pub fn Review.outcome(self, n: Int) -> Entry {
  proved require 0 <= n < @entry_count()
  claim (result.amendment, result.day) == (@entry.amendment, @entry.day)

  conflict = @conflict else return @entry
  match conflict.decision {
    some(:rewrite(change)) => Entry { ..@entry, decision: :rewrite(change) }
    some(:split(parts)) => @entry.split_off(parts[n], n == 0)
    some(:restore(original)) => @entry.restored(original)
    some(:confirm | :leave) => @entry
    some(:withdraw) | none => Entry { ..@entry, decision: :withdraw }
  }
}

// How many entries the reviews before the one at `i` leave in the new history.
pub spec fn entries_before(reviews: [Review], i: Int) -> Int {
  reviews[..i].sum(it => it.entry_count())
}

// The review's outcome is in these entries, from `at` on.
pub spec fn Review.is_recorded(self, entries: [Entry], at: Int) -> Bool {
  0 <= at
    and at + @entry_count() <= entries.size
    and (@is_absorbed or entries[at] == @outcome(0))
    and every n in 1..@entry_count() { entries[at + n] == @outcome(n) }
}

// A policy's year: its opening terms, and each change that has been made since, in order of effect.
import json { Json }
import ./rates { Cents, YearLength, prorate, yearly_rate }
import ./restoring { Original }
import ./terms { Change, Problem, Terms }

// How the administrator altered a change that no longer made sense.
pub type Revision = rewrite(Change) | withdraw

// A change that's split gives way to an entry for each part. The first keeps the `whole` on record.
pub type Part = first(whole: Change) | further

// One change of one amendment, or one part of a change. Days are counted from the policy's first,
// which is 0. An entry keeps what was written, even once that's been rewritten or withdrawn.
pub data Entry {
  amendment: Int,
  day: Int,
  written: Change,
  decision: Revision? = none,
  part: Part? = none,
}

// The change that the entry's own notice lists. Of a change's parts, only the first has that.
pub fn Entry.as_entered(self) -> Change? {
  match @part {
    none => @written
    some(:first(whole)) => whole
    some(:further) => none
  }
}

// The entry for one of the parts that this one is split into.
pub fn Entry.split_off(self, change: Change, is_first: Bool) -> Entry {
  part: Part = if is_first and @as_entered() is some(whole) { :first(whole) } else { :further }
  Entry { amendment: @amendment, day: @day, written: change, part }
}

// The entry with the original change in force again.
pub fn Entry.restored(self, original: Original) -> Entry {
  claim result.effect() == original.change and result.as_entered() == @as_entered()

  var entry = copy self
  if original.is_whole and @part is some(:first(whole)) {
    entry = Entry { amendment: @amendment, day: @day, written: whole }
  }

  entry.decision = if original.change == entry.written { none } else { :rewrite(original.change) }
  entry
}

pub fn Entry.shares_amendment(self, other: Entry) -> Bool {
  (@amendment, @day) == (other.amendment, other.day)
}

// The change that's in force, or none if it has been withdrawn.
pub fn Entry.effect(self) -> Change? {
  match @decision {
    none => @written
    some(:rewrite(change)) => change
    some(:withdraw) => none
  }
}

// The change that's in force, or else the one that was withdrawn.
pub fn Entry.as_shown(self) -> Change { @effect() else @written }

pub fn Entry.is_possible(self, terms: Terms) -> Bool {
  (@effect() else return true).is_possible(terms)
}

// This is none if it fits, and would do no more than it did to the terms that it `found` on file.
pub fn Entry.problem_on_replay(self, found: read Terms?, terms: Terms) -> Problem? {
  (try @effect()).problem_on_replay(found, terms)
}

pub fn Entry.applied_to(self, terms: Terms) -> Terms {
  (@effect() else return terms).applied_to(terms)
}

pub spec fn Entry.adds_no_namesake(self, terms: Terms) -> Bool {
  change = @effect() else return true
  change.adds_no_namesake(terms)
}

// `versions[i]` has the terms after the first `i` entries.
pub type History {
  pub readonly length: YearLength,
  pub readonly entries: List<Entry>,
  pub readonly versions: List<Terms>,
}
  claim @versions.size == @entries.size + 1
  claim every entry in @entries { 0 <= entry.day < @length }
  claim every i in 1..@entries.size { @entries[i - 1].day <= @entries[i].day }
  // Every change in force is possible where it stands, and takes effect.
  claim every i, entry in @entries {
    entry.is_possible(@versions[i]) and @versions[i + 1] == entry.applied_to(@versions[i])
  }
  // Every amendment finds a vehicle, though it may be without one between two of its changes.
  claim every i, entry in @entries {
    @versions[i].has_a_vehicle() or (i > 0 and entry.shares_amendment(@entries[i - 1]))
  }
  // None takes effect on another vehicle than the one that it names.
  claim every i, entry in @entries {
    if entry.effect() is some(change) {
      change.keeps_to_its_vehicle(@versions[i], @versions[i + 1])
    }
  }

pub fn History.new(opening: Terms, length: YearLength) -> History {
  History { length, entries: [], versions: [opening] }
}

pub fn History.latest(self) -> read Terms { @versions[@entries.size] }

// How many entries have taken effect by this day, including its own.
pub fn History.count_by(self, day: Int) -> Size {
  claim result <= @entries.size
  claim every i, entry in @entries { (i < result) == (entry.day <= day) }

  @entries.find_where(entry => entry.day > day) else @entries.size
}

pub fn History.terms_on(self, day: Int) -> read Terms { @versions[@count_by(day)] }

// The history with only this many of its entries.
pub fn History.truncated(self, count: Int) -> History {
  require 0 <= count <= @entries.size

  History { length: @length, entries: @entries[..count], versions: @versions[..count + 1] }
}

pub fn History.accepts(self, entry: Entry) -> Bool {
  0 <= entry.day < @length
    and @count_by(entry.day) == @entries.size
    and entry.is_possible(@latest())
    and (@latest().has_a_vehicle()
      or @entries.last() is some(last) and entry.shares_amendment(last))
}

pub fn History.append(edit self, entry: Entry) {
  proved require @accepts(entry)
  claim @length == old @length and @entries == old @entries + [entry]
  claim @versions == old @versions + [entry.applied_to((old self).latest())]

  @versions.push(entry.applied_to(@latest()))
  @entries.push(entry)
}

// What a day costs is what it adds to the year's running total at its own rate.
pub spec fn History.price_of_day(self, day: Int) -> Int {
  rate = yearly_rate(@terms_on(day))
  rate * (day + 1) / @length - rate * day / @length
}

// What the days before `end` cost together.
pub spec fn History.cost_until(self, end: Int) -> Int {
  range_list(0, end).sum(day => @price_of_day(day))
}

// The total premium, which is what all of the year's days cost.
pub fn History.premium(self) -> Cents {
  claim result == @cost_until(@length)

  var total = 0
  for day in 0..@length {
    total += prorate(yearly_rate(@terms_on(day)), day, day + 1, @length)
  }

  total
}

// Only the opening terms and the entries are saved. The rest is worked out again as they're read.
pub data SavedHistory { length: YearLength, opening: Terms, entries: List<Entry> }
pub SavedHistory is Json

pub History is StandIn {
  fn stand_in(self) -> SavedHistory {
    SavedHistory { length: @length, opening: @versions[0], entries: @entries }
  }

  fn from_stand_in(take saved: SavedHistory) -> History? {
    var history = History(saved.opening, saved.length)
    for entry in saved.entries {
      if not history.accepts(entry) { return none }
      history.append(entry)
    }

    history
  }
}

// Where an amendment goes among the entries on file, and which of those are replayed around it.
import ./history { History }

// These are positions in the history on file. The amendment goes just before the entry at `own`,
// and takes off those in `off_from..off_until`, of which an ordinary amendment has none.
pub data Places { own: Int, off_from: Int, off_until: Int, end: Int }

// An amendment goes last on its day, unless it takes the place of one that's `undone` on that day.
pub fn places_for(on_file: History, day: Int, undone: Int?) -> Places {
  spec entries = on_file.entries
  claim 0 <= result.off_from <= result.off_until <= result.end and result.end == entries.size
  claim 0 <= result.own <= result.off_from or result.off_until <= result.own <= result.end
  claim every i, it in entries {
    if i < result.own { it.day <= day } else { it.day >= day }
  }

  // It takes off the run of entries with which the undone amendment begins, and nothing else.
  claim every it in entries[..result.off_from] { it.amendment != undone }
  claim every it in entries[result.off_from..result.off_until] { it.amendment == undone }
  claim if result.off_from == result.off_until {
    result.own == result.off_from and every it in entries { it.amendment != undone }
  } else if entries.get(result.off_until) is some(next) {
    (next.amendment, next.day) != (entries[result.off_from].amendment, entries[result.off_from].day)
  }

  spec keeps_its_place = result.off_from < result.off_until and entries[result.off_from].day == day
  claim result.own == if keeps_its_place { result.off_from } else { on_file.count_by(day) }

  (last, end) = (on_file.count_by(day), on_file.entries.size)
  off_from = on_file.entries.find_where(it => it.amendment == undone)
    else return Places { own: last, off_from: last, off_until: last, end }
  was = on_file.entries[off_from]
  rest = on_file.entries[off_from..]
  count = rest.find_where(it => (it.amendment, it.day) != (was.amendment, was.day)) else rest.size
  Places {
    own: if was.day == day { off_from } else { last },
    off_from,
    off_until: off_from + count,
    end,
  }
}

// The entries before this one are left alone.
pub fn Places.first(self) -> Int { min(@own, @off_from) }

// The later entries are all the rest, apart from those that are taken off.
pub fn Places.later_count(self) -> Int { @end - @first() - (@off_until - @off_from) }

// How many of them the amendment goes after, because it has moved past them.
pub fn Places.passed(self) -> Int { max(@own - @off_until, 0) }

// Where the later entry at `i` is on file.
pub fn Places.position(self, i: Int) -> Int {
  at = @first() + i
  if at < @off_from { at } else { at + @off_until - @off_from }
}

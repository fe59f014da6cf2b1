// What ties a policy's notices to its history. The views rely on it to find an entry's notice.
import ./history { Entry, History }
import ./notice { Notice }
import ./promises { drops_nothing, makes_its_changes, place_of }
import ./replay { Ruling }
import ./terms { Change }

// Amendment number n has the nth notice. The history has just the changes that the notices list,
// each on its notice's day, apart from those of the notices that have been put right.
pub spec fn is_filed(entries: [Entry], notices: [Notice]) -> Bool {
  (every i, notice in notices { notice.amendment == i + 1 and follows_on(notice, notices) })
    and (every entry in entries { has_its_notice(entry, notices) })
    and (every notice in notices {
      is_undone(notice.amendment, notices)
        or changes_of(notice.amendment, entries) == notice.changes
    })
    and (every notice in notices { charges_none_after_it(notice) })
    and (every later in 0..entries.size {
      every earlier in 0..later { are_in_order(entries[earlier], entries[later], notices) }
    })
}

// A notice either has a change, or undoes an earlier one, and then it has that one's day and rank.
spec fn follows_on(notice: Notice, notices: [Notice]) -> Bool {
  undone = notice.undone else return not notice.changes.is_empty()
  if not (1 <= undone.amendment < notice.amendment) { return false }
  was = notices[undone.amendment - 1]
  (undone.day, undone.rank) == (was.day, was.rank()) and undone.rank <= undone.amendment
}

spec fn is_undone(amendment: Int, notices: [Notice]) -> Bool {
  notices.any(it => it.undone?.amendment == amendment)
}

spec fn has_its_notice(entry: Entry, notices: [Notice]) -> Bool {
  1 <= entry.amendment <= notices.size
    and notices[entry.amendment - 1].day == entry.day
    and not is_undone(entry.amendment, notices)
}

// The amendments of one day are in order of rank, so each one's entries are together.
spec fn are_in_order(earlier: Entry, later: Entry, notices: [Notice]) -> Bool {
  earlier.day != later.day
    or earlier.amendment == later.amendment
    or notices[earlier.amendment - 1].rank() < notices[later.amendment - 1].rank()
}

// Each charge is for this notice or one that was issued before it, so the table can name it.
pub spec fn charges_none_after_it(notice: Notice) -> Bool {
  every charge in notice.charges {
    if charge.amendment is some(number) { 1 <= number <= notice.amendment }
  }
}

spec fn changes_of(amendment: Int, entries: [Entry]) -> [Change] {
  entries.filter(it => it.amendment == amendment).filter_map(it => it.as_entered())
}

// `Policy.issue` keeps the tie, given what it promises.
pub proof fn stays_filed(
  notices: [Notice],
  notice: Notice,
  before: History,
  after: History,
  rulings: Map<Int, Ruling>,
) {
  require is_filed(before.entries, notices) and notice.amendment == notices.size + 1
  require not notice.changes.is_empty() and charges_none_after_it(notice)
  require makes_its_changes(notice, before, after) and drops_nothing(notice, before, after, rulings)
  claim is_filed(after.entries, notices + [notice])

  spec first = before.count_by(notice.day)
  spec end = first + notice.changes.size

  // The new entries all belong to the new notice, and the later ones only gain decisions or parts.
  keeps_the_order(notice.later.size, notices, notice, before, after, rulings)
  prove every n in 1..=notice.amendment {
    changes_of(n, after.entries)
      == if n == notice.amendment { notice.changes } else { changes_of(n, before.entries) }
  } by {
    keeps_the_changes(n, notice.later.size, notice, before, after, rulings)
    prove changes_of(n, after.entries[first..end])
      == if n == notice.amendment { notice.changes } else { [] }
    prove n < notice.amendment or changes_of(n, before.entries).is_empty()
  }
}

// The entries in a later one's place have its amendment and its day, and list its change once.
proof fn takes_its_place(
  i: Int,
  notice: Notice,
  before: History,
  after: History,
  rulings: Map<Int, Ruling>,
) {
  require drops_nothing(notice, before, after, rulings) and 0 <= i < notice.later.size

  spec was = before.entries[before.count_by(notice.day) + i]
  spec from = place_of(i, notice, before)
  spec until = place_of(i + 1, notice, before)
  claim place_of(0, notice, before) <= from < until <= after.entries.size
  claim every at in from..until {
    now = after.entries[at]
    (now.amendment, now.day) == (was.amendment, was.day)
      and now.as_entered() == if at == from { was.as_entered() } else { none }
  }
}

// This and the next lemma go by induction on the `count` of later entries.
proof fn keeps_the_changes(
  amendment: Int,
  count: Int,
  notice: Notice,
  before: History,
  after: History,
  rulings: Map<Int, Ruling>,
) {
  require drops_nothing(notice, before, after, rulings) and 0 <= count <= notice.later.size

  spec first = before.count_by(notice.day)
  spec start = place_of(0, notice, before)
  spec until = place_of(count, notice, before)
  claim start <= until <= after.entries.size
  claim changes_of(amendment, after.entries[start..until])
    == changes_of(amendment, before.entries[first..first + count])

  if count > 0 {
    keeps_the_changes(amendment, count - 1, notice, before, after, rulings)
    takes_its_place(count - 1, notice, before, after, rulings)
    spec from = place_of(count - 1, notice, before)
    prove changes_of(amendment, after.entries[from + 1..until]).is_empty()
    prove changes_of(amendment, after.entries[start..until])
      == changes_of(amendment, after.entries[start..from + 1])
  }
}

proof fn keeps_the_order(
  count: Int,
  notices: [Notice],
  notice: Notice,
  before: History,
  after: History,
  rulings: Map<Int, Ruling>,
) {
  require is_filed(before.entries, notices)
  require drops_nothing(notice, before, after, rulings) and 0 <= count <= notice.later.size

  spec start = place_of(0, notice, before)
  spec until = place_of(count, notice, before)
  claim start <= until <= after.entries.size
  claim every at in start..until {
    now = after.entries[at]
    now.day > notice.day
      and 1 <= now.amendment <= notices.size
      and notices[now.amendment - 1].day == now.day
  }

  claim every at in start + 1..until {
    after.entries[at - 1].day != after.entries[at].day
      or after.entries[at - 1].amendment <= after.entries[at].amendment
  }

  if count > 0 {
    keeps_the_order(count - 1, notices, notice, before, after, rulings)
    takes_its_place(count - 1, notice, before, after, rulings)
    if count > 1 { takes_its_place(count - 2, notice, before, after, rulings) }
  }
}

// What ties a policy's notices to its history. The views rely on it to find an entry's notice.
import ./history { Entry, History }
import ./notice { Notice }
import ./promises {
  drops_nothing, makes_its_changes, own_place, place_of, places_of, position_of,
  takes_off_just_that,
}
import ./review { Ruling }
import ./terms { Change }

// Amendment number n has the nth notice. The history has just the changes that the notices list,
// each on its notice's day, apart from those of the notices that have been put right.
pub spec fn is_filed(entries: [Entry], notices: [Notice]) -> Bool {
  (every i, notice in notices { notice.amendment == i + 1 and follows_on(notice, notices) })
    and (every entry in entries { has_its_notice(entry, notices) })
    and (every notice in notices {
      is_undone(notice.amendment, notices)
        or changes_of(notice.amendment, entries) == notice.changes
    })
    and (every notice in notices { charges_none_after_it(notice) })
    and (every i, later in entries {
      every earlier in entries[..i] { are_in_order(earlier, later, notices) }
    })
}

// A notice either has a change, or undoes an earlier one, and then it has that one's day and rank.
pub spec fn follows_on(notice: Notice, notices: [Notice]) -> Bool {
  undone = notice.undone else return not notice.changes.is_empty()
  if not (1 <= undone.amendment < notice.amendment) { return false }
  was = notices[undone.amendment - 1]
  (undone.day, undone.rank) == (was.day, was.rank()) and undone.rank <= undone.amendment
}

spec fn is_undone(amendment: Int, notices: [Notice]) -> Bool {
  notices.any(it => it.undone?.amendment == amendment)
}

spec fn has_its_notice(entry: Entry, notices: [Notice]) -> Bool {
  1 <= entry.amendment <= notices.size
    and notices[entry.amendment - 1].day == entry.day
    and not is_undone(entry.amendment, notices)
}

// The amendments of one day are in order of rank, so each one's entries are together.
spec fn are_in_order(earlier: Entry, later: Entry, notices: [Notice]) -> Bool {
  earlier.day != later.day
    or earlier.amendment == later.amendment
    or notices[earlier.amendment - 1].rank() < notices[later.amendment - 1].rank()
}

// Each charge is for this notice or one that was issued before it, so the table can name it.
pub spec fn charges_none_after_it(notice: Notice) -> Bool {
  every charge in notice.charges {
    if charge.amendment is some(number) { 1 <= number <= notice.amendment }
  }
}

spec fn changes_of(amendment: Int, entries: [Entry]) -> [Change] {
  entries.filter(it => it.amendment == amendment).filter_map(it => it.as_entered())
}

// The notice is the next for this history, and did to it what `Policy.issue` promises.
pub spec fn is_next(
  notice: Notice,
  notices: [Notice],
  before: History,
  after: History,
  rulings: Map<Int, Ruling>,
) -> Bool {
  is_filed(before.entries, notices)
    and notice.amendment == notices.size + 1
    and follows_on(notice, notices)
    and charges_none_after_it(notice)
    and takes_off_just_that(notice, before)
    and makes_its_changes(notice, before, after)
    and drops_nothing(notice, before, after, rulings)
}

// `Policy.issue` keeps the tie, given what it promises.
pub proof fn stays_filed(
  notices: [Notice],
  notice: Notice,
  before: History,
  after: History,
  rulings: Map<Int, Ruling>,
) {
  require is_next(notice, notices, before, after, rulings)
  claim is_filed(after.entries, notices + [notice])

  spec all = notices + [notice]
  keeps_the_order(notice.later.size, notices, notice, before, after, rulings)
  prove every it in all {
    is_undone(it.amendment, all) or changes_of(it.amendment, after.entries) == it.changes
  } by {
    if not is_undone(it.amendment, all) {
      keeps_the_changes(it.amendment, notice.later.size, notice, before, after, rulings)
    }
  }
}

// The entries in a later one's place have its amendment and its day, and list its change once.
proof fn takes_its_place(
  i: Int,
  notice: Notice,
  before: History,
  after: History,
  rulings: Map<Int, Ruling>,
) {
  require drops_nothing(notice, before, after, rulings) and 0 <= i < notice.later.size

  spec was = before.entries[position_of(i, notice, before)]
  spec from = place_of(i, notice, before)
  spec until = from + notice.later[i].entry_count()
  claim 0 <= from <= until <= place_of(i + 1, notice, before) <= after.entries.size
  claim if i + 1 == places_of(notice, before).passed() {
    own_place(notice, before) == until
      and place_of(i + 1, notice, before) == until + notice.changes.size
  } else {
    place_of(i + 1, notice, before) == until
  }

  claim from < until or was.as_entered() is none
  claim every at in from..until {
    now = after.entries[at]
    (now.amendment, now.day) == (was.amendment, was.day)
      and now.as_entered() == if at == from { was.as_entered() } else { none }
  }
}

// This and `keeps_the_order` go by induction on the `count` of later entries.
proof fn keeps_the_changes(
  amendment: Int,
  count: Int,
  notice: Notice,
  before: History,
  after: History,
  rulings: Map<Int, Ruling>,
) {
  require drops_nothing(notice, before, after, rulings) and 0 <= count <= notice.later.size
  require makes_its_changes(notice, before, after) and notice.undone?.amendment != amendment
  require amendment != notice.amendment or every it in before.entries { it.amendment != amendment }

  spec places = places_of(notice, before)
  spec until = place_of(count, notice, before)
  spec has_its_own = amendment == notice.amendment and count >= places.passed()
  claim 0 <= until <= after.entries.size
  claim changes_of(amendment, after.entries[..until])
    == if has_its_own {
      notice.changes
    } else {
      changes_of(amendment, before.entries[..position_of(count, notice, before)])
    }

  spec own = own_place(notice, before)
  prove changes_of(amendment, after.entries[own..own + notice.changes.size])
    == if amendment == notice.amendment { notice.changes } else { [] }
  prove changes_of(amendment, before.entries[places.off_from..places.off_until]).is_empty()
  if count > 0 {
    keeps_the_changes(amendment, count - 1, notice, before, after, rulings)
    takes_its_place(count - 1, notice, before, after, rulings)
    spec from = place_of(count - 1, notice, before)
    spec end = from + notice.later[count - 1].entry_count()
    spec position = position_of(count - 1, notice, before)
    prove from == end or changes_of(amendment, after.entries[from + 1..end]).is_empty()
    prove changes_of(amendment, after.entries[from..end])
      == changes_of(amendment, before.entries[position..position + 1])
    prove changes_of(amendment, before.entries[..position_of(count, notice, before)])
      == changes_of(amendment, before.entries[..position + 1])
    prove changes_of(amendment, after.entries[..until])
      == changes_of(amendment, after.entries[..from])
        + changes_of(amendment, after.entries[from..end])
        + changes_of(amendment, after.entries[end..until])
    prove amendment != notice.amendment
      or changes_of(amendment, before.entries[..position + 1]).is_empty()
  } else {
    spec first = places.first()
    prove changes_of(amendment, before.entries[..position_of(0, notice, before)])
      == changes_of(amendment, before.entries[..first])
  }
}

// Every entry that isn't taken off still has its notice, and is in order with the new amendment.
proof fn makes_room(position: Int, notices: [Notice], notice: Notice, before: History) {
  spec places = places_of(notice, before)

  require is_filed(before.entries, notices) and notice.amendment == notices.size + 1
  require follows_on(notice, notices) and takes_off_just_that(notice, before)
  require 0 <= position < places.off_from or places.off_until <= position < before.entries.size

  spec was = before.entries[position]
  spec rank = notices[was.amendment - 1].rank()
  claim has_its_notice(was, notices + [notice])
  claim was.day != notice.day
    or if position < places.own { rank < notice.rank() } else { notice.rank() < rank }

  prove was.amendment != notice.undone?.amendment
}

proof fn keeps_the_order(
  count: Int,
  notices: [Notice],
  notice: Notice,
  before: History,
  after: History,
  rulings: Map<Int, Ruling>,
) {
  require is_next(notice, notices, before, after, rulings) and 0 <= count <= notice.later.size

  spec all = notices + [notice]
  spec places = places_of(notice, before)
  spec until = place_of(count, notice, before)
  claim 0 <= until <= after.entries.size
  claim every at in 0..until { has_its_notice(after.entries[at], all) }
  claim every later in 0..until {
    every earlier in 0..later {
      are_in_order(after.entries[earlier], after.entries[later], all)
    }
  }

  // They're also in order with all that's still to come.
  claim every at in 0..until {
    every i in count..notice.later.size {
      are_in_order(after.entries[at], before.entries[position_of(i, notice, before)], all)
    }
  }

  claim count >= places.passed() or every at in 0..until {
    now = after.entries[at]
    now.day != notice.day or all[now.amendment - 1].rank() < notice.rank()
  }

  prove every position, was in before.entries {
    places.off_from <= position < places.off_until
      or (has_its_notice(was, all)
        and (was.day != notice.day
          or if position < places.own {
            all[was.amendment - 1].rank() < notice.rank()
          } else {
            notice.rank() < all[was.amendment - 1].rank()
          }))
  } by {
    if not (places.off_from <= position < places.off_until) {
      makes_room(position, notices, notice, before)
    }
  }

  if count > 0 {
    keeps_the_order(count - 1, notices, notice, before, after, rulings)
    takes_its_place(count - 1, notice, before, after, rulings)
  }
}

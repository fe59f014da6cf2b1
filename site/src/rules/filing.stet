// What ties a policy's notices to its history. The views rely on it to find an entry's notice.
import ./history { Entry, History }
import ./notice { Notice }
import ./promises { drops_nothing, makes_its_changes }
import ./replay { Ruling }
import ./terms { Change }

// Amendment number n has the nth notice. The history has just the changes that the notices list,
// each on its notice's day, and those of one day are in the order that they were issued.
pub spec fn is_filed(entries: [Entry], notices: [Notice]) -> Bool {
  (every i, notice in notices { notice.amendment == i + 1 and not notice.changes.is_empty() })
    and (every entry in entries {
      1 <= entry.amendment <= notices.size and notices[entry.amendment - 1].day == entry.day
    })
    and (every notice in notices { changes_of(notice.amendment, entries) == notice.changes })
    and (every notice in notices { charges_none_after_it(notice) })
    and (every i in 1..entries.size {
      entries[i - 1].day != entries[i].day or entries[i - 1].amendment <= entries[i].amendment
    })
}

// Each charge is for this notice or one that was issued before it, so the table can name it.
pub spec fn charges_none_after_it(notice: Notice) -> Bool {
  every charge in notice.charges {
    if charge.amendment is some(number) { 1 <= number <= notice.amendment }
  }
}

spec fn changes_of(amendment: Int, entries: [Entry]) -> [Change] {
  entries.filter(it => it.amendment == amendment).filter_map(it => it.as_entered())
}

// `Policy.issue` keeps the tie, given what it promises.
pub proof fn stays_filed(
  notices: [Notice],
  notice: Notice,
  before: History,
  after: History,
  rulings: Map<Int, Ruling>,
) {
  require is_filed(before.entries, notices) and notice.amendment == notices.size + 1
  require not notice.changes.is_empty() and charges_none_after_it(notice)
  require makes_its_changes(notice, before, after) and drops_nothing(notice, before, after, rulings)
  claim is_filed(after.entries, notices + [notice])

  spec first = before.count_by(notice.day)
  spec end = first + notice.changes.size

  // The new entries all belong to the new notice, and the later ones only gain decisions.
  prove every n in 1..=notice.amendment {
    changes_of(n, after.entries)
      == if n == notice.amendment { notice.changes } else { changes_of(n, before.entries) }
  } by {
    ignores_decisions(n, before.entries[first..], after.entries[end..])
    prove changes_of(n, after.entries[first..end])
      == if n == notice.amendment { notice.changes } else { [] }
    prove n < notice.amendment or changes_of(n, before.entries).is_empty()
  }
}

spec fn is_same_but_for_decision(was: Entry, now: Entry) -> Bool {
  (was.amendment, was.day, was.written) == (now.amendment, now.day, now.written)
}

proof fn ignores_decisions(amendment: Int, was: [Entry], now: [Entry]) {
  require was.size == now.size
    and every i in 0..was.size { is_same_but_for_decision(was[i], now[i]) }
  claim changes_of(amendment, was) == changes_of(amendment, now)

  if was.size > 0 { ignores_decisions(amendment, was[1..], now[1..]) }
}

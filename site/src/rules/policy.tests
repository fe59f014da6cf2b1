import ./fixtures { ann, bo, civic, cy, date, driven, flat, home, new_policy, opening, rav }
import ./remedies { Decision }

// From October 20, which leaves a fifth of the year, the Civic has full cover.
fn upgraded() -> Policy {
  var policy = new_policy()
  policy.issue(Draft {
    effective: date("2026-10-20"),
    changes: [:set_cover(civic, :liability, :full)],
  })

  policy
}

// From March 15, which leaves four fifths.
const swap = Draft {
  effective: date("2026-03-15"),
  changes: [:replace_vehicle(civic, driven(rav, ann))],
}

test "nothing is issued until the conflict is settled, and then there's one notice" {
  var policy = upgraded(), draft = copy swap
  expect policy.issue(draft) fails NotReady {}
  expect policy == upgraded()

  decision = Decision.rewrite(:set_cover(rav, :liability, :full))
  draft.rulings[0] = Ruling { problem: :car_missing(civic), decision }
  policy.issue(draft)

  // The SUV costs $140 more a year for three fifths of it, and $252 more with full cover for one.
  expect policy.notices.map(it => it.adjustment()) == [96_00, 84_00 + 50_40]
  expect (policy.notices[1].old_total, policy.notices[1].new_total) == (736_00, 870_40)
}

test "withdrawing a change refunds its charge" {
  var policy = upgraded(), draft = copy swap
  draft.rulings[0] = Ruling { problem: :car_missing(civic), decision: :withdraw }
  policy.issue(draft)
  expect policy.notices[1].adjustment() == 112_00 - 96_00
}

test "a change that still fits is kept, even if the form has a ruling to withdraw it" {
  var policy = upgraded(), draft = Draft { ..swap, changes: [:add_driver(bo)] }
  draft.rulings[0] = Ruling { problem: :car_missing(civic), decision: :withdraw }
  policy.issue(draft)
  expect policy.history.latest().vehicles[0].cover == :full
}

test "a rewrite that fits but wasn't on offer isn't issued" {
  var policy = upgraded(), draft = copy swap
  draft.rulings[0] = Ruling { problem: :car_missing(civic), decision: :rewrite(:move(home, flat)) }
  expect policy.issue(draft) fails NotReady {}
}

test "a draft needs a change, and a date within the policy's year" {
  var policy = new_policy()
  moving = Draft { changes: [:move(home, flat)] }
  for effective in [
    none, some(date("2025-12-31")), some(date("2027-01-01")), some(date("9999-12-31")),
  ] {
    expect policy.issue(Draft { ..moving, effective }) fails NotReady {}
  }

  expect policy.issue(Draft { effective: date("2026-06-01") }) fails NotReady {}
  policy.issue(Draft { ..moving, effective: date("2026-12-31") })
  policy.issue(Draft { effective: date("2026-01-01"), changes: [:add_driver(bo)] })
  expect policy.notices.map(it => it.adjustment()) == [49, 180_00]
}

test "a year that has February 29 has 366 days" {
  lengths = ["2027-02-28", "2027-03-01", "2028-02-29", "9999-06-01"].map(
    start => Policy.open("P-1", "Ann", date(start), opening)?.history.length
  )
  expect lengths == [some(365), some(366), some(366), none]
}

test "a policy ends the day before its date comes round, whichever day it starts on" {
  // 2028 is a leap year, and 2100 isn't.
  starts =
    date("2026-12-31").through(date("2029-01-01")) + date("2099-02-27").through(date("2100-03-02"))
  for start in starts {
    policy = Policy.open("P-1", "Ann", start, opening) else panic("it's in the calendar")
    length = policy.history.length
    next_start = Date.of(start.year + 1, start.month, start.day) else date("{start.year + 1}-03-01")
    last = next_start.plus_days(-1)
    expect policy.date_of(0) == start and policy.date_of(length - 1) == last
    expect [start.plus_days(-1), some(start), last, some(next_start)].map(it => policy.day_of(it))
      == [none, some(0), some(length - 1), none]
  }
}

fn correction(policy: Policy, amendment: Int) -> Draft {
  policy.correction(amendment) else panic("it can be corrected")
}

fn reversal(policy: Policy, amendment: Int) -> Draft {
  policy.reversal(amendment) else panic("it can be reversed")
}

test "a correction begins with the changes now in force, and has to alter those or the date" {
  var policy = new_policy(), draft = copy swap
  changes: List<Change> = [:set_cover(civic, :liability, :full), :add_driver(bo)]
  policy.issue(Draft {
    effective: date("2026-10-20"),
    reported: date("2026-11-01"),
    reason: "Winter",
    changes,
  })

  rewritten = Change.set_cover(rav, :liability, :full)
  draft.rulings[0] = Ruling { problem: :car_missing(civic), decision: :rewrite(rewritten) }
  policy.issue(draft)

  filled = correction(policy, 1)
  expect filled == Draft {
    effective: date("2026-10-20"),
    reason: "Winter",
    changes: [rewritten, :add_driver(bo)],
    undoes: 1,
  }

  expect policy.issue(Draft { ..filled, reason: "Snow" }) fails NotReady {}
  expect policy.issue(Draft { ..filled, changes: filled.changes.reversed() }) fails NotReady {}
  expect policy.issue(
    each(
      Draft { ..filled, effective: date("2026-10-21") },
      Draft { ..filled, changes: [rewritten] },
      Draft { ..filled, changes: [rewritten, :add_driver(cy)] },
    )
  ) succeeds
}

test "a correction is effective from the earlier of its two dates" {
  var policy = upgraded()
  (moved_to, effective, cents) = each(("2026-03-15", 73, 288_00), ("2026-12-31", 292, 1_31 - 96_00))
  notice = policy.issue(Draft { ..correction(policy, 1), effective: date(moved_to) })
  expect (notice.amendment, notice.effective_day(), notice.adjustment()) == (2, effective, cents)
  expect policy.notices[0] == upgraded().notices[0] and policy.undone_by(1) == notice
}

test "a correction with no changes left is a reversal, whatever its date" {
  var policy = upgraded(), reversed = upgraded()
  effective = date(each("2026-01-01", "2026-10-20", "2026-12-31"))
  notice = policy.issue(Draft { ..correction(policy, 1), effective, changes: [] })
  expect notice == reversed.issue(reversal(reversed, 1)) and notice.is_reversal()
  expect (notice.effective_day(), notice.adjustment()) == (292, -96_00)
}

test "a notice is put right only once, and reversing a correction brings nothing back" {
  var policy = upgraded()
  again = reversal(policy, 1)
  policy.issue(Draft { ..correction(policy, 1), effective: date("2026-03-15") })
  expect policy.issue(again) fails NotReady {}
  policy.issue(reversal(policy, 2))
  expect policy.history == new_policy().history
  for amendment in 0..=4 {
    expect policy.correction(amendment) is none and policy.reversal(amendment) is none
  }
}

test "an amendment can be reversed though all of it has been withdrawn" {
  var policy = upgraded(), draft = copy swap
  draft.rulings[0] = Ruling { problem: :car_missing(civic), decision: :withdraw }
  policy.issue(draft)
  notice = policy.issue(each(reversal(policy, 1), correction(policy, 1)))
  expect notice.is_reversal() and notice.adjustment() == 0
}

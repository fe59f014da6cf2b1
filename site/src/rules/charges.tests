import ./fixtures { bo, civic, cy, flat, history_of, home }
import ./replay { Proposal, replay }

test "a move to the city makes a later upgrade dearer" {
  // Full cover adds $480 a year in the suburb and $624 in the city, here for a fifth of the year.
  before = history_of([(292, :set_cover(civic, :liability, :full))])
  after = replay(before, Proposal { amendment: 2, day: 73, changes: [:move(home, flat)] }).history
  charges = compare(before, after)
  expect charges == [
    Charge { amendment: none, day: 0, was: 640_00, now: 640_00 },
    Charge { amendment: 2, day: 73, was: none, now: 144_00 },
    Charge { amendment: 1, day: 292, was: 96_00, now: 124_80 },
  ]
  expect charges.map(it => it.difference()) == [0, 144_00, 28_80]
}

test "an amendment that's taken off keeps its line, which comes to nothing" {
  before = history_of([(73, :add_driver(bo)), (73, :move(home, flat)), (73, :add_driver(cy))])
  cases: List<(Int, List<Int>, Cents)> = [
    (0, [4, 1, 2, 3], 180_00),
    (73, [1, 2, 4, 3], 144_00),
    (292, [1, 2, 3, 4], 36_00),
  ]
  for (day, order, price) in cases {
    moved = Proposal { amendment: 4, day, changes: [:move(home, flat)], undoes: 2 }
    charges = compare(before, replay(before, moved).history)
    expect charges[0].amendment is none and charges.filter_map(it => it.amendment) == order
    expect charges.has(Charge { amendment: 2, day: 73, was: 144_00, now: 0 })
    expect charges.has(Charge { amendment: 4, day, was: none, now: price })
  }
}

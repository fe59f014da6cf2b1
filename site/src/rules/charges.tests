import ./fixtures { civic, flat, history_of, home }
import ./replay { Proposal, replay }

test "a move to the city makes a later upgrade dearer" {
  // Full cover adds $480 a year in the suburb and $624 in the city, here for a fifth of the year.
  before = history_of([(292, :set_cover(civic, :liability, :full))])
  after = replay(before, Proposal { amendment: 2, day: 73, changes: [:move(home, flat)] }).history
  charges = compare(before, after)
  expect charges == [
    Charge { amendment: none, day: 0, was: 640_00, now: 640_00 },
    Charge { amendment: 2, day: 73, was: none, now: 144_00 },
    Charge { amendment: 1, day: 292, was: 96_00, now: 124_80 },
  ]
  expect charges.map(it => it.difference()) == [0, 144_00, 28_80]
}

import ./fixtures { ann, bo, civic, cy, driven, farm, fiat, flat, history_of, home, rav }
import ./remedies { Decision }
import ./settling { first_question }
import ./terms { Cover, Lapse, Problem, Vehicle }

// Bo joins on day 50, the Civic gets full cover on day 200, and they move on day 250.
const on_file = history_of([
  (50, :add_driver(bo)),
  (200, :set_cover(civic, :liability, :full)),
  (250, :move(home, flat)),
])

const swap = Proposal {
  amendment: 4,
  day: 120,
  changes: [:replace_vehicle(civic, driven(rav, ann))],
}

const cover_the_rav = Decision.rewrite(:set_cover(rav, :liability, :full))

fn ruled(proposal: Proposal, decision: Decision) -> Proposal {
  var answered = copy proposal
  answered.rulings[1] = Ruling { problem: :car_missing(civic), decision }
  answered
}

fn problems(reviews: [Review]) -> List<Problem?> { reviews.map(it => it.conflict?.problem) }

test "a later change to the car that was replaced is raised, and the move is kept" {
  replayed = replay(on_file, swap)
  expect problems(replayed.later) == [some(:car_missing(civic)), none]
  expect not replayed.is_settled()
  expect replayed.history.terms_on(119).vehicles == [driven(civic, ann)]
  expect replayed.history.terms_on(120).vehicles == [driven(rav, ann)]
  expect replayed.history.terms_on(250).address == flat
}

test "a ruling settles the conflict, from the later amendment's own day" {
  replayed = replay(on_file, ruled(swap, cover_the_rav))
  expect replayed.is_settled()
  expect [199, 200].map(day => replayed.history.terms_on(day).vehicles[0].cover)
    == [:liability, :full]
}

test "a withdrawn change stays on the record" {
  replayed = replay(on_file, ruled(swap, :withdraw))
  expect replayed.is_settled()
  expect replayed.history.entries[2] == Entry { ..on_file.entries[1], decision: :withdraw }
}

test "a ruling is ignored once its conflict has gone" {
  replayed = replay(on_file, Proposal { ..ruled(swap, :withdraw), day: 10, changes: [] })
  expect replayed.history == on_file
}

test "a conflict opens again if its ruling no longer answers it" {
  other_car = Proposal { ..swap, changes: [:replace_vehicle(civic, driven(fiat, ann))] }
  expect replay(on_file, ruled(other_car, cover_the_rav)).later[0].is_open()
  other_problem = Proposal { ..swap, changes: [:set_cover(civic, :liability, :collision)] }
  expect replay(on_file, ruled(other_problem, :withdraw)).later[0].is_open()
}

test "a driver's removal is raised if they've gained a vehicle, and kept if they've lost one" {
  bo_leaves = history_of([
    (50, :add_driver(bo)),
    (50, :add_vehicle(driven(fiat, bo))),
    (200, :remove_driver("Bo", "Ann")),
  ])
  cases: List<(Change, Problem?)> = [
    (:set_driver(civic, "Ann", "Bo"), :still_drives("Bo", civic)),
    (:replace_vehicle(fiat, driven(rav, bo)), :still_drives("Bo", rav)),
    (:set_cover(fiat, :liability, :full), none),
    (:set_driver(fiat, "Bo", "Ann"), none),
    (:remove_vehicle(fiat), none),
  ]
  for (change, problem) in cases {
    expect problems(replay(bo_leaves, Proposal { ..swap, changes: [change] }).later) == [problem]
  }
}

test "an amendment for the same day goes after the one on file" {
  replayed = replay(on_file, Proposal { ..swap, day: 250, changes: [:move(flat, farm)] })
  expect replayed.later.is_empty() and replayed.is_settled()
  expect replayed.history.terms_on(250).address == farm
}

test "the proposal's own changes have to make sense on its day" {
  replayed =
    replay(on_file, Proposal { ..swap, day: 49, changes: [:set_driver(civic, "Ann", "Bo")] })
  expect problems(replayed.own) == [some(:driver_missing("Bo"))]
  expect not replayed.is_settled()
}

// The RAV4 takes the Civic's place on day 200, and the Fiat takes the RAV4's on day 300.
const two_trades = history_of([
  (50, :add_driver(bo)),
  (200, :replace_vehicle(civic, driven(rav, ann))),
  (300, :replace_vehicle(rav, driven(fiat, ann))),
])

const upgrade = Proposal { ..swap, changes: [:set_cover(civic, :liability, :full)] }

fn rav_on(cover: Cover) -> Decision {
  :rewrite(:replace_vehicle(civic, Vehicle { car: rav, cover, driver: "Ann" }))
}

// The proposal with this decision on its first open conflict.
fn deciding(history: History, proposal: Proposal, decision: Decision) -> Proposal {
  asked = first_question(replay(history, proposal)) else panic("nothing was raised")
  var answered = copy proposal
  answered.rulings[asked.position] = asked.conflict.ruling(decision)
  answered
}

fn decided(history: History, proposal: Proposal, decision: Decision) -> Replay {
  replay(history, deciding(history, proposal, decision))
}

test "a cover that's carried over is raised again at the next replacement" {
  lapse = Lapse { outgoing: rav, incoming: driven(fiat, ann), cover: :full, driver: none }
  expect problems(decided(two_trades, upgrade, rav_on(:full)).later)[1] == some(:lapse(lapse))
  expect decided(two_trades, upgrade, :confirm).is_settled()
}

test "confirming a replacement keeps what an earlier notice carried over" {
  carried = decided(two_trades, upgrade, rav_on(:full)).history
  handover = Proposal { amendment: 5, day: 150, changes: [:set_driver(civic, "Ann", "Bo")] }
  expect decided(carried, handover, :confirm).history.terms_on(200).vehicles
    == [Vehicle { car: rav, cover: :full, driver: "Ann" }]
}

test "only what was backdated is offered, though the main drivers differ too" {
  for_bo = history_of([(50, :add_driver(bo)), (200, :replace_vehicle(civic, driven(rav, bo)))])
  carried = Change.replace_vehicle(civic, Vehicle { car: rav, cover: :full, driver: "Bo" })
  expect replay(for_bo, upgrade).later[0].conflict?.choices
    == some([:rewrite(carried), :confirm, :withdraw])
}

test "a replacement that's raised for another reason can't be carried over or confirmed" {
  ann_leaves = Proposal {
    ..upgrade,
    changes: upgrade.changes + [Change.remove_driver("Ann", "Bo")],
  }

  conflict = replay(two_trades, ann_leaves).later[0].conflict else panic("Ann has gone")
  expect conflict.problem == :driver_missing("Ann")
  expect conflict.choices == [:rewrite(:replace_vehicle(civic, driven(rav, bo))), :withdraw]
}

// On day 200 the RAV4 comes in as `wanted`, beside the Civic or in its place.
fn rav_arrives(wanted: Vehicle, is_replacement: Bool) -> History {
  history_of([
    (50, :add_driver(bo)),
    (50, :add_driver(cy)),
    (50, :add_vehicle(driven(fiat, cy))),
    (200, if is_replacement { :replace_vehicle(civic, wanted) } else { :add_vehicle(wanted) }),
  ])
}

test "however a vehicle came earlier, the first choice does all that the later change meant" {
  is_replacement = each(false, true)
  wanted = Vehicle { car: rav, cover: each(Cover.liability, Cover.full), driver: "Bo" }
  early = Vehicle { car: rav, cover: each(Cover.collision, Cover.full), driver: each("Ann", "Bo") }
  (civic_left, bo_left) = (each(false, true), each(false, true))

  var changes: List<Change> = [:add_vehicle(early)]
  if civic_left { changes.push(:remove_vehicle(civic)) }
  if bo_left { changes.push(:remove_driver("Bo", "Ann")) }
  history = rav_arrives(wanted, is_replacement)
  proposal = Proposal { amendment: 5, day: 120, changes }
  conflict = replay(history, proposal).later[0].conflict else panic("the RAV4 is there already")

  var meant: List<Vehicle> = [
    driven(fiat, cy),
    Vehicle { ..wanted, driver: if bo_left { "Ann" } else { "Bo" } },
  ]
  if not is_replacement and not civic_left { meant.insert(0, driven(civic, ann)) }
  expect decided(history, proposal, conflict.choices[0]).history.terms_on(200).vehicles == meant

  // Each part that's left is offered alone too, and withdrawing comes last.
  parts = [
    early.cover != wanted.cover,
    early.driver != wanted.driver and not bo_left,
    is_replacement and not civic_left,
  ].count(is_left => is_left)
  expect conflict.choices.size == [1, 2, 4, 5][parts] and conflict.choices.last() == some(:withdraw)
}

// Backdates the RAV4 so that these parts are left of its replacing the Civic, on full cover for Bo.
fn leaving(parts: [Bool; 3], lower_cover: Cover) -> Proposal {
  cover = if parts[0] { lower_cover } else { Cover.full }
  early = Vehicle { car: rav, cover, driver: if parts[1] { "Ann" } else { "Bo" } }
  change: Change = if parts[2] { :add_vehicle(early) } else { :replace_vehicle(civic, early) }
  Proposal { amendment: 5, day: 120, changes: [change] }
}

test "a decision outlasts a change to the form just if it's on offer, and no choice is new" {
  history = rav_arrives(Vehicle { car: rav, cover: :full, driver: "Bo" }, true)
  seen = [each(false, true), each(false, true), each(false, true)]
  left = [each(false, true), each(false, true), each(false, true)]
  lower_cover = each(Cover.liability, Cover.collision)
  (was, now) = (leaving(seen, :liability), leaving(left, lower_cover))

  // That's a new part, a change from another cover, or another set of parts to make together.
  has_new_choice = [0, 1, 2].any(i => left[i] and not seen[i])
    or (left[0] and lower_cover != :liability)
    or (left.count(is_left => is_left) >= 2 and left != seen)
  for decision in replay(history, was).later[0].conflict?.choices else panic("it's raised") {
    changed = Proposal { ..now, rulings: deciding(history, was, decision).rulings }
    conflict = replay(history, changed).later[0].conflict else panic("it's raised")
    expect (conflict.decision == decision)
      == (conflict.choices.has(decision) and not has_new_choice)
  }
}

fn amendments(replayed: Replay) -> List<Int> { replayed.history.entries.map(it => it.amendment) }

test "an amendment that's undone has no effect, and only those after it are replayed" {
  replayed = replay(on_file, Proposal { amendment: 4, day: 200, changes: [], undoes: 2 })
  expect amendments(replayed) == [1, 3] and replayed.later.map(it => it.entry.amendment) == [3]
  expect replayed.history.terms_on(364).vehicles == [driven(civic, ann)]
}

test "a correction keeps its place on the same day, and goes last on any other" {
  history = history_of([
    (50, :add_driver(bo)),
    (100, :add_driver(cy)),
    (100, :move(home, flat)),
    (100, :move(flat, farm)),
    (150, :set_cover(civic, :liability, :full)),
    (200, :add_vehicle(driven(fiat, ann))),
  ])
  cases: List<(Int, List<Int>, List<Int>)> = [
    (49, [7, 1, 2, 4, 5, 6], [1, 2, 4, 5, 6]),
    (50, [1, 7, 2, 4, 5, 6], [2, 4, 5, 6]),
    (100, [1, 2, 7, 4, 5, 6], [4, 5, 6]),
    (150, [1, 2, 4, 5, 7, 6], [4, 5, 6]),
    (364, [1, 2, 4, 5, 6, 7], [4, 5, 6]),
  ]
  for (day, order, later) in cases {
    changes: List<Change> = [:add_vehicle(driven(rav, ann))]
    replayed = replay(history, Proposal { amendment: 7, day, changes, undoes: 3 })
    expect amendments(replayed) == order and replayed.later.map(it => it.entry.amendment) == later
    expect replayed.history.entries[replayed.first_own].amendment == 7
  }
}

test "a correction has to fit the decisions on what it has moved past" {
  swapped = replay(on_file, ruled(swap, cover_the_rav)).history
  changes: List<Change> = [:set_cover(civic, :full, :collision)]
  moved = Proposal { amendment: 5, day: 220, changes, undoes: 4 }
  expect problems(decided(swapped, moved, :withdraw).own) == [some(:other_cover(civic, :liability))]
  expect decided(swapped, moved, :rewrite(:set_cover(civic, :liability, :full))).is_settled()
}

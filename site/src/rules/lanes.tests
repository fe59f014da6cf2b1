import ./fixtures { ann, bo, civic, driven, flat, history_of, home, kia, rav }
import ./stretches { compare }

fn outline(lane: Lane) -> Text {
  "{lane.name.title}: {lane.spans.map(it => "{it.from}-{it.until} {it.effect().name}").join(", ")}"
}

test "a lane is only cut where its own subject changes" {
  before = history_of([(200, :move(home, flat))])
  after = history_of([
    (50, :set_cover(civic, :liability, :full)),
    (100, :replace_vehicle(civic, driven(rav, ann))),
    (200, :move(home, flat)),
  ])
  expect lanes(compare(before, after)).map(outline) == [
    "Civic: 0-50 same, 50-100 changed, 100-365 removed",
    "RAV4: 100-365 added",
    "Ann: 0-365 same",
    "1 Elm St: 0-200 same",
    "2 Dock Rd: 200-365 same",
  ]
}

test "someone who leaves and comes back has a gap" {
  history =
    history_of([(10, :add_driver(bo)), (20, :remove_driver("Bo", none)), (30, :add_driver(bo))])
  expect outline(lanes(compare(history, history))[2]) == "Bo: 10-20 same, 30-365 same"
}

test "a lane follows its car, and not the plate or the spelling" {
  history = history_of([
    (10, :replace_vehicle(civic, driven(kia, ann))),
    (20, :replace_vehicle(kia, driven(Car { ..civic, model: "CIVIC" }, ann))),
  ])
  expect lanes(compare(history, history)).map(outline)[..2]
    == ["Civic: 0-10 same, 20-365 same", "Kia: 10-20 same"]
}

expect pin_rows([0, 0, 5, 20, 21, 60], 15) == [0, 1, 2, 0, 1, 0]

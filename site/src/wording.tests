import messages
import ./rules/fixtures { bo, civic, driven, flat, home, new_policy, rav }
import ./rules/terms { Car }

with Intl = messages.English {}

test "a difference has its sign, and a direction" {
  expect [1234_05, -7, 0].map(signed_money) == ["+$1,234.05", "−$0.07", "$0.00"]
  expect [1, -1, 0].map(direction) == [:extra, :refund, :even]
}

test "a stretch is named by its first and its last day" {
  expect days(new_policy(), 0, 31) == "Jan 1 – Jan 31"
  expect days(new_policy(), 364, 365) == "Dec 31"
  expect year(new_policy()) == "Jan 1, 2026 to Dec 31, 2026"
}

test "a change says where it comes from and where it goes" {
  changes: List<Change> = [
    :replace_vehicle(civic, driven(rav, bo)),
    :set_cover(civic, :liability, :full),
    :set_driver(civic, "Ann", "Bo"),
    :remove_driver("Bo", "Ann"),
    :move(home, flat),
    :set_age("Bo", :young, :senior),
  ]
  expect changes.map(it => "{change(it).title}: {change(it).detail}") == [
    "Replace the Civic with the RAV4: CIV1 → RAV4 · SUV · Liability · Bo",
    "Put the Civic on full cover: CIV1 · was on liability",
    "Make Bo the Civic’s main driver: CIV1 · was Ann",
    "Remove Bo as a driver: Ann takes over their vehicles",
    "Move to 2 Dock Rd: City · from 1 Elm St",
    "Put Bo in the 70 or over age band: Was under 25",
  ]
}

test "a change or a problem never reads the same for two cars of one model" {
  sentences = [civic, Car { ..civic, plate: "CIV2" }].flat_map(car => {
    changes: List<Change> = [
      :add_vehicle(driven(car, bo)),
      :remove_vehicle(car),
      :replace_vehicle(car, driven(rav, bo)),
      :replace_vehicle(rav, driven(car, bo)),
      :set_cover(car, :liability, :full),
      :set_driver(car, "Ann", "Bo"),
    ]
    problems: List<Problem> = [
      :car_missing(car),
      :car_listed(car),
      :last_car(car),
      :other_cover(car, :full),
      :other_driver(car, "Bo"),
      :still_drives("Bo", car),
    ]
    changes.map(in_full) + problems.map(problem)
  })

  expect sentences.filter(sentence => sentences.count(it => it == sentence) > 1) == []
}

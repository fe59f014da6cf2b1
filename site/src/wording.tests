import messages
import ./rules/fixtures { ann, bo, civic, driven, fiat, flat, history_of, home, new_policy, rav }
import ./rules/replay { Proposal, replay }
import ./rules/terms { Age, Body, Car, Driver }

with Intl = messages.English {}

test "a difference has its sign, and a direction" {
  expect [1234_05, -7, 0].map(signed_money) == ["+$1,234.05", "−$0.07", "$0.00"]
  expect [1, -1, 0].map(direction) == [:extra, :refund, :even]
}

test "a stretch is named by its first and its last day" {
  expect days(new_policy(), 0, 31) == "Jan 1 – Jan 31"
  expect days(new_policy(), 364, 365) == "Dec 31"
  expect year(new_policy()) == "Jan 1, 2026 to Dec 31, 2026"
}

test "a change says where it comes from and where it goes" {
  changes: List<Change> = [
    :replace_vehicle(civic, driven(rav, bo)),
    :set_cover(civic, :liability, :full),
    :set_driver(civic, "Ann", "Bo"),
    :remove_driver("Bo", "Ann"),
    :move(home, flat),
    :set_age("Bo", :young, :senior),
  ]
  expect changes.map(it => "{change(it).title}: {change(it).detail}") == [
    "Replace the Civic with the RAV4: CIV1 → RAV4 · SUV · Liability · Bo",
    "Put the Civic on full cover: CIV1 · was on liability",
    "Make Bo the Civic’s main driver: CIV1 · was Ann",
    "Remove Bo as a driver: Ann takes over their vehicles",
    "Move to 2 Dock Rd: City · from 1 Elm St",
    "Put Bo in the 70 or over age band: Was under 25",
  ]
}

test "a change or a problem never reads the same for two cars of one model" {
  sentences = [civic, Car { ..civic, plate: "CIV2" }].flat_map(car => {
    changes: List<Change> = [
      :add_vehicle(driven(car, bo)),
      :remove_vehicle(car),
      :replace_vehicle(car, driven(rav, bo)),
      :replace_vehicle(rav, driven(car, bo)),
      :set_cover(car, :liability, :full),
      :set_driver(car, "Ann", "Bo"),
    ]
    problems: List<Problem> = [
      :car_missing(car),
      :car_listed(car),
      :last_car(car),
      :other_cover(car, :full),
      :other_driver(car, "Bo"),
      :still_drives("Bo", car),
    ]
    changes.map(in_full) + problems.map(problem)
  })

  expect sentences.filter(sentence => sentences.count(it => it == sentence) > 1) == []
}

// Why the later change is raised, in lower case, once the other has been backdated.
fn why_raised(later: Change, backdated: Change) -> Text {
  on_file = history_of([(200, later)])
  review = replay(on_file, Proposal { amendment: 2, day: 100, changes: [backdated] }).later[0]
  grounds(review.conflict else panic("it's raised"), review.entry).lower_ascii()
}

fn arrival(car: Car, is_replacement: Bool) -> Change {
  if is_replacement {
    :replace_vehicle(civic, driven(car, ann))
  } else {
    :add_vehicle(driven(car, ann))
  }
}

// If they differ, it names what was written and then what goes on being charged, and otherwise
// neither.
fn names_both(why: Str, written: Str, listed: Str) -> Bool {
  (_, after) = why.cut_text(written.lower_ascii())
  if written == listed { return after is none and not why.contains("charged") }
  after is some(rest)
    and rest.contains(listed.lower_ascii())
    and rest.contains("go on being charged")
}

test "however a vehicle came earlier, its later arrival's conflict names any other body" {
  (written, listed) = (each(Body.all), each(Body.all))
  later = arrival(Car { ..rav, body: written }, each(false, true))
  backdated = arrival(Car { ..rav, model: each("RAV4", "rav4"), body: listed }, each(false, true))
  expect names_both(why_raised(later, backdated), written.label, listed.label)
}

test "another car's body is no concern, though it has the plate" {
  why = why_raised(arrival(rav, false), arrival(Car { ..fiat, plate: rav.plate }, false))
  expect why == "a vehicle with the plate rav4 is already on the policy."
}

test "a driver's later addition names any other band" {
  (written, listed) = (each(Age.all), each(Age.all))
  why = why_raised(
    :add_driver(Driver { ..bo, age: written }),
    :add_driver(Driver { ..bo, age: listed }),
  )
  expect names_both(why, written.label, listed.label)
}

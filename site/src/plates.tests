// A plate that moves from one vehicle to another, from the form through to the notice.
import test_tabs { BrowserTab, css, open_tab, role }
import ./page_steps {
  badges, blank_form, choices, choose, cover_the_rav4, enter, figures, issue, marks, raised, spans,
  withdraw, withdraw_change,
}

with test_tabs

// Tom's Yaris is removed from November 1, and then the form is opened on June 20.
fn tom_on_june_20() -> BrowserTab {
  tab = open_tab("/")
  tab.click("Tom Okafor")
  tab.type("Effective date", "2026-11-01")
  tab.click("Remove 6BNC142")
  expect figures(tab) == ["$3,944.98", "$3,567.50", "Refund", "$377.48"]
  issue(tab)
  tab.type("Effective date", "2026-06-20")
  tab
}

const civic_has_gone = "Put the Honda Civic on full cover (7KLM204 · was on liability). The Honda Civic with the plate 7KLM204 isn’t on the policy on that day."

const yaris_has_gone: List<Text> = [
  "Put the Toyota Yaris on full cover (6BNC142 · was on liability). The Toyota Yaris with the plate 6BNC142 isn’t on the policy on that day.",
  "Remove the Toyota Yaris (6BNC142). The Toyota Yaris with the plate 6BNC142 isn’t on the policy on that day.",
]

// Maria's RAV4 has taken the Civic's place and its plate.
fn settle_the_rav4(tab: BrowserTab) {
  expect raised(tab) == [civic_has_gone]
  expect not tab.is_visible("Review the notice")
  expect choices(tab).sorted() == ["Put the Ford Ranger on full cover", cover_the_rav4, withdraw]

  choose(tab, withdraw)
  expect figures(tab) == ["$1,723.28", "$1,553.14", "Refund", "$170.14"]
  choose(tab, cover_the_rav4)
  expect figures(tab) == ["$1,723.28", "$1,892.12", "Extra premium", "$168.84"]
  expect tab.is_visible("Review the notice")

  issue(tab)
  tab.reload()
  tab.click("Read notice 4")
  expect marks(tab) == ["Kept", "Rewritten", "Kept"]
  expect tab.texts(css(".why")) == [
    "The Honda Civic with the plate 7KLM204 isn’t on the policy on that day. Instead: Put the Toyota RAV4 on full cover (7KLM204 · was on liability).",
  ]
}

test "a car that's added with a removed car's plate doesn't get that car's later cover" {
  tab = blank_form("Maria Alvarez", "2026-05-12")
  tab.click("Remove 7KLM204")
  tab.click("Add a vehicle")
  enter(tab, "Toyota RAV4", "7KLM204", "SUV", "Maria Alvarez")
  settle_the_rav4(tab)
}

test "a car that's added with a removed car's plate isn't removed later in its place" {
  tab = tom_on_june_20()
  tab.click("Remove 6BNC142")
  tab.click("Add a vehicle")
  enter(tab, "Honda Fit", "6BNC142", "Compact", "Ada Okafor")
  expect raised(tab) == yaris_has_gone
}

test "a car that's removed and added again is the same car, however it's spelled" {
  tab = blank_form("Maria Alvarez", "2026-05-12")
  tab.click("Remove 7KLM204")
  tab.click("Add a vehicle")
  enter(tab, "HONDA CIVIC", "7KLM204", "Sedan", "Maria Alvarez")
  expect badges(tab) == ["No conflict", "No conflict"]
  expect figures(tab) == ["$1,723.28", "$1,723.28", "Nothing to pay", "$0.00"]
  expect spans(tab, "Honda Civic")
    == ["Jan 1 – Jul 14: Liability · Maria Alvarez", "Jul 15 – Dec 31: Full cover · Maria Alvarez"]
  expect spans(tab, "HONDA CIVIC").is_empty()
}

test "a replacement can keep the plate, and the old car's later cover is raised" {
  tab = blank_form("Maria Alvarez", "2026-05-12")
  tab.click("Replace 7KLM204")
  enter(tab, "Toyota RAV4", "7klm-204", "SUV", "Maria Alvarez")
  expect tab.texts(css(".vehicle .phrase > span")) == ["Toyota RAV4", "Ford Ranger"]
  expect spans(tab, "Honda Civic") == [
    "Jan 1 – May 11: Liability · Maria Alvarez",
    "May 12 – Jul 14: Liability · Maria Alvarez → Not covered",
    "Jul 15 – Dec 31: Full cover · Maria Alvarez → Not covered",
  ]
  expect spans(tab, "Toyota RAV4") == ["May 12 – Dec 31: Not covered → Liability · Maria Alvarez"]
  settle_the_rav4(tab)
}

test "a replacement can't have another car's plate, or be the car that it replaces" {
  tab = blank_form("Maria Alvarez", "2026-05-12")
  tab.click("Replace 7KLM204")
  enter(tab, "Toyota RAV4", "4PRT918", "SUV", "Maria Alvarez")
  expect tab.texts(role(:alert)) == ["A vehicle with the plate 4PRT918 is already on the policy."]
  enter(tab, "honda  civic", "7KLM204", "Sedan", "Maria Alvarez")
  expect tab.texts(role(:alert)) == [
    "That’s the same plate, make and model as the Honda Civic. Tell the two apart in the make and model, as by the year.",
  ]
  expect tab.count(css(".changes li")) == 0

  enter(tab, "2024 Honda Civic", "7KLM204", "Sedan", "Maria Alvarez")
  expect raised(tab) == [civic_has_gone]
  choose(tab, "Put the 2024 Honda Civic on full cover")
  expect figures(tab) == ["$1,723.28", "$1,723.28", "Nothing to pay", "$0.00"]
}

test "a policy's only car can be replaced by one with its plate" {
  tab = open_tab("/")
  tab.click("Ruth Lindqvist")
  tab.type("Effective date", "2026-05-30")
  tab.click("Replace 2VLV860")
  expect tab.value("Cover") == "full"
  enter(tab, "Kia Niro", "2VLV860", "SUV", "Ruth Lindqvist")
  expect raised(tab) == [
    "Make Erik Lindqvist the Volvo S60’s main driver (2VLV860 · was Ruth Lindqvist). The Volvo S60 with the plate 2VLV860 isn’t on the policy on that day.",
  ]
  expect tab.texts(css(".kept")) == [
    "Add Erik Lindqvist as a driver (Under 25)",
    "Move to 3 Linden Court (Suburb · from 51 Canal Street)",
  ]
  choose(tab, "Make Erik Lindqvist the Kia Niro’s main driver")
  expect figures(tab) == ["$1,919.41", "$2,252.39", "Extra premium", "$332.98"]
  choose(tab, withdraw)
  expect figures(tab) == ["$1,919.41", "$1,901.61", "Refund", "$17.80"]
}

test "each later change to a replaced car needs a decision of its own" {
  tab = tom_on_june_20()
  tab.click("Replace 6BNC142")
  enter(tab, "Honda Fit", "6BNC142", "Compact", "Ada Okafor")
  expect raised(tab) == yaris_has_gone
  expect tab.texts(css(".kept")) == [
    "Add the Mazda MX-5 for Ada Okafor (8ZMX005 · Sports car · Collision · Ada Okafor)",
    "Put the Mazda MX-5 on full cover (8ZMX005 · was on collision)",
  ]
  choose(tab, "Put the Honda Fit on full cover")
  expect not tab.is_visible("Review the notice")
  choose(tab, "Remove the Honda Fit")
  expect figures(tab) == ["$3,567.50", "$3,567.50", "Nothing to pay", "$0.00"]
  for change in ["Put the Toyota Yaris on full cover", "Remove the Toyota Yaris"] {
    withdraw_change(tab, change)
  }

  expect figures(tab) == ["$3,567.50", "$3,727.98", "Extra premium", "$160.48"]
}

// A plate that moves from one vehicle to another, from the form through to the notice.
import test_tabs { BrowserTab, css, open_tab }

with test_tabs

fn choose(tab: BrowserTab, title: Str) { tab.click(css(".choices .phrase > span", text: title)) }
fn choices(tab: BrowserTab) -> List<Text> { tab.texts(css(".choices .phrase > span")) }
fn raised(tab: BrowserTab) -> List<Text> { tab.texts(css(".clash p")) }

// The old premium, the new one, and the adjustment with its label.
fn figures(tab: BrowserTab) -> List<Text> {
  tab.texts(css(".summary > dl > :not(.adjustment) dd, .summary .adjustment > *"))
}

// Fills in the vehicle's dialog, and sends it.
fn enter(tab: BrowserTab, model: Str, plate: Str, body: Str, driver: Str) {
  tab.type("Make and model", model)
  tab.type("Plate", plate)
  tab.type("Body", body)
  tab.type("Main driver", driver)
  tab.click(css("dialog .primary"))
}

fn issue(tab: BrowserTab) {
  tab.click("Review the notice")
  tab.click("Issue the notice")
  tab.click("Close")
}

fn maria_on_may_12() -> BrowserTab {
  tab = open_tab("/")
  tab.click("Clear the form")
  tab.click("Clear")
  tab.type("Effective date", "2026-05-12")
  tab
}

// Tom's Yaris is removed from November 1, and then the form is opened on June 20.
fn tom_on_june_20() -> BrowserTab {
  tab = open_tab("/")
  tab.click("Tom Okafor")
  tab.type("Effective date", "2026-11-01")
  tab.click("Remove 6BNC142")
  expect figures(tab) == ["$3,944.98", "$3,567.50", "Refund", "$377.48"]
  issue(tab)
  tab.type("Effective date", "2026-06-20")
  tab
}

const civic_has_gone =
  "Put the Honda Civic on full cover. The Honda Civic isn’t on the policy on that day."

const yaris_has_gone: List<Text> = [
  "Put the Toyota Yaris on full cover. The Toyota Yaris isn’t on the policy on that day.",
  "Remove the Toyota Yaris. The Toyota Yaris isn’t on the policy on that day.",
]

// Maria's RAV4 has taken the Civic's place and its plate.
fn settle_the_rav4(tab: BrowserTab) {
  expect raised(tab) == [civic_has_gone]
  expect not tab.is_visible("Review the notice")
  expect choices(tab).sorted() == [
    "Put the Ford Ranger on full cover",
    "Put the Toyota RAV4 on full cover",
    "Withdraw this change",
  ]

  choose(tab, "Withdraw this change")
  expect figures(tab) == ["$1,723.28", "$1,553.14", "Refund", "$170.14"]
  choose(tab, "Put the Toyota RAV4 on full cover")
  expect figures(tab) == ["$1,723.28", "$1,892.12", "Extra premium", "$168.84"]
  expect tab.is_visible("Review the notice")

  issue(tab)
  tab.reload()
  tab.click("Read notice 4")
  expect tab.texts(css(".later .badge")) == ["Kept", "Rewritten", "Kept"]
  expect tab.texts(css(".why")) == [
    "The Honda Civic isn’t on the policy on that day. Instead: Put the Toyota RAV4 on full cover (7KLM204 · was on liability).",
  ]
}

test "a car that's added with a removed car's plate doesn't get that car's later cover" {
  tab = maria_on_may_12()
  tab.click("Remove 7KLM204")
  tab.click("Add a vehicle")
  enter(tab, "Toyota RAV4", "7KLM204", "SUV", "Maria Alvarez")
  settle_the_rav4(tab)
}

test "a car that's added with a removed car's plate isn't removed later in its place" {
  tab = tom_on_june_20()
  tab.click("Remove 6BNC142")
  tab.click("Add a vehicle")
  enter(tab, "Honda Fit", "6BNC142", "Compact", "Ada Okafor")
  expect raised(tab) == yaris_has_gone
}

// Maria's folder, as it was saved by the page that knew a vehicle by its plate alone. Its notice 4
// gave the Civic's plate to a RAV4, and kept July's full cover for the Civic with nothing raised.
const saved_by_plate_alone: [u8] = embed "golden/plate_alone.json"

test "a notice that let a new car inherit a change still stands, and can be amended" {
  tab = open_tab("/")
  tab.store(:local, "desk", saved_by_plate_alone.utf8_lossy())
  tab.reload()
  expect tab.count(css("[role=alert]")) == 0
  expect tab.texts(css("#on-file li .number")) == ["+$587.83", "+$307.40", "+$188.05", "+$168.84"]
  expect tab.texts(css("#on-file header b")) == ["$1,892.12"]
  tab.click("Read notice 4")
  expect tab.is_visible("Extra premium: $168.84")
  expect tab.texts(css(".later .change"))[1] == "Put the Honda Civic on full cover"
  expect tab.texts(css(".later .badge")) == ["Kept", "Kept", "Kept"]
  tab.click("Close")

  tab.type("Effective date", "2026-07-14")
  expect raised(tab).is_empty() and tab.value("Cover of 7KLM204") == "liability"
  tab.type("Effective date", "2026-07-15")
  expect tab.texts(css(".vehicle .phrase > span")) == ["Ford Ranger", "Toyota RAV4"]
  expect tab.value("Cover of 7KLM204") == "full"

  // Taking the cover off again gives the premium that withdrawing it would have.
  tab.type("Cover of 7KLM204", "Liability")
  issue(tab)
  tab.reload()
  expect tab.texts(css("#on-file header b")) == ["$1,553.14"]
}

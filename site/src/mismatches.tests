// A later change finds its vehicle or driver on the policy already, with another body or band.
import test_tabs { BrowserTab, css }
import ./page_steps {
  add_driver, adjustment, after_september, blank_form, choices, choose, enter, issue, raised,
  withdraw,
}

with test_tabs

const august = "Add the Mazda MX-5 for Ada Okafor (8ZMX005 · Sports car · Collision · Ada Okafor)."
pub const mazda_listed = "A vehicle with the plate 8ZMX005 is already on the policy."

pub const both_bodies = "This change adds a sports car, but the Mazda MX-5 is on the policy as a sedan and will go on being charged as one."

fn mazda_from_july(body: Str) -> BrowserTab {
  tab = blank_form("Tom Okafor", "2026-07-01")
  tab.click("Add a vehicle")
  tab.type("Cover", "Collision")
  enter(tab, "Mazda MX-5", "8ZMX005", body, "Ada Okafor")
  tab
}

pub fn why_on_notice(tab: BrowserTab, number: Int) -> List<Text> {
  tab.reload()
  tab.click("Read notice {number}")
  tab.texts(css(".later .why"))
}

test "a later addition's conflict names both bodies, and so does the notice" {
  tab = mazda_from_july("Sedan")
  expect raised(tab) == ["{august} {mazda_listed} {both_bodies}"]
  expect choices(tab) == [withdraw]
  choose(tab, withdraw)
  expect adjustment(tab) == "Refund: $494.90"
  issue(tab)
  expect why_on_notice(tab, 4) == ["{mazda_listed} {both_bodies}"]
}

test "it names no difference if there's none" {
  tab = mazda_from_july("Sports car")
  expect raised(tab) == ["{august} {mazda_listed}"]
  choose(tab, withdraw)
  expect adjustment(tab) == "Extra premium: $279.67"
}

test "a driver's later addition names both bands" {
  tab = blank_form("Maria Alvarez", "2026-10-01")
  add_driver(tab, "Nina Alvarez", band: "25 to 69")
  issue(tab)
  tab.type("Effective date", "2026-06-01")
  add_driver(tab, "Nina Alvarez", band: "Under 25")
  why = "Nina Alvarez is already on the policy. This change adds them in the 25 to 69 age band, but they’re on the policy in the under 25 band and will go on being charged in that one."
  expect raised(tab) == ["Add Nina Alvarez as a driver (25 to 69). {why}"]
  expect choices(tab) == [withdraw]
  choose(tab, withdraw)
  expect adjustment(tab) == "Extra premium: $95.45"
  issue(tab)
  expect why_on_notice(tab, 5) == [why]
}

test "a later replacement names both bodies, and keeps its choices" {
  tab = after_september("Liability", "Daniel Alvarez")
  tab.click("Add a vehicle")
  enter(tab, "Kia Niro", "5KIA300", "Sedan", "Daniel Alvarez")
  bodies = "This change adds an SUV, but the Kia Niro is on the policy as a sedan and will go on being charged as one."
  expect raised(tab).size == 1 and raised(tab)[0].ends_with(bodies)
  expect choices(tab) == ["Remove the Ford Ranger", withdraw]
  choose(tab, "Remove the Ford Ranger")
  issue(tab)
  expect why_on_notice(tab, 5)[0].ends_with("{bodies} Instead: Remove the Ford Ranger (4PRT918).")
}

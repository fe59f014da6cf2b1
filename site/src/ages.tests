// Changing a driver's age band.
import test_tabs { BrowserTab, css }
import ./page_steps {
  add_driver, adjustment, badges, blank_form, choices, choose, figures, issue, marks, premium,
  raised, spans, withdraw,
}

with test_tabs

// Each change on the form, as its title and then its detail.
fn changes_in_full(tab: BrowserTab) -> List<Text> { tab.texts(css(".changes .phrase > *")) }

fn pick(tab: BrowserTab, name: Str, band: Str) { tab.type("Age band of {name}", band) }

const ada_turns_25: List<Text> = ["Put Ada Okafor in the 25 to 69 age band", "Was under 25"]

fn adas_birthday() -> BrowserTab {
  tab = blank_form("Tom Okafor", "2026-09-15")
  expect tab.value("Age band of Ada Okafor") == "young"
  pick(tab, "Ada Okafor", "25 to 69")
  tab
}

test "a birthday is one change, which reprices the driver's vehicles and keeps their covers" {
  tab = adas_birthday()
  tab.reload()
  expect changes_in_full(tab) == ada_turns_25 and tab.value("Age band of Ada Okafor") == "adult"
  expect figures(tab) == ["$3,944.98", "$3,251.72", "Refund", "$693.26"]
  expect tab.texts(css("#charges tbody tr:nth-child(4) td:not(:first-child)"))
    == ["—", "−$536.58", "−$536.58"]
  expect tab.texts(css("#charges tbody tr:nth-child(5) td:not(:first-child)"))
    == ["$417.83", "$261.15", "−$156.68"]
  expect spans(tab, "Ada Okafor")
    == ["Mar 2 – Sep 14: Under 25", "Sep 15 – Jan 31: Under 25 → 25 to 69"]

  issue(tab)
  expect spans(tab, "Ada Okafor") == ["Mar 2 – Sep 14: Under 25", "Sep 15 – Jan 31: 25 to 69"]
  expect spans(tab, "Tom Okafor") == ["Feb 1 – Jan 31: 25 to 69"]
  expect spans(tab, "Toyota Yaris")
    == ["Mar 2 – Oct 4: Liability · Ada Okafor", "Oct 5 – Jan 31: Full cover · Ada Okafor"]
  expect spans(tab, "Mazda MX-5")
    == ["Aug 10 – Oct 4: Collision · Ada Okafor", "Oct 5 – Jan 31: Full cover · Ada Okafor"]
  tab.click("Read notice 4")
  expect tab.texts(css(".own .phrase > *")) == ada_turns_25 and marks(tab) == ["Kept", "Kept"]
}

test "its notice can be corrected, and the correction reversed" {
  tab = adas_birthday()
  issue(tab)
  tab.reload()
  tab.click("Correct notice 4")
  tab.type("Effective date", "2026-08-01")
  expect changes_in_full(tab) == ada_turns_25 and adjustment(tab) == "Refund: $150.12"
  issue(tab)
  tab.click("Reverse notice 5")
  expect adjustment(tab) == "Extra premium: $843.38"
  issue(tab)
  expect premium(tab) == ["$3,944.98"]
}

test "picking again leaves one change, or none if it's back to the old band" {
  tab = blank_form("Maria Alvarez", "2026-10-01")
  pick(tab, "Leo Alvarez", "70 or over")
  pick(tab, "Leo Alvarez", "25 to 69")
  expect changes_in_full(tab) == ["Put Leo Alvarez in the 25 to 69 age band", "Was under 25"]
  expect adjustment(tab) == "Refund: $35.29"
  pick(tab, "Leo Alvarez", "Under 25")
  expect changes_in_full(tab).is_empty()
}

test "a main driver's band raises none of the later changes" {
  tab = blank_form("Maria Alvarez", "2026-06-01")
  pick(tab, "Daniel Alvarez", "70 or over")
  expect badges(tab) == ["No conflict", "No conflict"]
  expect adjustment(tab) == "Extra premium: $82.43"
}

test "the only driver's band can be changed from the first day" {
  tab = blank_form("Ruth Lindqvist", "2026-03-15")
  pick(tab, "Ruth Lindqvist", "25 to 69")
  expect badges(tab) == ["No conflict", "No conflict"]
  expect figures(tab) == ["$1,919.41", "$1,801.31", "Refund", "$118.10"]
}

test "for a driver who's added on the form, it alters the addition" {
  tab = blank_form("Maria Alvarez", "2026-10-01")
  add_driver(tab, "Nina Alvarez", band: "25 to 69")
  pick(tab, "Nina Alvarez", "Under 25")
  expect changes_in_full(tab) == ["Add Nina Alvarez as a driver", "Under 25"]
  expect adjustment(tab) == "Extra premium: $45.37"
}

test "a later band is raised if it finds another, and is restored when that's reversed" {
  tab = adas_birthday()
  issue(tab)
  tab.type("Effective date", "2026-09-01")
  pick(tab, "Ada Okafor", "70 or over")
  expect raised(tab)
    == ["{ada_turns_25[0]} (Was under 25). By then Ada Okafor is in the 70 or over age band."]
  expect choices(tab) == [ada_turns_25[0], withdraw]
  choose(tab, ada_turns_25[0])
  issue(tab)
  expect spans(tab, "Ada Okafor")
    == ["Mar 2 – Aug 31: Under 25", "Sep 1 – Sep 14: 70 or over", "Sep 15 – Jan 31: 25 to 69"]

  tab.click("Reverse notice 5")
  choose(tab, "Restore: {ada_turns_25[0]}")
  issue(tab)
  expect premium(tab) == ["$3,251.72"]
}

test "a later band can only be withdrawn if its driver has gone" {
  tab = blank_form("Maria Alvarez", "2026-10-01")
  pick(tab, "Leo Alvarez", "70 or over")
  issue(tab)
  tab.type("Effective date", "2026-09-01")
  tab.click("Remove Leo Alvarez")
  expect tab.has_text(css(".clash p"), "Leo Alvarez isn’t on the policy on that day.")
  expect choices(tab) == [withdraw]
}

test "a band ends where a later amendment removes the driver and adds them again" {
  tab = blank_form("Maria Alvarez", "2026-10-01")
  tab.click("Remove Leo Alvarez")
  add_driver(tab, "Leo Alvarez", band: "Under 25")
  issue(tab)
  tab.type("Effective date", "2026-09-01")
  pick(tab, "Leo Alvarez", "25 to 69")
  expect raised(tab).is_empty() and adjustment(tab) == "Refund: $11.51"
}

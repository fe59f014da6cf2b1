// One driver, whose name has been typed in two ways.
import test_tabs
import ./page_steps { add_driver, adjustment, blank_form, changes, choices, choose, issue, leave, marks, open_saved, premium, raised, withdraw }

with test_tabs

test "a withdrawn addition isn't offered back while its driver is there, however they were typed" {
  set_time_limit(120s)
  tab = blank_form("Maria Alvarez", "2026-06-01")
  add_driver(tab, "Leo Alvarez", band: "Under 25")
  choose(tab, withdraw)
  issue(tab)
  tab.click("Correct notice 4")
  tab.click("Take back: Add Leo Alvarez as a driver")
  add_driver(tab, "Nina Alvarez", band: "Under 25")
  choose(tab, leave)
  issue(tab)
  tab.type("Effective date", "2026-06-10")
  add_driver(tab, "leo alvarez", band: "Under 25")
  expect changes(tab) == ["Add Leo Alvarez as a driver"]
  issue(tab)
  expect premium(tab) == ["$1,846.07"]

  tab.click("Correct notice 5")
  tab.type("Effective date", "2026-06-02")
  expect raised(tab).is_empty() and adjustment(tab) == "Refund: $0.50"
}

// Maria's folder, as it was saved after those steps by the page that offered July's addition back.
// The decision to restore it is there on the form, and as issued.
const two_spellings_form: [u8] = embed "golden/two_spellings_form.json"
const two_spellings_issued: [u8] = embed "golden/two_spellings_issued.json"

test "nor is it in a save that has both spellings" {
  tab = open_saved(two_spellings_form)
  expect premium(tab) == ["$1,846.07"]
  expect raised(tab).is_empty() and adjustment(tab) == "Refund: $0.50"
}

test "a saved notice that listed him twice still stands, until the second addition is replayed" {
  tab = open_saved(two_spellings_issued)
  expect premium(tab) == ["$1,929.41"]
  tab.click("Read notice 7")
  expect tab.is_visible("Extra premium: $83.34") and marks(tab).has("Restored")
  tab.click("Close")

  tab.type("Effective date", "2026-07-01")
  expect raised(tab)
    == ["Add Leo Alvarez as a driver (Under 25). Leo Alvarez is already on the policy."]
  expect choices(tab) == [withdraw]
}

// One driver, whose name has been typed in two ways.
import test_tabs
import ./page_steps {
  add_driver, adjustment, blank_form, changes, choose, issue, leave, premium, raised, withdraw,
}

with test_tabs

test "a withdrawn addition isn't offered back while its driver is there, however they were typed" {
  set_time_limit(120s)
  tab = blank_form("Maria Alvarez", "2026-06-01")
  add_driver(tab, "Leo Alvarez", band: "Under 25")
  choose(tab, withdraw)
  issue(tab)
  tab.click("Correct notice 4")
  tab.click("Take back: Add Leo Alvarez as a driver")
  add_driver(tab, "Nina Alvarez", band: "Under 25")
  choose(tab, leave)
  issue(tab)
  tab.type("Effective date", "2026-06-10")
  add_driver(tab, "leo alvarez", band: "Under 25")
  expect changes(tab) == ["Add Leo Alvarez as a driver"]
  issue(tab)
  expect premium(tab) == ["$1,846.07"]

  tab.click("Correct notice 5")
  tab.type("Effective date", "2026-06-02")
  expect raised(tab).is_empty() and adjustment(tab) == "Refund: $0.50"
}

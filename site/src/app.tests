import test_tabs { css, open_tab }
import ./page_steps { add_driver, premium }

with test_tabs

test "each policy shows its own notices, and stays open after a reload" {
  tab = open_tab("/")
  expect tab.is_visible("Policy AU-1041 · Jan 1, 2026 to Dec 31, 2026")
  tab.click("Ruth Lindqvist")
  tab.reload()
  expect tab.is_visible("Policy AU-1043 · Mar 15, 2026 to Mar 14, 2027")

  // The rate goes from $1,674.60 to $2,486.40 for 195 days, and then to $1,968.00 for 133.
  expect tab.texts(css("#on-file li .number")) == ["+$433.71", "−$188.90"]
  expect premium(tab) == ["$1,919.41"]
}

test "a phone has room for a long name, and for the figures" {
  set_time_limit(120s)
  tab = open_tab("/")
  tab.resize(360, 740)
  add_driver(tab, "Wolfeschlegelsteinhausenbergerdorff".repeat(2))
  expect not tab.overflows_horizontally(css("html"))
  expect not tab.overflows_horizontally(css("#stretches .figures"))
}

test "clicking and typing at random breaks nothing" {
  set_time_limit(120s)
  open_tab("/").run_random_steps(80)
}

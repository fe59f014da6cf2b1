import test_tabs { css, open_tab }
import ../page_steps { prompt }

with test_tabs

test "the adjustment is provisional, and can't be issued, until the conflict is settled" {
  tab = open_tab("/")
  expect tab.texts(css(".summary dt")) == ["Old premium", "New premium", "Refund, so far"]
  expect not tab.is_visible("Review the notice")
  tab.click("Settle 1 conflict")
  tab.press("space")
  expect tab.texts(css(".summary dt")) == ["Old premium", "New premium", "Extra premium"]
  expect tab.texts(css(".summary dd")) == ["$1,723.28", "$1,892.12", "$168.84"]
  expect not tab.is_disabled("Review the notice")
}

test "the summary says what's missing" {
  tab = open_tab("/")
  tab.click("Ruth Lindqvist")
  expect prompt(tab) == ["Choose an effective date within the policy’s year."]
  tab.type("Effective date", "2026-12-01")
  expect prompt(tab) == ["Change a vehicle, a driver or the address."]
  expect tab.is_disabled("Review the notice")
  tab.click("Fill in the form from this call")
  tab.type("Effective date", "2026-12-01")
  expect prompt(tab) == ["One of your changes makes no sense on this date."]
  expect tab.is_disabled("Review the notice")
}

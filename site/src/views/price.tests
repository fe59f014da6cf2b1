import test_tabs { css, open_tab }
import ../page_steps { choose, cover_the_rav4 }

with test_tabs

test "the traded car is priced by stretch and by charge, and both come to the same" {
  tab = open_tab("/")
  expect tab.is_visible("For now, this leaves out the changes that need a decision.")
  choose(tab, cover_the_rav4)
  expect not tab.is_visible("For now, this leaves out the changes that need a decision.")

  expect tab.texts(css("#stretches td .phrase > span")) == [
    "Jan 1 – Mar 8", "Mar 9 – May 11", "May 12 – Jul 14", "Jul 15 – Aug 23", "Aug 24 – Dec 31",
    "Total premium",
  ]
  expect tab.texts(css("#stretches td small")) == [
    "67 days at $640.00 a year",
    "64 days at $1,360.00 a year",
    "64 days at $1,360.00 → $1,500.00 a year",
    "40 days at $2,020.00 → $2,272.00 a year",
    "130 days at $2,548.00 → $2,875.60 a year",
  ]
  expect tab.texts(css("#stretches td:nth-child(2)"))
    == ["$117.47", "$238.46", "$238.47", "$221.37", "$907.51", "$1,723.28"]
  expect tab.texts(css("#stretches td:nth-child(3)"))
    == ["$117.47", "$238.46", "$263.01", "$248.99", "$1,024.19", "$1,892.12"]
  expect tab.texts(css("#stretches .difference"))
    == ["$0.00", "$0.00", "+$24.54", "+$27.62", "+$116.68", "+$168.84"]
  expect tab.count(css("#stretches .line-locked")) == 2

  expect tab.texts(css("#charges td .phrase > span")) == [
    "Opening premium",
    "1. Daniel and his pickup join the policy",
    "This amendment",
    "2. Leo has passed his driving test",
    "3. The family has moved into town",
    "Total premium",
  ]
  expect tab.texts(css("#charges td:nth-child(2)"))
    == ["$640.00", "$587.83", "—", "$307.40", "$188.05", "$1,723.28"]
  expect tab.texts(css("#charges td:nth-child(3)"))
    == ["$640.00", "$587.83", "$89.75", "$359.56", "$214.98", "$1,892.12"]
  expect tab.texts(css("#charges .difference"))
    == ["$0.00", "$0.00", "+$89.75", "+$52.16", "+$26.93", "+$168.84"]
  expect tab.count(css("#charges .line-locked")) == 2
}

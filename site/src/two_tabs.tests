// An issued notice stays on file, whatever other tabs do.
import test_tabs { BrowserTab, css, open_blank_tab, open_tab }
import ./page_steps { choose, issue, premium }

with test_tabs

const earlier_save: [u8] = embed "golden/cover_ended_issued.json"

fn notices(tab: BrowserTab) -> Int { tab.count(css("#on-file li")) }

fn start_over(tab: BrowserTab) {
  tab.click("Start over")
  tab.click("Erase")
}

test "a notice outlasts a second tab, once a save that was too large to move has been erased" {
  set_time_limit(120s)
  first = open_blank_tab()
  first.store(:local, "desk", earlier_save.utf8_lossy() + " ".repeat(3_000_000))
  first.visit("/")
  expect notices(first) == 5 and first.stored(:unsent, "desk") is none

  start_over(first)
  second = open_tab("/")
  choose(first, "Withdraw this change")
  issue(first)
  for tab in [first, second] {
    tab.reload()
    expect notices(tab) == 4 and premium(tab) == ["$1,553.14"]
  }
}

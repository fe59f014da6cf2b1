// An issued notice stays on file, whatever other tabs do.
import test_tabs { BrowserTab, css, open_blank_tab, open_tab }
import ./page_steps { choose, issue, premium }

with test_tabs

const earlier_save: [u8] = embed "golden/cover_ended_issued.json"

fn notices(tab: BrowserTab) -> Int { tab.count(css("#on-file li")) }

fn start_over(tab: BrowserTab) {
  tab.click("Start over")
  tab.click("Erase")
}

test "a notice outlasts a second tab, once a save that was too large to move has been erased" {
  set_time_limit(120s)
  first = open_blank_tab()
  first.store(:local, "desk", earlier_save.utf8_lossy() + " ".repeat(3_000_000))
  first.visit("/")
  expect notices(first) == 5 and first.stored(:unsent, "desk") is none

  start_over(first)
  second = open_tab("/")
  choose(first, "Withdraw this change")
  issue(first)
  for tab in [first, second] {
    tab.reload()
    expect notices(tab) == 4 and premium(tab) == ["$1,553.14"]
  }
}

type Earlier = nothing | moved | stuck
type Which = Int where 0 <= it <= 1
type Step = load(Which) | start_over(Which) | type_in(Which) | issue(Which) | fill_up | make_room

// Tries to issue a notice with this reason, and returns whether it was stamped Issued.
fn try_to_issue(tab: BrowserTab, reason: Str) -> Bool {
  tab.type("Effective date", "2026-12-01")
  tab.type("Reason", reason)
  tab.click("Add a driver")
  tab.type("Name", reason)
  tab.click("Add")
  tab.click("Review the notice")
  tab.click("Issue the notice")
  if tab.count(css(".stamp.issued")) == 0 { return false }
  tab.click("Close")
  true
}

test "whatever two tabs do, each notice that was stamped Issued since Start over is on file" (
  earlier: Earlier,
  steps: [Step; 7],
) {
  set_time_limit(240s)
  tabs = [open_blank_tab(), open_blank_tab()]
  if earlier != :nothing { tabs[0].store(:local, "desk", earlier_save.utf8_lossy()) }
  tabs[0].set_storage_full(earlier == :stuck)
  tabs[0].visit("/")
  tabs[0].set_storage_full(false)

  var is_loaded = [true, false], is_full = false, stamped = List<Text>()
  for i, step in steps[..] + [Step.make_room, Step.issue(0)] {
    match step {
      :load(which) => {
        tabs[which].visit("/")
        is_loaded[which] = true
      }
      :start_over(which) if is_loaded[which] => {
        start_over(tabs[which])
        stamped.clear()
      }
      :type_in(which) if is_loaded[which] => tabs[which].type("Reason", "Draft {i}")
      :issue(which) if is_loaded[which] => {
        is_stamped = try_to_issue(tabs[which], "Step {i}")
        expect is_stamped or is_full
        if is_stamped { stamped.push("Step {i}") }
      }
      :fill_up | :make_room => {
        is_full = step == :fill_up
        for tab in tabs { tab.set_storage_full(is_full) }
      }
      else => {}
    }
  }

  for tab in tabs {
    tab.visit("/")
    expect stamped.filter(reason => not tab.has_text(css("#on-file"), reason)) == []
  }
}

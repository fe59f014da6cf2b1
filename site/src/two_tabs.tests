// An issued notice stays on file, whatever other tabs do.
import test_tabs { BrowserTab, css, open_blank_tab, open_tab }
import ./old_saves { cover_ended_issued }
import ./page_steps {
  add_driver, choose, issue, notice_count, premium, start_over, try_to_issue, withdraw,
}

with test_tabs

test "a notice outlasts a second tab, once a save that was too large to move has been erased" {
  set_time_limit(120s)
  first = open_blank_tab()
  first.store(:local, "desk", cover_ended_issued.utf8_lossy() + " ".repeat(3_000_000))
  first.visit("/")
  expect notice_count(first) == 5 and first.stored(:unsent, "desk") is none

  start_over(first)
  second = open_tab("/")
  choose(first, withdraw)
  issue(first)
  for tab in [first, second] {
    tab.reload()
    expect notice_count(tab) == 4 and premium(tab) == ["$1,553.14"]
  }
}

type Earlier = nothing | moved | stuck
type Step = type_in | start_over | issue | issue_when_full

// Tries to issue a notice that has this reason, and adds a driver by that name. Returns whether it
// was stamped Issued.
fn issue_new_driver(tab: BrowserTab, reason: Str) -> Bool {
  tab.type("Effective date", "2026-12-01")
  tab.type("Reason", reason)
  add_driver(tab, reason)
  try_to_issue(tab)
  if tab.count(css(".stamp.issued")) == 0 { return false }
  tab.click("Close")
  true
}

// `stamped` has the reasons of the notices that were stamped Issued since Start over.
fn take_step(tab: BrowserTab, step: Step, reason: Text, edit stamped: List<Text>) {
  match step {
    :type_in => tab.type("Reason", reason)
    :start_over => {
      start_over(tab)
      stamped.clear()
    }
    :issue | :issue_when_full => {
      tab.set_storage_full(step == :issue_when_full)
      is_stamped = issue_new_driver(tab, reason)
      tab.set_storage_full(false)
      expect is_stamped == (step == :issue)
      if is_stamped { stamped.push(reason) }
    }
  }
}

test "whatever two tabs do, each notice that was stamped Issued since Start over is on file" {
  set_time_limit(240s)
  (earlier, before, meanwhile) = (each(Earlier.all), each(Step.all), each(Step.all))
  first = open_blank_tab()
  if earlier != :nothing { first.store(:local, "desk", cover_ended_issued.utf8_lossy()) }
  first.set_storage_full(earlier == :stuck)
  first.visit("/")
  first.set_storage_full(false)

  var stamped = List<Text>()
  take_step(first, before, "Before", edit stamped)
  second = open_tab("/")
  take_step(second, meanwhile, "Meanwhile", edit stamped)

  // A tab that couldn't save won't save over what another has saved since, until it's reloaded.
  is_behind = before == :issue_when_full and meanwhile != :issue_when_full
  if issue_new_driver(first, "After") { stamped.push("After") } else { expect is_behind }
  for tab in [first, second] {
    tab.reload()
    expect stamped.filter(reason => not tab.has_text(css("#on-file"), reason)) == []
  }
}

test "a tab follows a save that another has moved, even if it was frozen and missed that" {
  saved = cover_ended_issued.utf8_lossy()
  tab = open_blank_tab()
  tab.store(:local, "desk", saved)
  tab.set_storage_full(true)
  tab.visit("/")
  tab.set_storage_full(false)

  is_heard = each(true, false)
  tab.store(:unsent, "desk", saved, is_heard: is_heard)
  tab.store(:local, "desk", none, is_heard: is_heard)
  expect notice_count(tab) == 5 and issue_new_driver(tab, "Nina")
  tab.reload()
  expect notice_count(tab) == 6 and tab.stored(:local, "desk") is none
}

test "Start over also erases what an earlier version saved after the move" {
  tab = open_tab("/")
  tab.store(:unsent, "desk", "damaged")
  tab.store(:local, "desk", cover_ended_issued.utf8_lossy())
  start_over(tab)
  tab.reload()
  expect notice_count(tab) == 3
}

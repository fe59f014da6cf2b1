// Keeping the folders in the browser. Opening what earlier versions saved is in old_saves.tests.
import test_tabs { BrowserTab, css, open_blank_tab, open_tab, role }
import ./old_saves { cover_ended_issued }
import ./page_steps {
  add_driver, choose, issue, notice_count, premium, reviewing_the_swap, start_over, try_to_issue,
  withdraw,
}

with test_tabs

const warning = "What this browser had saved can’t be read, so these are the samples."
const not_saved = "Nothing was issued, because this browser couldn’t save the notice."

fn try_to_issue_the_swap(tab: BrowserTab) {
  choose(tab, withdraw)
  try_to_issue(tab)
}

// Storage that's full.

test "a save that fails is reported" {
  tab = open_tab("/")
  tab.set_storage_full(true)
  tab.type("Reason", "A new car")
  expect tab.has_text(role(:alert), "couldn't be saved")
}

test "the form keeps what couldn't be saved, and saves it once there's room" {
  tab = open_tab("/")
  tab.type("Reported on", "2026-09-15")
  tab.set_storage_full(true)
  tab.type("Reason", "A new car, which she bought in May")
  tab.type("Effective date", "2026-05-01")
  tab.set_storage_full(false)
  tab.type("Reported on", "2026-09-16")
  tab.reload()
  expect ["Reason", "Effective date", "Reported on"].map(field => tab.value(field))
    == ["A new car, which she bought in May", "2026-05-01", "2026-09-16"]
}

test "a notice that can't be saved isn't issued, until there's room for it" {
  tab = reviewing_the_swap()
  saved = tab.stored(:unsent, "desk")
  tab.set_storage_full(true)
  tab.click("Issue the notice")
  expect tab.is_visible(not_saved)
  expect not tab.is_visible("Print") and notice_count(tab) == 3
  expect tab.stored(:unsent, "desk") == saved

  // The form is as it was, with its decision.
  tab.set_storage_full(false)
  try_to_issue(tab)
  expect tab.is_visible("Print") and tab.is_visible("Extra premium: $168.84")
  tab.reload()
  expect notice_count(tab) == 4
}

test "a notice that was refused isn't saved along with a later change" {
  tab = reviewing_the_swap()
  tab.set_storage_full(true)
  tab.click("Issue the notice")
  tab.set_storage_full(false)
  tab.type("Reason", "Try again tomorrow")
  tab.reload()
  expect (tab.value("Reason"), notice_count(tab)) == ("Try again tomorrow", 3)
}

test "a tab that has fallen behind with its saves doesn't issue over another tab's notice" {
  behind = reviewing_the_swap()
  behind.click("Back to the form")
  behind.set_storage_full(true)
  behind.type("Reason", "This was never saved")
  behind.set_storage_full(false)

  other = open_tab("/")
  try_to_issue(other)
  saved = other.stored(:unsent, "desk")

  try_to_issue(behind)
  expect behind.is_visible(not_saved)
  expect behind.stored(:unsent, "desk") == saved
  behind.reload()
  expect behind.has_text(css("#on-file li"), "Traded in the Civic")
}

// A save that can't be read.

test "damaged storage is reported, and the samples are shown" {
  tab = open_tab("/")
  tab.store(:unsent, "desk", `{"folders":[]}`)
  tab.reload()
  expect tab.is_visible(warning)
}

test "what can't be read is left as it is, and the warning stays" {
  tab = open_tab("/")
  try_to_issue_the_swap(tab)
  sound = tab.stored(:unsent, "desk") else ""
  from_a_later_page = sound.replace(`"stet_version":2`, `"stet_version":99`)
  tab.store(:unsent, "desk", from_a_later_page)
  tab.reload()

  tab.type("Reason", "A new car")
  expect tab.value("Reason") == "A new car"
  try_to_issue_the_swap(tab)
  expect tab.is_visible(not_saved)
  expect notice_count(tab) == 3

  tab.click("New policy")
  for field in ["Name", "Street", "Make and model", "Plate"] { tab.type(field, "X") }
  tab.click("Open the policy")
  expect tab.count(role(:tab)) == 4
  expect tab.is_visible(warning) and tab.stored(:unsent, "desk") == from_a_later_page

  // Once it can be read again, the notice is still on file.
  tab.store(:unsent, "desk", sound)
  expect not tab.is_visible(warning)
  expect (tab.count(role(:tab)), notice_count(tab)) == (3, 4)
}

test "a tab that's already open doesn't save over what it can't read" {
  tab = open_tab("/")
  tab.type("Reason", "A new car")
  tab.store(:unsent, "desk", "damaged")
  tab.type("Reason", "Another car")
  expect tab.is_visible(warning) and tab.stored(:unsent, "desk") == "damaged"
}

test "nor does a tab that was frozen, and missed the write" {
  tab = open_tab("/")
  choose(tab, withdraw)
  is_issuing = each(false, true)
  if is_issuing { tab.click("Review the notice") }
  tab.store(:unsent, "desk", "damaged", is_heard: false)
  if is_issuing { tab.click("Issue the notice") } else { tab.type("Reason", "Another car") }
  expect tab.stored(:unsent, "desk") == "damaged"
  expect tab.is_visible(warning) and notice_count(tab) == 3
}

test "starting over is the way past what can't be read" {
  tab = open_tab("/")
  tab.store(:unsent, "desk", "damaged")
  tab.click("Start over")
  tab.click("Cancel")
  expect tab.is_visible(warning) and tab.stored(:unsent, "desk") == "damaged"

  start_over(tab)
  expect not tab.is_visible(warning)
  try_to_issue_the_swap(tab)
  tab.reload()
  expect notice_count(tab) == 4
}

// Moving an earlier version's save.

// Opens a browser in which an earlier version of the page has saved this.
fn open_after_earlier_version(saved: Str, is_full: Bool = false) -> BrowserTab {
  tab = open_blank_tab(browser: "earlier")
  tab.store(:local, "desk", saved)
  tab.set_storage_full(is_full)
  tab.visit("/")
  tab
}

fn save_with_the_swap() -> Text {
  tab = open_tab("/")
  try_to_issue_the_swap(tab)
  tab.stored(:unsent, "desk") else panic("an issued notice is saved")
}

test "an earlier version's save is moved as it is, and only once" {
  saved = save_with_the_swap()
  tab = open_after_earlier_version(saved)
  expect notice_count(tab) == 4
  expect tab.stored(:unsent, "desk") == saved and tab.stored(:local, "desk") is none

  // A tab that still runs the earlier version may save there again.
  tab.store(:local, "desk", "the samples")
  tab.reload()
  expect tab.stored(:unsent, "desk") == saved
}

test "an earlier version's save isn't lost if storage is full" {
  tab = open_after_earlier_version(save_with_the_swap(), is_full: true)
  expect notice_count(tab) == 4
  tab.set_storage_full(false)
  tab.reload()
  expect notice_count(tab) == 4
}

test "an earlier version's save is kept even if it can't be read" {
  tab = open_after_earlier_version("damaged")
  tab.type("Reason", "A new car")
  expect tab.is_visible(warning) and tab.stored(:unsent, "desk") == "damaged"
}

test "a tab follows a save that another has moved, even if it was frozen and missed that" {
  saved = cover_ended_issued.utf8_lossy()
  tab = open_blank_tab()
  tab.store(:local, "desk", saved)
  tab.set_storage_full(true)
  tab.visit("/")
  tab.set_storage_full(false)

  is_heard = each(true, false)
  tab.store(:unsent, "desk", saved, is_heard: is_heard)
  tab.store(:local, "desk", none, is_heard: is_heard)
  expect notice_count(tab) == 5 and issue_new_driver(tab, "Nina")
  tab.reload()
  expect notice_count(tab) == 6 and tab.stored(:local, "desk") is none
}

test "Start over also erases what an earlier version saved after the move" {
  tab = open_tab("/")
  tab.store(:unsent, "desk", "damaged")
  tab.store(:local, "desk", cover_ended_issued.utf8_lossy())
  start_over(tab)
  tab.reload()
  expect notice_count(tab) == 3
}

// An issued notice stays on file, whatever other tabs do.

test "a notice outlasts a second tab, once a save that was too large to move has been erased" {
  set_time_limit(120s)
  first = open_blank_tab()
  first.store(:local, "desk", cover_ended_issued.utf8_lossy() + " ".repeat(3_000_000))
  first.visit("/")
  expect notice_count(first) == 5 and first.stored(:unsent, "desk") is none

  start_over(first)
  second = open_tab("/")
  choose(first, withdraw)
  issue(first)
  for tab in [first, second] {
    tab.reload()
    expect notice_count(tab) == 4 and premium(tab) == ["$1,553.14"]
  }
}

type Earlier = nothing | moved | stuck
type Step = type_in | start_over | issue | issue_when_full

// Tries to issue a notice that has this reason, and adds a driver by that name. Returns whether it
// was stamped Issued.
fn issue_new_driver(tab: BrowserTab, reason: Str) -> Bool {
  tab.type("Effective date", "2026-12-01")
  tab.type("Reason", reason)
  add_driver(tab, reason)
  try_to_issue(tab)
  if tab.count(css(".stamp.issued")) == 0 { return false }
  tab.click("Close")
  true
}

// `stamped` has the reasons of the notices that were stamped Issued since Start over.
fn take_step(tab: BrowserTab, step: Step, reason: Text, edit stamped: List<Text>) {
  match step {
    :type_in => tab.type("Reason", reason)
    :start_over => {
      start_over(tab)
      stamped.clear()
    }
    :issue | :issue_when_full => {
      tab.set_storage_full(step == :issue_when_full)
      is_stamped = issue_new_driver(tab, reason)
      tab.set_storage_full(false)
      expect is_stamped == (step == :issue)
      if is_stamped { stamped.push(reason) }
    }
  }
}

test "whatever two tabs do, each notice that was stamped Issued since Start over is on file" {
  set_time_limit(240s)
  (earlier, before, meanwhile) = (each(Earlier.all), each(Step.all), each(Step.all))
  first = open_blank_tab()
  if earlier != :nothing { first.store(:local, "desk", cover_ended_issued.utf8_lossy()) }
  first.set_storage_full(earlier == :stuck)
  first.visit("/")
  first.set_storage_full(false)

  var stamped = List<Text>()
  take_step(first, before, "Before", edit stamped)
  second = open_tab("/")
  take_step(second, meanwhile, "Meanwhile", edit stamped)

  // A tab that couldn't save won't save over what another has saved since, until it's reloaded.
  is_behind = before == :issue_when_full and meanwhile != :issue_when_full
  if issue_new_driver(first, "After") { stamped.push("After") } else { expect is_behind }
  for tab in [first, second] {
    tab.reload()
    expect stamped.filter(reason => not tab.has_text(css("#on-file"), reason)) == []
  }
}

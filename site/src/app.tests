import test_tabs { BrowserTab, css, open_blank_tab, open_tab, role }
import ./page_steps {
  add_driver, choose, notice_count, premium, start_over, try_to_issue, withdraw,
}

with test_tabs

test "each policy shows its own notices, and stays open after a reload" {
  tab = open_tab("/")
  expect tab.is_visible("Policy AU-1041 · Jan 1, 2026 to Dec 31, 2026")
  tab.click("Ruth Lindqvist")
  tab.reload()
  expect tab.is_visible("Policy AU-1043 · Mar 15, 2026 to Mar 14, 2027")

  // The rate goes from $1,674.60 to $2,486.40 for 195 days, and then to $1,968.00 for 133.
  expect tab.texts(css("#on-file li .number")) == ["+$433.71", "−$188.90"]
  expect premium(tab) == ["$1,919.41"]
}

test "damaged storage is reported, and the samples are shown" {
  tab = open_tab("/")
  tab.store(:unsent, "desk", `{"folders":[]}`)
  tab.reload()
  expect tab.is_visible("What this browser had saved can’t be read, so these are the samples.")
}

const warning = "What this browser had saved can’t be read, so these are the samples."

fn issue_the_trade(tab: BrowserTab) {
  choose(tab, withdraw)
  try_to_issue(tab)
}

test "what can't be read is left as it is, and the warning stays" {
  tab = open_tab("/")
  issue_the_trade(tab)
  sound = tab.stored(:unsent, "desk") else ""
  from_a_later_page = sound.replace(`"stet_version":2`, `"stet_version":99`)
  tab.store(:unsent, "desk", from_a_later_page)
  tab.reload()

  tab.type("Reason", "A new car")
  expect tab.value("Reason") == "A new car"
  issue_the_trade(tab)
  expect tab.is_visible("Nothing was issued, because this browser couldn’t save the notice.")
  expect notice_count(tab) == 3

  tab.click("New policy")
  for field in ["Name", "Street", "Make and model", "Plate"] { tab.type(field, "X") }
  tab.click("Open the policy")
  expect tab.count(role(:tab)) == 4
  expect tab.is_visible(warning) and tab.stored(:unsent, "desk") == from_a_later_page

  // Once it can be read again, the notice is still on file.
  tab.store(:unsent, "desk", sound)
  expect not tab.is_visible(warning)
  expect (tab.count(role(:tab)), notice_count(tab)) == (3, 4)
}

test "a tab that's already open doesn't save over what it can't read" {
  tab = open_tab("/")
  tab.type("Reason", "A new car")
  tab.store(:unsent, "desk", "damaged")
  tab.type("Reason", "Another car")
  expect tab.is_visible(warning) and tab.stored(:unsent, "desk") == "damaged"
}

test "nor does a tab that was frozen, and missed the write" {
  tab = open_tab("/")
  choose(tab, withdraw)
  is_issuing = each(false, true)
  if is_issuing { tab.click("Review the notice") }
  tab.store(:unsent, "desk", "damaged", is_heard: false)
  if is_issuing { tab.click("Issue the notice") } else { tab.type("Reason", "Another car") }
  expect tab.stored(:unsent, "desk") == "damaged"
  expect tab.is_visible(warning) and notice_count(tab) == 3
}

test "starting over is the way past what can't be read" {
  tab = open_tab("/")
  tab.store(:unsent, "desk", "damaged")
  tab.click("Start over")
  tab.click("Cancel")
  expect tab.is_visible(warning) and tab.stored(:unsent, "desk") == "damaged"

  start_over(tab)
  expect not tab.is_visible(warning)
  issue_the_trade(tab)
  tab.reload()
  expect notice_count(tab) == 4
}

// Opens a browser in which an earlier version of the page has saved this.
fn open_after_earlier_version(saved: Str, is_full: Bool = false) -> BrowserTab {
  tab = open_blank_tab(browser: "earlier")
  tab.store(:local, "desk", saved)
  tab.set_storage_full(is_full)
  tab.visit("/")
  tab
}

fn save_with_the_trade() -> Text {
  tab = open_tab("/")
  issue_the_trade(tab)
  tab.stored(:unsent, "desk") else panic("an issued notice is saved")
}

test "an earlier version's save is moved as it is, and only once" {
  saved = save_with_the_trade()
  tab = open_after_earlier_version(saved)
  expect notice_count(tab) == 4
  expect tab.stored(:unsent, "desk") == saved and tab.stored(:local, "desk") is none

  // A tab that still runs the earlier version may save there again.
  tab.store(:local, "desk", "the samples")
  tab.reload()
  expect tab.stored(:unsent, "desk") == saved
}

test "an earlier version's save isn't lost if storage is full" {
  tab = open_after_earlier_version(save_with_the_trade(), is_full: true)
  expect notice_count(tab) == 4
  tab.set_storage_full(false)
  tab.reload()
  expect notice_count(tab) == 4
}

test "an earlier version's save is kept even if it can't be read" {
  tab = open_after_earlier_version("damaged")
  tab.type("Reason", "A new car")
  expect tab.is_visible(warning) and tab.stored(:unsent, "desk") == "damaged"
}

test "a save that fails is reported" {
  tab = open_tab("/")
  tab.set_storage_full(true)
  tab.type("Reason", "A new car")
  expect tab.has_text(role(:alert), "couldn't be saved")
}

test "the form keeps what couldn't be saved, and saves it once there's room" {
  tab = open_tab("/")
  tab.type("Reported on", "2026-09-15")
  tab.set_storage_full(true)
  tab.type("Reason", "A new car, which she bought in May")
  tab.type("Effective date", "2026-05-01")
  tab.set_storage_full(false)
  tab.type("Reported on", "2026-09-16")
  tab.reload()
  expect ["Reason", "Effective date", "Reported on"].map(field => tab.value(field))
    == ["A new car, which she bought in May", "2026-05-01", "2026-09-16"]
}

test "a phone has room for a long name, and for the figures" {
  set_time_limit(120s)
  tab = open_tab("/")
  tab.resize(360, 740)
  add_driver(tab, "Wolfeschlegelsteinhausenbergerdorff".repeat(2))
  expect not tab.overflows_horizontally(css("html"))
  expect not tab.overflows_horizontally(css("#stretches .figures"))
}

test "clicking and typing at random breaks nothing" {
  set_time_limit(120s)
  open_tab("/").run_random_steps(80)
}

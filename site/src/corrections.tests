// Correcting and reversing the notices on file. What that can restore is in restoring.tests.
import test_tabs { BrowserTab, css, open_tab }
import ./page_steps {
  adjustment, after_september, after_the_swap, choices, choose, clear_the_form, cover_the_rav4,
  figures, issue, marks, offers, premium, prompt, raised, restore_the_cover, spans,
  swap_moved_to_april, withdraw, withdraw_change,
}

with test_tabs

fn form(tab: BrowserTab) -> List<Text> {
  tab.texts(css("#change-form h3, .changes .phrase > span"))
}

const the_swap = "Replace the Honda Civic with the Toyota RAV4"

test "Correct fills the form, which says what it puts right until it's cleared" {
  tab = after_the_swap(cover_the_rav4)
  expect offers(tab, 2) == ["Correct", "Reverse", "Read"]
  tab.click("Correct notice 2")
  tab.reload()
  expect form(tab) == ["Correcting notice 2", "Add Leo Alvarez as a driver", cover_the_rav4]
  expect ["Effective date", "Reported on", "Reason"].map(it => tab.value(it))
    == ["2026-07-15", "", "Leo has passed his driving test"]

  tab.type("Reason", "Another reason isn't enough")
  expect tab.is_disabled("Review the notice")
  expect prompt(tab) == ["Alter the date or the changes to correct this notice."]
  tab.type("Effective date", "")
  expect form(tab)[0] == "Correcting notice 2"

  clear_the_form(tab)
  expect form(tab) == ["New amendment"]
}

test "Correct and Reverse ask before they replace a form that has been begun" {
  tab = open_tab("/")
  (button, title) =
    each(("Correct notice 3", "Correcting notice 3"), ("Reverse notice 3", "Reversing notice 3"))
  tab.click(button)
  tab.click("Cancel")
  expect form(tab) == ["New amendment", the_swap]
  tab.click(button)
  tab.click("Replace")
  expect form(tab)[0] == title and not tab.is_visible("Fill in the form from this call")
  tab.click("Reverse notice 1")
  expect tab.is_visible("Replace the form?")
}

test "a correction with no changes left is a reversal, and neither notice can then be put right" {
  tab = after_the_swap(cover_the_rav4)
  tab.click("Correct notice 3")
  tab.type("Effective date", "2026-01-01")
  tab.click("Take back: Move to 220 Harbor Street")
  expect form(tab) == ["Reversing notice 3"] and adjustment(tab) == "Refund: $214.98"
  expect tab.texts(css(".taken-off > *"))
    == ["Its amendment of Aug 24, 2026 is taken off.", "Move to 220 Harbor Street"]
  issue(tab)
  expect form(tab) == ["New amendment"]
  expect (offers(tab, 3), offers(tab, 5)) == (["Reversed by notice 5", "Read"], ["Read"])
  expect tab.is_visible("Effective Aug 24, 2026 · Reverses notice 3")
}

test "a notice that another tab has put right meanwhile doesn't replace the form" {
  (slow, quick) = (open_tab("/"), open_tab("/"))
  slow.click("Correct notice 3")
  quick.click("Reverse notice 3")
  quick.click("Replace")
  issue(quick)
  slow.click("Replace")
  expect form(slow) == ["New amendment"] and offers(slow, 3) == ["Reversed by notice 4", "Read"]
}

test "a correction has to fit its new date, and a reversal raises what relied on it" {
  tab = open_tab("/")
  tab.click("Tom Okafor")
  tab.click("Correct notice 2")
  tab.type("Effective date", "2026-02-15")
  expect tab.has_text(css(".misfit"), "Ada Okafor isn’t on the policy on that day.")
  expect not tab.is_visible("Review the notice")
  expect prompt(tab) == ["One of your changes makes no sense on this date."]

  clear_the_form(tab)
  tab.click("Reverse notice 1")
  choose(tab, "Add the Mazda MX-5 for Tom Okafor")
  expect choices(tab)
    == ["Add the Mazda MX-5 for Tom Okafor", withdraw, "Put the Mazda MX-5 on full cover", withdraw]
  withdraw_change(tab, "Put the Toyota Yaris")
  expect tab.texts(css(".kept"))
    == ["Put the Mazda MX-5 on full cover (8ZMX005 · was on collision)"]
  expect figures(tab) == ["$3,944.98", "$2,262.25", "Refund", "$1,682.73"]
}

test "a correction on the same date stays ahead of that day's later amendment" {
  tab = after_september("Liability", "Daniel Alvarez", button: "Add a vehicle")
  tab.type("Effective date", "2026-09-01")
  tab.type("Cover of 5KIA300", "Full cover")
  issue(tab)
  expect premium(tab) == ["$2,302.06"]

  tab.click("Correct notice 4")
  expect tab.value("Cover of 5KIA300") == "liability"
  tab.type("Main driver of 5KIA300", "Leo Alvarez")
  expect form(tab) == ["Correcting notice 4", "Add the Kia Niro for Leo Alvarez"]
  expect raised(tab).is_empty() and adjustment(tab) == "Extra premium: $347.27"
  issue(tab)
  tab.reload()
  expect offers(tab, 4) == ["Corrected by notice 6", "Read"]
  tab.click("Read notice 6")
  expect tab.texts(css(".later .change"))
    == ["Put the Kia Niro on full cover (5KIA300 · was on liability)"]
  expect marks(tab) == ["Kept"]
}

test "a reversed amendment's changes are never offered again" {
  tab = after_the_swap(withdraw)
  tab.click("Reverse notice 2")
  expect adjustment(tab) == "Refund: $83.83"
  issue(tab)
  tab.click("Reverse notice 4")
  expect raised(tab).is_empty()
  expect tab.texts(css(".kept")) == ["Move to 220 Harbor Street (City · from 14 Alder Lane)"]
  expect figures(tab) == ["$1,469.31", "$1,364.60", "Refund", "$104.71"]
}

test "nor is a withdrawn change, once its own notice has been corrected" {
  tab = after_the_swap(withdraw)
  tab.click("Correct notice 2")
  tab.type("Effective date", "2026-07-16")
  issue(tab)
  expect premium(tab) == ["$1,552.65"]
  tab.click("Reverse notice 4")
  expect raised(tab).is_empty() and adjustment(tab) == "Refund: $104.70"
}

fn charge(tab: BrowserTab, row: Int) -> List<Text> {
  line = "#charges tbody tr:nth-child({row})"
  tab.texts(css("{line} .phrase > *, {line} td:not(:first-child)"))
}

fn pins(tab: BrowserTab) -> List<Text> { tab.texts(css(".pins .pin:not(.undone)")) }

test "the old amendment's charge goes to nothing, and the correction has a line of its own" {
  tab = swap_moved_to_april()
  expect raised(tab).is_empty() and adjustment(tab) == "Extra premium: $8.44"
  expect charge(tab, 3) == ["This correction", "From Apr 20", "—", "$98.19", "+$98.19"]
  expect charge(tab, 4)
    == ["4. Traded in the Civic", "From May 12 · taken off", "$89.75", "$0.00", "−$89.75"]
  expect tab.texts(css("#charges .line-locked .phrase > span"))
    == ["Opening premium", "1. Daniel and his pickup join the policy"]
}

test "the timeline no longer shows the old amendment as in force" {
  tab = swap_moved_to_april()
  expect pins(tab) == ["1", "New", "2", "3"] and tab.texts(css(".pins .pin.undone")) == ["4"]
  issue(tab)
  expect tab.texts(css(".pins .pin")) == ["1", "5", "2", "3"]
  expect spans(tab, "Honda Civic") == ["Jan 1 – Apr 19: Liability · Maria Alvarez"]
  tab.click("Reverse notice 3")
  expect pins(tab) == ["1", "5", "2"]
  issue(tab)
  expect tab.texts(css(".pins .pin")) == ["1", "5", "2"]
}

test "a correction's notice names the old one, and dates what's taken off and what's put in" {
  tab = open_tab("/")
  tab.click("Read notice 3")
  as_issued = tab.texts(css(".letter"))
  tab.click("Close")
  tab.click("Correct notice 3")
  tab.click("Replace")
  tab.type("Effective date", "2026-10-01")
  tab.type("Cover of 4PRT918", "Collision")
  expect tab.texts(css("#stretches .line-open .phrase > span"))
    == ["Aug 24 – Sep 30", "Oct 1 – Dec 31"]
  issue(tab)
  tab.reload()

  tab.click("Read notice 4")
  expect tab.texts(css(".facts div > *"))[4..]
    == ["Effective", "Aug 24, 2026", "Corrects", "Notice 3"]
  expect tab.texts(css(".letter h4, .letter li .phrase > span")) == [
    "Taken off, from Aug 24, 2026",
    "Move to 220 Harbor Street",
    "Put in, from Oct 1, 2026",
    "Move to 220 Harbor Street",
    "Put the Ford Ranger on collision",
  ]
  tab.click("Close")
  tab.click("Read notice 3")
  expect tab.texts(css(".letter")) == as_issued
}

test "a reversal's notice says that nothing is put in" {
  tab = after_the_swap(withdraw)
  tab.click("Reverse notice 2")
  issue(tab)
  expect tab.is_visible("Effective Jul 15, 2026 · Reverses notice 2")
  expect tab.has_text(css("#on-file li:last-child"), "Reversal of notice 2")
  tab.click("Read notice 5")
  expect tab.texts(css(".facts div > *"))[4..]
    == ["Effective", "Jul 15, 2026", "Reverses", "Notice 2"]
  expect tab.texts(css(".letter h4, .letter li .phrase > span"))
    == ["Taken off, from Jul 15, 2026", "Add Leo Alvarez as a driver"]
  expect tab.is_visible("Nothing is put in its place.") and tab.is_visible("Refund: $83.83")
}

fn cautions(tab: BrowserTab) -> List<Text> { tab.texts(css(".changes .warning")) }

test "the form says if a correction's replacement would end the outgoing vehicle's cover" {
  tab = after_the_swap(cover_the_rav4)
  tab.click("Correct notice 4")
  tab.type("Effective date", "2026-08-01")
  expect choices(tab)[0] == restore_the_cover
  choose(tab, restore_the_cover)
  expect cautions(tab) == [
    "By then the Honda Civic with the plate 7KLM204 is on full cover, but as written the Toyota RAV4 with the plate 9TRV551 is on liability.",
  ]
  expect adjustment(tab) == "Refund: $347.68"
  tab.click("Review the notice")
  expect tab.texts(css(".facts dd"))[2..] == ["May 12, 2026", "Notice 4"]
  tab.click("Back to the form")

  tab.type("Cover of 9TRV551", "Full cover")
  expect cautions(tab).is_empty() and adjustment(tab) == "Refund: $36.27"
  tab.type("Main driver of 9TRV551", "Leo Alvarez")
  expect cautions(tab) == [
    "By then the Honda Civic with the plate 7KLM204 has Maria Alvarez as its main driver, but as written the Toyota RAV4 with the plate 9TRV551 has Leo Alvarez as its main driver.",
  ]
}

test "it doesn't say so of an ordinary amendment" {
  tab = open_tab("/")
  tab.type("Cover of 9TRV551", "Collision")
  expect cautions(tab).is_empty()
}

test "a phone has room for the list on file, with all that it says of a correction" {
  set_time_limit(120s)
  tab = swap_moved_to_april()
  issue(tab)
  tab.resize(360, 740)
  expect not tab.overflows_horizontally(css("html"))
  expect not tab.overflows_horizontally(css("#on-file li:last-child small"))
}

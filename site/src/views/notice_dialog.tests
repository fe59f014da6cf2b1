import test_tabs { css, open_tab }
import ../page_steps { choose, marks, notice_count, premium, reviewing_the_swap, withdraw }
import ../printer { Printer }

with test_tabs

test "the notice has the extra premium, and says what became of each later change" {
  tab = reviewing_the_swap()
  expect tab.texts(css(".stamp")) == ["Draft"]
  expect tab.texts(css(".facts dd")) == ["Maria Alvarez", "AU-1041", "May 12, 2026", "Sep 15, 2026"]
  expect tab.is_visible("Extra premium: $168.84")
  expect tab.is_visible(
    "Your premium for Jan 1, 2026 to Dec 31, 2026 was $1,723.28, and is now $1,892.12."
  )
  expect tab.texts(css(".own .phrase > span")) == ["Replace the Honda Civic with the Toyota RAV4"]
  expect tab.texts(css(".later .change")) == [
    "Add Leo Alvarez as a driver (Under 25)",
    "Put the Honda Civic on full cover (7KLM204 · was on liability)",
    "Move to 220 Harbor Street (City · from 14 Alder Lane)",
  ]
  expect marks(tab) == ["Kept", "Rewritten", "Kept"]
  expect tab.texts(css(".why")) == [
    "The Honda Civic with the plate 7KLM204 isn’t on the policy on that day. Instead: Put the Toyota RAV4 on full cover (9TRV551 · was on liability).",
  ]

  expect tab.texts(css(".letter .difference")) == [
    "$0.00", "$0.00", "+$24.54", "+$27.62", "+$116.68", "+$168.84",
    "$0.00", "$0.00", "+$89.75", "+$52.16", "+$26.93", "+$168.84",
  ]

  tab.click("Back to the form")
  expect notice_count(tab) == 3
}

test "a notice is issued once, even by a double click, and can be read after a reload" {
  tab = reviewing_the_swap()
  tab.double_click("Issue the notice")
  expect tab.texts(css(".stamp")) == ["Issued"]
  tab.reload()
  expect tab.texts(css("#on-file li .number")) == ["+$587.83", "+$307.40", "+$188.05", "+$168.84"]
  expect premium(tab) == ["$1,892.12"]
  expect tab.value("Effective date") == "" and tab.is_disabled("Review the notice")

  // July's notice is a record of what was sent then, so it stays as it was.
  tab.click("Read notice 2")
  expect tab.is_visible("Extra premium: $307.40")
}

test "a withdrawn change is on the notice, and stays withdrawn in the next replay" {
  tab = open_tab("/")
  choose(tab, withdraw)
  tab.click("Review the notice")
  expect marks(tab) == ["Kept", "Withdrawn", "Kept"]
  expect tab.is_visible("Refund: $170.14")
  tab.click("Issue the notice")
  tab.click("Close")

  tab.type("Effective date", "2026-04-01")
  expect tab.texts(css(".kept")).has(
    "Put the Honda Civic on full cover (7KLM204 · was on liability), withdrawn by an earlier notice"
  )
}

test "two tabs can't both issue the same amendment" {
  first = reviewing_the_swap()
  second = open_tab("/")
  second.click("Review the notice")
  first.click("Issue the notice")
  second.click("Issue the notice")
  expect second.is_visible("Nothing was issued, because the form was changed in another tab.")
  expect (notice_count(first), notice_count(second)) == (4, 4)
}

test "what's issued is what was read, even if another tab has changed the form" {
  first = reviewing_the_swap()
  open_tab("/").type("Effective date", "2026-05-01")
  first.click("Issue the notice")
  expect first.is_visible("Nothing was issued, because the form was changed in another tab.")
  expect notice_count(first) == 3
}

data FakePrinter {}

FakePrinter is Printer {
  fn print(self) {}
}

test "Print is for an issued notice, and a double click on Issue doesn't press it"
    with Printer = FakePrinter {} {
  tab = reviewing_the_swap()
  expect not tab.is_visible("Print")
  tab.double_click("Issue the notice")
  expect Printer.print.calls.size == 0
  tab.click("Print")
  expect Printer.print.calls.size == 1
  tab.double_click("Print")
  expect Printer.print.calls.size == 2
}

test "a printout has the whole notice, with its stamp, and nothing else" {
  set_time_limit(120s)
  tab = reviewing_the_swap()
  is_issued = each(false, true)
  if is_issued { tab.click("Issue the notice") }
  on_screen = tab.texts(css(".letter"))
  around_it = css(".masthead, main, .notice button")
  expect not tab.texts(around_it).is_empty()

  // A4 is about this wide inside its margins.
  tab.resize(700, 500)
  tab.set_printing(true)
  expect tab.texts(around_it).is_empty()
  expect tab.texts(css(".letter")) == on_screen
  expect tab.texts(css(".stamp")) == [if is_issued { "Issued" } else { "Draft" }]

  // It's longer than the sheet, and nothing is left behind a scroll bar.
  (sheet, letter) = (tab.bounding_box(css(".notice")), tab.bounding_box(css(".letter")))
  expect letter.height > 500.0 and sheet.height >= letter.height
  expect not tab.overflows_horizontally(css("html"))
  expect not tab.overflows_horizontally(css(".letter"))
}

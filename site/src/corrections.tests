// Correcting and reversing the notices on file.
import test_tabs { BrowserTab, css, open_tab }
import ./page_steps {
  adjustment, after_september, after_the_swap, choices, choose, clear_the_form, cover_the_rav4,
  each_adjustment, enter, enter_the_kia, figures, issue, keep_as_written, leave, marks, open_saved,
  premium, prompt, raised, spans, withdraw, withdraw_change,
}

with test_tabs

fn form(tab: BrowserTab) -> List<Text> {
  tab.texts(css("#change-form h3, .changes .phrase > span"))
}

fn offers(tab: BrowserTab, number: Int) -> List<Text> {
  tab.texts(css("#on-file li:nth-child({number}) .actions > *"))
}

const the_swap = "Replace the Honda Civic with the Toyota RAV4"

// Maria's folder, as it was saved by the page that couldn't put a notice right. In the first,
// notice 4 swaps the Civic for the RAV4 and withdraws July's full cover. In the second, notice 5
// splits September's replacement, and the form withdraws one of the parts.
const cover_withdrawn: [u8] = embed "golden/cover_withdrawn.json"
const split_and_form: [u8] = embed "golden/split_and_form.json"

test "a saved notice that withdrew a change opens as it was" {
  tab = open_saved(cover_withdrawn)
  expect premium(tab) == ["$1,553.14"]
  tab.click("Read notice 4")
  expect tab.is_visible("Refund: $170.14") and marks(tab) == ["Kept", "Withdrawn", "Kept"]
}

test "a saved form still has its decision on a part of a split" {
  tab = open_saved(split_and_form)
  expect premium(tab) == ["$2,585.78"] and adjustment(tab) == "Refund: $93.92"
  expect tab.texts(css("#change-form h3")) == ["New amendment"]
  issue(tab)
  expect premium(tab) == ["$2,491.86"]
}

// Her folder as it was saved before a band could be changed. Notice 5 restores July's full cover,
// and the form restores September's replacement, which ends the Ranger's full cover.
const restored_and_form: [u8] = embed "golden/restored_and_form.json"

test "a saved correction still has its decision to restore a replacement" {
  tab = open_saved(restored_and_form)
  expect figures(tab) == ["$1,998.25", "$1,773.80", "Refund", "$224.45"]
  issue(tab)
  expect premium(tab) == ["$1,773.80"]
}

test "Correct fills the form, which says what it puts right until it's cleared" {
  tab = after_the_swap(cover_the_rav4)
  expect offers(tab, 2) == ["Correct", "Reverse", "Read"]
  tab.click("Correct notice 2")
  tab.reload()
  expect form(tab) == ["Correcting notice 2", "Add Leo Alvarez as a driver", cover_the_rav4]
  expect ["Effective date", "Reported on", "Reason"].map(it => tab.value(it))
    == ["2026-07-15", "", "Leo has passed his driving test"]

  tab.type("Reason", "Another reason isn't enough")
  expect tab.is_disabled("Review the notice")
  expect prompt(tab) == ["Alter the date or the changes to correct this notice."]
  tab.type("Effective date", "")
  expect form(tab)[0] == "Correcting notice 2"

  clear_the_form(tab)
  expect form(tab) == ["New amendment"]
}

test "Correct and Reverse ask before they replace a form that has been begun" {
  tab = open_tab("/")
  (button, title) =
    each(("Correct notice 3", "Correcting notice 3"), ("Reverse notice 3", "Reversing notice 3"))
  tab.click(button)
  tab.click("Cancel")
  expect form(tab) == ["New amendment", the_swap]
  tab.click(button)
  tab.click("Replace")
  expect form(tab)[0] == title and not tab.is_visible("Fill in the form from this call")
  tab.click("Reverse notice 1")
  expect tab.is_visible("Replace the form?")
}

test "a correction with no changes left is a reversal, and neither notice can then be put right" {
  tab = after_the_swap(cover_the_rav4)
  tab.click("Correct notice 3")
  tab.type("Effective date", "2026-01-01")
  tab.click("Take back: Move to 220 Harbor Street")
  expect form(tab) == ["Reversing notice 3"] and adjustment(tab) == "Refund: $214.98"
  expect tab.texts(css(".taken-off > *"))
    == ["Its amendment of Aug 24, 2026 is taken off.", "Move to 220 Harbor Street"]
  issue(tab)
  expect form(tab) == ["New amendment"]
  expect (offers(tab, 3), offers(tab, 5)) == (["Reversed by notice 5", "Read"], ["Read"])
  expect tab.is_visible("Effective Aug 24, 2026 · Reverses notice 3")
}

test "a notice that another tab has put right meanwhile doesn't replace the form" {
  (slow, quick) = (open_tab("/"), open_tab("/"))
  slow.click("Correct notice 3")
  quick.click("Reverse notice 3")
  quick.click("Replace")
  issue(quick)
  slow.click("Replace")
  expect form(slow) == ["New amendment"] and offers(slow, 3) == ["Reversed by notice 4", "Read"]
}

test "a correction has to fit its new date, and a reversal raises what relied on it" {
  tab = open_tab("/")
  tab.click("Tom Okafor")
  tab.click("Correct notice 2")
  tab.type("Effective date", "2026-02-15")
  expect tab.has_text(css(".misfit"), "Ada Okafor isn’t on the policy on that day.")
  expect not tab.is_visible("Review the notice")
  expect prompt(tab) == ["One of your changes makes no sense on this date."]

  clear_the_form(tab)
  tab.click("Reverse notice 1")
  choose(tab, "Add the Mazda MX-5 for Tom Okafor")
  expect choices(tab)
    == ["Add the Mazda MX-5 for Tom Okafor", withdraw, "Put the Mazda MX-5 on full cover", withdraw]
  withdraw_change(tab, "Put the Toyota Yaris")
  expect tab.texts(css(".kept"))
    == ["Put the Mazda MX-5 on full cover (8ZMX005 · was on collision)"]
  expect figures(tab) == ["$3,944.98", "$2,262.25", "Refund", "$1,682.73"]
}

test "a correction on the same date stays ahead of that day's later amendment" {
  tab = after_september("Liability", "Daniel Alvarez", button: "Add a vehicle")
  tab.type("Effective date", "2026-09-01")
  tab.type("Cover of 5KIA300", "Full cover")
  issue(tab)
  expect premium(tab) == ["$2,302.06"]

  tab.click("Correct notice 4")
  expect tab.value("Cover of 5KIA300") == "liability"
  tab.type("Main driver of 5KIA300", "Leo Alvarez")
  expect form(tab) == ["Correcting notice 4", "Add the Kia Niro for Leo Alvarez"]
  expect raised(tab).is_empty() and adjustment(tab) == "Extra premium: $347.27"
  issue(tab)
  tab.reload()
  expect offers(tab, 4) == ["Corrected by notice 6", "Read"]
  tab.click("Read notice 6")
  expect tab.texts(css(".later .change"))
    == ["Put the Kia Niro on full cover (5KIA300 · was on liability)"]
  expect marks(tab) == ["Kept"]
}

test "a reversed amendment's changes are never offered again" {
  tab = after_the_swap(withdraw)
  tab.click("Reverse notice 2")
  expect adjustment(tab) == "Refund: $83.83"
  issue(tab)
  tab.click("Reverse notice 4")
  expect raised(tab).is_empty()
  expect tab.texts(css(".kept")) == ["Move to 220 Harbor Street (City · from 14 Alder Lane)"]
  expect figures(tab) == ["$1,469.31", "$1,364.60", "Refund", "$104.71"]
}

test "nor is a withdrawn change, once its own notice has been corrected" {
  tab = after_the_swap(withdraw)
  tab.click("Correct notice 2")
  tab.type("Effective date", "2026-07-16")
  issue(tab)
  expect premium(tab) == ["$1,552.65"]
  tab.click("Reverse notice 4")
  expect raised(tab).is_empty() and adjustment(tab) == "Refund: $104.70"
}

fn charge(tab: BrowserTab, row: Int) -> List<Text> {
  line = "#charges tbody tr:nth-child({row})"
  tab.texts(css("{line} .phrase > *, {line} td:not(:first-child)"))
}

fn pins(tab: BrowserTab) -> List<Text> { tab.texts(css(".pins .pin:not(.undone)")) }

fn swap_moved_to_april() -> BrowserTab {
  tab = after_the_swap(cover_the_rav4)
  expect premium(tab) == ["$1,892.12"]
  tab.click("Correct notice 4")
  expect tab.is_disabled("Review the notice")
  tab.type("Effective date", "2026-04-20")
  tab
}

test "the old amendment's charge goes to nothing, and the correction has a line of its own" {
  tab = swap_moved_to_april()
  expect raised(tab).is_empty() and adjustment(tab) == "Extra premium: $8.44"
  expect charge(tab, 3) == ["This correction", "From Apr 20", "—", "$98.19", "+$98.19"]
  expect charge(tab, 4)
    == ["4. Traded in the Civic", "From May 12 · taken off", "$89.75", "$0.00", "−$89.75"]
  expect tab.texts(css("#charges .line-locked .phrase > span"))
    == ["Opening premium", "1. Daniel and his pickup join the policy"]
}

test "the timeline no longer shows the old amendment as in force" {
  tab = swap_moved_to_april()
  expect pins(tab) == ["1", "New", "2", "3"] and tab.texts(css(".pins .pin.undone")) == ["4"]
  issue(tab)
  expect tab.texts(css(".pins .pin")) == ["1", "5", "2", "3"]
  expect spans(tab, "Honda Civic") == ["Jan 1 – Apr 19: Liability · Maria Alvarez"]
  tab.click("Reverse notice 3")
  expect pins(tab) == ["1", "5", "2"]
  issue(tab)
  expect tab.texts(css(".pins .pin")) == ["1", "5", "2"]
}

test "a correction's notice names the old one, and dates what's taken off and what's put in" {
  tab = open_tab("/")
  tab.click("Read notice 3")
  as_issued = tab.texts(css(".letter"))
  tab.click("Close")
  tab.click("Correct notice 3")
  tab.click("Replace")
  tab.type("Effective date", "2026-10-01")
  tab.type("Cover of 4PRT918", "Collision")
  expect tab.texts(css("#stretches .line-open .phrase > span"))
    == ["Aug 24 – Sep 30", "Oct 1 – Dec 31"]
  issue(tab)
  tab.reload()

  tab.click("Read notice 4")
  expect tab.texts(css(".facts div > *"))[4..]
    == ["Effective", "Aug 24, 2026", "Corrects", "Notice 3"]
  expect tab.texts(css(".letter h4, .letter li .phrase > span")) == [
    "Taken off, from Aug 24, 2026",
    "Move to 220 Harbor Street",
    "Put in, from Oct 1, 2026",
    "Move to 220 Harbor Street",
    "Put the Ford Ranger on collision",
  ]
  tab.click("Close")
  tab.click("Read notice 3")
  expect tab.texts(css(".letter")) == as_issued
}

test "a reversal's notice says that nothing is put in" {
  tab = after_the_swap(withdraw)
  tab.click("Reverse notice 2")
  issue(tab)
  expect tab.is_visible("Effective Jul 15, 2026 · Reverses notice 2")
  expect tab.has_text(css("#on-file li:last-child"), "Reversal of notice 2")
  tab.click("Read notice 5")
  expect tab.texts(css(".facts div > *"))[4..]
    == ["Effective", "Jul 15, 2026", "Reverses", "Notice 2"]
  expect tab.texts(css(".letter h4, .letter li .phrase > span"))
    == ["Taken off, from Jul 15, 2026", "Add Leo Alvarez as a driver"]
  expect tab.is_visible("Nothing is put in its place.") and tab.is_visible("Refund: $83.83")
}

const restore_the_cover = "Restore: Put the Honda Civic on full cover"
const civic_covered = "Put the Honda Civic on full cover (7KLM204 · was on liability)"

// The open notice's line that's marked Restored, and what's said beneath it.
fn restored_line(tab: BrowserTab) -> List<Text> {
  at = marks(tab).find("Restored") else panic("nothing is marked Restored")
  tab.texts(css(".later li:nth-child({at + 1}) p"))
}

test "reversing a saved notice offers the cover that it withdrew" {
  tab = open_saved(cover_withdrawn)
  tab.click("Read notice 4")
  as_issued = tab.texts(css(".letter"))
  tab.click("Close")

  tab.click("Reverse notice 4")
  grounds = "This was withdrawn. It would now fit as it stood before notice 4."
  expect raised(tab)
    == ["Put the Honda Civic on full cover (7KLM204 · was on liability). {grounds}"]
  expect choices(tab) == [restore_the_cover, leave] and tab.count(css(".choices :checked")) == 0
  expect prompt(tab) == ["A later change can be restored."]
  expect each_adjustment(tab) == ["Extra premium: $170.14", "Refund: $104.70"]
  choose(tab, restore_the_cover)
  issue(tab)
  tab.reload()
  expect premium(tab) == ["$1,723.28"]
  expect (offers(tab, 4), offers(tab, 5)) == (["Reversed by notice 5", "Read"], ["Read"])

  tab.click("Read notice 5")
  expect tab.texts(css(".facts dd"))[2..] == ["May 12, 2026", "Notice 4"]
  expect marks(tab) == ["Kept", "Restored", "Kept"]
  expect restored_line(tab)
    == [civic_covered, "This was withdrawn. It’s back as it stood before notice 4."]
  tab.click("Close")
  tab.click("Read notice 4")
  expect tab.texts(css(".letter")) == as_issued
}

test "a notice leads with the restored change and then what it replaces, even one on file" {
  tab = after_the_swap(cover_the_rav4)
  tab.click("Correct notice 4")
  tab.type("Effective date", "2026-08-01")
  choose(tab, restore_the_cover)
  tab.click("Review the notice")
  line: List<Text> = [
    civic_covered,
    "It’s back as it stood before notice 4. In place of: {cover_the_rav4} (9TRV551 · was on liability).",
  ]
  expect restored_line(tab) == line and tab.is_visible("Refund: $347.68")

  saved = open_saved(restored_and_form)
  saved.click("Read notice 5")
  expect restored_line(saved) == line and saved.is_visible("Refund: $347.68")
}

test "a change that's left as it stood stays withdrawn" {
  tab = after_the_swap(withdraw)
  tab.click("Reverse notice 4")
  choose(tab, leave)
  issue(tab)
  tab.type("Effective date", "2026-04-01")
  expect raised(tab).is_empty() and premium(tab) == ["$1,448.44"]
  tab.click("Read notice 5")
  expect marks(tab) == ["Kept", "Left as it stood", "Kept"]
}

test "reversing a correction offers what the notice that it corrected had rewritten" {
  tab = swap_moved_to_april()
  issue(tab)
  tab.reload()
  tab.click("Reverse notice 5")
  expect choices(tab) == [
    restore_the_cover,
    "Put the Honda Civic on full cover",
    "Put the Ford Ranger on full cover",
    withdraw,
  ]
  choose(tab, restore_the_cover)
  expect figures(tab) == ["$1,900.56", "$1,723.28", "Refund", "$177.28"]
}

test "a decision is asked for again once restoring is on offer" {
  tab = after_the_swap(cover_the_rav4)
  tab.click("Correct notice 4")
  tab.click("Replace 9TRV551")
  enter(tab, "Kia Niro", "5KIA300", "SUV", "Maria Alvarez")
  choose(tab, withdraw)
  tab.type("Effective date", "2026-07-14")
  expect tab.count(css(".choices :checked")) == 1
  tab.type("Effective date", "2026-07-15")
  expect choices(tab)[0] == restore_the_cover and tab.count(css(".choices :checked")) == 0
}

// Notice 5 puts the Ranger on full cover from May, and carries that over to September's Kia.
fn after_the_carry_over() -> BrowserTab {
  tab = after_september("Liability", "Daniel Alvarez")
  tab.type("Cover of 4PRT918", "Full cover")
  choose(tab, "Carry full cover over to the Kia Niro")
  issue(tab)
  tab
}

test "reversing a cover that was carried over offers the replacement as it was written" {
  tab = after_the_carry_over()
  expect premium(tab) == ["$2,177.09"]
  tab.click("Reverse notice 5")
  expect choices(tab) == [
    "Restore: Replace the Ford Ranger with the Kia Niro",
    "Carry liability over to the Kia Niro",
    keep_as_written,
    withdraw,
  ]
  expect each_adjustment(tab)[..3] == ["Refund: $427.74", "Refund: $427.74", "Refund: $170.51"]
}

const restore_september = "Restore: Replace the Ford Ranger with the Kia Niro"

const september =
  "Replace the Ford Ranger with the Kia Niro (4PRT918 → 5KIA300 · SUV · Full cover · Leo Alvarez)"

const kia_covered = "Put the Kia Niro on full cover (5KIA300 · was on liability)"
const leo_drives = "Make Leo Alvarez the Kia Niro’s main driver (5KIA300 · was Daniel Alvarez)"
const ranger_goes = "Remove the Ford Ranger (4PRT918)"

// Notice 5 adds the Kia from May, and makes September's replacement in all three of its parts.
fn after_the_split() -> BrowserTab {
  tab = after_september("Full cover", "Leo Alvarez")
  expect premium(tab) == ["$2,353.85"]
  enter_the_kia(tab, "Add a vehicle", "Liability", "Daniel Alvarez")
  tab.click(css(".choices label:first-child"))
  issue(tab)
  expect premium(tab) == ["$2,585.78"]
  tab
}

test "a split change comes back whole, by one decision" {
  tab = after_the_split()
  tab.click("Reverse notice 5")
  expect raised(tab) == [
    "{kia_covered}. The Kia Niro with the plate 5KIA300 isn’t on the policy on that day. It’s part of a change that would now fit whole, as it stood before notice 5.",
  ]
  expect choices(tab) == [restore_september, "Put the Ford Ranger on full cover", withdraw]
  expect tab.texts(css(".kept"))[3..]
    == [leo_drives, ranger_goes].map(it => "{it}, a further part of the same change")
  choose(tab, restore_september)
  expect adjustment(tab) == "Refund: $231.93"
  issue(tab)
  tab.reload()

  tab.type("Effective date", "2026-08-31")
  expect tab.texts(css(".kept")) == [september]
  tab.click("Read notice 6")
  expect marks(tab) == ["Kept", "Kept", "Kept", "Restored"]
  expect tab.texts(css(".later li:last-child p")) == [
    september,
    "It’s whole again, as it stood before notice 5. In place of: {kia_covered}. {leo_drives}. {ranger_goes}.",
  ]
}

test "if the whole isn't restored, each part is replayed by itself" {
  tab = after_the_split()
  tab.click("Reverse notice 5")
  choose(tab, withdraw)
  expect raised(tab).size == 2 and raised(tab)[1].starts_with(leo_drives)
  expect tab.texts(css(".kept"))[3..] == [ranger_goes]
  tab.click(css(".clash.open label:last-child"))
  issue(tab)
  tab.click("Read notice 6")
  expect marks(tab)[3..] == ["Withdrawn", "Withdrawn", "Kept"]
}

test "a saved split comes back whole, though another notice has withdrawn a part" {
  tab = open_saved(split_and_form)
  issue(tab)
  tab.click("Reverse notice 5")
  withdraw_change(tab, "Put the Kia Niro on collision")
  expect choices(tab)[choices(tab).size - 2..] == [restore_september, leave]
  choose(tab, restore_september)
  issue(tab)
  expect premium(tab) == ["$2,353.85"]
  tab.click("Read notice 7")
  expect restored_line(tab) == [
    september,
    "It’s whole again, as it stood before notice 5. In place of: {leo_drives}. {ranger_goes}. Withdrawn earlier: {kia_covered}.",
  ]
  tab.click("Close")

  // The part that notice 6 withdrew has gone with the rest, so there's nothing left to restore.
  tab.click("Reverse notice 6")
  expect raised(tab).is_empty() and adjustment(tab) == "Nothing to pay: $0.00"
}

test "a part is restored by itself, and the others stay as they are" {
  tab = open_saved(split_and_form)
  issue(tab)
  tab.click("Reverse notice 6")
  expect choices(tab) == ["Restore: Put the Kia Niro on full cover", leave]
  choose(tab, "Restore: Put the Kia Niro on full cover")
  issue(tab)
  tab.type("Effective date", "2026-08-31")
  expect tab.texts(css(".kept")) == [kia_covered, leo_drives, ranger_goes]
  expect premium(tab) == ["$2,585.78"]
}

fn cautions(tab: BrowserTab) -> List<Text> { tab.texts(css(".changes .warning")) }

test "the form says if a correction's replacement would end the outgoing vehicle's cover" {
  tab = after_the_swap(cover_the_rav4)
  tab.click("Correct notice 4")
  tab.type("Effective date", "2026-08-01")
  expect choices(tab)[0] == restore_the_cover
  choose(tab, restore_the_cover)
  expect cautions(tab) == [
    "By then the Honda Civic with the plate 7KLM204 is on full cover, but as written the Toyota RAV4 with the plate 9TRV551 is on liability.",
  ]
  expect adjustment(tab) == "Refund: $347.68"
  tab.click("Review the notice")
  expect tab.texts(css(".facts dd"))[2..] == ["May 12, 2026", "Notice 4"]
  tab.click("Back to the form")

  tab.type("Cover of 9TRV551", "Full cover")
  expect cautions(tab).is_empty() and adjustment(tab) == "Refund: $36.27"
  tab.type("Main driver of 9TRV551", "Leo Alvarez")
  expect cautions(tab) == [
    "By then the Honda Civic with the plate 7KLM204 has Maria Alvarez as its main driver, but as written the Toyota RAV4 with the plate 9TRV551 has Leo Alvarez as its main driver.",
  ]
}

test "it doesn't say so of an ordinary amendment" {
  tab = open_tab("/")
  tab.type("Cover of 9TRV551", "Collision")
  expect cautions(tab).is_empty()
}

// The warnings on the first choice, which has to be the only one that has any.
fn warnings(tab: BrowserTab) -> List<Text> {
  expect tab.count(css(".choices label:not(:first-child) .warning")) == 0
  tab.texts(css(".choices .warning"))
}

const by_then = "By then the Ford Ranger with the plate 4PRT918"
const but_the_kia = "but the Kia Niro with the plate 5KIA300"
const cover_would_end = "{by_then} is on full cover, {but_the_kia} would be on liability."

test "the choice that restores a replacement says what that would end" {
  tab = after_the_carry_over()
  tab.click("Correct notice 5")
  tab.type("Effective date", "2026-04-20")
  expect choices(tab) == [restore_september, leave] and warnings(tab) == [cover_would_end]
  expect each_adjustment(tab) == ["Refund: $224.44", "Extra premium: $32.79"]

  choose(tab, restore_september)
  expect warnings(tab) == [cover_would_end]
  tab.type("Main driver of 4PRT918", "Maria Alvarez")
  expect warnings(tab) == [
    "{by_then} is on full cover and has Maria Alvarez as its main driver, {but_the_kia} would be on liability and would have Daniel Alvarez as its main driver.",
  ]
}

test "it has no warning if nothing would end by the replacement's turn" {
  tab = after_the_carry_over()
  tab.click("Reverse notice 5")
  expect choices(tab)[0] == restore_september and warnings(tab).is_empty()
}

test "it warns of a change that comes back whole too, though nothing was backdated" {
  tab = after_the_split()
  tab.click("Reverse notice 5")
  expect warnings(tab) == [
    "{by_then} is on liability and has Daniel Alvarez as its main driver, {but_the_kia} would be on full cover and would have Leo Alvarez as its main driver.",
  ]
}

test "a saved form has the warning, and keeps its decision" {
  tab = open_saved(restored_and_form)
  expect warnings(tab) == [cover_would_end] and prompt(tab) == ["Ready to issue."]
}

test "a phone has room for the list on file, with all that it says of a correction" {
  set_time_limit(120s)
  tab = swap_moved_to_april()
  issue(tab)
  tab.resize(360, 740)
  expect not tab.overflows_horizontally(css("html"))
  expect not tab.overflows_horizontally(css("#on-file li:last-child small"))
}

// Restoring a later change that a notice rewrote, split or withdrew, when that notice is put right.
import test_tabs { BrowserTab, css }
import ./page_steps {
  adjustment, after_september, after_the_swap, choices, choose, cover_the_rav4, each_adjustment,
  enter, enter_the_kia, figures, issue, keep_as_written, leave, marks, premium, raised,
  restore_the_cover, swap_moved_to_april, withdraw,
}

with test_tabs

pub const civic_covered = "Put the Honda Civic on full cover (7KLM204 · was on liability)"

// The open notice's line that's marked Restored, and what's said beneath it.
pub fn restored_line(tab: BrowserTab) -> List<Text> {
  at = marks(tab).find("Restored") else panic("nothing is marked Restored")
  tab.texts(css(".later li:nth-child({at + 1}) p"))
}

pub const cover_comes_back: List<Text> = [
  civic_covered,
  "It’s back as it stood before notice 4. In place of: {cover_the_rav4} (9TRV551 · was on liability).",
]

test "a notice leads with the restored change, and then what it replaces" {
  tab = after_the_swap(cover_the_rav4)
  tab.click("Correct notice 4")
  tab.type("Effective date", "2026-08-01")
  choose(tab, restore_the_cover)
  tab.click("Review the notice")
  expect restored_line(tab) == cover_comes_back and tab.is_visible("Refund: $347.68")
}

test "a change that's left as it stood stays withdrawn" {
  tab = after_the_swap(withdraw)
  tab.click("Reverse notice 4")
  choose(tab, leave)
  issue(tab)
  tab.type("Effective date", "2026-04-01")
  expect raised(tab).is_empty() and premium(tab) == ["$1,448.44"]
  tab.click("Read notice 5")
  expect marks(tab) == ["Kept", "Left as it stood", "Kept"]
}

test "reversing a correction offers what the notice that it corrected had rewritten" {
  tab = swap_moved_to_april()
  issue(tab)
  tab.reload()
  tab.click("Reverse notice 5")
  expect choices(tab) == [
    restore_the_cover,
    "Put the Honda Civic on full cover",
    "Put the Ford Ranger on full cover",
    withdraw,
  ]
  choose(tab, restore_the_cover)
  expect figures(tab) == ["$1,900.56", "$1,723.28", "Refund", "$177.28"]
}

test "a decision is asked for again once restoring is on offer" {
  tab = after_the_swap(cover_the_rav4)
  tab.click("Correct notice 4")
  tab.click("Replace 9TRV551")
  enter(tab, "Kia Niro", "5KIA300", "SUV", "Maria Alvarez")
  choose(tab, withdraw)
  tab.type("Effective date", "2026-07-14")
  expect tab.count(css(".choices :checked")) == 1
  tab.type("Effective date", "2026-07-15")
  expect choices(tab)[0] == restore_the_cover and tab.count(css(".choices :checked")) == 0
}

// Notice 5 puts the Ranger on full cover from May, and carries that over to September's Kia.
fn after_the_carry_over() -> BrowserTab {
  tab = after_september("Liability", "Daniel Alvarez")
  tab.type("Cover of 4PRT918", "Full cover")
  choose(tab, "Carry full cover over to the Kia Niro")
  issue(tab)
  tab
}

test "reversing a cover that was carried over offers the replacement as it was written" {
  tab = after_the_carry_over()
  expect premium(tab) == ["$2,177.09"]
  tab.click("Reverse notice 5")
  expect choices(tab) == [
    "Restore: Replace the Ford Ranger with the Kia Niro",
    "Carry liability over to the Kia Niro",
    keep_as_written,
    withdraw,
  ]
  expect each_adjustment(tab)[..3] == ["Refund: $427.74", "Refund: $427.74", "Refund: $170.51"]
}

pub const restore_september = "Restore: Replace the Ford Ranger with the Kia Niro"

pub const september =
  "Replace the Ford Ranger with the Kia Niro (4PRT918 → 5KIA300 · SUV · Full cover · Leo Alvarez)"

pub const kia_covered = "Put the Kia Niro on full cover (5KIA300 · was on liability)"
pub const leo_drives = "Make Leo Alvarez the Kia Niro’s main driver (5KIA300 · was Daniel Alvarez)"
pub const ranger_goes = "Remove the Ford Ranger (4PRT918)"

// Notice 5 adds the Kia from May, and makes September's replacement in all three of its parts.
fn after_the_split() -> BrowserTab {
  tab = after_september("Full cover", "Leo Alvarez")
  expect premium(tab) == ["$2,353.85"]
  enter_the_kia(tab, "Add a vehicle", "Liability", "Daniel Alvarez")
  tab.click(css(".choices label:first-child"))
  issue(tab)
  expect premium(tab) == ["$2,585.78"]
  tab
}

test "a split change comes back whole, by one decision" {
  tab = after_the_split()
  tab.click("Reverse notice 5")
  expect raised(tab) == [
    "{kia_covered}. The Kia Niro with the plate 5KIA300 isn’t on the policy on that day. It’s part of a change that would now fit whole, as it stood before notice 5.",
  ]
  expect choices(tab) == [restore_september, "Put the Ford Ranger on full cover", withdraw]
  expect tab.texts(css(".kept"))[3..]
    == [leo_drives, ranger_goes].map(it => "{it}, a further part of the same change")
  choose(tab, restore_september)
  expect adjustment(tab) == "Refund: $231.93"
  issue(tab)
  tab.reload()

  tab.type("Effective date", "2026-08-31")
  expect tab.texts(css(".kept")) == [september]
  tab.click("Read notice 6")
  expect marks(tab) == ["Kept", "Kept", "Kept", "Restored"]
  expect tab.texts(css(".later li:last-child p")) == [
    september,
    "It’s whole again, as it stood before notice 5. In place of: {kia_covered}. {leo_drives}. {ranger_goes}.",
  ]
}

test "if the whole isn't restored, each part is replayed by itself" {
  tab = after_the_split()
  tab.click("Reverse notice 5")
  choose(tab, withdraw)
  expect raised(tab).size == 2 and raised(tab)[1].starts_with(leo_drives)
  expect tab.texts(css(".kept"))[3..] == [ranger_goes]
  tab.click(css(".clash.open label:last-child"))
  issue(tab)
  tab.click("Read notice 6")
  expect marks(tab)[3..] == ["Withdrawn", "Withdrawn", "Kept"]
}

// The warnings on the first choice, which has to be the only one that has any.
pub fn warnings(tab: BrowserTab) -> List<Text> {
  expect tab.count(css(".choices label:not(:first-child) .warning")) == 0
  tab.texts(css(".choices .warning"))
}

const by_then = "By then the Ford Ranger with the plate 4PRT918"
const but_the_kia = "but the Kia Niro with the plate 5KIA300"
pub const cover_would_end = "{by_then} is on full cover, {but_the_kia} would be on liability."

test "the choice that restores a replacement says what that would end" {
  tab = after_the_carry_over()
  tab.click("Correct notice 5")
  tab.type("Effective date", "2026-04-20")
  expect choices(tab) == [restore_september, leave] and warnings(tab) == [cover_would_end]
  expect each_adjustment(tab) == ["Refund: $224.44", "Extra premium: $32.79"]

  choose(tab, restore_september)
  expect warnings(tab) == [cover_would_end]
  tab.type("Main driver of 4PRT918", "Maria Alvarez")
  expect warnings(tab) == [
    "{by_then} is on full cover and has Maria Alvarez as its main driver, {but_the_kia} would be on liability and would have Daniel Alvarez as its main driver.",
  ]
}

test "it has no warning if nothing would end by the replacement's turn" {
  tab = after_the_carry_over()
  tab.click("Reverse notice 5")
  expect choices(tab)[0] == restore_september and warnings(tab).is_empty()
}

test "it warns of a change that comes back whole too, though nothing was backdated" {
  tab = after_the_split()
  tab.click("Reverse notice 5")
  expect warnings(tab) == [
    "{by_then} is on liability and has Daniel Alvarez as its main driver, {but_the_kia} would be on full cover and would have Leo Alvarez as its main driver.",
  ]
}

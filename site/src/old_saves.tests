// Real saves that earlier versions of the page made, and all the tests that open them. Each file in
// golden/ has one sample's folder, and is never made again, since the page that made it has gone.
// The versions come oldest first, each with the commit at which it stood.
import test_tabs { BrowserTab, css, open_blank_tab, open_tab, role }
import ./decisions { is_asked_again }
import ./mismatches { both_bodies, mazda_listed, why_on_notice }
import ./page_steps {
  adjustment, changes, choices, choose, each_adjustment, figures, issue, keep_as_written, leave,
  marks, notice_count, offers, premium, prompt, raised, restore_the_cover, withdraw,
  withdraw_change,
}
import ./restoring {
  civic_covered, cover_comes_back, cover_would_end, kia_covered, leo_drives, ranger_goes,
  restore_september, restored_line, september, warnings,
}

with test_tabs

fn open_saved(saved: [u8]) -> BrowserTab {
  tab = open_tab("/")
  tab.store(:unsent, "desk", saved.utf8_lossy())
  tab.reload()
  expect tab.count(role(:alert)) == 0
  tab
}

// Made at b113de2, which knew a vehicle by its plate alone and saved a Policy in version 1. Maria's
// notice 4 gave the Civic's plate to a RAV4, and kept July's full cover with nothing raised.
const plate_alone: [u8] = embed "golden/plate_alone.json"

test "a notice that let a new car inherit a change still stands, and can be amended" {
  tab = open_blank_tab()
  tab.store(:local, "desk", plate_alone.utf8_lossy())
  tab.visit("/")
  expect tab.count(role(:alert)) == 0
  expect tab.texts(css("#on-file li .number")) == ["+$587.83", "+$307.40", "+$188.05", "+$168.84"]
  expect premium(tab) == ["$1,892.12"]
  tab.click("Read notice 4")
  expect tab.is_visible("Extra premium: $168.84")
  expect tab.texts(css(".later .change"))[1]
    == "Put the Honda Civic on full cover (7KLM204 · was on liability)"
  expect marks(tab) == ["Kept", "Kept", "Kept"]
  tab.click("Close")

  tab.type("Effective date", "2026-07-14")
  expect raised(tab).is_empty() and tab.value("Cover of 7KLM204") == "liability"
  tab.type("Effective date", "2026-07-15")
  expect tab.texts(css(".vehicle .phrase > span")) == ["Ford Ranger", "Toyota RAV4"]
  expect tab.value("Cover of 7KLM204") == "full"

  // Taking the cover off again gives the premium that withdrawing it would have.
  tab.type("Cover of 7KLM204", "Liability")
  issue(tab)
  tab.reload()
  expect premium(tab) == ["$1,553.14"]
}

test "such a notice can be reversed too" {
  tab = open_saved(plate_alone)
  tab.click("Reverse notice 4")
  choose(tab, "Put the Honda Civic on full cover")
  expect figures(tab) == ["$1,892.12", "$1,723.28", "Refund", "$168.84"]
  issue(tab)
  tab.reload()
  expect tab.is_visible("Reversed by notice 5")
}

// Made at 65a192c, which never raised a replacement for its cover, and offered only one part of
// one. Each of Maria's two amendments is there on the form, and as issued.
const cover_ended_form: [u8] = embed "golden/cover_ended_form.json"
pub const cover_ended_issued: [u8] = embed "golden/cover_ended_issued.json"
const one_part_form: [u8] = embed "golden/one_part_form.json"
const one_part_issued: [u8] = embed "golden/one_part_issued.json"

test "a saved notice that let a backdated cover end unseen still stands" {
  tab = open_saved(cover_ended_issued)
  expect notice_count(tab) == 5 and premium(tab) == ["$1,919.86"]
  tab.type("Effective date", "2026-09-01")
  expect tab.value("Cover of 5KIA300") == "liability"
  tab.click("Read notice 5")
  expect marks(tab) == ["Kept", "Kept", "Kept", "Kept"]
  expect tab.is_visible("Extra premium: $170.51")
}

test "a saved notice that made only one part of a replacement still stands" {
  tab = open_saved(one_part_issued)
  expect notice_count(tab) == 5 and premium(tab) == ["$2,533.99"]
  tab.type("Effective date", "2026-09-01")
  expect tab.texts(css(".vehicle .phrase > span")) == ["Honda Civic", "Ford Ranger", "Kia Niro"]
  expect tab.value("Cover of 5KIA300") == "full"
  expect tab.value("Main driver of 5KIA300") == "Daniel Alvarez"
  tab.click("Read notice 5")
  expect marks(tab) == ["Kept", "Kept", "Kept", "Rewritten"]
  expect tab.is_visible("Extra premium: $180.14")
}

test "a saved form that backdates a cover still has its change, and now needs a decision" {
  tab = open_saved(cover_ended_form)
  expect premium(tab) == ["$1,749.35"] and tab.value("Effective date") == "2026-05-12"
  expect changes(tab) == ["Put the Ford Ranger on full cover"]
  expect not tab.is_visible("Review the notice")
  choose(tab, keep_as_written)
  expect adjustment(tab) == "Extra premium: $170.51"
}

test "a saved form that chose one part still has that decision" {
  tab = open_saved(one_part_form)
  expect figures(tab) == ["$2,353.85", "$2,533.99", "Extra premium", "$180.14"]
  issue(tab)
  expect premium(tab) == ["$2,533.99"]
}

// Made at f3a88af, which couldn't put a notice right. In the first, Maria's notice 4 swaps the
// Civic for the RAV4 and withdraws July's full cover. In the second, notice 5 splits September's
// replacement, and the form withdraws one of the parts.
const cover_withdrawn: [u8] = embed "golden/cover_withdrawn.json"
const split_and_form: [u8] = embed "golden/split_and_form.json"

test "a saved notice that withdrew a change opens as it was" {
  tab = open_saved(cover_withdrawn)
  expect premium(tab) == ["$1,553.14"]
  tab.click("Read notice 4")
  expect tab.is_visible("Refund: $170.14") and marks(tab) == ["Kept", "Withdrawn", "Kept"]
}

test "reversing a saved notice offers the cover that it withdrew" {
  tab = open_saved(cover_withdrawn)
  tab.click("Read notice 4")
  as_issued = tab.texts(css(".letter"))
  tab.click("Close")

  tab.click("Reverse notice 4")
  grounds = "This was withdrawn. It would now fit as it stood before notice 4."
  expect raised(tab)
    == ["Put the Honda Civic on full cover (7KLM204 · was on liability). {grounds}"]
  expect choices(tab) == [restore_the_cover, leave] and tab.count(css(".choices :checked")) == 0
  expect prompt(tab) == ["A later change can be restored."]
  expect each_adjustment(tab) == ["Extra premium: $170.14", "Refund: $104.70"]
  choose(tab, restore_the_cover)
  issue(tab)
  tab.reload()
  expect premium(tab) == ["$1,723.28"]
  expect (offers(tab, 4), offers(tab, 5)) == (["Reversed by notice 5", "Read"], ["Read"])

  tab.click("Read notice 5")
  expect tab.texts(css(".facts dd"))[2..] == ["May 12, 2026", "Notice 4"]
  expect marks(tab) == ["Kept", "Restored", "Kept"]
  expect restored_line(tab)
    == [civic_covered, "This was withdrawn. It’s back as it stood before notice 4."]
  tab.click("Close")
  tab.click("Read notice 4")
  expect tab.texts(css(".letter")) == as_issued
}

test "a saved form still has its decision on a part of a split" {
  tab = open_saved(split_and_form)
  expect premium(tab) == ["$2,585.78"] and adjustment(tab) == "Refund: $93.92"
  expect tab.texts(css("#change-form h3")) == ["New amendment"]
  issue(tab)
  expect premium(tab) == ["$2,491.86"]
}

test "a saved split comes back whole, though another notice has withdrawn a part" {
  tab = open_saved(split_and_form)
  issue(tab)
  tab.click("Reverse notice 5")
  withdraw_change(tab, "Put the Kia Niro on collision")
  expect choices(tab)[choices(tab).size - 2..] == [restore_september, leave]
  choose(tab, restore_september)
  issue(tab)
  expect premium(tab) == ["$2,353.85"]
  tab.click("Read notice 7")
  expect restored_line(tab) == [
    september,
    "It’s whole again, as it stood before notice 5. In place of: {leo_drives}. {ranger_goes}. Withdrawn earlier: {kia_covered}.",
  ]
  tab.click("Close")

  // The part that notice 6 withdrew has gone with the rest, so there's nothing left to restore.
  tab.click("Reverse notice 6")
  expect raised(tab).is_empty() and adjustment(tab) == "Nothing to pay: $0.00"
}

test "a part is restored by itself, and the others stay as they are" {
  tab = open_saved(split_and_form)
  issue(tab)
  tab.click("Reverse notice 6")
  expect choices(tab) == ["Restore: Put the Kia Niro on full cover", leave]
  choose(tab, "Restore: Put the Kia Niro on full cover")
  issue(tab)
  tab.type("Effective date", "2026-08-31")
  expect tab.texts(css(".kept")) == [kia_covered, leo_drives, ranger_goes]
  expect premium(tab) == ["$2,585.78"]
}

// Made at 634eab4, which couldn't change an age band. Maria's notice 5 restores July's full cover,
// and the form restores September's replacement, which ends the Ranger's full cover.
const restored_and_form: [u8] = embed "golden/restored_and_form.json"

test "a saved correction still has its decision to restore a replacement" {
  tab = open_saved(restored_and_form)
  expect figures(tab) == ["$1,998.25", "$1,773.80", "Refund", "$224.45"]
  issue(tab)
  expect premium(tab) == ["$1,773.80"]
}

test "a saved notice leads with the restored change too" {
  tab = open_saved(restored_and_form)
  tab.click("Read notice 5")
  expect restored_line(tab) == cover_comes_back and tab.is_visible("Refund: $347.68")
}

test "a saved form warns of what restoring would end, and keeps its decision" {
  tab = open_saved(restored_and_form)
  expect warnings(tab) == [cover_would_end] and prompt(tab) == ["Ready to issue."]
}

// Made at c58102e, which kept a decision though a new choice had come up. Maria's form withdrew
// July's full cover when it only removed the Civic, and has added the RAV4 since.
const old_decision_form: [u8] = embed "golden/old_decision_form.json"

test "a saved form asks again for a decision that was made before a new choice" {
  expect is_asked_again(open_saved(old_decision_form))
}

// Also made at c58102e, which didn't name two bodies that differ. Tom's Mazda is backdated as a
// sedan, on the form and as issued.
const other_body_form: [u8] = embed "golden/other_body_form.json"
const other_body_issued: [u8] = embed "golden/other_body_issued.json"

test "a saved form names both bodies, and keeps its decision" {
  tab = open_saved(other_body_form)
  expect raised(tab)[0].ends_with(both_bodies) and adjustment(tab) == "Refund: $494.90"
}

test "a saved notice that named neither reads as it was issued" {
  tab = open_saved(other_body_issued)
  expect premium(tab) == ["$3,450.08"] and why_on_notice(tab, 4) == [mazda_listed]
}

// Also made at c58102e, which offered July's addition of Leo Alvarez back beside "leo alvarez". The
// decision to restore it is there on Maria's form, and as issued.
const two_spellings_form: [u8] = embed "golden/two_spellings_form.json"
const two_spellings_issued: [u8] = embed "golden/two_spellings_issued.json"

test "a saved form no longer restores a driver beside another spelling of their name" {
  tab = open_saved(two_spellings_form)
  expect premium(tab) == ["$1,846.07"]
  expect raised(tab).is_empty() and adjustment(tab) == "Refund: $0.50"
}

test "a saved notice that listed him twice still stands, until the second addition is replayed" {
  tab = open_saved(two_spellings_issued)
  expect premium(tab) == ["$1,929.41"]
  tab.click("Read notice 7")
  expect tab.is_visible("Extra premium: $83.34") and marks(tab).has("Restored")
  tab.click("Close")

  tab.type("Effective date", "2026-07-01")
  expect raised(tab)
    == ["Add Leo Alvarez as a driver (Under 25). Leo Alvarez is already on the policy."]
  expect choices(tab) == [withdraw]
}

// Also made at c58102e, which raised the removal of the only vehicle though another followed. The
// decision to withdraw the Civic's is there on Maria's form, and as issued.
const sold_car_form: [u8] = embed "golden/sold_car_form.json"
const sold_car_issued: [u8] = embed "golden/sold_car_issued.json"

test "a saved form no longer withdraws the removal" {
  tab = open_saved(sold_car_form)
  expect raised(tab).is_empty() and adjustment(tab) == "Refund: $471.35"
}

test "a saved notice that withdrew it stands, and correcting that offers it back" {
  tab = open_saved(sold_car_issued)
  expect premium(tab) == ["$1,573.48"]
  tab.click("Read notice 5")
  expect tab.is_visible("Refund: $2.06") and marks(tab)[3..] == ["Withdrawn", "Kept"]
  tab.click("Close")

  // The Ranger's extra day costs $1.86.
  tab.click("Correct notice 5")
  tab.type("Effective date", "2026-06-02")
  expect choices(tab) == ["Restore: Remove the Honda Civic", leave]
  choose(tab, "Restore: Remove the Honda Civic")
  issue(tab)
  expect premium(tab) == ["$1,106.05"]
}

test "a save is no larger for being written again" {
  tab = open_saved(sold_car_issued)
  tab.type("Reason", "X")
  tab.type("Reason", "")
  expect (tab.stored(:unsent, "desk") else panic("it's saved")).size < sold_car_issued.size
}

// Made at 91923f8, the first to save a review's outlook. Maria's notice 5 keeps the Civic's
// removal, since the Kia follows it. Notice 6 removes the Kia's driver and withdraws both, and the
// form reverses that, with only the addition restored so far.
const held_back_and_form: [u8] = embed "golden/held_back_and_form.json"

test "a saved notice that held a removal back reads as it was issued, and its reversal goes on" {
  tab = open_saved(held_back_and_form)
  expect premium(tab) == ["$1,230.02"]
  tab.click("Read notice 6")
  expect marks(tab) == ["Kept", "Kept", "Kept", "Withdrawn", "Withdrawn"]
  expect tab.texts(css(".later .why")) == [
    "The Honda Civic with the plate 7KLM204 is the only vehicle left on the policy.",
    "Daniel Alvarez isn’t on the policy on that day.",
  ]
  tab.click("Close")

  expect adjustment(tab) == "Extra premium, so far: $343.46"
  choose(tab, "Restore: Remove the Honda Civic")
  expect adjustment(tab) == "Refund: $125.83"
}

test "it's written again just as it was" {
  tab = open_saved(held_back_and_form)
  tab.type("Reason", "X")
  tab.type("Reason", "")
  expect tab.stored(:unsent, "desk") == held_back_and_form.utf8_lossy()
}

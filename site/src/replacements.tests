// Amendments that are backdated to before September's replacement of Maria's Ranger with a Kia.
import test_tabs { BrowserTab, css }
import ./page_steps {
  add_driver, adjustment, after_september, badges, blank_form, choices, choose, clear_the_form,
  each_adjustment, enter_the_kia, figures, issue, keep_as_written, marks, premium, raised, spans,
  withdraw,
}

with test_tabs

fn ranger_on_full_cover() -> BrowserTab {
  tab = after_september("Liability", "Daniel Alvarez")
  expect premium(tab) == ["$1,749.35"]
  tab.type("Cover of 4PRT918", "Full cover")
  tab
}

const carry_full_cover = "Carry full cover over to the Kia Niro"

const cover_differs = "By then the Ford Ranger with the plate 4PRT918 is on full cover, but as written the Kia Niro with the plate 5KIA300 is on liability."

test "a later replacement that would end a backdated cover needs a decision" {
  tab = ranger_on_full_cover()
  expect badges(tab) == ["No conflict", "No conflict", "Needs a decision"]
  expect raised(tab) == [
    "Replace the Ford Ranger with the Kia Niro (4PRT918 → 5KIA300 · SUV · Liability · Daniel Alvarez). {cover_differs}",
  ]
  expect tab.count(css(".choices :checked")) == 0 and not tab.is_visible("Review the notice")
  expect choices(tab) == [carry_full_cover, keep_as_written, withdraw]
  expect each_adjustment(tab)
    == ["Extra premium: $427.74", "Extra premium: $170.51", "Extra premium: $380.81"]
}

test "a backdated cover and main driver can be carried over together, or each alone" {
  tab = ranger_on_full_cover()
  tab.type("Effective date", "2026-08-01")
  tab.type("Main driver of 4PRT918", "Leo Alvarez")
  expect tab.has_text(
    css(".clash p"),
    "By then the Ford Ranger with the plate 4PRT918 is on full cover and has Leo Alvarez as its main driver, but as written the Kia Niro with the plate 5KIA300 is on liability and has Daniel Alvarez as its main driver.",
  )
  expect choices(tab) == [
    "Carry full cover and Leo Alvarez over to the Kia Niro",
    carry_full_cover,
    "Carry Leo Alvarez over to the Kia Niro",
    keep_as_written,
    withdraw,
  ]
  expect each_adjustment(tab)
    == ["$721.49", "$374.22", "$309.91", "$116.99", "$646.41"].map(it => "Extra premium: {it}")
}

test "the notice marks a carry-over as rewritten, and the new vehicle has the cover" {
  tab = ranger_on_full_cover()
  choose(tab, carry_full_cover)
  issue(tab)
  tab.reload()
  expect spans(tab, "Kia Niro") == ["Sep 1 – Dec 31: Full cover · Daniel Alvarez"]
  tab.click("Read notice 5")
  expect marks(tab) == ["Kept", "Kept", "Kept", "Rewritten"]
  expect tab.texts(css(".why")) == [
    "{cover_differs} Instead: Replace the Ford Ranger with the Kia Niro (4PRT918 → 5KIA300 · SUV · Full cover · Daniel Alvarez).",
  ]
}

test "a replacement that's confirmed is only raised again by another difference" {
  tab = ranger_on_full_cover()
  choose(tab, keep_as_written)
  issue(tab)
  tab.reload()
  tab.click("Read notice 5")
  expect marks(tab) == ["Kept", "Kept", "Kept", "Confirmed"]
  expect tab.texts(css(".why")) == [cover_differs]
  tab.click("Close")

  tab.type("Effective date", "2026-04-01")
  add_driver(tab, "Rosa Alvarez", band: "70 or over")
  expect raised(tab).is_empty() and adjustment(tab) == "Extra premium: $45.21"

  clear_the_form(tab)
  tab.type("Effective date", "2026-06-01")
  tab.type("Cover of 4PRT918", "Collision")
  choose(tab, "Carry collision over to the Kia Niro")
  expect adjustment(tab) == "Extra premium: $83.13"
}

test "a replacement isn't raised if the new vehicle has the backdated cover already" {
  tab = after_september("Full cover", "Daniel Alvarez")
  tab.type("Cover of 4PRT918", "Full cover")
  expect badges(tab) == ["No conflict", "No conflict", "No conflict"]
  expect figures(tab) == ["$2,006.58", "$2,177.09", "Extra premium", "$170.51"]
}

test "a removal and an addition aren't a replacement, even on one notice" {
  tab = blank_form("Maria Alvarez", "2026-09-01")
  tab.click("Remove 4PRT918")
  enter_the_kia(tab, "Add a vehicle", "Liability", "Daniel Alvarez")
  issue(tab)
  expect premium(tab) == ["$1,749.35"]
  tab.type("Effective date", "2026-05-12")
  tab.type("Cover of 4PRT918", "Full cover")
  expect raised(tab).is_empty() and adjustment(tab) == "Extra premium: $170.51"
}

// September brings in the Kia on full cover for Leo, but it came in May, on liability for Daniel.
fn kia_came_in_may(september: Str = "Replace 4PRT918", may: Str = "Add a vehicle") -> BrowserTab {
  tab = after_september("Full cover", "Leo Alvarez", button: september)
  enter_the_kia(tab, may, "Liability", "Daniel Alvarez")
  tab
}

const full_cover = "Put the Kia Niro on full cover"
const leo_drives = "Make Leo Alvarez the Kia Niro’s main driver"
const ranger_goes = "Remove the Ford Ranger"
const both_parts = "Put the Kia Niro on full cover and make Leo Alvarez the Kia Niro’s main driver"
const all_three = "Put the Kia Niro on full cover, make Leo Alvarez the Kia Niro’s main driver and remove the Ford Ranger"

test "a replacement whose new vehicle came earlier can be made in all three of its parts" {
  tab = kia_came_in_may()
  expect choices(tab) == [all_three, full_cover, leo_drives, ranger_goes, withdraw]
  expect tab.count(css(".choices :checked")) == 0 and not tab.is_visible("Review the notice")
  choose(tab, full_cover)
  expect adjustment(tab) == "Extra premium: $180.14"
  choose(tab, ranger_goes)
  expect adjustment(tab) == "Refund: $372.57"
  choose(tab, all_three)
  expect figures(tab) == ["$2,353.85", "$2,585.78", "Extra premium", "$231.93"]
}

test "a replacement that came earlier has two parts left" {
  tab = kia_came_in_may(may: "Replace 4PRT918")
  expect choices(tab) == [both_parts, full_cover, leo_drives, withdraw]
  choose(tab, both_parts)
  expect adjustment(tab) == "Extra premium: $18.80"
}

test "so has an addition" {
  tab = kia_came_in_may(september: "Add a vehicle")
  expect choices(tab) == [both_parts, full_cover, leo_drives, withdraw]
  choose(tab, both_parts)
  expect figures(tab) == ["$2,649.33", "$2,881.26", "Extra premium", "$231.93"]
}

test "the notice names every part, and charges them to September's amendment" {
  tab = kia_came_in_may()
  choose(tab, all_three)
  expect tab.texts(css(".choices small"))[0]
    == "5KIA300 · was on liability; 5KIA300 · was Daniel Alvarez; 4PRT918"
  expect spans(tab, "Ford Ranger") == ["Mar 9 – Aug 31: Liability · Daniel Alvarez"]
  expect spans(tab, "Kia Niro") == [
    "May 12 – Aug 31: Not covered → Liability · Daniel Alvarez",
    "Sep 1 – Dec 31: Full cover · Leo Alvarez",
  ]

  // The parts add $2,770.56 − $962.00 − $884.00 a year, for 122 days.
  september = "#charges tbody tr:nth-child(6)"
  expect tab.texts(css("{september} .phrase > span, {september} td:not(:first-child)"))
    == ["4. Replace the Ford Ranger with the Kia Niro", "$630.57", "$309.03", "−$321.54"]
  expect tab.count(css("#charges tbody tr")) == 7

  issue(tab)
  tab.reload()
  tab.click("Read notice 5")
  expect marks(tab) == ["Kept", "Kept", "Kept", "Rewritten"]
  expect tab.texts(css(".why")) == [
    "A vehicle with the plate 5KIA300 is already on the policy. Instead: {full_cover} (5KIA300 · was on liability). {leo_drives} (5KIA300 · was Daniel Alvarez). {ranger_goes} (4PRT918).",
  ]
}

test "once it's issued each part is replayed by itself, and a decision on one leaves the others" {
  tab = kia_came_in_may()
  choose(tab, all_three)
  issue(tab)
  tab.reload()
  tab.type("Effective date", "2026-06-01")
  tab.type("Cover of 5KIA300", "Collision")
  expect raised(tab) == [
    "{full_cover} (5KIA300 · was on liability). By then the Kia Niro with the plate 5KIA300 is on collision.",
  ]
  others = ["{leo_drives} (5KIA300 · was Daniel Alvarez)", "{ranger_goes} (4PRT918)"]
  expect tab.texts(css(".kept"))[3..] == others
  expect choices(tab) == [full_cover, withdraw]
  expect each_adjustment(tab) == ["Extra premium: $86.14", "Refund: $93.92"]

  issue(tab)
  tab.reload()
  tab.type("Effective date", "2026-08-31")
  expect tab.texts(css(".kept"))[0]
    == "{full_cover} (5KIA300 · was on liability), withdrawn by an earlier notice"
  expect tab.texts(css(".kept"))[1..] == others
  tab.click("Read notice 6")
  expect marks(tab)[3..] == ["Withdrawn", "Kept", "Kept"]
}

test "a decision is asked for again if the form leaves a part that it wasn't made about" {
  tab = kia_came_in_may(may: "Replace 4PRT918")
  tab.type("Cover of 5KIA300", "Full cover")
  expect choices(tab) == [leo_drives, withdraw]
  choose(tab, leo_drives)
  tab.reload()
  tab.type("Cover of 5KIA300", "Liability")
  expect tab.count(css(".choices :checked")) == 0 and not tab.is_visible("Review the notice")
}

// A later amendment removes what's now the only vehicle, and goes on to add another.
import test_tabs { BrowserTab, css }
import ./page_steps {
  adjustment, blank_form, choices, choose, enter, enter_the_kia, issue, marks, premium, raised,
  spans, withdraw, withdraw_change,
}

with test_tabs

data Newcomer { model: Text, plate: Text, body: Text, cover: Text = "Liability" }

const kia = Newcomer { model: "Kia Niro", plate: "5KIA300", body: "SUV" }
const kia_with_the_plate = Newcomer { ..kia, plate: "7KLM204" }

const civic_again = Newcomer {
  model: "Honda Civic",
  plate: "7KLM204",
  body: "Compact",
  cover: "Full cover",
}

// Notice 4 removes the Civic from September 1, and then adds this vehicle.
fn after_the_sale(new: Newcomer, driver: Str = "Maria Alvarez") -> BrowserTab {
  tab = blank_form("Maria Alvarez", "2026-09-01")
  tab.click("Remove 7KLM204")
  tab.click("Add a vehicle")
  tab.type("Cover", new.cover)
  enter(tab, new.model, new.plate, new.body, driver)
  issue(tab)
  tab
}

fn remove_the_ranger(tab: BrowserTab) {
  tab.type("Effective date", "2026-06-01")
  tab.click("Remove 4PRT918")
}

test "the removal is kept, and both notices can be put right" {
  set_time_limit(120s)
  tab = after_the_sale(kia)
  expect premium(tab) == ["$1,575.54"]
  remove_the_ranger(tab)
  expect raised(tab).is_empty() and adjustment(tab) == "Refund: $471.35"
  issue(tab)
  tab.reload()
  expect premium(tab) == ["$1,104.19"]
  expect spans(tab, "Honda Civic")
    == ["Jan 1 – Jul 14: Liability · Maria Alvarez", "Jul 15 – Aug 31: Full cover · Maria Alvarez"]
  expect spans(tab, "Kia Niro") == ["Sep 1 – Dec 31: Liability · Maria Alvarez"]
  tab.click("Read notice 5")
  expect marks(tab) == ["Kept", "Kept", "Kept", "Kept", "Kept"]
  tab.click("Close")

  tab.click("Reverse notice 5")
  expect raised(tab).is_empty() and adjustment(tab) == "Extra premium: $471.35"
  tab.click("Correct notice 4")
  tab.click("Replace")
  tab.type("Effective date", "2026-09-15")
  expect tab.count(css(".misfit")) == 0 and adjustment(tab) == "Extra premium: $16.95"
  issue(tab)
  tab.reload()
  expect premium(tab) == ["$1,121.14"]
}

test "a reversal keeps it too" {
  tab = after_the_sale(kia)
  tab.click("Reverse notice 1")
  expect raised(tab).is_empty() and adjustment(tab) == "Refund: $660.49"
}

test "it's kept though the plate, or the car itself, is the same" {
  (new, was, refund) =
    each((kia_with_the_plate, "$1,575.54", "$471.35"), (civic_again, "$1,660.70", "$471.34"))
  tab = after_the_sale(new)
  expect premium(tab) == [was]
  remove_the_ranger(tab)
  expect raised(tab).is_empty() and adjustment(tab) == "Refund: {refund}"
}

const for_maria = "Add the Kia Niro for Maria Alvarez"
const civic_goes = "Remove the Honda Civic (7KLM204)"

test "if the addition is raised, the removal waits for that decision" {
  set_time_limit(120s)
  tab = after_the_sale(each(kia, kia_with_the_plate), driver: "Daniel Alvarez")
  remove_the_ranger(tab)
  tab.click("Remove Daniel Alvarez")
  expect raised(tab).size == 1
  expect raised(tab)[0].ends_with("Daniel Alvarez isn’t on the policy on that day.")
  expect tab.is_visible("{civic_goes}, which waits for the decision below")
  tab.click("Settle 1 conflict")
  expect tab.is_focused(css(".choices label:first-child input"))

  // Either decision can take the other's place.
  for _ in 0..2 {
    choose(tab, for_maria)
    expect tab.texts(css(".kept")).has(civic_goes) and adjustment(tab) == "Refund: $494.79"
    withdraw_change(tab, "Add the Kia")
    expect raised(tab).size == 2
      and raised(tab)[0].ends_with("the only vehicle left on the policy.")
  }

  expect tab.is_visible("Settle 1 conflict")
  withdraw_change(tab, "Remove the Honda")
  expect adjustment(tab) == "Refund: $347.05"
  issue(tab)
  tab.reload()
  tab.click("Read notice 5")
  expect marks(tab)[3..] == ["Withdrawn", "Withdrawn"]
}

test "a correction can't leave the removal by itself" {
  tab = after_the_sale(kia)
  remove_the_ranger(tab)
  issue(tab)
  tab.click("Correct notice 4")
  tab.click("Take back: {for_maria}")
  expect tab.has_text(css(".misfit"), "is the only vehicle left on the policy.")
  expect tab.is_disabled("Review the notice")
}

// The form removes the Civic and then adds the Kia, and is moved to a day when she has no other.
fn selling_in_february(driver: Str) -> BrowserTab {
  tab = blank_form("Maria Alvarez", "2026-09-01")
  tab.click("Remove 7KLM204")
  enter_the_kia(tab, "Add a vehicle", "Liability", driver)
  tab.type("Effective date", "2026-02-01")
  tab
}

test "a new amendment can sell the only vehicle too" {
  tab = selling_in_february("Maria Alvarez")
  expect tab.count(css(".misfit")) == 0
  expect raised(tab).size == 1 and raised(tab)[0].starts_with("Put the Honda Civic on full cover")
  choose(tab, "Put the Kia Niro on full cover")
  expect adjustment(tab) == "Extra premium: $207.20"
  choose(tab, withdraw)
  expect adjustment(tab) == "Refund: $131.78"
}

test "if its addition doesn't fit the date, nor does its removal" {
  tab = selling_in_february("Daniel Alvarez")
  expect tab.count(css(".misfit")) == 2 and tab.is_disabled("Review the notice")
}

test "a replacement that follows the removal can only add its vehicle, and is restored later" {
  set_time_limit(120s)
  tab = blank_form("Maria Alvarez", "2026-09-01")
  tab.click("Remove 7KLM204")
  enter_the_kia(tab, "Replace 4PRT918", "Liability", "Daniel Alvarez")
  issue(tab)
  expect premium(tab) == ["$1,280.06"]

  remove_the_ranger(tab)
  expect tab.is_visible("{civic_goes}, which waits for the decision below")
  expect choices(tab) == ["Add the Kia Niro for Daniel Alvarez", withdraw]
  choose(tab, "Add the Kia Niro for Daniel Alvarez")
  expect tab.texts(css(".kept")).has(civic_goes) and adjustment(tab) == "Refund: $175.87"
  issue(tab)

  tab.click("Reverse notice 5")
  choose(tab, "Restore: Replace the Ford Ranger with the Kia Niro")
  expect adjustment(tab) == "Extra premium: $175.87"
}

// How long a decision lasts while the form changes.
import test_tabs { BrowserTab, css, open_tab }
import ./page_steps {
  adjustment, badges, blank_form, choose, cover_the_rav4, enter, enter_the_kia, withdraw,
}

with test_tabs

pub fn is_asked_again(tab: BrowserTab) -> Bool {
  badges(tab) == ["Needs a decision", "No conflict"] and tab.count(css(".choices :checked")) == 0
}

test "a withdrawn cover is asked about again once there's a new vehicle to move it to" {
  tab = blank_form("Maria Alvarez", "2026-05-12")
  tab.click("Remove 7KLM204")
  choose(tab, withdraw)
  tab.click("Add a vehicle")
  enter(tab, "Toyota RAV4", "9TRV551", "SUV", "Maria Alvarez")
  expect is_asked_again(tab)
  tab.reload()
  expect is_asked_again(tab)

  choose(tab, cover_the_rav4)
  expect adjustment(tab) == "Extra premium: $168.84"
  choose(tab, withdraw)
  expect adjustment(tab) == "Refund: $170.14" and badges(tab) == ["Settled", "No conflict"]
}

test "so it is if the swap is taken back, and another is entered" {
  tab = open_tab("/")
  choose(tab, withdraw)
  tab.click("Take back: Replace the Honda Civic with the Toyota RAV4")
  tab.type("Effective date", "2026-06-20")
  enter_the_kia(tab, "Replace 7KLM204", "Liability", "Maria Alvarez")
  expect is_asked_again(tab)
  choose(tab, "Put the Kia Niro on full cover")
  expect adjustment(tab) == "Extra premium: $153.88"
}

test "losing a choice that wasn't picked reopens nothing" {
  tab = open_tab("/")
  choose(tab, withdraw)
  tab.click("Remove 4PRT918")
  expect badges(tab) == ["Settled", "No conflict"] and adjustment(tab) == "Refund: $678.74"
}

import test_tabs { css, open_tab, role }
import ../page_steps { changes, clear_the_form, filled_in }

with test_tabs

test "the form is filled in from the call, and is still there after a reload" {
  tab = open_tab("/")
  tab.click("Tom Okafor")
  expect tab.value("Effective date") == ""
  tab.click("Fill in the form from this call")
  tab.type("Reason", "Ada has left ")
  tab.reload()
  expect (tab.value("Effective date"), tab.value("Reported on")) == ("2026-06-20", "2026-11-18")
  expect tab.value("Reason") == "Ada has left "
  expect changes(tab) == ["Remove the Toyota Yaris", "Remove Ada Okafor as a driver"]
}

test "a date outside the policy's year is refused, and the changes wait" {
  tab = open_tab("/")
  for outside in ["2025-12-31", "2027-01-01"] {
    tab.type("Effective date", outside)
    expect tab.texts(role(:alert)) == ["Choose a date from Jan 1, 2026 to Dec 31, 2026."]
    expect (tab.count(css(".pins .pin.new")), tab.count(css(".changes li"))) == (0, 1)
  }

  tab.type("Effective date", "2026-12-31")
  expect (tab.count(role(:alert)), tab.count(css(".pins .pin.new"))) == (0, 1)
}

test "the slider and the date field follow each other" {
  tab = open_tab("/")
  expect tab.value("Effective day") == "131"
  tab.type("Effective day", "31")
  expect tab.value("Effective date") == "2026-02-01"
}

test "a change that makes no sense on the new date says so, and can be taken back" {
  tab = filled_in("Ruth Lindqvist")
  tab.type("Effective date", "2026-09-01")
  expect tab.texts(role(:alert))
    == ["Erik Lindqvist is already on the policy. Change the date, or take this back."]
  tab.click("Take back: Add Erik Lindqvist as a driver")
  expect changes(tab) == ["Move to Birch Hill Farm"]
  expect tab.count(role(:alert)) == 0
}

test "a double click takes back one change, and not the next as well" {
  tab = filled_in("Tom Okafor")
  tab.double_click("Take back: Remove the Toyota Yaris")
  expect tab.count(css(".changes li")) == 1
}

test "clearing the form asks first" {
  tab = open_tab("/")
  tab.click("Clear the form")
  tab.click("Cancel")
  expect tab.value("Effective date") == "2026-05-12"
  clear_the_form(tab)
  expect (tab.value("Effective date"), tab.count(css(".changes li"))) == ("", 0)
}

import test_tabs { css, role }
import ../page_steps { add_driver, changes, issue, without_the_swap }

with test_tabs

test "the terms are those of the effective date" {
  tab = without_the_swap()
  expect tab.texts(css("#terms .phrase > span"))
    == ["Honda Civic", "Ford Ranger", "Maria Alvarez", "Daniel Alvarez", "14 Alder Lane"]
  tab.type("Effective date", "2026-03-08")
  expect tab.texts(css("#terms .phrase > span"))
    == ["Honda Civic", "Maria Alvarez", "14 Alder Lane"]

  // The only vehicle and the only driver can't be removed.
  expect tab.count(css("#terms [aria-label^=Remove]")) == 0
  tab.type("Effective date", "2026-07-15")
  expect tab.count(css("#terms [aria-label^=Remove]")) == 5
  expect tab.value("Cover of 7KLM204") == "full"
}

test "a replacement needs a model and a plate that no other vehicle has, and keeps the driver" {
  tab = without_the_swap()
  tab.click("Replace 4PRT918")
  tab.press_in("Plate", "enter")
  expect tab.texts(role(:alert)) == ["Enter the make and model."]
  tab.type("Make and model", "Kia Soul")
  expect tab.texts(role(:alert)) == ["Enter the plate."]
  tab.type("Plate", "7klm 204")
  expect tab.texts(role(:alert)) == ["A vehicle with the plate 7KLM204 is already on the policy."]
  tab.type("Plate", "5abc-123")
  tab.type("Body", "Compact")
  tab.click(css("dialog .primary"))
  expect changes(tab) == ["Replace the Ford Ranger with the Kia Soul"]
  expect tab.texts(css(".changes small"))
    == ["4PRT918 → 5ABC123 · Compact · Liability · Daniel Alvarez"]
}

test "a dialog that's abandoned changes nothing, and starts afresh" {
  tab = without_the_swap()
  tab.click("Add a vehicle")
  tab.type("Make and model", "Kia Soul")
  tab.press("escape")
  tab.click("Add a vehicle")
  expect tab.value("Make and model") == "" and changes(tab).is_empty()
}

test "a cover or a driver that's put back leaves no change" {
  tab = without_the_swap()
  tab.type("Cover of 4PRT918", "Collision")
  tab.type("Main driver of 7KLM204", "Daniel Alvarez")
  tab.type("Cover of 4PRT918", "Full cover")
  expect changes(tab)
    == ["Put the Ford Ranger on full cover", "Make Daniel Alvarez the Honda Civic’s main driver"]
  tab.type("Cover of 4PRT918", "Liability")
  tab.type("Main driver of 7KLM204", "Maria Alvarez")
  expect changes(tab).is_empty()
}

test "a driver is known however their name is typed" {
  tab = without_the_swap()
  add_driver(tab, "daniel  ALVAREZ")
  expect tab.texts(role(:alert)) == ["Daniel Alvarez is already on the policy."]
  tab.type("Name", "leo alvarez")
  tab.click("Add")
  expect changes(tab) == ["Add Leo Alvarez as a driver"]
  expect tab.texts(css(".pins .pin.conflict")) == ["2"]
}

test "someone takes over from a main driver who leaves" {
  tab = without_the_swap()
  tab.click("Remove Daniel Alvarez")
  expect tab.is_visible("Someone has to take over the Ford Ranger.")
  tab.click(css("dialog .primary"))
  expect tab.value("Main driver of 4PRT918") == "Maria Alvarez"
  tab.click("Remove 4PRT918")
  expect changes(tab) == ["Remove Daniel Alvarez as a driver", "Remove the Ford Ranger"]
}

test "a move needs another address" {
  tab = without_the_swap()
  tab.click("Change the address")
  tab.type("Street", " 14 Alder Lane ")
  tab.click("Move")
  expect tab.texts(role(:alert)) == ["That’s the address already."]
  tab.type("Street", "1 Mill Road")
  tab.type("Area", "Rural")
  tab.click("Move")
  expect tab.texts(css(".changes small")) == ["Rural · from 14 Alder Lane"]
}

test "a vehicle is added with the body, the cover and the driver that were chosen" {
  tab = without_the_swap()
  tab.click("Add a vehicle")
  tab.type("Make and model", "Kia Soul")
  tab.type("Plate", "5ABC123")
  tab.type("Body", "SUV")
  tab.type("Cover", "Collision")
  tab.type("Main driver", "Daniel Alvarez")
  tab.click("Add")
  expect changes(tab) == ["Add the Kia Soul for Daniel Alvarez"]
  expect tab.texts(css(".changes small")) == ["5ABC123 · SUV · Collision · Daniel Alvarez"]
}

test "a driver who was entered twice on one form can't be listed twice afterward" {
  tab = without_the_swap()
  add_driver(tab, "sam reyes")
  tab.type("Main driver of 7KLM204", "sam reyes")
  tab.click("Remove sam reyes")
  tab.click(css("dialog .primary"))
  add_driver(tab, "Sam Reyes")
  issue(tab)

  tab.type("Effective date", "2026-10-01")
  add_driver(tab, "Sam Reyes")
  expect tab.texts(role(:alert)) == ["sam reyes is already on the policy."]
}

test "a plate or a name that's pasted with an invisible mark is still known" {
  tab = without_the_swap()
  tab.click("Add a vehicle")
  tab.type("Make and model", "Honda Civic")
  tab.paste("Plate", "7KLM204\u{200e}")
  tab.click("Add")
  expect tab.texts(role(:alert)) == ["A vehicle with the plate 7KLM204 is already on the policy."]
  tab.click("Cancel")

  add_driver(tab, "\u{202a}Leo Alvarez\u{202c}")
  expect tab.texts(css(".pins .pin.conflict")) == ["2"]
}

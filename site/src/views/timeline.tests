import test_tabs { css, open_tab }

with test_tabs

test "the timeline shows the traded car, the rates and the amendment in conflict" {
  tab = open_tab("/")
  expect tab.texts(css(".pins .pin")) == ["1", "New", "2", "3"]
  expect tab.texts(css(".pins .pin.conflict")) == ["2"]
  expect tab.texts(css(".bar")) == ["$640.00", "$1,360.00", "$1,500.00", "$1,680.00", "$2,106.00"]
  expect (tab.count(css(".bar .extra")), tab.count(css(".bar .refund"))) == (1, 2)
  expect tab.attribute(css(".span.added"), "aria-label")
    == "May 12 – Dec 31: Not covered → Liability · Maria Alvarez"
  expect tab.texts(css(".span.removed"))
    == ["Liability · Maria Alvarez", "Full cover · Maria Alvarez"]
}

test "spans and bars are drawn to scale" {
  tab = open_tab("/")
  year = tab.bounding_box(css(".rates"))
  rav4 = tab.bounding_box(css(".span.added"))

  // May 12 has 131 days before it, and 234 from it on.
  expect (rav4.x - year.x - year.width * 131.0 / 365.0).abs() < 1.0
  expect (rav4.width - year.width * 234.0 / 365.0).abs() < 1.0

  // The tallest bar is 90 pixels for $2,548, so the $140 that the SUV adds is 4 whole ones.
  expect tab.bounding_box(css(".bar .extra")).height == 4.0
}

test "the months, the pins and the locked days share one scale" {
  tab = open_tab("/")
  year = tab.bounding_box(css(".rates"))
  placed = [
    (tab.bounding_box(css(".months span", text: "Mar")).x, 59.0),
    (tab.bounding_box(css(".post.new")).x, 131.0),
    (tab.bounding_box(css(".post.conflict")).x, 195.0),
    (year.x + tab.bounding_box(css(".overlay .past")).width, 131.0),
  ]
  for (x, day) in placed { expect (x - year.x - year.width * day / 365.0).abs() < 1.0 }

  // The last bar is the $2,548 that it was, of which $2,106 is left.
  expect tab.bounding_box(css(".bar:last-child .same")).height == 74.0
  expect tab.bounding_box(css(".bar:last-child .refund")).height == 15.0
}

test "two cars of one model have their plates beside their lanes" {
  tab = open_tab("/")
  tab.click("Add a vehicle")
  tab.type("Make and model", "Honda Civic")
  tab.type("Plate", "5NEW123")
  tab.click("Add")
  expect tab.texts(css(".lane .name"))[..4]
    == ["Honda Civic 7KLM204", "Ford Ranger", "Toyota RAV4", "Honda Civic 5NEW123"]
}

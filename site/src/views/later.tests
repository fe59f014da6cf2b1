import test_tabs { css, open_tab }
import ../page_steps {
  add_driver, badges, choices, choose, cover_the_rav4, filled_in, issue, notice_count, raised,
  withdraw, without_the_swap,
}

with test_tabs

test "July's upgrade of the Civic is raised, and the other later changes are kept" {
  tab = open_tab("/")
  expect tab.texts(css("#later h4"))
    == ["Leo has passed his driving test", "The family has moved into town"]
  expect badges(tab) == ["Needs a decision", "No conflict"]
  expect tab.texts(css(".kept")) == [
    "Add Leo Alvarez as a driver (Under 25)",
    "Move to 220 Harbor Street (City · from 14 Alder Lane)",
  ]
  expect raised(tab) == [
    "Put the Honda Civic on full cover (7KLM204 · was on liability). The Honda Civic with the plate 7KLM204 isn’t on the policy on that day.",
  ]
  expect choices(tab) == [cover_the_rav4, "Put the Ford Ranger on full cover", withdraw]

  choose(tab, cover_the_rav4)
  expect badges(tab) == ["Settled", "No conflict"]
  expect tab.texts(css(".span.added"))
    == ["Liability · Maria Alvarez", "Full cover · Maria Alvarez"]
}

test "a decision is asked for again once it no longer fits" {
  tab = open_tab("/")
  choose(tab, cover_the_rav4)
  tab.type("Cover of 9TRV551", "Collision")
  expect badges(tab) == ["Needs a decision", "No conflict"]
  expect tab.count(css(".choices :checked")) == 0
}

test "a change that was to be withdrawn is kept if its conflict goes away" {
  tab = open_tab("/")
  choose(tab, withdraw)
  tab.click("Take back: Replace the Honda Civic with the Toyota RAV4")
  expect badges(tab) == ["No conflict", "No conflict"]
  expect tab.texts(css(".kept"))
    .has("Put the Honda Civic on full cover (7KLM204 · was on liability)")
}

test "settling one conflict can clear another that followed from it" {
  tab = filled_in("Tom Okafor")
  expect tab.count(css(".clash.open")) == 3
  choose(tab, "Add the Mazda MX-5 for Tom Okafor")
  expect tab.count(css(".clash.open")) == 1
  expect tab.texts(css(".kept"))
    == ["Put the Mazda MX-5 on full cover (8ZMX005 · was on collision)"]
}

test "a date after the last amendment has nothing to replay" {
  tab = open_tab("/")
  tab.type("Effective date", "2026-08-24")
  expect tab.is_visible("There are none after this date, so nothing needs replaying.")
  expect badges(tab).is_empty()
}

test "a driver's removal is raised if it would hand over a vehicle that it wasn't written for" {
  tab = without_the_swap()
  tab.type("Effective date", "2026-09-01")
  tab.click("Remove Daniel Alvarez")
  expect tab.is_visible("Someone has to take over the Ford Ranger.")
  tab.type("New main driver", "Leo Alvarez")
  tab.click(css("dialog .primary"))
  issue(tab)

  tab.type("Effective date", "2026-05-12")
  tab.type("Main driver of 7KLM204", "Daniel Alvarez")
  expect badges(tab) == ["No conflict", "No conflict", "Needs a decision"]
  expect tab.texts(css(".choices small")) == [
    "Maria Alvarez takes over their vehicles",
    "Leo Alvarez takes over their vehicles",
    "It stays on the record, but has no effect",
  ]

  // Leo is under 25, which adds $842.40 a year to the Civic for 122 days.
  tab.click(css(".choices small", text: "Leo Alvarez takes over their vehicles"))
  expect tab.texts(css(".summary dd")) == ["$1,887.19", "$2,168.76", "$281.57"]
  expect tab.is_enabled("Review the notice")
}

test "a conflict and the notice say which of two Civics a later change was for" {
  tab = without_the_swap()
  tab.click("Replace 7KLM204")
  tab.type("Make and model", "Honda Civic")
  tab.type("Plate", "5NEW123")
  tab.click(css("dialog .primary"))
  expect tab.has_text(css(".clash p"), "The Honda Civic with the plate 7KLM204 isn’t on the policy")

  choose(tab, withdraw)
  tab.click("Review the notice")
  expect tab.has_text(css(".letter .later"), "Put the Honda Civic on full cover (7KLM204")
}

test "a conflict shows the age that withdrawing a later change would lose" {
  tab = open_tab("/")
  add_driver(tab, "Leo Alvarez")
  expect tab.has_text(css(".clash p"), "Add Leo Alvarez as a driver (Under 25)")
}

test "each later change says all that its own notice did, on the form and on the new notice" {
  set_time_limit(120s)
  tab = open_tab("/")
  tab.click(each("Maria Alvarez", "Tom Okafor", "Ruth Lindqvist"))
  if tab.value("Effective date") == "" { tab.click("Fill in the form from this call") }

  // Each sample's call goes before its last two notices.
  last = notice_count(tab)
  var wanted = List<Text>()
  for number in last - 1..=last {
    tab.click("Read notice {number}")
    wanted.append(tab.texts(css(".own .phrase > *")))
    tab.click("Close")
  }

  on_the_form = tab.texts(css(".kept, .clash p")).join(" ")
  for position in 0..5 {
    last_choice = css("#conflict-{position} label:last-child")
    if tab.count(last_choice) > 0 { tab.click(last_choice) }
  }

  tab.click("Review the notice")
  on_the_notice = tab.texts(css(".later .change")).join(" ")
  expect wanted.size >= 6
  expect wanted.filter(it => not on_the_form.contains(it) or not on_the_notice.contains(it)) == []
}

// Each sample's call, from the form to the new premium. Maria's is the example in README.md.
import test_tabs { BrowserTab, css, open_tab }
import ./page_steps { choose, figures, issue, premium }

with test_tabs

fn filled_in(holder: Str) -> BrowserTab {
  tab = open_tab("/")
  tab.click(holder)
  tab.click("Fill in the form from this call")
  tab
}

test "Maria's full cover moves to the car that she bought" {
  tab = open_tab("/")
  choose(tab, "Put the Toyota RAV4 on full cover")
  expect figures(tab) == ["$1,723.28", "$1,892.12", "Extra premium", "$168.84"]
  issue(tab)
  expect premium(tab) == ["$1,892.12"]
}

test "Tom keeps the Mazda, and stops paying for Ada and her Yaris" {
  tab = filled_in("Tom Okafor")
  choose(tab, "Add the Mazda MX-5 for Tom Okafor")
  tab.click(css(".clash[aria-label^='Put the Toyota Yaris'] label:last-child"))
  expect figures(tab) == ["$3,944.98", "$2,567.23", "Refund", "$1,377.75"]
  issue(tab)
  expect premium(tab) == ["$2,567.23"]
}

test "Ruth's grandson is added once, and she moves on from the farm" {
  tab = filled_in("Ruth Lindqvist")
  tab.click(css(".clash[aria-label^='Add Erik Lindqvist'] label:last-child"))
  choose(tab, "Move to 3 Linden Court")
  expect figures(tab) == ["$1,919.41", "$1,720.40", "Refund", "$199.01"]
  issue(tab)
  expect premium(tab) == ["$1,720.40"]
}

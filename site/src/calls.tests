// Each sample's call, from the form to the new premium. Maria's is the example in README.md.
import test_tabs { open_tab }
import ./page_steps { choose, cover_the_rav4, figures, filled_in, issue, premium, withdraw_change }

with test_tabs

test "Maria's full cover moves to the car that she bought" {
  tab = open_tab("/")
  choose(tab, cover_the_rav4)
  expect figures(tab) == ["$1,723.28", "$1,892.12", "Extra premium", "$168.84"]
  issue(tab)
  expect premium(tab) == ["$1,892.12"]
}

test "Tom keeps the Mazda, and stops paying for Ada and her Yaris" {
  tab = filled_in("Tom Okafor")
  choose(tab, "Add the Mazda MX-5 for Tom Okafor")
  withdraw_change(tab, "Put the Toyota Yaris")
  expect figures(tab) == ["$3,944.98", "$2,567.23", "Refund", "$1,377.75"]
  issue(tab)
  expect premium(tab) == ["$2,567.23"]
}

test "Ruth's grandson is added once, and she moves on from the farm" {
  tab = filled_in("Ruth Lindqvist")
  withdraw_change(tab, "Add Erik Lindqvist")
  choose(tab, "Move to 3 Linden Court")
  expect figures(tab) == ["$1,919.41", "$1,720.40", "Refund", "$199.01"]
  issue(tab)
  expect premium(tab) == ["$1,720.40"]
}

import test_tabs { css, open_tab, role }
import ../page_steps { issue, start_over }

test "a new policy is opened once it's complete, and can be amended" with test_tabs {
  set_time_limit(120s)
  tab = open_tab("/")
  tab.click("New policy")
  tab.click("Open the policy")
  expect tab.texts(role(:alert)) == ["Enter the policyholder’s name."]
  tab.type("Name", "Noor Haddad")
  tab.type("Street", "5 Fig Row")
  tab.type("Make and model", "Skoda Octavia")
  tab.type("Plate", "nh 5")
  tab.type("First day", "9999-06-01")
  expect tab.texts(role(:alert)) == ["That first day is too far off."]
  tab.type("First day", "2028-01-01")
  tab.click("Open the policy")
  expect tab.is_visible("Policy AU-1044 · Jan 1, 2028 to Dec 31, 2028")
  expect tab.is_visible("This policy hasn’t been changed yet.")

  // Full cover adds $480 a year, and July 2 begins the second half of a leap year.
  tab.type("Effective date", "2028-07-02")
  tab.type("Cover of NH5", "Full cover")
  expect tab.texts(css(".summary dd")) == ["$640.00", "$880.00", "$240.00"]
  issue(tab)
  expect tab.has_text(css("#on-file li"), "Put the Skoda Octavia on full cover")

  tab.click("Start over")
  tab.click("Cancel")
  expect tab.count(role(:tab)) == 4
  start_over(tab)
  expect tab.texts(role(:tab)) == ["Maria Alvarez", "Tom Okafor", "Ruth Lindqvist"]
}

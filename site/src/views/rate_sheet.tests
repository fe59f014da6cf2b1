import test_tabs { css, open_tab }

test "the rate sheet has every rate" with test_tabs {
  tab = open_tab("/")
  tab.click("Rates")
  expect tab.texts(css(".sheet dd")).join(" ")
    == "$520.00 $600.00 $740.00 $680.00 $1,100.00 × 1.00 × 1.45 × 1.80 × 0.90 × 1.00 × 1.30 × 1.60 × 1.00 × 1.15 $180.00 $40.00 $60.00"
  tab.click("Close")
  expect tab.count(css(".sheet")) == 0
}

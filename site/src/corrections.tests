// Correcting and reversing the notices on file.
import test_tabs { css }
import ./page_steps { adjustment, issue, marks, open_saved, premium }

with test_tabs

// Maria's folder, as it was saved by the page that couldn't put a notice right. In the first,
// notice 4 swaps the Civic for the RAV4 and withdraws July's full cover. In the second, notice 5
// splits September's replacement, and the form withdraws one of the parts.
const cover_withdrawn: [u8] = embed "golden/cover_withdrawn.json"
const split_and_form: [u8] = embed "golden/split_and_form.json"

test "a saved notice that withdrew a change opens as it was" {
  tab = open_saved(cover_withdrawn)
  expect premium(tab) == ["$1,553.14"]
  tab.click("Read notice 4")
  expect tab.is_visible("Refund: $170.14") and marks(tab) == ["Kept", "Withdrawn", "Kept"]
}

test "a saved form still has its decision on a part of a split" {
  tab = open_saved(split_and_form)
  expect premium(tab) == ["$2,585.78"] and adjustment(tab) == "Refund: $93.92"
  expect tab.texts(css("#change-form h3")) == ["New amendment"]
  issue(tab)
  expect premium(tab) == ["$2,491.86"]
}

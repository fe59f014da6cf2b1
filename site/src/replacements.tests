// Amendments that are backdated to before September's replacement of Maria's Ranger with a Kia.
import test_tabs { BrowserTab, css, open_tab, role }
import ./page_steps { figures, issue }

with test_tabs

fn premium(tab: BrowserTab) -> List<Text> { tab.texts(css("#on-file header b")) }
fn marks(tab: BrowserTab) -> List<Text> { tab.texts(css(".later .badge")) }

// Maria's folder, as it was saved by the page that never raised a replacement for its cover, and
// offered only one part of one. Each of the two amendments is there on the form, and as issued.
const cover_ended_form: [u8] = embed "golden/cover_ended_form.json"
const cover_ended_issued: [u8] = embed "golden/cover_ended_issued.json"
const one_part_form: [u8] = embed "golden/one_part_form.json"
const one_part_issued: [u8] = embed "golden/one_part_issued.json"

fn open_saved(saved: [u8]) -> BrowserTab {
  tab = open_tab("/")
  tab.store(:unsent, "desk", saved.utf8_lossy())
  tab.reload()
  expect tab.count(role(:alert)) == 0
  tab
}

test "a saved notice that let a backdated cover end unseen still stands" {
  tab = open_saved(cover_ended_issued)
  expect tab.count(css("#on-file li")) == 5 and premium(tab) == ["$1,919.86"]
  tab.type("Effective date", "2026-09-01")
  expect tab.value("Cover of 5KIA300") == "liability"
  tab.click("Read notice 5")
  expect marks(tab) == ["Kept", "Kept", "Kept", "Kept"]
  expect tab.is_visible("Extra premium: $170.51")
}

test "a saved notice that made only one part of a replacement still stands" {
  tab = open_saved(one_part_issued)
  expect tab.count(css("#on-file li")) == 5 and premium(tab) == ["$2,533.99"]
  tab.type("Effective date", "2026-09-01")
  expect tab.texts(css(".vehicle .phrase > span")) == ["Honda Civic", "Ford Ranger", "Kia Niro"]
  expect tab.value("Cover of 5KIA300") == "full"
  expect tab.value("Main driver of 5KIA300") == "Daniel Alvarez"
  tab.click("Read notice 5")
  expect marks(tab) == ["Kept", "Kept", "Kept", "Rewritten"]
  expect tab.is_visible("Extra premium: $180.14")
}

test "a saved form that backdates a cover still has its change" {
  tab = open_saved(cover_ended_form)
  expect premium(tab) == ["$1,749.35"] and tab.value("Effective date") == "2026-05-12"
  expect tab.texts(css(".changes .phrase > span")) == ["Put the Ford Ranger on full cover"]
}

test "a saved form that chose one part still has that decision" {
  tab = open_saved(one_part_form)
  expect figures(tab) == ["$2,353.85", "$2,533.99", "Extra premium", "$180.14"]
  issue(tab)
  expect premium(tab) == ["$2,533.99"]
}

import json
import ./fixtures { bo, cy, date, flat, home, new_policy }

// Amendments 1 and 2 add a driver each on February 1, and 3 is backdated to before them.
fn amended() -> Folder {
  var policy = new_policy()
  policy.issue(Draft { effective: date("2026-02-01"), changes: [:add_driver(bo)] })
  policy.issue(Draft { effective: date("2026-02-01"), changes: [:add_driver(cy)] })
  policy.issue(Draft { effective: date("2026-01-11"), changes: [:move(home, flat)] })
  Folder(policy)
}

test "a saved folder isn't read if its notices and its history disagree" {
  saved = json.encode(amended())
  expect json.try_decode<Folder>(saved) == amended()

  (sound, damaged) = each(
    // An entry has no notice, or has another amendment's.
    (`"amendment":3,"day":10,"written"`, `"amendment":4,"day":10,"written"`),
    (`"amendment":2,"day":31,"written"`, `"amendment":1,"day":31,"written"`),
    // A notice has another number, day or change than its entries.
    (`"amendment":3,"day":10,"reason"`, `"amendment":2,"day":10,"reason"`),
    (`"amendment":3,"day":10,"reason"`, `"amendment":3,"day":11,"reason"`),
    (`"changes":[{"add_driver":{"name":"Cy"`, `"changes":[{"add_driver":{"name":"Di"`),
    // A charge is for an amendment that has no notice.
    (`"amendment":3,"day":10,"now"`, `"amendment":4,"day":10,"now"`),
  )
  expect saved.contains(sound)
  expect json.try_decode<Folder>(saved.replace(sound, damaged)) is none
}

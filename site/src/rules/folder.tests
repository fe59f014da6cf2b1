import json
import ./fixtures { bo, civic, cy, date, flat, home, new_policy }
import ./settling { settled }
import ./spelling
import ./terms { Driver }

// Amendments 1 and 2 add a driver each on February 1, and 3 is backdated to before them.
fn amended() -> Folder {
  var policy = new_policy()
  policy.issue(Draft { effective: date("2026-02-01"), changes: [:add_driver(bo)] })
  policy.issue(Draft { effective: date("2026-02-01"), changes: [:add_driver(cy)] })
  policy.issue(Draft { effective: date("2026-01-11"), changes: [:move(home, flat)] })
  Folder(policy)
}

test "a saved folder isn't read if its notices and its history disagree" {
  saved = json.encode(amended())
  expect json.try_decode<Folder>(saved) == amended()

  (sound, damaged) = each(
    // An entry has no notice, or has another amendment's.
    (`"amendment":3,"day":10,"written"`, `"amendment":4,"day":10,"written"`),
    (`"amendment":2,"day":31,"written"`, `"amendment":1,"day":31,"written"`),
    // A notice has another number, day or change than its entries.
    (`"amendment":3,"day":10,"reason"`, `"amendment":2,"day":10,"reason"`),
    (`"amendment":3,"day":10,"reason"`, `"amendment":3,"day":11,"reason"`),
    (`"changes":[{"add_driver":{"name":"Cy"`, `"changes":[{"add_driver":{"name":"Di"`),
    // A charge is for an amendment that has no notice.
    (`"amendment":3,"day":10,"now"`, `"amendment":4,"day":10,"now"`),
  )
  expect saved.contains(sound)
  expect json.try_decode<Folder>(saved.replace(sound, damaged)) is none
}

test "a saved folder isn't read if a correction doesn't match the notice that it names" {
  var policy = copy amended().policy
  policy.issue(Draft {
    effective: date("2026-02-01"),
    changes: [:add_driver(Driver { ..bo, age: :adult })],
    undoes: 1,
  })

  saved = json.encode(Folder(policy))
  expect json.try_decode<Folder>(saved) == Folder(policy)

  sound = `"undone":{"amendment":1,"day":31,"rank":1,`
  damaged = each(
    `"undone":{"amendment":2,"day":31,"rank":2,`,
    `"undone":{"amendment":4,"day":31,"rank":1,`,
    `"undone":{"amendment":1,"day":30,"rank":1,`,
    `"undone":{"amendment":1,"day":31,"rank":0,`,
  )
  expect saved.contains(sound)
  expect json.try_decode<Folder>(saved.replace(sound, damaged)) is none
}

test "a name that an older save spells two ways is spelled as it's listed" {
  var policy = new_policy()
  policy.issue(Draft {
    effective: date("2026-02-01"),
    changes: [
      :add_driver(Driver { ..bo, name: "bo" }),
      :remove_driver("bo", none),
      :add_driver(bo),
    ],
  })

  folder = Folder(policy, draft: Draft { effective: date("2026-06-01") })
  expect spelling.driver(Driver { ..bo, name: "BO" }, folder.known_terms()) == bo
}

type Pick = Int where 0 <= it <= 2
type Step = add(spelled: Pick) | hand_over | remove | issue(next_day: Pick)

// Issues the form if it can be, withdrawing whatever it raises.
fn issue_by_withdrawing(edit folder: Folder) {
  folder.draft = settled(folder.policy, folder.draft, _ => :withdraw)
  if folder.policy.preview(folder.draft) is some(it) and it.is_ready() { folder.issue(it.notice) }
}

test "a driver has one spelling all year, whatever is typed and in whatever order" (
  steps: [Step; 12],
) {
  set_time_limit(120s)
  var folder = Folder(new_policy(), draft: Draft { effective: date("2026-06-01") })
  for step in steps {
    previewed = folder.policy.preview(folder.draft) else panic("the day is in the year")
    terms = previewed.replay.history.terms_on(previewed.notice.day)
    newest = terms.drivers[terms.drivers.size - 1].name
    change: Change = match step {
      :add(spelled) => {
        typed = Driver { name: ["Bo Li", "bo li", "BO  LI"][spelled], age: :adult }
        :add_driver(spelling.driver(typed, folder.known_terms()))
      }
      :hand_over => :set_driver(civic, "Ann", newest)
      :remove => :remove_driver(newest, "Ann")
      :issue(next_day) => {
        issue_by_withdrawing(edit folder)
        folder.draft.effective = folder.policy.date_of(100 * next_day)
        continue
      }
    }

    if change.fits(terms) { folder.add_change(change) }
  }

  issue_by_withdrawing(edit folder)
  names = Set.of(folder.policy.history.versions.flat_map(it => it.drivers).map(it => it.name))
  expect names.size <= 2
}

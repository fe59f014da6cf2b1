// Finds how the changes on file stood before a notice that's being put right disturbed them. It
// goes by the notices' own records, so it also works for those that earlier versions issued.
import ./history { Entry, History }
import ./notice { Notice }
import ./policy { later_as_charged }
import ./terms { Change }

// A change as it stood before this notice rewrote, split or withdrew it. If it's in parts now, the
// `is_whole` change would take the place of them all.
pub data Original { notice: Int, change: Change, is_whole: Bool = false }

// The ways in which entries on file could be restored, by the entries' positions.
pub type Originals = Map<Int, List<Original>>

// Positions shift from one notice to the next, but a change is always its amendment's `nth`. No two
// of its parts are written alike.
data Identity { amendment: Int, nth: Int, part: Change? }

// The entries have to begin where an amendment does.
fn identities(entries: [Entry]) -> List<Identity> {
  var counts = Map<Int, Int>(), found = List<Identity>()
  for entry in entries {
    edit nth = counts.get_or_insert(entry.amendment, 0)
    if entry.as_entered() is not none { nth += 1 }
    found.push(Identity {
      amendment: entry.amendment,
      nth,
      part: entry.part.map(_ => entry.written),
    })
  }

  found
}

// How each change stood before the first decision on it by the `undone` notice, or by any that it
// corrected, however far back.
fn before_decisions(notices: [Notice], undone: Int?) -> Map<Identity, Original> {
  var stood = Map<Identity, Original>(), next = undone
  for notice in reverse notices {
    if notice.amendment != next { continue }
    next = notice.undone?.amendment

    entries = later_as_charged(notice)
    for i, identity in identities(entries) {
      if notice.later[i].conflict?.decision is some(:rewrite(_) | :split(_) | :withdraw)
          and entries[i].effect() is some(change) {
        stood[identity] = Original { notice: notice.amendment, change }
      }
    }
  }

  stood
}

// A change is left out if it already stands as it did. One that's in parts is listed under the
// first.
pub fn originals(on_file: History, notices: [Notice], undone: Int?) -> Originals {
  // An ordinary amendment restores nothing.
  claim if undone is none { result.is_empty() }

  var found = Map<Int, List<Original>>()
  if undone is none { return found }
  stood = before_decisions(notices, undone)
  for position, identity in identities(on_file.entries) {
    entry = on_file.entries[position]
    if entry.part is some(:first(_))
        and stood.get(Identity { ..identity, part: none }) is some(whole) {
      found[position] = [Original { ..whole, is_whole: true }]
    }

    if stood.get(identity) is some(original) and original.change != entry.effect() {
      found.get_or_insert(position, []).push(original)
    }
  }

  found
}

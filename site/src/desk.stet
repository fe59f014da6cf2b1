// The page's state: the folders, which are saved in the browser, and the one that's open.
import json { Json }
import storage
import time { Date }
import ./rules/folder { Folder }
import ./rules/notice { Notice }
import ./rules/policy { Draft, NotReady, Policy }
import ./rules/replay { Ruling }
import ./rules/stretches { compare }
import ./rules/terms { Change, Terms }
import ./samples

data Saved { folders: List<Folder> } where not @folders.is_empty()
Saved is Json { is_saved = true }

const store_key = "desk"

live fresh = Saved { folders: samples.folders() }

// Only :unsent outlasts a crash. Earlier versions of the page saved in :local, and if there's no
// room for a copy, that's used where it is. Another tab may move it at any time, and a slot stays
// in its area, so there's a slot for each.
var is_unmoved = not move_earlier_save()
live lasting = storage.slot(store_key, @fresh, area: :unsent)
live unmoved = storage.slot(store_key, @fresh, area: :local)
live other_tabs = storage.watch(store_key, on.outside_change: look_again())

fn has_unmoved_save() -> Bool {
  Storage.get(:unsent, store_key) is none and Storage.get(:local, store_key) is not none
}

// It's moved as it is, even if it can't be read. This is false if there's no room.
fn move_earlier_save() -> Bool {
  if Storage.get(:unsent, store_key) is not none { return true }
  earlier = Storage.get(:local, store_key) else return true
  if not Storage.set(:unsent, store_key, earlier) { return false }
  _ = Storage.set(:local, store_key, none)
  true
}

fn look_again() {
  @is_unmoved = has_unmoved_save()
  if @is_unmoved { @unmoved.read_again() } else { @lasting.read_again() }
}

// What can't be read may hold issued notices, which another version of the page could still read.
// So nothing is saved over it, and meanwhile any work on the samples is only kept here.
var unsaved = @fresh

// Each tab has its own open folder.
live chosen = storage.slot("open-policy", "", area: :session)

live stored = if @is_unmoved { @unmoved.value } else { @lasting.value }
live has_failed = if @is_unmoved { @unmoved.has_failed } else { @lasting.has_failed }
pub live is_unreadable = if @is_unmoved { @unmoved.is_unreadable } else { @lasting.is_unreadable }
pub live folders = if @is_unreadable { @unsaved.folders } else { @stored.folders }
pub live folder = @folders.first_where(it => it.policy.number == @chosen.value) else @folders[0]
pub live policy = @folder.policy
pub live draft = @folder.draft
pub live preview = @policy.preview(@draft)

// Until the form has a date, the year is shown as it is on file.
pub live stretches = @preview?.notice.stretches else compare(@policy.history, @policy.history)

pub live open_conflicts = if @preview is some(it) {
  it.replay.to_settle().map(i => it.replay.later[i])
} else {
  []
}

pub fn has_open_conflict(amendment: Int) -> Bool {
  @open_conflicts.any(it => it.entry.amendment == amendment)
}

pub fn open(number: Str) { @chosen.set(number) }

// A tab that was frozen may have missed another's save or move, so this looks again.
fn may_save() -> Bool {
  look_again()
  not @is_unreadable
}

fn change_saved<R: Owned, E>(make_change: pure fn(edit Saved) -> R fails E) -> R fails E {
  if not may_save() { return make_change(edit @unsaved) }
  if @is_unmoved { @unmoved.change(make_change) } else { @lasting.change(make_change) }
}

// This is none if the open folder has gone, because another tab has just started over.
fn change_folder<R: Owned, E>(make_change: pure fn(edit Folder) -> R fails E) -> ignorable R?
    fails E {
  number = copy @policy.number
  change_saved(saved => {
    at = try saved.folders.find_where(it => it.policy.number == number)
    some(make_change(edit saved.folders[at]))
  })
}

pub fn set_effective(date: Date?) { change_folder(it => it.draft.effective = date) }
pub fn set_reported(date: Date?) { change_folder(it => it.draft.reported = date) }
pub fn set_reason(reason: Str) { change_folder(it => it.draft.reason = reason) }
pub fn set_draft(draft: Draft) { change_folder(it => it.draft = draft) }
pub fn add_change(change: Change) { change_folder(it => it.add_change(change)) }

// Another tab may have put the notice right by now, and then the form is left as it is.
pub fn begin_correction(amendment: Int) {
  change_folder(it => if it.policy.correction(amendment) is some(draft) { it.draft = draft })
}

pub fn begin_reversal(amendment: Int) {
  change_folder(it => if it.policy.reversal(amendment) is some(draft) { it.draft = draft })
}

pub fn take_back(position: Size) {
  change_folder(it => if position < it.draft.changes.size { _ = it.draft.changes.remove(position) })
}

pub fn rule(position: Int, ruling: Ruling) {
  change_folder(it => it.draft.rulings[position] = ruling)
}

pub data NotSaved {}

// A notice only counts as issued once it has been saved.
pub fn issue(reviewed: Notice) {
  if not may_save() { fail NotSaved {} }

  unissued = change_folder(it => {
    was = copy it
    it.issue(reviewed)
    was
  }) else fail NotReady {}

  if @has_failed {
    // The slot keeps a change that it couldn't save, and would save it along with the next one.
    change_folder(it => it = unissued)
    fail NotSaved {}
  }
}

// Opens a folder for a policy that has no amendments yet.
pub fn add_policy(holder: Str, start: Date, opening: Terms) {
  number = change_saved(saved => {
    next = "AU-{samples.first_number + saved.folders.size}"
    added = Policy.open(next, holder, start, opening) else panic("the dialog checks the start date")
    saved.folders.push(Folder(added))
    next
  })

  open(number)
}

pub fn start_over() {
  _ = Storage.set(:local, store_key, none)
  look_again()

  // The slot already stands in the samples for what it can't read, so setting them saves nothing.
  if @is_unreadable { _ = Storage.set(:unsent, store_key, none) }
  @lasting.set(@fresh)
  @unsaved = @fresh
  open("")
}

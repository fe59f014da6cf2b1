// Keeps the folders in the browser's storage, and the same in every tab.
import json { Json }
import storage
import ./rules/folder { Folder }
import ./samples

pub data Saved { folders: List<Folder> } where not @folders.is_empty()
pub Saved is Json { is_saved = true }

const store_key = "desk"

live fresh = Saved { folders: samples.folders() }

// Only :unsent outlasts a crash. Earlier versions of the page saved in :local, and if there's no
// room for a copy, that's used where it is. Another tab may move it at any time.
var is_unmoved = {
  move_earlier_save()
  unmoved_save() is not none
}

fn unmoved_save() -> Text? {
  if Storage.get(:unsent, store_key) is none { Storage.get(:local, store_key) } else { none }
}

// It's moved as it is, even if it can't be read.
fn move_earlier_save() {
  earlier = unmoved_save() else return
  if Storage.set(:unsent, store_key, earlier) { _ = Storage.set(:local, store_key, none) }
}

// A slot stays in its area, so there's one for each. Stet can't keep a slot in a variable or return
// one, so the three ways to use the save each pick theirs: `in_use`, `reload` and `write`.
live lasting = storage.slot(store_key, @fresh, area: :unsent)
live unmoved = storage.slot(store_key, @fresh, area: :local)
live other_tabs = storage.watch(store_key, on.outside_change: reload())

data Reading { saved: Saved, is_unreadable: Bool, has_failed: Bool }

fn reading(slot: storage.slot<Saved>) -> Reading {
  Reading { saved: slot.value, is_unreadable: slot.is_unreadable, has_failed: slot.has_failed }
}

live in_use = if @is_unmoved { reading(@unmoved) } else { reading(@lasting) }

// Finds where the save is now, and reads it again. A tab that was frozen may have missed another's
// save or move, so this comes before each write.
pub fn reload() {
  @is_unmoved = unmoved_save() is not none
  if @is_unmoved { @unmoved.read_again() } else { @lasting.read_again() }
}

fn write<R: Owned, E>(make_change: pure fn(edit Saved) -> R fails E) -> R fails E {
  if @is_unmoved { @unmoved.change(make_change) } else { @lasting.change(make_change) }
}

// What can't be read may hold issued notices, which another version of the page could still read.
// So nothing is saved over it, and meanwhile any work on the samples is only kept here.
var unsaved = @fresh

pub live is_unreadable = @in_use.is_unreadable
pub live folders = if @is_unreadable { @unsaved.folders } else { @in_use.saved.folders }

// The latest change couldn't be saved. It stays in `folders`, and is saved along with the next.
pub live has_failed = @in_use.has_failed

pub fn change<R: Owned, E>(make_change: pure fn(edit Saved) -> R fails E) -> R fails E {
  reload()
  if @is_unreadable { make_change(edit @unsaved) } else { write(make_change) }
}

// Puts the samples in place of whatever is saved, in either area.
pub fn erase() {
  _ = Storage.set(:local, store_key, none)
  reload()

  // The slot already stands in the samples for what it can't read, so setting them saves nothing.
  if @is_unreadable { _ = Storage.set(:unsent, store_key, none) }
  @lasting.set(@fresh)
  @unsaved = @fresh
}

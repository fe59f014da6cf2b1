// The page's state: the folders, which are saved in the browser, and the one that's open.
import json { Json }
import storage
import ./rules/folder { Folder }
import ./rules/stretches { compare }
import ./samples

data Saved { folders: List<Folder> } where not @folders.is_empty()
Saved is Json

live store = storage.slot("desk", Saved { folders: samples.folders })

// Each tab has its own open folder.
live chosen = storage.slot("open-policy", "", area: :session)

pub live folders = @store.value.folders
pub live folder = @folders.first_where(it => it.policy.number == @chosen.value) else @folders[0]
pub live policy = @folder.policy
pub live draft = @folder.draft
pub live preview = @policy.preview(@draft)

// Until the form has a date, the year is shown as it is on file.
pub live stretches = @preview?.notice.stretches else compare(@policy.history, @policy.history)

pub live open_conflicts = (@preview?.replay.later else []).filter(it => it.is_open())

pub fn has_open_conflict(amendment: Int) -> Bool {
  @open_conflicts.any(it => it.entry.amendment == amendment)
}

pub fn open(number: Str) { @chosen.set(number) }

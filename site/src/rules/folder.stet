// All that the desk keeps about one policy.
import json { Json }
import ./drafting
import ./policy { Draft, Policy }
import ./terms { Change }

// What a customer has asked for, and the form as it would be filled in from that.
pub data Request { message: Text, draft: Draft }

pub data Folder { policy: Policy, draft: Draft = Draft {}, request: Request? = none }
pub Folder is Json

pub fn Folder.add_change(edit self, change: Change) {
  day = @policy.day_of(@draft.effective) else return
  @draft.changes = drafting.with_change(@policy.history.terms_on(day), @draft.changes, change)
}

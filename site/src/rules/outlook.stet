// What the rest of its amendment means for one entry.
import json { Json }
import ./terms { Terms }

// What the rest of its amendment means for an entry. A removal of the only vehicle `is_followed` if
// another would be added after it, and `is_held_back` if it's only for want of one that it isn't
// made.
//
// Then the old vehicle stays, and may have the plate that a new one needs. That isn't what the
// administrator has to settle, so the new one is raised on the terms that it's `supposed` to meet,
// without the old.
pub data Outlook { is_followed: Bool = false, is_held_back: Bool = false, supposed: Terms? = none }
pub Outlook is Json { omits_defaults = true }

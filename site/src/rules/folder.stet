// All that the desk keeps about one policy.
import json { Json }
import ./policy { Draft, Policy }

// What a customer has asked for, and the form as it would be filled in from that.
pub data Request { message: Text, draft: Draft }

pub data Folder { policy: Policy, draft: Draft = Draft {}, request: Request? = none }
pub Folder is Json

// What the rest of its amendment means for one entry. vacancy.stet tells the whole rule and works
// this out. Other code only passes it on, and asks it the questions here.
import json { Json }
import ./terms { Change, Problem, Terms }

// Most entries have the default, since their amendment doesn't take off the only vehicle.
pub data Outlook { is_followed: Bool = false, is_held_back: Bool = false, supposed: Terms? = none }
pub Outlook is Json { omits_defaults = true }

// The outlook of a change after which its amendment adds a vehicle.
pub const followed = Outlook { is_followed: true }

// It's no problem to take the only vehicle, if another follows.
pub fn Outlook.excuses(self, problem: Problem?) -> Bool {
  @is_followed and problem is some(:last_car(_))
}

// The change fits these terms, or its one problem is excused.
pub fn Outlook.allows(self, change: Change, terms: Terms) -> Bool {
  claim if result { change.is_sound_on(terms) }
  claim if change.fits(terms) { result }
  claim if result and not change.fits(terms) { @is_followed and change is :remove_vehicle(_) }

  problem = change.problem(terms)
  problem is none or @excuses(problem)
}

// The terms on which the entry was judged, given those that it really `met`.
pub spec fn Outlook.judged_on(self, met: Terms) -> Terms { @supposed else met }

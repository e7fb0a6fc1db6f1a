// What the times that have gone out ask of a timetable.
import ./evening { Evening, Slot }
import ./rules

// Each list has an entry for each request.
pub data Promises {
  kept: List<Slot?>,
  has_lost: List<Bool>,  // It was sent a time that couldn't be kept.
}

pub fn no_promises(evening: Evening) -> Promises {
  count = evening.requests.size
  Promises { kept: List<Slot?>.filled(count, none), has_lost: List.filled(count, false) }
}

pub spec fn Promises.are_for(self, evening: Evening) -> Bool {
  rules.is_sound(evening, @kept)
    and @has_lost.size == @kept.size
    and every request, entry in @kept { entry is none or not @has_lost[request] }
}

pub spec fn Promises.was_sent(self, request: Int) -> Bool {
  @kept.get(request) is some(some(_)) or @has_lost.get(request) == true
}

// The requests that lost a sent time have a round to themselves, and come first in the next.
pub type Round = first_choice | everyone

pub fn Round.includes(self, has_lost: Bool) -> Bool { has_lost or self is :everyone }

// The board that the searches work on, when some meetings are pinned to their slots.
//
// A pinned meeting can have just its own slot. Its walks are taken out of the others' words once
// and for all, so the searches can treat it as being in a building that's no walk from any. That
// also suits pinned meetings that only have time for a long walk because of another between them.
import ./board { Board, Meeting }
import ./evening { Evening, Slot }
import ./masks
import ./rules

// Where a search begins. `booked` has the pinned meetings, and any others that may still move.
pub data Start { pinned: List<Slot?>, booked: List<Slot?> }

pub fn Start.at(pinned: [Slot?]) -> Start { Start { pinned, booked: pinned } }

// The requests that lost a sent time have a round to themselves, and then keep their priority.
pub type Round = first_choice | everyone

pub fn Round.includes(self, has_lost: Bool) -> Bool { has_lost or self is :everyone }

pub fn board_for(evening: Evening, start: Start, has_lost: [Bool], round: Round) -> Board {
  proved require rules.is_sound(evening, start.pinned), has_lost.size == evening.requests.size

  var board = Board.of(evening, start.pinned)
  meetings = List.filled_by(has_lost.size, request => {
    meeting = board.meetings[request]
    if start.pinned[request] is some(slot) {
      nowhere = board.clashes.nowhere()
      Meeting { ..meeting, building: nowhere, available: masks.only(slot), has_priority: true }
    } else {
      available = if round.includes(has_lost[request]) { board.legal_slots(request) } else { 0 }
      Meeting { ..meeting, available, has_priority: has_lost[request] and round is :everyone }
    }
  })

  board.restart(meetings, start.booked)
  board
}

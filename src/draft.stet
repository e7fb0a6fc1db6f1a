// The board that the searches work on, when some meetings are pinned to their slots.
//
// A pinned meeting can have just its own slot. Its walks are taken out of the others' words once
// and for all, so the searches can treat it as being in a building that's no walk from any. That
// also suits pinned meetings that only have time for a long walk because of another between them.
import ./board { Board, Meeting }
import ./evening { Evening, Slot }
import ./masks
import ./rules

// Returns a board that has just the pinned meetings booked.
pub fn around(evening: Evening, pinned: [Slot?]) -> Board {
  proved require rules.is_sound(evening, pinned)

  var board = Board.of(evening, pinned)
  meetings = List.filled_by(pinned.size, request => {
    meeting = board.meetings[request]
    if pinned[request] is some(slot) {
      nowhere = board.clashes.nowhere()
      Meeting { ..meeting, building: nowhere, available: masks.only(slot), has_priority: true }
    } else {
      Meeting { ..meeting, available: board.legal_slots(request) }
    }
  })

  board.restart(meetings, pinned)
  board
}

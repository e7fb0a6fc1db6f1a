// The board that the searches work on, when some meetings are pinned to their slots.
//
// A pinned meeting can have just its own slot. Its walks are taken out of the others' words once
// and for all, so the searches can treat it as being in a building that's no walk from any. That
// also suits pinned meetings that only have time for a long walk because of another between them.
import ./board { Board, Meeting }
import ./clashes { Clashes }
import ./evening { Evening, Slot }
import ./legal
import ./masks
import ./promises { Round }
import ./rules
import ./spacing

part proofs/draft

// Where a search begins. `booked` has the pinned meetings, and any others that may still move.
pub data Start { pinned: List<Slot?>, booked: List<Slot?> }

pub spec fn Start.is_for(self, evening: Evening) -> Bool {
  rules.is_sound(evening, @pinned) and is_around(evening, @pinned, @booked)
}

pub fn Start.at(pinned: [Slot?]) -> Start { Start { pinned, booked: pinned } }

pub fn board_for(evening: Evening, start: Start, has_lost: [Bool], round: Round) -> Board {
  proved require start.is_for(evening), has_lost.size == evening.requests.size
  proved require round is :everyone or start.booked == start.pinned
  claim is_draft(evening, start.pinned, result.meetings, result.clashes)
  claim result.timetable == start.booked and result.is_spaced()
  claim every request, meeting in result.meetings {
    if has_lost[request] and round is :everyone { meeting.standing is not :ordinary }
  }

  claim every request, meeting in result.meetings {
    start.pinned[request] is not none or round.includes(has_lost[request]) or meeting.available == 0
  }

  var board = Board.of(evening, start.pinned)
  proof legal.legal_slots_in_minutes(evening, board)
  meetings = List.filled_by(has_lost.size, request => {
    meeting = board.meetings[request]
    if start.pinned[request] is some(slot) {
      nowhere = board.clashes.nowhere()
      Meeting { ..meeting, building: nowhere, available: masks.only(slot), standing: :pinned }
    } else {
      available = if round.includes(has_lost[request]) { board.legal_slots(request) } else { 0 }

      // In their own round, the requests that lost a time have nobody to come before.
      comes_first = has_lost[request] and round is :everyone
      Meeting { ..meeting, available, standing: if comes_first { :lost_time } else { :ordinary } }
    }
  })

  proof around_is_spaced(evening, start.pinned, meetings, board.clashes, start.booked)
  board.restart(meetings, start.booked)
  board
}

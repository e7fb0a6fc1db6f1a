// Who gives way to whom, when a request is unplaced and a booked meeting is in its way.
//
// A pinned meeting never gives way. Next come the requests that lost a sent time, then the family
// with fewer meetings, and then the earlier request. Three steps apply that, each with a rule of
// its own below. fairness.stet states what has to hold in the end.
import ./board { Board }
import ./promises { Promises }

// The backtracking's rule. It only unbooks an ordinary meeting, and ignores the order of requests.
// A trade that's no fairer gives the next attempt a new start, which is no use unless the request's
// teacher has room.
pub inline fn may_trade(board: Board, request: Size, holder: Size, has_room: Bool) -> Bool {
  if board.meetings[holder].standing is not :ordinary { return false }
  lead = lead_of(board, holder, request)
  board.meetings[request].standing is not :ordinary
    or lead >= 2
    or (has_room and (lead == 1 or are_one_family(board, request, holder)))
}

// The handovers' rule, for two requests for one teacher. It's the whole order.
pub inline fn may_take_over(board: Board, request: Size, holder: Size) -> Bool {
  (own, theirs) = (board.meetings[request].standing, board.meetings[holder].standing)
  if theirs is :pinned { return false }
  if own == theirs { outranks(board, request, holder) } else { theirs is :ordinary }
}

// Settling's rule, for two requests for one teacher. Its board has no standings, so it goes by the
// promises. It leaves out a lost time against an ordinary meeting, since settling has by then let
// that request unbook any number of those.
pub inline fn may_replace(board: Board, promises: Promises, request: Size, holder: Size) -> Bool {
  promises.kept[holder] is none
    and promises.has_lost[holder] == promises.has_lost[request]
    and outranks(board, request, holder)
}

// Decides between two of the same standing. Leaving the holder's slot aside, the family with fewer
// meetings comes first, and then the earlier request.
inline fn outranks(board: Board, request: Size, holder: Size) -> Bool {
  if are_one_family(board, request, holder) { return request < holder }
  lead = lead_of(board, holder, request)
  lead >= 2 or (lead == 1 and request < holder)
}

// How many more meetings the holder's family has than the request's.
inline fn lead_of(board: Board, holder: Size, request: Size) -> Int {
  board.meeting_count(holder) - board.meeting_count(request)
}

inline fn are_one_family(board: Board, request: Size, holder: Size) -> Bool {
  board.meetings[request].family == board.meetings[holder].family
}

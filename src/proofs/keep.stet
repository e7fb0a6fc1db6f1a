// Why a row that can't be kept when its turn comes still can't at the end.
part of keep

// True if no kept meeting begins after this time.
spec fn are_begun_by(evening: Evening, kept: [Slot?], time: Int) -> Bool {
  every entry in kept {
    if entry is some(slot) { rules.begins(evening.grid, slot) <= time }
  }
}

proof fn illegal_is_barred(evening: Evening, board: Board, row: Row, request: Int, slot: Slot) {
  require spacing.describes(evening, board.meetings, board.clashes), board.is_unplaced(request)
  require row.people == evening.requests[request],
    rules.begins(evening.grid, slot) == row.time.start
  require are_begun_by(evening, board.timetable, row.time.start), not board.is_legal(request, slot)
  claim cannot_be_kept(evening, board.timetable, row)

  legal.legal_slots_in_minutes(evening, board)
  prove every other in 0..64 {
    (rules.begins(evening.grid, other) <= row.time.start) == (other <= slot)
      and (rules.begins(evening.grid, other) == row.time.start) == (other == slot)
  }

  prove is_barred(evening, board.timetable, request, slot)
}

// A later meeting can't be on the way to an earlier one.
proof fn stays_barred(evening: Evening, kept: [Slot?], row: Row, request: Int, slot: Slot) {
  require 0 <= request < kept.size, kept[request] is none, cannot_be_kept(evening, kept, row)
  require row.time.start <= rules.begins(evening.grid, slot)
  claim cannot_be_kept(evening, kept.with_item_at(request, slot), row)
}

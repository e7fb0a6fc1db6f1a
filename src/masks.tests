const grid = Grid { start: 1020, slot_count: 64, slot_minutes: 5, meeting_minutes: 4 }

fn listed(slots: Slots) -> List<Int> {
  List.filled_by(64, slot => slot).filter(slot => (slots >> slot) & 1 == 1)
}

fn plain_stay(slots: [Int]) -> Int {
  if slots.is_empty() { 0 } else { slots[slots.size - 1] - slots[0] + 1 }
}

test "a slot is available only if its whole meeting is" {
  periods = [Period { start: 0, end: 1029 }, Period { start: 1036, end: 1048 }]
  expect listed(available(grid, periods)) == [0, 1, 4]
  expect available(grid, [times.all_day]) == every_slot
  expect available(Grid { ..grid, slot_count: 3 }, [times.all_day]) == 0b111
}

test "a clash reaches as far as each walk, and doesn't wrap around the evening" {
  expect listed(Clash.of(grid, 1, 1).around(10)) == [10]
  clash = Clash.of(grid, 2, 7)
  expect listed(clash.around(10)) == [9, 10, 11, 12]
  expect listed(clash.around(0)) == [0, 1, 2] and listed(clash.around(63)) == [62, 63]
  expect Clash.of(grid, 1440, 1440).around(each(0, 63)) == every_slot
}

test "each slot is visited in order" (slots: Slots) {
  var visited = List<Int>(), left = slots
  while left != 0 { visited.push(take_earliest(edit left)) }
  expect visited == listed(slots)
}

test "the idle slots are the empty ones in a stay" (taken: Slots) {
  expect idle_count(taken) == plain_stay(listed(taken)) - listed(taken).size
}

test "the closest slot gives the shortest stay" (first: Slot, others: [Slot], booked: [Slot]) {
  var open = only(first), taken: Slots = 0
  for slot in others { open |= only(slot) }
  for slot in booked.first_items(3) { taken |= only(slot) }
  expect closest(open, taken) == listed(open).min_by(slot => plain_stay(listed(taken | only(slot))))
}

test "any of the slots can be picked, and no other" {
  var rng = random.new(1), picked: Slots = 0
  for _ in 0..100 { picked |= only(any_of(0x8000_0000_0000_0013, edit rng)) }
  expect picked == 0x8000_0000_0000_0013
}

test "the nth slot is the nth in the list" (slots: Slots) {
  for n, slot in listed(slots) { expect nth(slots, n) == slot }
  for n in 0..64 { expect nth(every_slot, n) == n }
}

test "the least idle count is that of the best open slot" (
  first: Slot,
  others: [Slot],
  booked: [Slot],
) {
  var open = only(first), taken: Slots = 0
  for slot in others { open |= only(slot) }
  for slot in booked.first_items(3) { taken |= only(slot) & ~open }
  for slot in listed(open) {
    expect idle_count_with(taken, slot) == idle_count(taken | only(slot))
  }

  expect least_idle_count(open, taken)
    == listed(open).map(slot => idle_count(taken | only(slot))).min()
}

test "a widened stay has the slots within the margin of it" (booked: [Slot]) {
  var taken: Slots = 0
  for slot in booked.first_items(3) { taken |= only(slot) }
  var expected = stay(taken)
  for margin in 0..5 {
    expect widened_stay(taken, margin) == expected
    expected |= (expected <<% 1) | (expected >> 1)
  }
}

// Numbers sorted into groups, such as the requests of each teacher. They share one list, which is
// far smaller than a list for each.

// A group ends where the next one starts.
pub type Groups { numbers: List<u32>, starts: List<u32> }

// Puts each number below `count` in the group that `group_of` gives, if it gives one.
pub fn Groups.of(count: Size, group_count: Size, group_of: fn(Size) -> Size?) -> Groups {
  var starts = List.filled(group_count + 1, u32(0))
  for number in 0..count {
    if group_of(number) is some(group) { starts[group] += 1 }
  }

  // Each start begins at its group's end, and moves back as the group is filled.
  for group in 0..group_count { starts[group + 1] += starts[group] }
  var numbers = List.filled(starts[group_count], u32(0))
  for number in reverse 0..count {
    group = group_of(number) else continue
    starts[group] -= 1
    numbers[starts[group]] = u32(number)
  }

  Groups { numbers, starts }
}

// They're in increasing order.
pub fn Groups.members(self, group: Size) -> [u32] { @numbers[@starts[group]..@starts[group + 1]] }

type Group = Int where 0 <= it < 4

test "each group has just its own numbers, in order" (chosen: [Group?]) {
  groups = Groups.of(chosen.size, 4, number => chosen[number].map(group => Size(group)))
  all = List.filled_by(chosen.size, number => u32(number))
  for group in 0..4 {
    expect groups.members(group) == all.filter(number => chosen[number] == group)
  }
}

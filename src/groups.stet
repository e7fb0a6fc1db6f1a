// Numbers sorted into groups, such as the requests of each teacher. They share one list, which is
// far smaller than a list for each.
part proofs/groups

// A group ends where the next one starts.
pub type Groups { numbers: List<u32>, starts: List<u32> }
  claim @starts.size >= 1
  claim every group in 0..@starts.size - 1 { @starts[group] <= @starts[group + 1] <= @numbers.size }

pub spec fn Groups.count(self) -> Int { @starts.size - 1 }

// The group's members, as claims see them.
pub spec fn Groups.list(self, group: Int) -> [u32] {
  if 0 <= group < @count() { @numbers[@starts[group]..@starts[group + 1]] } else { [] }
}

// True if the members are just the numbers for which this group was chosen, once each.
pub spec fn is_group(members: [u32], chosen: [Size?], group: Int) -> Bool {
  (every member in members { member < chosen.size and chosen[member] == group })
    and (every number in 0..chosen.size {
      if chosen[number] == group { members.has(number) }
    })
    and every later in 0..members.size {
      every at in 0..later { members[at] < members[later] }
    }
}

// Puts each number below `count` in the group that `group_of` gives, if it gives one.
pub fn Groups.of(count: Size, group_count: Size, group_of: fn(Size) -> Size?) -> Groups {
  spec chosen = range_list(0, count).map(number => group_of(number))
  proved require count <= u32.max_value()
  proved require every number in 0..count {
    if group_of(number) is some(group) { group < group_count }
  }

  claim result.count() == group_count
  claim every group in 0..group_count { is_group(result.list(group), chosen, group) }

  var starts = List.filled(group_count + 1, u32(0))
  for number in 0..count {
    invariant starts.size == group_count + 1
    invariant every group in 0..=group_count { starts[group] == tally(chosen, group, number) }

    if group_of(number) is some(group) { starts[group] += 1 }
  }

  // Each start begins at its group's end, and moves back as the group is filled.
  for group in 0..group_count {
    invariant starts.size == group_count + 1
    invariant every done in 0..=group { starts[done] == start(chosen, done + 1) }
    invariant every later in group + 1..=group_count {
      starts[later] == tally(chosen, later, count)
    }

    proof start_fits(chosen, group + 2)
    starts[group + 1] += starts[group]
  }

  var numbers = List.filled(starts[group_count], u32(0))
  for number in reverse 0..count {
    invariant starts.size == group_count + 1 and numbers.size == start(chosen, group_count + 1)
    invariant every each in 0..=group_count {
      starts[each] == start(chosen, each) + tally(chosen, each, number)
    }

    invariant every done in number..count {
      if chosen[done] is some(each) {
        numbers.get(start(chosen, each) + tally(chosen, each, done)) == done
      }
    }

    invariant every each in 0..group_count {
      every at in starts[each]..start(chosen, each + 1) {
        numbers.get(at) is some(done)
          and number <= done < count
          and chosen[done] == each
          and at == start(chosen, each) + tally(chosen, each, done)
      }
    }

    group = group_of(number) else continue
    starts[group] -= 1
    numbers[starts[group]] = u32(number)
  }

  Groups { numbers, starts }
}

// They're in increasing order.
pub fn Groups.members(self, group: Size) -> [u32] {
  proved require group < @count()
  claim result == @list(group)

  @numbers[@starts[group]..@starts[group + 1]]
}

type Group = Int where 0 <= it < 4

test "each group has just its own numbers, in order" (chosen: [Group?]) {
  groups = Groups.of(chosen.size, 4, number => chosen[number].map(group => Size(group)))
  all = List.filled_by(chosen.size, number => u32(number))
  for group in 0..4 {
    expect groups.members(group) == all.filter(number => chosen[number] == group)
  }
}

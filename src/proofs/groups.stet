// Where the counting sort in groups.stet puts each number.
part of groups

// Counts the group's numbers that are below n.
spec fn tally(chosen: [Size?], group: Int, n: Int) -> Int {
  claim 0 <= result <= max(n, 0)

  if n <= 0 {
    0
  } else {
    tally(chosen, group, n - 1) + Int(chosen.get(n - 1) is some(some(g)) and g == group)
  }
}

// Counts the numbers in all of the groups before this one.
spec fn start(chosen: [Size?], group: Int) -> Int {
  claim result >= 0

  if group <= 0 {
    0
  } else {
    start(chosen, group - 1) + tally(chosen, group - 1, chosen.size)
  }
}

proof fn tally_grows(chosen: [Size?], group: Int, a: Int, b: Int) {
  about tally(chosen, group, a), tally(chosen, group, b)
  claim if a <= b { tally(chosen, group, a) <= tally(chosen, group, b) }
  claim if 0 <= a < b and chosen.get(a) is some(some(g)) and g == group {
    tally(chosen, group, a) < tally(chosen, group, b)
  }
}

proof fn start_grows(chosen: [Size?], a: Int, b: Int) {
  about start(chosen, a), start(chosen, b)
  claim if a <= b { start(chosen, a) <= start(chosen, b) }
  claim if 0 <= a < b {
    start(chosen, a) + tally(chosen, a, chosen.size) <= start(chosen, b)
  }
}

proof fn start_fits(chosen: [Size?], group: Int) {
  claim start(chosen, group) <= chosen.size

  one_group_each(chosen, group, chosen.size)
}

// Counts the numbers below n in all of the groups before this one.
spec fn tally_before(chosen: [Size?], group: Int, n: Int) -> Int {
  if group <= 0 {
    0
  } else {
    tally_before(chosen, group - 1, n) + tally(chosen, group - 1, n)
  }
}

proof fn one_group_each(chosen: [Size?], group: Int, n: Int) {
  require n >= 0
  claim tally_before(chosen, group, n) <= n

  if n > 0 {
    one_group_each(chosen, group, n - 1)
    one_more_number(chosen, group, n)
  }
}

proof fn one_more_number(chosen: [Size?], group: Int, n: Int) {
  require n > 0
  claim tally_before(chosen, group, n)
    == tally_before(chosen, group, n - 1)
      + Int(chosen.get(n - 1) is some(some(own)) and own < group)

  if group > 0 { one_more_number(chosen, group - 1, n) }
}

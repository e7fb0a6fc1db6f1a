// The clash for each pair of buildings.
import ./evening { Evening, Slot, max_count }
import ./masks { Clash, Distance }
import ./times { Minutes }

pub type Clashes {
  pub readonly building_count: Size,
  by_pair: List<Clash>,
  pub readonly widest: Clash,  // Meetings that are further apart than this can't clash.
  // For claims: the distance from each building to each other, and the longest of those.
  distances: ProofOnly<List<List<Distance>>>,
  longest: ProofOnly<Distance>,
}
  claim 1 <= @building_count <= max_count + 1
  // Each pair has the clash for its two distances, and `widest` has the one for the longest.
  claim @by_pair.size == @building_count * @building_count
  claim every booked in 0..@building_count {
    every other in 0..@building_count {
      @by_pair.get(pair(@building_count, booked, other)) == masks.reaching(
        distance_in(@distances, other, booked),
        distance_in(@distances, booked, other),
      ) and distance_in(@distances, booked, other) <= @longest
    }
  }
  claim @widest == masks.reaching(@longest, @longest)

spec fn pair(count: Int, booked: Int, other: Int) -> Int { booked * count + other }

spec fn distance_in(distances: [List<Distance>], origin: Int, destination: Int) -> Distance {
  if distances.get(origin) is some(onward) { onward.get(destination) else 1 } else { 1 }
}

// How many slots after a family's meeting in one building its meeting in another can begin.
pub spec fn Clashes.distance(self, origin: Int, destination: Int) -> Distance {
  distance_in(@distances, origin, destination)
}

// True if a family can't see two different teachers, each in one of these buildings and slots.
pub spec fn Clashes.are_too_close(self, there: Int, taken: Int, here: Int, slot: Int) -> Bool {
  taken - @distance(here, there) < slot < taken + @distance(there, here)
}

// The last building isn't one of the evening's. It's for pinned meetings, and is no walk from any.
pub fn Clashes.nowhere(self) -> u32 { u32(@building_count - 1) }

fn walk_between(evening: Evening, origin: Size, destination: Size) -> Minutes {
  is_real = origin < evening.buildings.size and destination < evening.buildings.size
  if is_real { evening.walks[origin][destination] } else { 0 }
}

// True if the distances are those of the evening's walks.
pub spec fn Clashes.are_for(self, evening: Evening) -> Bool {
  @building_count == evening.buildings.size + 1 and every origin in 0..@building_count {
    every destination in 0..@building_count {
      @distance(origin, destination)
        == masks.distance(evening.grid, walk_between(evening, origin, destination))
    }
  }
}

pub fn Clashes.of(evening: Evening) -> Clashes {
  claim result.are_for(evening)

  count = evening.buildings.size + 1
  spec distances = range_list(0, count).map(
    a => range_list(0, count).map(b => masks.distance(evening.grid, walk_between(evening, a, b)))
  )
  var by_pair = List<Clash>(), longest_walk = 0
  for booked in 0..count {
    invariant by_pair.size == booked * count and 0 <= longest_walk <= 1440
    invariant every a in 0..booked {
      every b in 0..count { is_listed(evening, by_pair, longest_walk, a, b) }
    }

    for other in 0..count {
      // The earlier rows are listed, and so is this row so far.
      invariant by_pair.size == booked * count + other and 0 <= longest_walk <= 1440
      invariant every a in 0..booked {
        every b in 0..count { is_listed(evening, by_pair, longest_walk, a, b) }
      }

      invariant every b in 0..other { is_listed(evening, by_pair, longest_walk, booked, b) }

      outward = walk_between(evening, booked, other)
      by_pair.push(Clash.of(evening.grid, walk_between(evening, other, booked), outward))
      longest_walk = max(longest_walk, outward)
    }
  }

  widest = Clash.of(evening.grid, longest_walk, longest_walk)
  Clashes {
    building_count: count,
    by_pair,
    widest,
    distances: proof_only(distances),
    longest: proof_only(masks.distance(evening.grid, longest_walk)),
  }
}

// True if the clash between buildings a and b is in the list, and their walk has been counted.
spec fn is_listed(evening: Evening, by_pair: [Clash], longest_walk: Int, a: Int, b: Int) -> Bool {
  0 <= a <= evening.buildings.size
    and 0 <= b <= evening.buildings.size
    and by_pair.get(pair(evening.buildings.size + 1, a, b))
      == Clash.of(evening.grid, walk_between(evening, b, a), walk_between(evening, a, b))
    and walk_between(evening, a, b) <= longest_walk
}

pub proof fn Clashes.widest_is_enough(self, there: Int, taken: Slot, here: Int, slot: Slot) {
  require 0 <= there < @building_count, 0 <= here < @building_count
  claim if @are_too_close(there, taken, here, slot) { has_bit(@widest.around(slot), taken) }

  masks.shifts_are_exact(@longest, @longest, slot, taken)
}

// Says what a family's meeting in one building rules out with another teacher, in the other.
pub inline fn Clashes.between(self, booked: u32, other: u32) -> Clash {
  proved require booked < @building_count, other < @building_count
  claim result == masks.reaching(@distance(other, booked), @distance(booked, other))
  claim every taken: Slot {
    every slot in 0..64 {
      has_bit(result.around(taken), slot) == @are_too_close(booked, taken, other, slot)
    }
  }

  @by_pair[booked * @building_count + other]
}

// The clash for each pair of buildings.
import ./evening { Evening }
import ./masks { Clash }

pub type Clashes {
  building_count: Size,
  by_pair: List<Clash>,
  pub readonly widest: Clash,  // Meetings that are further apart than this can't clash.
}

pub fn Clashes.of(evening: Evening) -> Clashes {
  var by_pair = List<Clash>(), longest_walk = 0
  for booked, onward in evening.walks {
    for other, outward in onward {
      by_pair.push(Clash.of(evening.grid, evening.walks[other][booked], outward))
      longest_walk = max(longest_walk, outward)
    }
  }

  widest = Clash.of(evening.grid, longest_walk, longest_walk)
  Clashes { building_count: evening.buildings.size, by_pair, widest }
}

// Says what a family's meeting in one building rules out in another.
pub inline fn Clashes.between(self, booked: u32, other: u32) -> Clash {
  @by_pair[booked * @building_count + other]
}

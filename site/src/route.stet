// A route up the cliff, and the measures by which routes are compared. All but
// `total_distance` cover the hops from the first ledge to the last.
import json { Json }
import ./cliff { Ledge }
import ./geometry { Line }

// A hop of seven meters or more is a long leap.
pub const long_leap = 7 * cliff.units_per_meter

pub type Route { pub readonly ledges: List<Ledge> }
  claim is_route(@ledges)

pub Route is Json

// A route goes from the lowest tier to the highest, and never uses a ledge twice.
fn is_route(ledges: [Ledge]) -> Bool {
  ledges.size >= 2
    and cliff.tier(ledges[0]) == 0
    and cliff.tier(ledges[ledges.size - 1]) == cliff.top_tier
    and ledges.all(ledge => ledges.count(other => other == ledge) == 1)
}

pub fn Route.of(take ledges: List<Ledge>) -> Route? {
  claim (result is not none) == is_route(ledges)
  claim if result is some(route) { route.ledges == ledges }

  if is_route(ledges) { Route { ledges } } else { none }
}

pub fn Route.size(self) -> Size { @ledges.size }

pub fn Route.hop_count(self) -> Size { @ledges.size - 1 }

pub fn Route.hops(self) -> List<Line> {
  claim result.size == @ledges.size - 1
  claim every at, hop in result {
    hop == Line { from: cliff.position(@ledges[at]), to: cliff.position(@ledges[at + 1]) }
  }

  List.filled_by(@hop_count(), at => cliff.line_between(@ledges[at], @ledges[at + 1]))
}

pub fn Route.distance(self) -> Int { @hops().sum(hop => hop.length()) }

// How far the ibex goes, from the meadow to the summit.
pub fn Route.total_distance(self) -> Int {
  first_hop = Line { from: cliff.meadow, to: cliff.position(@ledges[0]) }
  last_hop = Line { from: cliff.position(@ledges[@ledges.size - 1]), to: cliff.summit }
  first_hop.length() + @distance() + last_hop.length()
}

// How many pairs of hops cross.
pub fn Route.crossings(self) -> Int {
  hops = @hops()
  hops.sum(hop => hops.count(other => hop.crosses(other))) / 2
}

// A route has no crossings exactly when no two of its hops cross.
pub proof fn crossings_are_noticed(route: Route) {
  spec hops = route.hops()
  claim every hop in hops {
    every other in hops {
      if hop.crosses(other) { route.crossings() > 0 }
    }
  }

  claim if every hop in hops {
    every other in hops { not hop.crosses(other) }
  } {
    route.crossings() == 0
  }

  counts = hops.map(hop => hops.count(other => hop.crosses(other)))
  prove route.crossings() == counts.sum() / 2

  // Each of the two hops counts the other, so halving the total can't round a crossing away.
  prove every i, hop in hops {
    every j, other in hops {
      if hop.crosses(other) { counts.sum() >= 2 }
    }
  } by {
    prove other.crosses(hop) and i != j
    prove counts[i] >= 1 and counts[j] >= 1
    two_terms(counts, min(i, j), max(i, j))
  }
}

proof fn two_terms(counts: [Int], i: Int, j: Int) {
  require 0 <= i < j < counts.size and counts.all(count => count >= 0)
  claim counts.sum() >= counts[i] + counts[j]
}

pub fn Route.long_leaps(self) -> Int { @hops().count(hop => hop.length() >= long_leap) }

// How many hops drop to a lower tier. The fewer there are, the more the heights give the order
// away.
pub fn Route.dips(self) -> Int {
  List
    .filled_by(@hop_count(), at => cliff.tier(@ledges[at + 1]) < cliff.tier(@ledges[at]))
    .count(is_dip => is_dip)
}

// Decides whether a child could count a swarm: it has to be small enough, and all in view.
import ./counts { top_level }
import ./geometry { Square, rectangle_at }
import ./groups { Group }
import ./lens { Lens }

const largest_countable = 500

// A shrimp sticks out of every side of a square this wide, so it isn't all in view unless that is.
// This is a share of its size.
const body_core = 0.3

pub type Countable { pub readonly swarm: Group, pub readonly is_in_porthole: Bool }

// The shrimp from 1 to `count`, if they can be counted. This goes by their seats, so the answer
// doesn't change as they sway.
pub fn as_countable(count: Int, lens: Lens) -> Countable? {
  if not (1 <= count <= largest_countable) { return none }
  swarm = groups.swarm(count)
  seats = lens.without_sway().place_groups(swarm, 0).map(shrimp => shrimp.at)
  Square { center, side } = lens.screen.porthole
  if seats.all(at => max((at.x - center.x).abs(), (at.y - center.y).abs()) < side / 2.0) {
    return Countable { swarm, is_in_porthole: true }
  }

  // A shrimp that could sway into view counts as in view, which may make this side negative.
  var core = body_core * lens.size(0)
  for level in 0..=top_level { core -= 2.0 * lens.sway(level) }
  if not seats.all(at => lens.screen.shows(rectangle_at(at, core, core))) { return none }
  Countable { swarm, is_in_porthole: false }
}

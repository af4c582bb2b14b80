// Plans where the camera stops on its way from one shrimp to the largest quantity.
import ./counts { Count }

// Within this ratio, the swarm of one stop is still big enough to see from the next.
const widest_leap = 1000

// The first of a thousand, a million, a billion and a trillion that's more than `count`.
table landmark_above(count: Count) -> Count {
  1..=999                 => 1_000
  1_000..=999_999         => 1_000_000
  1_000_000..=999_999_999 => 1_000_000_000
  else                    => 1_000_000_000_000
}

pub spec fn is_landmark(count: Count) -> Bool {
  count is 1_000 | 1_000_000 | 1_000_000_000 | 1_000_000_000_000
}

spec fn is_needed(previous: Count, stop: Count, wanted: [Count]) -> Bool {
  wanted.has(stop) or every count in wanted { count <= previous or count > 1000 * previous }
}

// The counts to stop at. Those that are wanted may be in any order, and may repeat.
pub fn plan(wanted: [Count]) -> List<Count> {
  claim result.size > 0 and result[0] == 1
  claim every count in wanted { result.has(count) }

  // The tour never goes backward, stands still, or leaps more than a thousandfold.
  claim every i in 1..result.size { result[i - 1] < result[i] <= 1000 * result[i - 1] }
  claim every later in 0..result.size {
    every i in 0..later { result[i] < result[later] }
  }

  // It inserts a stop only where nothing that's wanted is within a thousandfold.
  claim every i in 1..result.size { is_needed(result[i - 1], result[i], wanted) }

  claim every stop in result { stop == 1 or wanted.has(stop) or is_landmark(stop) }
  claim result.size == 1 or wanted.has(result[result.size - 1])

  var stops: List<Count> = [1], here: Count = 1
  loop {
    invariant stops.last() == here
    invariant every count in wanted { count > here or stops.has(count) }
    invariant stops.size == 1 or any count in wanted { count >= here }

    next = wanted.filter(count => count > here).min() else return stops
    here = if next > widest_leap * here { landmark_above(here) } else { next }
    stops.push(here)
  }
}

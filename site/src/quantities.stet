// The quantities that are being compared, and the stops that they make on the tour.
import json { Json }
import ./counts { Count }
import ./tour

// `what` completes the count, as in "days in a year". It may be empty.
pub data Quantity { count: Count, what: Text }
pub Quantity is Json

pub const starters: List<Quantity> = [
  Quantity { count: 10, what: "fingers on two hands" },
  Quantity { count: 365, what: "days in a year" },
  Quantity { count: 86_400, what: "seconds in a day" },
  Quantity { count: 1_000_000_000, what: "" },
  Quantity { count: 8_200_000_000, what: "people on Earth, roughly" },
  Quantity { count: 3_000_000_000_000, what: "trees on Earth, roughly" },
]

const others: List<Quantity> = [
  Quantity { count: 88, what: "keys on a piano" },
  Quantity { count: 8_849, what: "meters up Mount Everest" },
  Quantity { count: 100_000, what: "hairs on a head, roughly" },
  Quantity { count: 384_400, what: "kilometers to the Moon, roughly" },
  Quantity { count: 31_536_000, what: "seconds in 365 days" },
  Quantity { count: 66_000_000, what: "years since T. rex, roughly" },
  Quantity { count: 86_000_000_000, what: "neurons in a brain, roughly" },
  Quantity { count: 30_000_000_000_000, what: "cells in a grown-up, roughly" },
]

// The familiar quantities that could still be added.
pub fn ideas(chosen: [Quantity]) -> List<Quantity> {
  (starters + others)
    .filter(idea => not idea.what.is_empty() and not chosen.has(idea))
    .sorted_by(idea => idea.count)
}

pub type AlreadyListed {}

// Adds a quantity that someone has typed or picked, unless its row would read just as it does.
pub fn add(edit chosen: List<Quantity>, quantity: Quantity) fails AlreadyListed {
  claim fails == any listed in old chosen {
    listed.count == quantity.count and (listed.what == quantity.what or quantity.what.is_empty())
  }

  claim chosen == if fails { old chosen } else { old chosen + [quantity] }

  has_its_size = chosen.any(listed => listed.count == quantity.count)
  if chosen.has(quantity) or (has_its_size and quantity.what.is_empty()) { fail AlreadyListed {} }
  chosen.push(quantity)
}

// Takes out every quantity of this size, and returns them.
pub fn remove(edit chosen: List<Quantity>, count: Count) -> List<Quantity> {
  claim chosen == (old chosen).filter(quantity => quantity.count != count)
  claim result == (old chosen).filter(quantity => quantity.count == count)

  removed = chosen.filter(quantity => quantity.count == count)
  chosen.retain(quantity => quantity.count != count)
  removed
}

// Undoes a removal, by putting back those that aren't there.
pub fn restore(edit chosen: List<Quantity>, removed: [Quantity]) {
  claim every quantity in removed { chosen.has(quantity) }

  // What was there stays as it was, and nothing is doubled or made up.
  claim chosen.size >= old chosen.size and chosen[..old chosen.size] == old chosen
  claim every i in old chosen.size..chosen.size {
    removed.has(chosen[i]) and not chosen[..i].has(chosen[i])
  }

  for quantity in removed {
    if not chosen.has(quantity) { chosen.push(quantity) }
  }
}

// Restoring what was removed leaves the quantities and names that were there before.
pub proof fn undoing_loses_nothing(before: List<Quantity>, count: Count, quantity: Quantity) {
  claim after_undoing(before, count).has(quantity) == before.has(quantity)
}

fn after_undoing(take chosen: List<Quantity>, count: Count) -> List<Quantity> {
  removed = remove(edit chosen, count)
  restore(edit chosen, removed)
  chosen
}

pub type Reason =
  | start
  | chosen
  | inserted  // Its neighbors would have been too far apart.
  | dive      // Someone asked for a shrimp that none of their quantities reaches.

// `previous` is the count of the stop before this one.
pub data Stop { key count: Count, previous: Count?, reason: Reason, what: Text }

spec fn is_wanted(count: Count, chosen: [Quantity], furthest_dive: Count?) -> Bool {
  count == furthest_dive or any quantity in chosen { quantity.count == count }
}

spec fn is_in_reach(count: Count, from: Count) -> Bool { from < count <= 1000 * from }

// Equal quantities share a stop.
pub fn stops(chosen: [Quantity], furthest_dive: Count?) -> List<Stop> {
  // The tour starts at one shrimp, stops at all that's wanted, and goes no further.
  claim result.size > 0 and result[0].count == 1 and result[0].previous is none
  claim every quantity in chosen { result.any(stop => stop.count == quantity.count) }
  claim if furthest_dive is some(number) { result.any(stop => stop.count == number) }
  claim result.size == 1 or is_wanted(result[result.size - 1].count, chosen, furthest_dive)

  claim every i in 1..result.size {
    result[i - 1].count < result[i].count <= 1000 * result[i - 1].count
  }

  claim every later in 0..result.size {
    every i in 0..later { result[i].count < result[later].count }
  }

  // The blue swarm and the caption's comparison go by `previous`.
  claim every i in 1..result.size { result[i].previous == result[i - 1].count }

  // A stop that nobody wanted is there only because nothing that's wanted was in reach.
  claim every i in 1..result.size {
    if not is_wanted(result[i].count, chosen, furthest_dive) {
      every quantity in chosen { not is_in_reach(quantity.count, result[i - 1].count) }
        and if furthest_dive is some(number) { not is_in_reach(number, result[i - 1].count) }
    }
  }

  // Each stop gives its true reason, which decides whether it can be removed.
  claim every stop in result {
    (stop.reason == :chosen) == is_wanted(stop.count, chosen, none)
  }

  claim every stop in result {
    match stop.reason {
      :chosen => true
      :start => stop.count == 1
      :dive => stop.count == furthest_dive
      :inserted => tour.is_landmark(stop.count) and stop.count != furthest_dive
    }
  }

  var wanted = chosen.map(quantity => quantity.count)
  if furthest_dive is some(number) { wanted.push(number) }
  planned = tour.plan(wanted)
  List.filled_by(planned.size, i => Stop {
    count: planned[i],
    previous: if i > 0 { planned[i - 1] } else { none },
    reason: reason_for(planned[i], chosen, furthest_dive),
    what: names_for(planned[i], chosen),
  })
}

fn reason_for(count: Count, chosen: [Quantity], furthest_dive: Count?) -> Reason {
  if chosen.any(quantity => quantity.count == count) { return :chosen }
  if count == 1 { return :start }
  if count == furthest_dive { :dive } else { :inserted }
}

fn names_for(count: Count, chosen: [Quantity]) -> Text {
  chosen.filter(it => it.count == count and not it.what.is_empty()).map(it => it.what).join(" · ")
}

// The first stop that has the shrimp with this number, or the last stop if none has.
pub fn position_of(all: [Stop], number: Count) -> Int {
  require all.size > 0

  claim 0 <= result < all.size
  claim every i in 0..result { all[i].count < number }
  claim number <= all[result].count or result == all.size - 1

  all.find_where(stop => stop.count >= number) else (all.size - 1)
}

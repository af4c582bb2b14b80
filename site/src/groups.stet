// A swarm is one group, which is made of up to ten smaller groups, and so on down to single shrimp.
import ./counts { Count, Level, capacity, top_level }
import ./honeycomb { Cell, home }

pub type Group {
  pub readonly level: Level,
  pub readonly rank: Size,  // How many groups of this level come before it.
  pub readonly first: Count,
  pub readonly last: Count,
  pub readonly cell: Cell,
}
  // Its numbers and its place follow from its rank, whichever swarm it's in.
  claim @first == @rank * capacity(@level) + 1 and (@cell.column, @cell.row) == home(@rank)
  claim @first <= @last < @first + capacity(@level)

// The smallest group that holds the shrimp from 1 to `count`.
pub fn swarm(count: Count) -> Group {
  claim result.first == 1 and result.last == count

  var level: Level = 0
  while capacity(level) < count { level += 1 }
  Group { level, rank: 0, first: 1, last: count, cell: Cell { column: 0, row: 0 } }
}

pub fn Group.count(self) -> Count { @last - @first + 1 }

pub fn Group.is_full(self) -> Bool { @count() == capacity(@level) }

pub fn Group.holds(self, number: Int) -> Bool { @first <= number <= @last }

// The groups of the next level down.
pub fn Group.parts(self) -> List<Group> {
  require @level > 0

  // They have each of its shrimp once, and only the last of them can be partial.
  claim 1 <= result.size <= 10
  claim result[0].first == @first and result[result.size - 1].last == @last
  claim every i in 1..result.size {
    result[i - 1].is_full() and result[i].first == result[i - 1].last + 1
  }

  claim every part in result { part.level == @level - 1 }
  claim if @is_full() { result.size == 10 }

  level = @level - 1
  var parts = List<Group>(), first: Int = @first
  while first <= @last {
    seat = parts.size
    last = min(first + capacity(level) - 1, @last)
    parts.push(Group { level, rank: @rank * 10 + seat, first, last, cell: @cell.inner(seat) })
    first = last + 1
  }

  parts
}

// Two shrimp, from any swarms, are in the same cell exactly when they have the same number.
pub proof fn a_number_has_one_place(a: Group, b: Group) {
  require a.level == 0 and b.level == 0
  claim (a.cell == b.cell) == (a.first == b.first)

  honeycomb.no_home_is_shared(a.rank, b.rank)
}

// Some full groups of one size.
pub data Term { groups: Int, size: Count }

// A count as full groups, largest first: 365 is three hundreds, six tens and five ones.
pub fn terms(count: Count) -> List<Term> {
  claim result.sum(term => term.groups * term.size) == count
  claim every term in result { 1 <= term.groups <= 9 }
  claim every term in result {
    any level in 0..=top_level { term.size == capacity(level) }
  }

  var found = List<Term>(), rest: Int = count
  for level in reverse 0..=top_level {
    invariant found.sum(term => term.groups * term.size) + rest == count

    size = capacity(level)
    if rest >= size { found.push(Term { groups: rest / size, size }) }
    rest = rest % size
  }

  found
}

pub data Measure { yardsticks: Int, left_over: Int }

// A count as whole yardsticks: 86,400 is 236 of 365, with 260 left over.
pub fn measure(count: Count, yardstick: Count) -> Measure {
  claim result.yardsticks * yardstick + result.left_over == count
  claim 0 <= result.left_over < yardstick

  Measure { yardsticks: count / yardstick, left_over: count % yardstick }
}

// The shrimp that has this number, as a group of one.
pub fn individual(number: Count) -> Group {
  claim result.level == 0 and result.first == number

  var group = swarm(number)
  while group.level > 0 {
    parts = group.parts()
    group = parts[parts.size - 1]
  }

  group
}

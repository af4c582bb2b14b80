// The whole numbers that the sea can hold.

// The sea has room for a thousand trillion shrimp. Every count up to that is exact as an F64 too.
pub const max_count = 1_000_000_000_000_000
pub const top_level = 15

// How many shrimp a swarm has, or which one is meant. The first shrimp is number 1.
pub type Count = Int where 1 <= it <= max_count

// A level is a power of ten: 0 is for one shrimp, 1 for ten, 2 for a hundred, and so on.
pub type Level = Int where 0 <= it <= top_level

// How many shrimp a full group of this level has.
pub table capacity(level: Level) -> Count {
  0  => 1
  1  => 10
  2  => 100
  3  => 1_000
  4  => 10_000
  5  => 100_000
  6  => 1_000_000
  7  => 10_000_000
  8  => 100_000_000
  9  => 1_000_000_000
  10 => 10_000_000_000
  11 => 100_000_000_000
  12 => 1_000_000_000_000
  13 => 10_000_000_000_000
  14 => 100_000_000_000_000
  15 => 1_000_000_000_000_000
}

claim capacity(0) == 1 and capacity(top_level) == max_count
claim every level in 1..=top_level { capacity(level) == 10 * capacity(level - 1) }

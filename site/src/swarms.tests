// Swarms for the tests of labels and taps, made from a test's generated numbers.
import ./counts { Count, capacity, max_count }
import ./crowd { Swarm }
import ./noise { noise }

// Round groups and a few more shrimp, which are often too few to see. The blue is round too.
pub fn with_a_remainder(digits: u32, places: u8, blue_places: u8) -> Swarm {
  whole = capacity(2 + places % 13) * (1 + digits % 9)
  rest = F64(whole).pow(noise(digits, 0)).to_int_clamped(low: 1, high: max_count - whole)
  Swarm { count: whole + rest, blue: whole / capacity(blue_places % 4) }
}

// At most one shrimp in 10,000 is blue.
pub fn with_a_tiny_blue(digits: u32, places: u8, leap: u16) -> Swarm {
  size = 10.0.pow(F64(4 + places % 11) + noise(digits, 0))
  count = size.to_int_clamped(low: 1, high: max_count)
  Swarm { count, blue: (size / 1e4).pow(noise(leap, 1)).to_int_clamped(low: 1, high: count) }
}

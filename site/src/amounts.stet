// The exact amount that a text stands for, and why one may be refused as a count.
import ./counts { Count, max_count }

pub table Misreading | advice: Str {
  blank              | "Type a number first, such as 365 or 2 million."
  not_a_number       | "That doesn't look like a number. Try 1,250 or 2.5 million."
  not_whole          | "Shrimp only come whole, so use a whole number."
  too_small          | "The sea starts at 1."
  too_large          | "The sea holds up to 1 quadrillion, which is 1,000 trillion."
}

// Amounts are kept to 15 decimal places in an integer, so that "8.2 billion" is never rounded.
pub const places = 15
pub const one: i128 = 1_000_000_000_000_000
pub const most: i128 = one * max_count

pub fn to_count(amount: i128) -> Count fails Misreading {
  // Every whole amount that the sea can hold is taken, and none is rounded.
  claim succeeds == (amount % one == 0 and one <= amount <= most)
  claim if succeeds { result * one == amount }

  if amount > most { fail Misreading.too_large }
  if amount % one != 0 { fail Misreading.not_whole }
  Count.of(Int(amount / one)) else fail Misreading.too_small
}

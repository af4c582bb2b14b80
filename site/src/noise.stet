// Numbers that look random, but depend only on what they're asked about.

// A number from 0 up to 1. Each `aspect` gives an unrelated one for the same subject.
pub fn noise(subject: Int, aspect: Int) -> F64 {
  (high, low) = (u32.wrap(subject / 4_294_967_296), u32.wrap(subject))
  F64(scramble(low ^ scramble(high +% u32.wrap(aspect + 1) *% 0x9e37_79b9))) / 4_294_967_296.0
}

// A position in a list of this size.
pub fn pick(subject: Int, aspect: Int, size: Int) -> Int {
  (noise(subject, aspect) * F64(size)).to_int_clamped(low: 0, high: size - 1)
}

// The last step of MurmurHash3.
fn scramble(seed: u32) -> u32 {
  once = (seed ^ (seed >> 16)) *% 0x85eb_ca6b
  twice = (once ^ (once >> 13)) *% 0xc2b2_ae35
  twice ^ (twice >> 16)
}

test "round numbers are spread as evenly as any others" {
  step = each(1, 1_000_000, 4_294_967_296)
  picks = List.filled_by(1000, i => pick(i * step, 0, 4))
  for choice in 0..4 { expect 200 < picks.count(it => it == choice) < 300 }
}

// Goes smoothly from 0 to 1 as `value` goes from `from` to `to`, which may be the smaller.
pub fn ramp(value: F64, from: F64, to: F64) -> F64 {
  share = ((value - from) / (to - from)).clamp(0.0, 1.0)
  share * share * (3.0 - 2.0 * share)
}

expect [-1.0, 2.0, 3.0, 9.0].map(value => ramp(value, 2.0, 4.0)) == [0.0, 0.0, 0.5, 1.0]
expect ramp(1.0, 4.0, 2.0) == 1.0

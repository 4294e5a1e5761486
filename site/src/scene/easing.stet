// Gradual changes from one number to another.

pub fn mix(from: F64, to: F64, share: F64) -> F64 { from + (to - from) * share }

// Goes smoothly from 0 to 1 as `x` goes from `from` to `to`.
pub fn ease(from: F64, to: F64, x: F64) -> F64 {
  share = ((x - from) / (to - from)).clamp(0.0, 1.0)
  share * share * (3.0 - 2.0 * share)
}

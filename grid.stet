// Evenly spaced steps between a low and a high value, and the integer codes that stand for them.
//
// Codes 0 and 1 stand for 0.0 and -0.0, so zeros are exact wherever the steps lie. Code 2 is the
// low value, and the width's last code is the high one.

part proofs/grid

const first_step_code = 2

// Two codes go to the zeros, and there is one more level than there are steps between levels.
pub table Width | bits: u8 | steps: F64 {
  eight         | 8        | 253.0
  sixteen       | 16       | 65_533.0
}

pub data Bounds { low: F64, high: F64 }

pub type End = low | high

pub inline fn End.is_beyond(self, a: F64, b: F64) -> Bool {
  if self is :low { a < b } else { a > b }
}

// The farthest apart that bounds can be, if every number between them is to be within a tolerance
// of a step. That's the limit's number, whether it's an amount or a fraction (scale.stet says why).
pub fn Width.reach(self, tolerance: F64) -> F64 { 2.0 * tolerance * @steps }

// At the full reach, a value that's halfway between two steps is off by the whole tolerance, and
// rounding may push it over. This leaves room for that.
pub fn Width.sure_reach(self, tolerance: F64) -> F64 { 0.9995 * @reach(tolerance) }

// The farthest that a step can be from the low bound. That's the reach, rounded as `restore` would.
pub fn Width.longest_span(self, tolerance: F64) -> F64 { @steps * (@reach(tolerance) / @steps) }

// Whether bounds are within reach, but leave no room for rounding.
pub fn Width.barely_reaches(self, bounds: Bounds, tolerance: F64) -> Bool {
  @sure_reach(tolerance) < bounds.high - bounds.low <= @reach(tolerance)
}

// Whether the tolerance is well above a value's last digit, and far from underflow and overflow.
pub spec fn has_digits_to_spare(value: F64, tolerance: F64) -> Bool {
  1e-30 <= tolerance <= 1e30 and value.abs() <= 2e12 * tolerance
}

// Zeros have codes of their own, and no step is near an infinity or a missing value.
pub inline fn needs_step(value: F64) -> Bool { (value != 0.0) & (value.abs() < F64.infinity()) }

pub type Grid { low: F64, step: F64, scale: F64, steps: F64 }

pub fn Grid.new(bounds: Bounds, width: Width) -> Grid {
  step = (bounds.high - bounds.low) / width.steps
  Grid { low: bounds.low, step, scale: 1.0 / step, steps: width.steps }
}

// Returns the code that's nearest to a value. Any value gets one, however poorly it fits, so the
// caller has to restore the code and check it.
pub inline fn Grid.code(self, value: F64) -> u16 {
  claim if value == 0.0 { @restore(result).bits() == value.bits() }

  scaled = (value - @low) * @scale

  // A NaN, from a missing value or a step of zero, goes to the low end.
  above_low = if scaled > 0.0 { scaled } else { 0.0 }
  level = if above_low < @steps { above_low } else { @steps }
  zero_code = if value.bits() == 0 { 0.0 } else { 1.0 }
  code = if value == 0.0 { zero_code } else { level.round_half_even() + first_step_code }
  u16(code.to_int_clamped(0, 0xffff))
}

// Saved codes were checked against this formula, so a change to how it rounds needs a new format.
pub inline fn Grid.restore(self, code: u16) -> F64 {
  level = F64(code) - first_step_code
  zero = if level < -1.0 { 0.0 } else { -0.0 }
  if level < 0.0 { zero } else { @low + level * @step }
}

pub proof fn eight_bit_codes_fit(bounds: Bounds) {
  claim every value: F64 { Grid(bounds, :eight).code(value) <= 0xff }
}

// A value's point is where it lies along the line that a block's steps divide evenly.
//
// On the linear scale, a value is its own point. On the logarithmic one, a point is 3,071 plus the
// base-2 logarithm of the value's magnitude, if that's a power of two, and points run straight from
// each power to the next. That's how a float's own bits run, so it takes just a shift either way,
// and gives the same answer on every machine.
//
// Moving a point by some amount changes a normal float by at most that fraction of itself. So the
// steps that suit an absolute limit on the one scale suit a relative limit on the other.
import ./accuracy { Limit }
import ./grid { Grid, needs_step }

pub type Scale = linear | logarithmic

// From here up to 4,096, a float's 52 fraction bits hold another's 11 exponent bits, and the first
// 41 of its fraction.
const first_point = 2048.0

internal inline fn Scale.of(limit: Limit) -> Scale {
  match limit {
    :absolute(_) => :linear
    :relative(_) => :logarithmic
  }
}

// A value that needs no step is its own point on either scale.
internal inline fn Scale.point(self, value: F64) -> F64 {
  if self is :linear { return value }
  point = F64.from_bits(F64(first_point).bits() | (value.abs().bits() >> 11))
  if needs_step(value) { point } else { value }
}

internal spec fn Scale.points(self, values: [F64]) -> [F64] {
  if self is :linear { values } else { values.map(value => @point(value)) }
}

// Whether a value has a sign that its point leaves out.
internal inline fn Scale.drops_sign(self, value: F64) -> Bool {
  (self is :logarithmic) & (value < 0.0) & (value > -F64.infinity())
}

// Saved codes were checked against this formula, so a change to it needs a new format.
internal inline fn Scale.value_at(self, point: F64, is_negated: Bool) -> F64 {
  if self is :linear { return point }
  value = if point == 0.0 { point } else { F64.from_bits(point.bits() <<% 11) }
  if is_negated { -value } else { value }
}

internal inline fn Scale.code(self, grid: Grid, value: F64) -> u16 { grid.code(@point(value)) }

// What a value comes back as, from its code and its sign.
internal inline fn Scale.round_trip(self, grid: Grid, value: F64) -> F64 {
  @value_at(grid.restore(@code(grid, value)), @drops_sign(value))
}

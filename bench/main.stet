// Times the package on millions of values of several kinds. It checks every one that comes back,
// and that the plain version writes the same bytes.
// Its argument is how many values to use.
import fewerbits { Packed, Packer }
import random

const max_error = 0.01
const fraction = 0.0001
const rounds = 3

// Each list is also loosened to this many times its limit.
const looser = 5.0

// The last two use the relative limit, and in the last, half of the values are negative.
type Mode = absolute | relative | signed

type Kind =
  | narrow
  | gaps
  | spikes
  | long_tails
  | wide
  | dropouts
  | huge_tails
  | half_fits
  | too_wide
  | noise

data Usage {}
data WrongValue { index: Int }
data DiffersFromPlain { kind: Kind }

fn measurement(kind: Kind, edit rng: random.Rng) -> F64 {
  match kind {
    :narrow => 20.0 + rng.float()
    :gaps => if rng.chance(0.1) { F64.nan() } else if rng.chance(0.3) { 0.0 } else { rng.float() }
    :spikes => if rng.chance(0.005) { -9999.0 } else { 20.0 + rng.float() }
    :long_tails => 20.0 + rng.normal()
    :wide => 1000.0 * rng.float()
    :dropouts => if rng.chance(0.2) { -9999.0 } else { 20.0 + rng.float() }
    :huge_tails => (5.0 + 2.5 * rng.normal()).exp()
    :half_fits => 2600.0 * rng.float()
    :too_wide => 3500.0 * rng.float()
    :noise => 1e9 * rng.float()
  }
}

// Returns the best of several times, in nanoseconds for each value.
fn time_each<T: Owned, E>(size: Size, edit result: T, work: fn() -> T fails E) -> Text fails E {
  var best = 24h
  for _ in 0..rounds {
    start = Clock.monotonic()
    made = work()
    best = min(best, Clock.monotonic() - start)
    result = made
  }

  (1e9 * best.float_seconds() / F64(size)).to_fixed(2).pad_start(8)
}

// Turns a measurement into one that's just as hard to pack with the relative limit.
fn as_power(value: F64, is_negative: Bool) -> F64 {
  if value == 0.0 or value.is_nan() { return value }
  power = (value * fraction / max_error) % 1000.0
  magnitude = (1.0 + power - power.floor()) * power.floor().exp2()
  if is_negative { -magnitude } else { magnitude }
}

fn pack_in(mode: Mode, values: [F64], packer: Packer) -> Packed {
  if mode is :absolute { return fewerbits.pack(values, max_error, packer) }
  fewerbits.pack_relative(values, fraction, packer)
}

fn check(mode: Mode, limit: F64, values: [F64], packed: Packed, restored: [F64]) {
  for index, value in values {
    allowed = if mode is :absolute { limit } else { limit * value.abs() }
    is_exact = restored[index].bits() == value.bits()
    is_near = value != 0.0 and (restored[index] - value).abs() <= allowed
    is_same_alone = packed.get(index)?.bits() == restored[index].bits()
    if not ((is_exact or is_near) and is_same_alone) { fail WrongValue { index } }
  }
}

fn time_kind(mode: Mode, kind: Kind, size: Size) {
  var rng = random.new(1)
  values = List.filled_by(size, _ => {
    value = measurement(kind, edit rng)
    if mode is :absolute { value } else { as_power(value, mode is :signed and rng.chance(0.5)) }
  })

  var packed = pack_in(mode, [], :vector), bytes = List<u8>(), restored = List<F64>()
  pack = time_each(size, edit packed, () => pack_in(mode, values, :vector))
  save = time_each(size, edit bytes, () => packed.to_bytes())
  load = time_each(size, edit packed, () => Packed.from_bytes(bytes))
  unpack = time_each(size, edit restored, () => packed.unpack())
  limit = if mode is :absolute { max_error } else { fraction }
  check(mode, limit, values, packed, restored)

  plain_pack = time_each(size, edit packed, () => pack_in(mode, values, :plain))
  if packed.to_bytes() != bytes { fail DiffersFromPlain { kind } }

  var loosened = pack_in(mode, [], :vector)
  loosen = time_each(size, edit loosened, () => packed.loosen(looser * limit))
  check(mode, looser * limit, values, loosened, loosened.unpack())
  if packed.loosen(looser * limit, :plain).to_bytes() != loosened.to_bytes() {
    fail DiffersFromPlain { kind }
  }

  times = "{plain_pack}{pack}{unpack}{save}{load}"
  Console.print("{kind.name.pad_end(11)}{times}{ratio(packed)}{loosen}{ratio(loosened)}")
}

fn ratio(packed: Packed) -> Text { packed.report().ratio().to_fixed(2).pad_start(8) }

fn main() {
  size = (Env.args().first() else "10000000").to_int() else fail Usage {}
  if not (1 <= size <= 1 << 40) { fail Usage {} }

  for mode in Mode.all {
    Console.print(mode.name)
    Console.print("ns a value    plain    pack  unpack    save    load   ratio  loosen   ratio")
    for kind in Kind.all { time_kind(mode, kind, size) }
  }
}

Usage is Shown {
  fn text(self) -> Text { "the argument is how many values to use, such as 10000000" }
}

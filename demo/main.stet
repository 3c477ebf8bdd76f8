// Packs a day of a thermometer's readings at several error limits, and reads them back.
import fewerbits { Packed }
import math { tau }
import random

const seconds_per_day = 86_400

// One reading a second. The sensor sometimes misses one, or sends -9999 by mistake.
fn readings() -> List<F64> {
  var rng = random.new(1)
  List.filled_by(seconds_per_day, second => {
    if rng.chance(0.001) { return F64.nan() }
    if rng.chance(0.0001) { return -9999.0 }
    12.0 + 8.0 * (tau * F64(second) / seconds_per_day).sin() + 0.2 * rng.normal()
  })
}

fn worst_error(original: [F64], restored: [F64]) -> F64 {
  var worst = 0.0
  for i, value in original { worst = worst.max_ignoring_nan((restored[i] - value).abs()) }
  worst
}

fn main() {
  celsius = readings()
  for max_error in [0.01, 0.0001, 0.0] {
    packed = fewerbits.pack(celsius, max_error)
    bytes = packed.to_bytes()  // These are what you'd save or send.
    restored = Packed.from_bytes(bytes).unpack()

    Console.print("Within {max_error} °C:\n{packed.report()}")
    Console.print("worst error: {worst_error(celsius, restored).to_fixed(6)}\n")
  }
}

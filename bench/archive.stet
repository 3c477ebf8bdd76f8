// Times the whole job on an archive of 200 sensors' readings. Each list is packed, reported on,
// saved, loaded, read at scattered places and unpacked.
//
// Its arguments are how many readings each list has, and how many times to do the job. It prints a
// digest of the answers, which every build has to agree on, and then the times.
import crc
import fewerbits { Packed }
import math { tau }
import random

const reads_per_list = 1000

table Kind   | lists: Int {
  wave       | 80
  long_tails | 30
  drift      | 20
  wide       | 40
  rain       | 20
  noise      | 10
}

type Stage = pack | report | save | load | get | unpack

data Sensor { kind: Kind, max_error: F64, readings: List<F64> }
data Usage {}

fn Sensor.new(kind: Kind, size: Size, edit rng: random.Rng) -> Sensor {
  max_error = 0.002 + 0.02 * rng.float()
  center = 5.0 + 50.0 * rng.float()
  tail_share = 0.01 + 0.04 * rng.float()
  var drifted = 0.0, gap = 0
  readings = List.filled_by(size, i => {
    day = (tau * F64(i) / 1440.0).sin()

    // Eight bits cover a spread of 506 times the limit.
    drifted += 506.0 / 1024.0 * (1.0 + 0.15 * (F64(i) / 5000.0).sin())
    if rng.chance(0.005 / 300.0) { gap = rng.between(100, 500) }
    if gap > 0 {
      gap -= 1
      return F64.nan()
    }

    if rng.chance(0.005) { return F64.nan() }
    if rng.chance(0.0005) { return -9999.0 }
    if kind is :rain {
      return if rng.chance(0.9) { 0.0 } else { 40.0 * max_error * decay(edit rng) }
    }

    center
      + max_error * match kind {
        :wave => 150.0 * day + 20.0 * rng.normal()
        :long_tails => 40.0 * rng.normal()
          + if rng.chance(tail_share) { tail(edit rng) } else { 0.0 }
        :drift => drifted + rng.normal()
        :wide => 20_000.0 * day + 3000.0 * rng.normal()
        else => 1e7 * rng.normal()
      }
  })

  Sensor { kind, max_error, readings }
}

fn decay(edit rng: random.Rng) -> F64 { -(1.0 - rng.float()).ln() }

fn tail(edit rng: random.Rng) -> F64 {
  distance = 300.0 * (0.8 * decay(edit rng)).exp()
  if rng.chance(0.5) { distance } else { -distance }
}

// The time that each stage has taken, on each kind of list.
type Stopwatch { last: MonotonicTime, spent: List<Duration> }

fn Stopwatch.new() -> Stopwatch {
  Stopwatch { last: Clock.monotonic(), spent: List.filled(Kind.all.size * Stage.all.size, 0s) }
}

fn Stopwatch.charge(edit self, kind: Kind, stage: Stage) {
  now = Clock.monotonic()
  @spent[Int(kind) * Stage.all.size + Int(stage)] += now - @last
  @last = now
}

// Prints the microseconds that a list of each kind took, and each stage's total in milliseconds.
fn Stopwatch.print(self, rounds: Int) {
  Console.print("us a list {Stage.all.map(stage => stage.name.pad_start(9)).join("")}")
  var totals = List.filled(Stage.all.size, 0.0)
  for kind in Kind.all {
    var line = kind.name.pad_end(10)
    for stage in Stage.all {
      seconds = @spent[Int(kind) * Stage.all.size + Int(stage)].float_seconds()
      totals[Int(stage)] += seconds
      line.add(column(1e6 * seconds / F64(rounds * kind.lists)))
    }

    Console.print(line)
  }

  Console.print(
    "ms in all {totals.map(it => column(1e3 * it)).join("")} ={column(1e3 * totals.sum())}"
  )
}

fn column(number: F64) -> Text { number.to_fixed(1).pad_start(9) }

// Does the job on one list, and returns a line that sums up its answers.
fn process(sensor: Sensor, places: [Int], edit watch: Stopwatch) -> Text {
  packed = fewerbits.pack(sensor.readings, sensor.max_error)
  watch.charge(sensor.kind, :pack)
  report = packed.report()
  watch.charge(sensor.kind, :report)
  bytes = packed.to_bytes()
  watch.charge(sensor.kind, :save)
  loaded = Packed.from_bytes(bytes)
  watch.charge(sensor.kind, :load)

  var from_get = u64(0), from_unpack = u64(0)
  for place in places { from_get +%= (loaded.get(place) else 0.0).bits() }
  watch.charge(sensor.kind, :get)
  restored = loaded.unpack()
  for place in places.first_items(16) { from_unpack +%= restored[place].bits() }
  watch.charge(sensor.kind, :unpack)

  blocks = "{report.eight_bit_blocks}/{report.sixteen_bit_blocks}/{report.exact_blocks}"
  odd = "{report.strays} stray, {report.missing} missing"
  sums = "{bytes.load_le32(bytes.size - 4)} {from_get} {from_unpack}"
  "{sensor.kind.name}: {report.packed_bytes} bytes, {blocks} blocks, {odd}, sums {sums}"
}

fn main() {
  args = Env.args()
  size = (args.get(0) else "250000").to_int() else fail Usage {}
  rounds = (args.get(1) else "20").to_int() else fail Usage {}
  if not (1 <= size <= 1 << 40 and 1 <= rounds <= 1 << 40) { fail Usage {} }

  var rng = random.new(1), sensors = List<Sensor>()
  for kind in Kind.all {
    for _ in 0..kind.lists { sensors.push(Sensor(kind, size, edit rng)) }
  }

  rng.shuffle(edit sensors)
  places = List.filled_by(reads_per_list, _ => rng.below(size))

  var watch = Stopwatch(), digest = u32(0)
  for _ in 0..rounds {
    for sensor in sensors {
      digest = crc.crc32c(digest, process(sensor, places, edit watch))
    }
  }

  Console.print("digest of all the answers: {digest}")
  watch.print(rounds)
}

Usage is Shown {
  fn text(self) -> Text {
    "the arguments are how many readings and rounds, such as 250000 20"
  }
}

// Why a value that moves by no more than the room is within the looser limit of its original.
part of accuracy

pub proof fn errors_add_up(moved: F64, restored: F64, original: F64, from: Limit, to: Limit) {
  require from.number() < to.number(), (from is :absolute(_)) == (to is :absolute(_))
  require is_near(restored, original, from), is_faithful(moved, restored, from.room_until(to))
  require is_in_proved_range(original, to)

  claim is_near(moved, original, to)

  a = F64(from.number())
  b = F64(to.number())
  room = F64(from.room_until(to).number())
  if needs_step(original) {
    prove 0.0 <= from.around(original) <= to.around(original) <= 1e30
    prove (restored - original).abs() <= from.around(original)
    prove restored.abs() <= 3e30
    if a == 0.0 {
      prove restored == original
    } else if room == 0.0 {
      prove from.room_until(to).around(restored) == 0.0
      prove moved == restored or (moved - restored).abs() <= 0.0
      prove moved == restored
      prove (moved - original).abs() <= to.around(original)
    } else if to is :absolute(_) {
      prove (moved - restored).abs() <= room
      amounts_add_up(moved, restored, original, a, b, room)
    } else {
      prove (moved - restored).abs() <= room * restored.abs()
      fractions_add_up(moved, restored, original, a, b, room)
      prove (moved - original).abs() <= to.around(original)
    }
  }
}

proof fn amounts_add_up(moved: F64, restored: F64, original: F64, from: F64, to: F64, room: F64) {
  require original.abs() <= 1e30, restored.abs() <= 3e30, 1e-20 <= to <= 1e30
  require 0.0 <= from <= to, room == 0.9999999999 * to - from
  require (restored - original).abs() <= from, (moved - restored).abs() <= room

  claim (moved - original).abs() <= to

  distances_add_up(moved, restored, original, from, room, to)
}

proof fn fractions_add_up(moved: F64, restored: F64, original: F64, from: F64, to: F64, room: F64) {
  spec size = original.abs()

  require size <= 1e30, restored.abs() <= 3e30, 1e-20 <= to < 1.0, 1e-20 <= to * size
  require 0.0 <= from <= to, room == (0.9999999999 * to - from) / (1.0 + from), room >= 0.0
  require (restored - original).abs() <= from * size
  require (moved - restored).abs() <= room * restored.abs()

  claim (moved - original).abs() <= to * size

  largest = 1.0000000000001 * ((1.0 + from) * size)
  prove restored.abs() <= largest
  distances_add_up(moved, restored, original, from * size, room * largest, to * size)
}

proof fn distances_add_up(a: F64, b: F64, c: F64, first: F64, second: F64, total: F64) {
  require c.abs() <= 1e30, b.abs() <= 3e30, 1e-20 <= total <= 1e30
  require (b - c).abs() <= first, (a - b).abs() <= second, first + second <= 0.99999999999 * total

  claim (a - c).abs() <= total

  prove (b - c).abs() + (a - b).abs() <= first + second
  prove second <= total
  prove a.abs() <= 1e31

  triangle(a, b, c, total)
}

proof fn triangle(a: F64, b: F64, c: F64, total: F64) {
  require a.abs() <= 1e31, b.abs() <= 1e31, c.abs() <= 1e31, 1e-20 <= total <= 1e30
  require (b - c).abs() + (a - b).abs() <= 0.99999999999 * total

  claim (a - c).abs() <= total
}

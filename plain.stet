// Packs a block one value at a time, as simply as possible.
import ./accuracy { ErrorLimit, is_faithful }
import ./block { Coded, Codes, Stray, block_size, max_strays }
import ./grid { Bounds, Grid, Width }
import ./missing { Missing }

// Gives each value a code, restores it and checks it. Returns none if too many fail the check.
pub fn encode(values: [F64], bounds: Bounds, width: Width, max_error: ErrorLimit) -> Coded? {
  require values.size <= block_size

  claim if result is some(coded) {
    coded.codes.width() == width
      and coded.codes.size() == values.size
      and every i, value in values { is_faithful(coded.at(i), value, max_error) }
  }

  grid = Grid(bounds, width)
  codes: Codes = match width {
    :eight => :eight(values.map(value => u8(grid.code(value))))
    :sixteen => :sixteen(values.map(value => grid.code(value)))
  }

  var missing = Missing {}, strays = List<Stray>()
  for position, value in values {
    invariant every i: Size { missing.has(i) == (i < position and values[i].is_nan()) }
    invariant every stray in strays {
      stray.position < position and identical(stray.value, values[stray.position])
    }

    invariant every i in 0..position {
      values[i].is_nan()
        or is_faithful(grid.restore(codes.at(i)), values[i], max_error)
        or strays.any(stray => stray.position == i)
    }

    if value.is_nan() {
      missing.add(position)
    } else if not is_faithful(grid.restore(codes.at(position)), value, max_error) {
      strays.push(Stray { position: u16(position), value })
    }
  }

  if strays.size > max_strays(values.size) { return none }
  Coded { bounds, codes, missing, strays }
}

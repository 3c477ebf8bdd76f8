// The forms in which a run of measurements is stored.
import ./grid { Bounds, Grid, Width }
import ./positions { Positions }
import ./scale { Scale }

pub const block_size = 1024

// One core gets through fewer blocks than this before others would be much help.
pub const min_parallel_blocks = 32

pub type Codes = eight(List<u8>) | sixteen(List<u16>)

// A value that its code doesn't restore well enough, and that's kept as it is.
pub data Stray { position: u16, value: F64 }

// Every position has a code, so that any one can be read directly. The code means nothing if the
// value is missing or a stray. The bounds are points on the scale, and `negated` has the signs that
// the scale leaves out.
pub data Coded {
  bounds: Bounds,
  codes: Codes,
  missing: Positions,
  strays: List<Stray>,
  scale: Scale = :linear,
  negated: Positions = Positions {},
}
  where is_well_formed(codes.size(), missing, strays)
    and negated.is_within(if scale is :linear { 0 } else { codes.size() })

// A block is only exact if neither width passed its check when it was first packed. So it holds the
// original values, which loosening relies on.
pub type Block = coded(Coded) | exact(List<F64>)

// How much of a block may be strays. The check allows a tenth, since a saved stray takes ten bytes,
// and with any more, eight-bit codes would be larger than sixteen-bit. No block has more than half.
pub type Share = tenth | half

pub fn max_strays(size: Size, share: Share) -> Size {
  if share is :tenth { size / 10 } else { size / 2 }
}

pub fn is_well_formed(size: Size, missing: Positions, strays: [Stray]) -> Bool {
  size <= block_size
    and missing.is_within(size)
    and strays.size <= max_strays(size, :half)
    and (strays.all(stray => stray.position < size))
    and every i in 1..strays.size { strays[i - 1].position < strays[i].position }
}

// Whether these blocks hold `size` values, and all but the last are full.
pub spec fn is_cut_into_blocks(size: Int, blocks: [Block]) -> Bool {
  blocks.size == size.ceil_div(block_size)
    and every i, block in blocks { block.size() == min(block_size, size - i * block_size) }
}

// An exact block belongs on either scale.
pub spec fn is_on(scale: Scale, block: Block) -> Bool {
  if block is :coded(coded) { coded.scale == scale }
}

pub spec fn are_on(scale: Scale, blocks: [Block]) -> Bool {
  every block in blocks { is_on(scale, block) }
}

pub fn Codes.size(self) -> Size {
  match self {
    :eight(codes) => codes.size
    :sixteen(codes) => codes.size
  }
}

internal fn Codes.width(self) -> Width {
  match self {
    :eight(_) => :eight
    :sixteen(_) => :sixteen
  }
}

pub fn Codes.at(self, position: Size) -> u16 {
  require position < @size()

  match self {
    :eight(codes) => u16(codes[position])
    :sixteen(codes) => codes[position]
  }
}

internal fn Coded.grid(self) -> Grid { Grid(@bounds, @codes.width()) }

pub fn Coded.at(self, position: Size) -> F64 {
  require position < @codes.size()

  if @missing.has(position) { return F64.nan() }
  if @stray_at(position) is some(value) { return value }
  point = @grid().restore(@codes.at(position))
  if @scale is :linear { point } else { @scale.value_at(point, @negated.has(position)) }
}

// A block can have hundreds of strays, but most have so few that a binary search would be slower.
inline fn Coded.stray_at(self, position: Size) -> F64? {
  claim identical(result, @strays.first_where(stray => stray.position == position)?.value)

  if @strays.size <= 2 {
    return @strays.first_where(stray => stray.position == position)?.value
  }

  stray = try @strays.get(@strays.partition_point(stray => stray.position < position))
  if stray.position == position { stray.value } else { none }
}

pub fn Block.size(self) -> Size {
  match self {
    :coded(coded) => coded.codes.size()
    :exact(values) => values.size
  }
}

// The bits that each value takes: 8, 16 or 64.
pub fn Block.bits(self) -> u8 {
  match self {
    :coded(coded) => coded.codes.width().bits
    :exact(_) => 64
  }
}

pub fn Block.at(self, position: Size) -> F64 {
  require position < @size()

  match self {
    :coded(coded) => coded.at(position)
    :exact(values) => values[position]
  }
}

// Starts loading a block's contents, which lie apart from it in memory. An exact block has too much
// to load at once, so that's just its start.
internal inline fn Block.prefetch(self) {
  match self {
    :coded(coded) => {
      match coded.codes {
        :eight(codes) => for at in 0..codes.size by 64 { codes.prefetch(at) }
        :sixteen(codes) => for at in 0..codes.size by 32 { codes.prefetch(at) }
      }

      for at in 0..coded.missing.masks.size by 8 { coded.missing.masks.prefetch(at) }
      for at in 0..coded.strays.size by 4 { coded.strays.prefetch(at) }
    }
    :exact(values) => for at in 0..256 by 8 { values.prefetch(at) }
  }
}

// Says how much space packing saved, and where the rest went.
import parallel
import ./accuracy { Fraction, Limit }
import ./block { Block, block_size, is_cut_into_blocks, min_parallel_blocks }
import ./positions { count_is_of_positions }
import ./sizes { written_size }

pub data Report {
  values: Int,
  original_bytes: Int,  // As 64-bit floats.
  packed_bytes: Int,    // Everything that `to_bytes` returns.
  eight_bit_blocks: Int,
  sixteen_bit_blocks: Int,
  exact_blocks: Int,
  strays: Int,
  missing: Int,
  relative_limit: Fraction? = none,
}

internal fn Report.of(values: Size, limit: Limit, blocks: [Block]) -> Report {
  proved require is_cut_into_blocks(values, blocks)

  exact_blocks = blocks.count(block => block.bits() == 64)
  Report {
    values,
    original_bytes: 8 * values,
    packed_bytes: written_size(blocks),
    eight_bit_blocks: blocks.count(block => block.bits() == 8),
    sixteen_bit_blocks: blocks.count(block => block.bits() == 16),
    exact_blocks,
    strays: blocks.sum(count_strays),
    missing: count_all_missing(blocks, exact_blocks),
    relative_limit: if limit is :relative(fraction) { fraction } else { none },
  }
}

// This is negative if packing took more space, as it does for a very short list.
pub fn Report.saved_bytes(self) -> Int { @original_bytes - @packed_bytes }

// How many times smaller the packed form is.
pub fn Report.ratio(self) -> F64 { F64(@original_bytes) / F64(@packed_bytes) }

Report is Shown {
  fn text(self) -> Text {
    odd = "{@missing.with_commas()} missing, {@strays.with_commas()} stray"
    sizes = "{@original_bytes.with_commas()} -> {@packed_bytes.with_commas()}"
    direction = if @saved_bytes() < 0 { "more" } else { "saved" }
    change = "{@saved_bytes().abs().with_commas()} {direction}, ratio {@ratio().to_fixed(2)}"
    coded = "{@eight_bit_blocks} eight-bit, {@sixteen_bit_blocks} sixteen-bit"
    limit = if @relative_limit is some(fraction) {
      "\nlimit:  {fraction} of each value"
    } else {
      ""
    }

    """
      values: {@values.with_commas()} ({odd})
      bytes:  {sizes} ({change})
      blocks: {coded}, {@exact_blocks} exact{limit}
      """
  }
}

fn count_strays(block: Block) -> Int {
  match block {
    :coded(coded) => coded.strays.size
    :exact(_) => 0
  }
}

// Only an exact block has to be read in full, so only those are worth sharing among cores.
fn count_all_missing(blocks: [Block], exact_blocks: Int) -> Int {
  proved require any size: Size { is_cut_into_blocks(size, blocks) }

  claim result == blocks.sum(missing_in)
  claim never panics

  prove every block in blocks { 0 <= count_missing(block) <= block_size }
  if exact_blocks < min_parallel_blocks { return blocks.sum(count_missing) }
  parallel.map(blocks, count_missing).sum()
}

fn count_missing(block: Block) -> Int {
  claim result == missing_in(block)
  claim never panics

  proof if block is :coded(coded) { count_is_of_positions(coded.missing, coded.codes.size()) }
  match block {
    :coded(coded) => coded.missing.count()
    :exact(values) => values.count(value => value.is_nan())
  }
}

internal spec fn missing_in(block: Block) -> Int {
  claim 0 <= result <= block.size()

  match block {
    :coded(coded) => range_list(0, block.size()).count(i => coded.missing.has(i))
    :exact(values) => values.count(value => value.is_nan())
  }
}

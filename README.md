# fewerbits
Stores lists of measurements as small integers. You give it 64-bit floats and the largest error that you can live with. It stores each block of 1,024 values in eight bits apiece if that keeps within your limit, in sixteen if not, and as they are if neither does.

Add it to a project with `stet add PATH/TO/THIS/FOLDER local/fewerbits`, and then:

```stet
import local/fewerbits { Packed }

fn main() {
  var celsius = List.filled_by(10_000, i => 20.0 + (F64(i) / 500.0).sin())
  celsius[7] = F64.nan()  // A missing reading.
  celsius[8] = -9999.0  // A stray extreme.

  packed = fewerbits.pack(celsius, max_error: 0.01)
  Console.print("{packed.report()}")

  bytes = packed.to_bytes()  // These are what you'd save or send.
  restored = Packed.from_bytes(bytes).unpack()
  Console.print("{restored[6].to_fixed(2)} {restored[7]} {restored[8]}")
}
```
```text
values: 10,000 (1 missing, 1 stray)
bytes:  80,000 -> 10,242 (69,758 saved, ratio 7.81)
blocks: 10 eight-bit, 0 sixteen-bit, 0 exact
20.01 NaN -9999
```

| Call | What it does |
|-|-|
| `pack(values, max_error)` | Packs a list. The limit is in the values' own unit, and may be 0. It fails with `BadErrorLimit` if that's negative or not finite. |
| `pack(values, max_error, :plain)` | Does the same without the SIMD code. |
| `packed.unpack()` | Restores every value. |
| `packed.get(index)` | Restores one, or returns none if there's no such index. |
| `packed.report()` | Gives the bytes before and after, and counts of blocks, strays and missing values. |
| `packed.blocks` | The blocks, each with its bounds, integers, strays and missing values (block.stet). |
| `packed.to_bytes()` | Returns bytes with a checksum. format.stet describes them. |
| `Packed.from_bytes(bytes)` | Reads them back, or fails with `Unreadable`. |

The limit is on one trip: if you pack restored values again, or narrow them to F32, the errors can add up. demo/main.stet is a longer example, which `stet build demo/main.stet -o tmp/demo && tmp/demo` runs.

## How a block is packed
1. Choose a low and a high value. They're the block's least and greatest, unless leaving out a few extremes brings the rest close enough together for this width.
2. Scale and round each value to one of 254 levels between them, or 65,534 at sixteen bits. The other two codes are 0.0 and -0.0.
3. Restore each integer and check it. A value that's too far off is a *stray*, and is kept as it is. Missing values (NaNs) are kept in a bit mask.
4. If more than a tenth of the values are strays, the check has failed, so try the next width. But if the bounds took the last 0.05% of what the width can cover, rounding alone may be to blame, so first try it again with closer ones.

So eight bits cover a spread of about 500 times your limit, and sixteen about 131,000 times.

## Speed
A list of 32 blocks or more is packed on all the cores that are idle, with the same result as on one. The threads take about 8 MB, and `STET_CORES=1` keeps a program to one core. Saving, loading and unpacking use one.

These are nanoseconds a value, for ten million values on four cores of a shared 2 GHz Xeon with AVX-512, where times vary by up to half from run to run. With only AVX2, packing takes up to twice as long. To time your own machine, run `stet build bench/main.stet -o tmp/bench && tmp/bench`.

| Data | Plain pack | SIMD pack | Unpack | Times smaller |
|-|-:|-:|-:|-:|
| Fits eight bits | 10 | 0.9 | 3.2 | 7.85 |
| With many zeros and missing values | 12 | 0.7 | 3.3 | 6.99 |
| With spikes | 11 | 1.0 | 4.3 | 7.48 |
| With long tails | 11 | 1.7 | 3.8 | 7.17 |
| Needs sixteen bits | 22 | 1.0 | 3.6 | 3.96 |
| Fits neither | 26 | 1.7 | 5.2 | 1.00 |

Shorter lists unpack faster, at about 1.2 ns a value for 250,000. bench/archive.stet packs, reports on, saves, loads, reads and unpacks 200 such lists 20 times over, which is a billion values, in about 4.5 seconds.

## What's proved
These hold for every call that returns, and for both packers unless they say otherwise.
- `pack` refuses only a limit that's negative or not finite.
- Every number that `get` or `unpack` restores is in its place, and its difference from the original, as a float, is within the limit. Zeros come back exactly, with their signs. A value comes back missing exactly if it was.
- The plain packer uses a wider form only when each narrower one failed its check, and a check fails only if more than a tenth of the values are strays. Choosing the low and high values, and rounding to the nearest level, are only tested.
- The report's packed size is the size of what `to_bytes` returns.

It's also proved that no bytes can make the reader behind `from_bytes` panic.

## What's only tested
- The SIMD packer writes the same bytes as the plain one, and so chooses the same widths. test/millions.sh checks that on millions of values, with the processor's real vector instructions.
- The answers are the same on any number of cores. The proofs take that from the standard library, and test/archive.sh checks it on real threads.
- The limit holds in exact arithmetic too, where even the difference isn't rounded.
- What's saved loads back the same, and bytes that were changed or cut short are refused. The checksum is against accidents, and doesn't stop a forger.
- The report's other numbers are right.
- Packing and unpacking don't panic. Each block's positions are checked at run time, as it's made.

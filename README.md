# fewerbits
Stores lists of measurements as small integers. You give it 64-bit floats and the largest error that you can live with. It stores each block of 1,024 values in eight bits apiece if that keeps within your limit, and in sixteen if not. If neither does, it keeps up to half of the block's values aside, or all of them as they are, whichever is smallest.

Add it to a project with `stet add PATH/TO/THIS/FOLDER local/fewerbits`, and then:

```stet
import local/fewerbits { Packed }

fn main() {
  var celsius = List.filled_by(10_000, i => 20.0 + (F64(i) / 500.0).sin())
  celsius[7] = F64.nan()  // A missing reading.
  celsius[8] = -9999.0  // A stray extreme.

  packed = fewerbits.pack(celsius, max_error: 0.01)
  Console.print("{packed.report()}")

  bytes = packed.to_bytes()  // These are what you'd save or send.
  restored = Packed.from_bytes(bytes).unpack()
  Console.print("{restored[6].to_fixed(2)} {restored[7]} {restored[8]}")
}
```
```text
values: 10,000 (1 missing, 1 stray)
bytes:  80,000 -> 10,242 (69,758 saved, ratio 7.81)
blocks: 10 eight-bit, 0 sixteen-bit, 0 exact
20.01 NaN -9999
```

| Call | What it does |
|-|-|
| `pack(values, max_error)` | Packs a list. The limit is in the values' own unit, and may be 0. It fails with `BadErrorLimit` if that's negative or not finite. |
| `pack(values, max_error, :plain)` | Does the same without the SIMD code. |
| `packed.unpack()` | Restores every value. |
| `packed.get(index)` | Restores one, or returns none if there's no such index. |
| `packed.report()` | Gives the bytes before and after, and counts of blocks, strays and missing values. |
| `packed.blocks` | The blocks, each with its bounds, integers, strays and missing values (block.stet). |
| `packed.to_bytes()` | Returns bytes with a checksum. format.stet describes them. |
| `Packed.from_bytes(bytes)` | Reads them back, or fails with `Unreadable`. |

The limit is on one trip: if you pack restored values again, or narrow them to F32, the errors can add up. To get whole numbers back exactly, pack them at a limit of 0.49 and round what comes back. At a limit of 0 they'd usually keep their floats.

demo/main.stet is a longer example, which `stet build demo/main.stet -o tmp/demo && tmp/demo` runs.

## How a block is packed
1. Choose a low and a high value. They're the block's least and greatest, unless leaving out a few extremes brings the rest close enough together for this width.
2. Scale and round each value to one of 254 levels between them, or 65,534 at sixteen bits. The other two codes are 0.0 and -0.0.
3. Restore each integer and check it. A value that's too far off is a *stray*, and is kept as it is. Missing values (NaNs) are kept in a bit mask.
4. If the bounds took the last 0.05% of what the width can cover, rounding alone may have made strays. So try closer bounds too, and use those if they give fewer.
5. If more than a tenth of the values are strays, the check has failed, so try the next width.
6. If both widths fail, try each again with up to half of the values as strays, and with the bounds that leave out the fewest, however many that is. The block takes whichever saves in the fewest bytes: eight bits, sixteen bits or its floats. A tie goes to the narrower.

So eight bits cover a spread of about 500 times your limit, and sixteen about 131,000 times.

A stray costs ten bytes saved and sixteen in memory, on top of its code. A block with 255 or more takes two more bytes to count them. Only the saved bytes decide a block's form, so one that's nearly half strays can take up to a quarter more memory than its floats would.

A list is saved in format 2 if any block has more than a tenth as strays, and earlier versions of this package refuse that as an unknown version. Any other list is still saved in format 1. This version reads both.

## Speed
A list of 32 blocks or more is packed on all the cores that are idle, with the same result as on one. The threads take about 8 MB, and `STET_CORES=1` keeps a program to one core. Saving, loading and unpacking use one.

These are nanoseconds a value, for ten million values on four cores of a shared 2 GHz Xeon with AVX-512, where times vary by up to half from run to run. With only AVX2, packing takes up to twice as long. To time your own machine, run `stet build bench/main.stet -o tmp/bench && tmp/bench`.

| Data | Plain pack | SIMD pack | Unpack | Times smaller |
|-|-:|-:|-:|-:|
| Fits eight bits | 9 | 0.4 | 1.4 | 7.85 |
| With many zeros and missing values | 10 | 0.5 | 1.7 | 6.99 |
| With spikes | 10 | 0.7 | 1.4 | 7.48 |
| With long tails | 11 | 1.4 | 1.4 | 7.17 |
| Needs sixteen bits | 19 | 0.5 | 1.4 | 3.96 |
| A fifth are -9999 | 45 | 3.4 | 1.6 | 2.65 |
| With tails too long for sixteen bits | 43 | 3.3 | 2.0 | 2.03 |
| About half fits sixteen bits | 51 | 6.7 | 2.3 | 1.19 |
| Just over a third fits sixteen bits | 48 | 2.1 | 2.0 | 1.00 |
| Noise | 39 | 1.1 | 1.9 | 1.00 |

The last five fail the check at both widths. When such blocks simply kept their floats, each took about 23 with the plain packer and 0.7 with SIMD.

Shorter lists unpack faster, at about 0.6 ns a value for 250,000. bench/archive.stet packs, reports on, saves, loads, reads and unpacks 200 such lists 20 times over, which is a billion values, in about 2.3 seconds.

## What's proved
These hold for every input and for both packers, unless memory runs out. The claims are in fewerbits.stet and proved.stet.
- **Accuracy.** Every number that `get` or `unpack` restores is in its place, and its difference from the original, as a float, is within the limit. Zeros come back exactly, with their signs. A value comes back missing exactly if it was. `pack` refuses only a limit that's negative or not finite.
- **The two packers agree,** on every integer, bound, stray and missing value. That covers each of the SIMD packer's shortcuts.
- **Widths.** A block has a wider form only if each narrower one failed its check, and a check fails only if more than a tenth of the values don't come back from their codes. Of all the bounds that a width can cover, it's checked with those that leave out the fewest values. If even those leave out more than a tenth, it's checked with the least and greatest. The bounds for 99.95% of that cover are chosen in the same way, and used exactly when they give fewer strays.
- **Blocks that fail both widths** take the form that saves in the fewest bytes, and the narrower in a tie. The choice is among their floats and each width that leaves at most half as strays, with the bounds that leave out the fewest values.
- **Close values stay narrow.** A block takes eight bits if its values lie in a range of 505 times the limit, and at most sixteen for 131,000 times. Zeros and missing values needn't be in the range. Up to a tenth of the block may be anything else, if the values in the range outnumber those. This stops at limits from 1e-30 to 1e30, and ranges within 1e12 limits of zero. Beyond those, rounding or overflow can fail the check, and the block is widened.
- **Many strays don't lose the saving.** With the same conditions, a block of 32 values or more takes at most sixteen bits even if up to half of it is outside a range of 131,000 times the limit.
- **Nothing grows.** No list saves in more bytes than format 1's rules gave it, and no block takes a wider form. Those rules are written out in proved.stet.
- **Saving.** What's saved loads back the same, to the last bit. It's marked as format 2 exactly if a block has more than a tenth as strays. Saved bytes are refused if they're cut short, added to, or changed in any one byte.
- **The report.** Its packed size is the size of what `to_bytes` returns, and the space saved and the ratio follow from that. Its counts of values, of blocks in each form and of strays are right, and it counts just the missing values that you packed.
- **No panics** in `pack`, `get`, `unpack`, `report`, `to_bytes` or `from_bytes`, and no input keeps any of them running forever.

The proofs take the standard library's claims as given, such as that its sorts sort. They go by four descriptions that call neither packer, and that have to change if the behavior does: choice.stet for the bounds, encoding.stet for the check, packing.stet for the width and layout.stet for the bytes. The lemmas are in proofs/.

## What's only tested
- The limit holds in exact arithmetic too, where even the difference isn't rounded. That only adds something when the difference rounds to the limit itself. The prover can't follow the trick that settles that case, so accuracy.tests compares it with big integers, on ties, carries, subnormals and overflows.
- `pack` runs just the packer that you chose, and the SIMD one by default, on short lists and long ones. The prover can't follow the calls in its parallel loop.
- Format 1 is still what earlier versions wrote, and what they saved loads with the same values to the last bit.
- A value that's halfway between two steps gets the even one.
- The built code gives the same answers with real vector instructions (test/millions.sh), and on any number of cores (test/archive.sh). The proofs are about the source.
- A packed or loaded list keeps next to no spare room in memory.
- The shortcuts are taken on the blocks that they're for. One that never applied would only be slow.
- The wording of the report and the failures.

## What's checked at run time
- Damage to several bytes is left to the checksum, which misses about one random change in four billion, and doesn't stop a forger.
- `stet add` counts 20 unproved guards, since it doesn't use the proofs. None can fail in the six calls above, and your own code can prove `claim never panics` across them, as slow/no_panics.sh does. But `must not panic` goes by the guards alone, and refuses all but `from_bytes`.
- You can still cause a panic by asking a block for a position that it doesn't have, or by making up a `Report` whose sizes overflow.

# fewerbits
This package stores long lists of measurements in less room, by giving up digits that you don't need. You give it a list of 64-bit floats and the largest error that you can live with, which is the *limit*. Every number comes back within that limit, and zeros and infinities come back exactly. Readings that lie close together take about an eighth of the room.

## Packing a list
Add the package to your project with `stet add PATH/TO/THIS/FOLDER local/fewerbits`. This program then packs some temperatures to within 0.01 of a degree, turns them into bytes, and reads them back:

```stet
import local/fewerbits { Packed }

fn main() {
  var readings = List.filled_by(10_000, i => 20.0 + (F64(i) / 500.0).sin())
  readings[7] = -9999.0  // This sensor sends -9999 when a reading fails.

  // Only a NaN counts as missing, so turn such fill values into NaN before you pack.
  celsius = readings.map(value => if value == -9999.0 { F64.nan() } else { value })
  packed = fewerbits.pack(celsius, max_error: 0.01)
  Console.print("{packed.report()}")

  bytes = packed.to_bytes()  // These are what you'd save or send.
  restored = Packed.from_bytes(bytes).unpack()
  Console.print("{celsius[6].to_fixed(4)} came back as {restored[6].to_fixed(4)}")
  Console.print("the failed reading came back as {restored[7]}")
}
```
```text
values: 10,000 (1 missing, 0 stray)
bytes:  80,000 -> 10,232 (69,768 saved, ratio 7.82)
blocks: 10 eight-bit, 0 sixteen-bit, 0 exact
20.0120 came back as 20.0119
the failed reading came back as NaN
```
The list is cut into *blocks* of 1,024 values. A block stores each value as an eight-bit integer if that keeps within your limit, and tries sixteen bits if it doesn't. Those are the two *widths*. A few values that don't fit, such as spikes, are kept aside just as they are, and are called *strays*. If neither width will do, the block takes more strays or keeps all its floats, whichever is smallest. The report calls a block that kept its floats *exact*.

demo/main.stet is a longer example, which `stet build demo/main.stet -o tmp/demo && tmp/demo` runs.

## The calls
| Call | What it does |
|-|-|
| `pack(values, max_error)` | Packs a list under an *absolute* limit, which is in the values' own unit. It fails with `BadErrorLimit` if that's negative or not finite. |
| `pack_relative(values, fraction)` | Packs a list under a *relative* limit, so that each value is within that fraction of itself, and 0.01 means 1%. It fails with `BadFraction` unless that's at least 0 and below 1. |
| `packed.loosen(limit)` | Returns a new list with a looser limit of the same kind, in no more bytes. It fails with `BadLooserLimit` if that's tighter than the list's, or if packing would refuse it. |
| `packed.unpack()` | Restores every value. |
| `packed.get(index)` | Restores one value, or returns none if there's no such index. |
| `packed.to_bytes()` | Returns the bytes to save, which end with a checksum. |
| `Packed.from_bytes(bytes)` | Reads those bytes back, or fails with `Unreadable`. |
| `packed.report()` | Gives the bytes before and after, and counts of blocks, strays and missing values. For a relative list, it ends with the limit. |
| `packed.size` | Says how many values there are. |
| `packed.limit` | Gives the list's limit, which is `:absolute(max_error)` or `:relative(fraction)`. |
| `packed.blocks` | Lets you look inside the blocks, which block.stet describes. |

At a limit of 0, every number comes back exactly, but most blocks keep their floats. To store whole numbers exactly in less room, pack them at a limit of 0.49 and round what comes back.

`pack`, `pack_relative` and `loosen` use a packer that's written with vector (SIMD) instructions. Pass `:plain` as a last argument to use the plain packer instead. It gives the same result far more slowly, and is there to check the other against.

## Relative limits
`pack_relative` keeps each value within a fraction of itself, however large or small the value is.

```stet
import local/fewerbits { Packed }

fn main() {
  // Seven powers of ten, from starlight to daylight.
  lux = List.filled_by(10_000, i => F64(10).pow(1.5 + 3.5 * (F64(i) / 1500.0).sin()))

  packed = fewerbits.pack_relative(lux, fraction: 0.01)
  Console.print("{packed.report()}")

  match Packed.from_bytes(packed.to_bytes()).limit {
    :absolute(amount) => Console.print("within {amount} lux")
    :relative(fraction) => Console.print("within {100.0 * fraction}%")
  }
}
```
```text
values: 10,000 (0 missing, 288 stray)
bytes:  80,000 -> 14,148 (65,852 saved, ratio 5.65)
blocks: 9 eight-bit, 1 sixteen-bit, 0 exact
limit:  0.01 of each value
within 1%
```
The absolute limit that keeps the dimmest of these within 1% is 0.0001, and that takes 54,476 bytes.

**Choose a relative limit** for values that run over many powers of ten, such as concentrations and light levels, or if a small value mustn't change sign. **Choose an absolute one** if the same error matters equally everywhere, as with temperatures in Celsius, positions and times. It's also better for values that pass through zero, where a relative limit spends its bits on digits that are only noise. And it packs about twice as fast.

A width covers a block whose greatest magnitude is up to this many times its least, whatever the signs:

| Limit | Eight bits | Sixteen bits |
|-|-:|-:|
| 1% | 32 | 10^394 |
| 0.1% | 1.33 | 10^39 |
| Any r from 1e-8 to 0.5, at least | (1 + r)^250 | (1 + r)^65,000 |

Zeros and missing values don't count. Up to a tenth of the block may be anything else, and at that width its strays don't outnumber those. The table is for blocks whose finite, nonzero magnitudes lie from 1e-300 to 1e300. Any others still come back within the limit, but may take more room.

A relative block takes two bytes more than an absolute one, and eight more for each group of 64 values that has a negative one.

## Loosening a limit
`loosen` makes room when a list that's already packed no longer needs to be so accurate.

```stet
import local/fewerbits

fn main() {
  celsius = List.filled_by(10_000, i => 20.0 + (F64(i) / 500.0).sin())
  recent = fewerbits.pack(celsius, max_error: 0.001)
  older = recent.loosen(0.01)  // Every value is within 0.01 of the one in `celsius`.
  Console.print("{recent.report().packed_bytes} -> {older.report().packed_bytes} bytes")
}
```
```text
19690 -> 10224 bytes
```
Each block is restored and packed again, without restoring the whole list. If that wouldn't give it codes in fewer bytes, it stays just as it was.

**The new limit is measured from the values that you first packed.** Restored values may be off by the old limit already, so they're packed within what that leaves: just under 0.009 here, and just under (new - old) / (1 + old) for fractions. A block that kept its floats still has the originals, and gets the whole of the new limit.

So a list may stay larger than if you'd packed the originals at the new limit.

## What could surprise you
- **A fill value such as -9999 is an ordinary number.** It's only sure to come back exactly while it's a stray, and loosening can change one that was exact. Among values from 1,000 to 21,460 at a limit of 1%, it comes back as -10034.77. So turn such values into NaN before you pack.
- **A missing value comes back as a NaN, but its payload may be lost,** even at a limit of 0. So you can't use a NaN's bits to tell kinds of missing value apart.
- **The limit covers one trip.** If you narrow restored values to F32, or unpack a list and pack it again yourself, you add error that can break the limit. `loosen` allows for the error of its own list, but can't know of any that you added before.
- **Loosening in small steps may save nothing, and can take longer than packing did.** A list only remembers its latest limit, even for the blocks that stayed as they were. The values 100 to 1,123, packed at 1, still take 2,092 bytes after you loosen them to 2, 3 and so on up to 100. One step from 1 to 100 gives 1,068.
- **Packing at a looser limit can sometimes take more room.** A block takes the first width at which no more than a tenth of its values are strays, and that isn't always its smallest form. One block with about a tenth as spikes takes 2,098 bytes at 0.005, and 3,112 at 0.01. `loosen` never adds bytes.
- **Whole numbers far from zero can take more room.** A block of timestamps that start at 1.7e15 and are 60 apart takes 4,132 bytes at a limit of 0.49. If they start at 1,000, it takes 2,092.
- **A very short list can grow when it's packed.** The report then says so.
- **The report counts saved bytes, and a list takes more in memory.** A block that's nearly half strays can take up to a quarter more memory than its floats would.
- **The checksum doesn't stop a forger.** It's there to catch accidents. Someone who changes the bytes on purpose can mend the checksum, and the list may then load with other values.

## What's proved
These hold for every input and for both packers, unless memory runs out. They cover both kinds of limit, except where one is named. The claims are in fewerbits.stet and proved.stet. [How a block is packed](#how-a-block-is-packed) explains a block's bounds and its check.

Where a number is "within the limit" below, its error and the limit are each rounded to a float. That it holds without that rounding is only tested.

### Packing
These are about what `pack` and `pack_relative` return. A loosened list may be wider and larger than they promise for the same values at its new limit.
- **Accuracy.** Every number that `get` or `unpack` restores is in its place, and within the limit of the original. Zeros come back exactly, with their signs. A value comes back missing exactly if it was.
- **Relative accuracy.** Under a relative limit, no number changes sign, or becomes zero or infinite, and a limit of 0 gives every number back exactly.
- **Refusals.** `pack` refuses just the limits that are negative or not finite, and `pack_relative` just those that aren't at least 0 and below 1.
- **The two packers agree,** on every integer, bound, sign, stray and missing value. That covers each of the SIMD packer's shortcuts.
- **Widths.** A block has a wider form only if each narrower one failed its check. A check fails only if more than a tenth of the values don't come back from their codes.
- **Bounds.** Of all the bounds that a width can cover, it's checked with those that leave out the fewest values. If even those leave out more than a tenth, it's checked with the least and greatest values. Closer bounds, for 99.95% of that cover, are chosen in the same way, and used exactly when they give fewer strays. Under a relative limit, all this goes by logarithms, and what range of values a width then covers is only tested.
- **A block that fails both widths** takes whichever form is smallest when saved, and the narrower in a tie. The choice is among its floats and each width that has at most half as strays, with the bounds that leave out the fewest values.
- **Close values stay narrow,** under an absolute limit. Take a range that holds more of a block's values than lie outside it, not counting zeros and missing values.
  - If at most a tenth of the block is outside, it takes eight bits for a range of 505 times the limit, and at most sixteen for 131,000 times.
  - If more is outside, a block of 32 values or more still takes at most sixteen bits for a range of 131,000 times the limit. That may save little, since each stray takes ten bytes on top of its code: with 500 strays, 8,192 bytes become 7,094.
  - Both are proved only for limits from 1e-30 to 1e30, and for a range whose ends are no farther from zero than 1e12 times the limit. Beyond those, rounding or overflow can make a block wider.
- **Nothing has grown since format 1.** `pack` never gives a list that takes more bytes, or a block that's wider, than format 1's rules gave. Those rules are written out in proved.stet.
- **Signs take little room.** A relative block takes at most two bytes more than an absolute one of the same width, strays and missing values. If it has a negative value, it may also take a bit for each value, rounded up to eight bytes.

### Loosening
- **Limits.** `loosen` refuses just the limits that are tighter, or that packing refuses. An equal limit gives the same list, and a looser one gives a list that has that limit.
- **Size.** A loosened list never takes more bytes than the one that it came from, and both packers give the same one.
- **Blocks.** Each block's restored values are packed by the rules above, within the room that the old limit leaves. The result replaces the block only if it has codes and is smaller. Otherwise the block is unchanged. That the room isn't needlessly small is only tested.
- **Special values,** however often you loosen. Zeros and infinities come back exactly, and a value is missing exactly if it was. Under a relative limit, no number changes sign, or becomes zero or infinite.
- **Accuracy,** however often you loosen. Every other number is within the new limit of the one that you first packed. This is proved for magnitudes up to 1e30, if each new limit is from 1e-20 to 1e30 and allows that number an error of at least 1e-20. Beyond that, it's only tested.

### Every list
- **Saving.** What's saved loads back the same, to the last bit, with its limit and that limit's kind. Saved bytes are refused if they're cut short, added to, or changed in any one byte.
- **Formats.** A relative list is marked as format 3. An absolute one is marked as format 2 if a block has more than a tenth as strays, and otherwise as format 1.
- **The report.** Its packed size is the size of what `to_bytes` returns, and the space saved and the ratio follow from that. Its counts of values, of blocks in each form and of strays are right, and it counts just the missing values that you packed. It has the limit exactly if that's relative.
- **No panics** in `pack`, `pack_relative`, `loosen`, `get`, `unpack`, `report`, `to_bytes` or `from_bytes`, and no input keeps any of them running forever.

### What the proofs rest on
The proofs take the standard library's claims as given, such as that its sorts sort. They go by five descriptions of the behavior that call neither packer, which are listed under [The files](#the-files). Those share grid.stet's and scale.stet's formulas with the packers, and accuracy.stet's for the room that a looser limit leaves.

## What's only tested
- The limit holds in exact arithmetic too, where neither the difference nor a fraction of a value is rounded. That only adds something when the difference rounds to the limit itself, as it often does among subnormals under a relative limit. The prover can't follow the tricks that settle that case, so accuracy.tests compares it with big integers, on ties, carries, subnormals and overflows.
- A loosened list keeps its limit in exact arithmetic, and beyond the ranges above. accuracy.tests adds the two errors as big integers, and loosen.tests loosens awkward lists again and again. Those also test that the room is nearly all that the old limit leaves, and that a list isn't restored all at once.
- What each width covers under a relative limit, and that its strays don't outnumber the other values. That depends on how a float's bits run, which the prover isn't good at. relative.tests tries generated blocks at the very edge of the promise.
- A relative list is saved and restored as the same bits everywhere. That takes only shifts and basic arithmetic, and a test pins the bits.
- `pack`, `pack_relative` and `loosen` run just the packer that you chose, and the SIMD one by default, on short lists and long ones. The prover can't follow the calls in its parallel loop.
- Format 1 is still what earlier versions wrote, and what they saved loads with the same values to the last bit.
- A value that's halfway between two steps gets the even one.
- The built code gives the same answers with real vector instructions (test/millions.sh), and on any number of cores (test/archive.sh). The proofs are about the source.
- A packed, loaded or loosened list keeps next to no spare room in memory.
- The shortcuts are taken on the blocks that they're for. One that never applied would only be slow.
- The sizes and values that are given under "What could surprise you" are today's answers, which edges.tests pins.
- The report and the failures are worded as they should be.

## What's checked at run time
- Damage to several bytes is left to the checksum, which misses about one random change in four billion.
- `stet add` counts 27 unproved guards, since it doesn't use the proofs. None can fail in the eight calls that are proved not to panic, and your own code can prove `claim never panics` across them, as slow/no_panics.sh does. But `must not panic` goes by the guards alone, and refuses all but `from_bytes`.
- You can still cause a panic by asking a block for a position that it doesn't have, or by making up a `Report` whose sizes overflow.

## Speed
A list of 32 blocks or more is packed or loosened on all the cores that are idle, with the same result as on one. The threads take about 8 MB, and `STET_CORES=1` keeps a program to one core. Saving, loading and unpacking use one.

These are nanoseconds a value, for ten million values on four cores of a shared 2 GHz Xeon with AVX-512, where times vary by up to half from run to run. With only AVX2, packing takes up to twice as long. To time your own machine, run `stet build bench/main.stet -o tmp/bench && tmp/bench`.

| Data | Plain pack | SIMD pack | Unpack | Times smaller |
|-|-:|-:|-:|-:|
| Fits eight bits | 9 | 0.4 | 1.4 | 7.85 |
| With many zeros and missing values | 10 | 0.5 | 1.7 | 6.99 |
| With spikes | 10 | 0.7 | 1.4 | 7.48 |
| With long tails | 11 | 1.4 | 1.4 | 7.17 |
| Needs sixteen bits | 19 | 0.5 | 1.4 | 3.96 |
| A fifth are -9999 | 45 | 3.4 | 1.6 | 2.65 |
| With tails too long for sixteen bits | 43 | 3.3 | 2.0 | 2.03 |
| About half fits sixteen bits | 51 | 6.7 | 2.3 | 1.19 |
| Just over a third fits sixteen bits | 48 | 2.1 | 2.0 | 1.00 |
| Noise | 39 | 1.1 | 1.9 | 1.00 |

The last five fail the check at both widths.

Here is data of the same shapes under a relative limit, with half of the values negative. With none negative, it's a little quicker and smaller.

| Data | Plain pack | SIMD pack | Unpack | Times smaller |
|-|-:|-:|-:|-:|
| Fits eight bits | 10 | 0.8 | 1.3 | 6.98 |
| With many zeros and missing values | 11 | 0.7 | 1.6 | 6.29 |
| With spikes | 11 | 0.9 | 1.3 | 6.68 |
| With long tails | 12 | 1.6 | 1.4 | 6.44 |
| Needs sixteen bits | 21 | 0.8 | 1.5 | 3.73 |
| A fifth are far too small | 54 | 4.9 | 1.6 | 2.54 |
| With tails too long for sixteen bits | 46 | 9 | 1.7 | 1.97 |
| About half fits sixteen bits | 58 | 12 | 2.2 | 1.17 |
| Just over a third fits sixteen bits | 51 | 14 | 1.8 | 1.00 |
| Noise | 44 | 13 | 1.9 | 1.00 |

So blocks that pass their check take up to about twice as long to pack, and the same goes for unpacking a list that's short enough to stay in the cache. Those that fail both widths take up to twelve times as long, since the shortcut that spares sorting them only works for an absolute limit.

Loosening these lists to five times their limits takes at most about half as long again as packing them did, and less where the blocks get narrower. A small step can be slower: loosening a relative list by a factor of 1.5 or less can take seven times as long as packing it did.

Shorter lists unpack faster, at about 0.6 ns a value for 250,000. bench/archive.stet packs, reports on, saves, loads, reads and unpacks 200 such lists 20 times over, which is a billion values, in about 2.3 seconds.

## How a block is packed
1. Choose a low and a high value, which are the *bounds*. They're the block's least and greatest, unless leaving out a few extremes brings the rest close enough together for this width.
2. Scale and round each value to one of 254 levels between them, or 65,534 at sixteen bits. That gives its integer, or *code*. The other two codes stand for 0.0 and -0.0.
3. Restore each integer and check it. A value that's too far off is a stray, and is kept as it is. Missing values (NaNs) are kept in a bit mask.
4. If the bounds took the last 0.05% of what the width can cover, rounding alone may have made strays. So try closer bounds too, and use those if they give fewer.
5. If more than a tenth of the values are strays, the *check* has failed, so try the next width.
6. If both widths fail, try each again with up to half of the values as strays, and with the bounds that leave out the fewest, however many that is. The block takes whichever saves in the fewest bytes: eight bits, sixteen bits or its floats. A tie goes to the narrower.

So eight bits cover a spread of about 500 times an absolute limit, and sixteen about 131,000 times.

Under a relative limit, the bounds and levels go by a rough base-2 logarithm of each magnitude, and signs are kept in a second bit mask. The logarithm is read straight from the float's bits, so it's the same on every machine. Step 3 still checks the value itself.

A stray costs ten bytes saved and sixteen in memory, on top of its code. A block with 255 or more takes two more bytes to count them. Only the saved bytes decide a block's form.

A relative list is saved in format 3. An absolute one is saved in format 2 if any block has more than a tenth as strays, and otherwise in format 1. `from_bytes` reads all three, and refuses a format that it doesn't know. format.stet describes their bytes.

## The files
These files are the code:

| File | What it holds |
|-|-|
| fewerbits.stet | The calls that you use |
| plain.stet | The plain packer, which is the one to read first |
| fast.stet, survey.stet, spread.stet | The SIMD packer, its search for bounds, and a shortcut that rules out a width |
| fast_unpack.stet | The SIMD code that restores a block |
| block.stet, positions.stet | A block's forms, and the bit masks for its missing values and signs |
| grid.stet, scale.stet | The steps between two bounds, and the logarithm for relative limits |
| accuracy.stet | The limits, and whether a value is within one |
| format.stet, writer.stet, reader.stet, sizes.stet | The saved bytes, and how many a list takes |
| report.stet | The report |

These only describe the code for proofs, and never run. choice.stet says which bounds a block gets, encoding.stet when it passes its check, packing.stet which form it takes, loosening.stet what it's loosened into, and layout.stet what bytes it's saved as. Those five have to change if the behavior does. proved.stet states the rules that take more than one call, and proofs/ holds the lemmas.

The tests are in the .tests files, and share the helpers in helpers.tests and checks.tests. The scripts in test/ and slow/ try built programs.

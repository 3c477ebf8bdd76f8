# Reviews

## 2027-01-07, at 9aa167b
**No bug found.**

### What I tried
All of it went through callers that import the package.
- About 120,000 generated lists, each loosened up to six times, with both packers, with and without AVX-512. They had ties, spreads at the edge of each width, subnormals, the largest floats, odd NaNs, strays at a tenth and a half, and limits one float apart. Every value was within its limit of the original in exact arithmetic, also beyond the proved range. The packers agreed, each block shrank or stayed as it was, and the reports and format numbers were right.
- 30,000 relative blocks at the edge of the promised widths. None was wider, or had more strays, than promised.
- The ticket's eight cases for their sizes and refusals, and the README's three examples.
- 300,000 saved lists with changed bytes and a mended checksum. Those that loaded could be unpacked, reported on and loosened without a panic.
- Eight threads loosening one list at once, and a list of 100 million values, which loosened in under 0.1 s.
- Times for seven shapes of data, at seven new limits. Loosening a relative list by a factor of 1.5 or less can take seven times as long as packing it did, and save nothing. The slowest took 29 ns a value.

### For the owner to decide
README.md or NOTES.md gives each of these, so none counts as a bug.
1. **Loosening in small steps may never save anything, and that can't be made up at the same limit.** Pack the values 100 + i at 1, and loosen to 2, 3 and so on up to 100. The list still takes 2,092 bytes, though no value is off by more than 0.008. One step from 1 to 100 gives 1,068. This would hurt a team that loosens a little each month. The ticket keeps today's formats, which only hold the list's latest limit.
2. **One step can save less than repacking by hand.** The same list, loosened from 1 to 2.5, stays at 2,092 bytes, and by hand takes 1,068. That's the open question in NOTES.md. I'd keep the present answer, since repacking by hand can break the limit: 974 random values from 100 to 600 and 50 of 1,600, packed at 1 and repacked at 3, came back off by up to 3.86.
3. **A list that was ever repacked by hand keeps that extra error,** and `loosen` can't know of it. Its limit is then measured from the repacked values, and not from the readings.
4. **Bytes that are changed on purpose load without warning** if the checksum is mended. More than half of the 300,000 did. That matters only if lists come from someone you don't trust.

## 2027-01-07, again, at a3b924f
**No bug found.**

### What I tried
The first review was mostly of loosening, so I looked at packing, earlier versions and other builds. All of it went through callers that import the package.
- 12,000 lists like real readings, with decimals, F32 values, timestamps, periods and loggers' fill values. I compared them with a packer and a reader in Python, written from the documented rules and format. Every block had the same width, bounds, number of strays and size, and every value was within its absolute limit in exact arithmetic.
- The same lists through four earlier versions (24c8c4d, d9387a3, d66addc and b26ee3d). What those saved loads with the same bits, and loosens within the new limit. No list has grown. Each version reads today's bytes, or refuses a format that it doesn't know.
- 4,000 lists, half of them relative, packed, loosened, saved and read by a release, and by AVX2, development, Wasm and JavaScript builds. All gave the same bits. This toolchain couldn't build for ARM.
- A list of 4.3 billion values in 4.46 GB, so past 2^32 in both. It was loaded, saved, loosened, reported on and read correctly.
- Fifteen shapes of data, some made to mislead the SIMD packer's sample, at eight limits. The slowest took 42 ns a value on one core, or 200 with subnormal values or limits. bench/archive.stet is as quick as it was before `loosen`.
- 35,000 rounds of packing, loading, loosening and refusing a cut file, in which memory stayed level.
- The messages at extreme limits, files that were doubled or padded, and slow/no_panics.sh. A caller that forges or edits a `Packed` doesn't compile.

### For the owner to decide
Each of these follows the rules in README.md and NOTES.md, so none counts as a bug. Lists have 1,024 values, and positions i count from 0.

1. **A fill value such as -9999 doesn't always come back exactly,** so a caller that tests for it can take a failed reading for a real one. It's only sure to be exact while it's a stray, as it is in README.md's first example. I'd have README.md tell callers to turn fill values into NaN before they pack.
   - The values 1,000 + 20i, with -9999 at position 8, at a relative limit of 0.01: it comes back as -10034.77. Its magnitude lies among the others', so it isn't a stray.
   - Loosening can change one that was exact. Take the values 20 + (i mod 100) / 100, with -999 at position 8 and -9999 at 9. Both are exact at 0.01. Loosened to 25, the -999 comes back as -1008.73.
2. **Narrowing restored values to F32 can break the limit.** The values 1,000 + i / 51,200 as F32s, packed at 0.00004 and narrowed again, are off by up to 0.000061. That would hurt a team whose data is all F32.
3. **A NaN's payload is lost.** R's NA (bits 7ff00000000007a2) comes back as a plain NaN, even at a limit of 0. That matters only to a caller that has several kinds of missing value.
4. **A looser limit, or fewer extremes, can take more room.** `loosen` doesn't have this problem.
   - Take the values 20 + (i mod 100) / 100, but with -9999 as the first 102 and 1,000 as the next. They take 2,098 bytes at 0.005, and 3,112 at 0.01, where sixteen bits pass the check and so are kept.
   - A list of ones with 102 twos takes 2,088 bytes at 0.001, and one with 103 twos takes 1,068. The 102 are left out as strays, though they'd fall on a step.
5. **Whole numbers far from zero can take twice the room at the advised limit of 0.49.** Timestamps in microseconds, 1.7e15 + 60i, take 4,132 bytes, where 1,000 + 60i take 2,092. They're beyond the 1e12 times the limit for which README.md promises a width.

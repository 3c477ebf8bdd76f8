# Reviews

## 2027-01-07, at 9aa167b
**No bug found.**

### What I tried
All of it went through callers that import the package.
- About 120,000 generated lists, each loosened up to six times, with both packers, with and without AVX-512. They had ties, spreads at the edge of each width, subnormals, the largest floats, odd NaNs, strays at a tenth and a half, and limits one float apart. Every value was within its limit of the original in exact arithmetic, also beyond the proved range. The packers agreed, each block shrank or stayed as it was, and the reports and format numbers were right.
- 30,000 relative blocks at the edge of the promised widths. None was wider, or had more strays, than promised.
- The ticket's eight cases for their sizes and refusals, and the README's three examples.
- 300,000 saved lists with changed bytes and a mended checksum. Those that loaded could be unpacked, reported on and loosened without a panic.
- Eight threads loosening one list at once, and a list of 100 million values, which loosened in under 0.1 s.
- Times for seven shapes of data, at seven new limits. Loosening a relative list by a factor of 1.5 or less can take seven times as long as packing it did, and save nothing. The slowest took 29 ns a value.

### For the owner to decide
README.md or NOTES.md gives each of these, so none counts as a bug.
1. **Loosening in small steps may never save anything, and that can't be made up at the same limit.** Pack the values 100 + i at 1, and loosen to 2, 3 and so on up to 100. The list still takes 2,092 bytes, though no value is off by more than 0.008. One step from 1 to 100 gives 1,068. This would hurt a team that loosens a little each month. The ticket keeps today's formats, which only hold the list's latest limit.
2. **One step can save less than repacking by hand.** The same list, loosened from 1 to 2.5, stays at 2,092 bytes, and by hand takes 1,068. That's the open question in NOTES.md. I'd keep the present answer, since repacking by hand can break the limit: 974 random values from 100 to 600 and 50 of 1,600, packed at 1 and repacked at 3, came back off by up to 3.86.
3. **A list that was ever repacked by hand keeps that extra error,** and `loosen` can't know of it. Its limit is then measured from the repacked values, and not from the readings.
4. **Bytes that are changed on purpose load without warning** if the checksum is mended. More than half of the 300,000 did. That matters only if lists come from someone you don't trust.

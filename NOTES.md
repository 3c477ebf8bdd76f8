# Notes

## Open questions about the spec
- Is a loosened list's limit measured from the values that were first packed? I took it so, by rules
  1 and 10. Unpacking and packing again by hand doesn't keep to that, since the two errors add up.
  So a block that has codes is checked against just the part of the new limit that the old one
  leaves, and may stay larger than it would by hand.

## Rules that must always hold
1. Every number comes back within the error that I asked for, in the place where I put it. In a
   loosened list, that's within the new limit of what I first packed, however often it's loosened.
2. My zeros come back exactly, with their signs. My missing values come back missing, and nothing
   else does.
3. A block is only stored in a wider form if each narrower one failed its check. The exception is a
   block that loosening wouldn't make smaller, which stays just as it was.
4. The SIMD and plain versions produce the same integers, and the same loosened list.
5. What I save loads back the same, and damaged bytes are refused without a crash.
6. The report tells me the space that my data really takes.
7. No list that's packed under an absolute limit saves in more bytes than it did in format 1, and no
   block takes a wider form.
8. Whatever was saved in format 1 still loads, with the same values to the last bit.
9. `pack`, `pack_relative` and `loosen` use the packer that I chose, which is the SIMD one by default.
10. Under a relative limit, every number comes back within that fraction of itself, in exact
    arithmetic. So none changes sign, and none becomes zero or infinite. Rules 2 to 6 hold there
    too.
11. A list tells me its limit and which kind that is, also once it's loaded.
12. A relative list restores to the same bits on every machine.
13. A loosened list never saves in more bytes than the list that it came from, which stays as it was.

## Other rules
The owner has settled these:
- An absolute limit is in the measurements' own unit. A relative one is a fraction of each value's
  magnitude, at least 0 and below 1. At 0, every number comes back exactly.
- A missing value is a NaN. An infinity is a stray extreme, and comes back exactly.
- If sixteen bits fail too, a block may keep its floats as they are, so the limit still holds.
- A width passes its check with up to one in ten of a block's values as strays, rounded down.
- Whole numbers get no steps of their own, so at a limit of 0 they usually keep their floats.
- Only the saved bytes count when a block's form is chosen, and memory doesn't.
- In the check, the closer bounds are chosen as the first are. So if they'd leave out more than a
  tenth, the least and greatest values stand in for them.
- At a relative limit r, a block takes eight bits if its greatest magnitude is at most (1 + r)^250
  times its least, and at most sixteen for (1 + r)^65,000, whatever the signs. Zeros and missing
  values don't count. Up to a tenth of the block may be anything else, and at the promised width its
  strays don't outnumber those. That's for limits from 1e-8 to 0.5, and blocks whose finite, nonzero
  magnitudes all lie from 1e-300 to 1e300.
- A relative block saves in at most eight bytes more than an absolute one of the same width, strays
  and missing values. With a negative value it may also take a bit for each value, rounded up to 16
  bytes.
- A relative list's report ends with a line such as `limit:  0.01 of each value`.
- A list is loosened to a limit of its own kind. A tighter one is refused, and so is one that packing
  would refuse. An equal one gives a list that saves as the same bytes.
- Loosening packs each block again, and keeps the result only if it saves in fewer bytes. It doesn't
  restore the whole list at once.

And also:
- An error of exactly the limit is within it.
- Among bounds that leave out equally few extremes, the lowest are used.
- Where both widths fail the check, each is considered again with up to half of the block as strays,
  rounded down, and the bounds within reach that leave out the fewest values, however many. The
  block takes whichever saves in the fewest bytes: eight bits, sixteen or its floats, and the
  narrower in a tie. That goes for blocks of fewer than ten values too.
- Whenever bounds take the last 0.05% of a width's reach, the closer bounds are considered too. The
  block gets whichever give fewer strays, and the first in a tie.
- A relative list is always saved in format 3. An absolute one is saved in format 2 only if it has a
  block with more than a tenth as strays, and otherwise in format 1, which earlier versions can
  read.
- A block with 255 strays or more takes two more bytes to count them.
- Under a relative limit, the steps are even in a rough logarithm that keeps 41 of a value's 52
  fraction bits. So below a limit of about 5e-13, even a block of equal values may keep its floats.
  Subnormal values may be strays, however close they are to the rest.
- A relative limit of -0 counts as 0. Loosening a list from 0 to -0, or back, changes nothing.
- Loosening packs a block at the whole new limit if it kept its floats, or if the old limit is 0.
  Any other block gets the new limit less the old one, divided by 1 plus the old one if they're
  fractions. A ten-billionth of the new limit is held back for rounding.
- Loosening never turns a block's codes into floats, even in a very short block where those would be
  smaller. A later loosening would take them for the values that were first packed.
- Every refusal to loosen gives both limits.
- A block can be widened by overflow alone, if an absolute limit is below 1e-306, or if its bounds
  are farther apart than the largest float.
- An exact block keeps its missing values in place. The report counts them all the same.
- A missing value comes back as a NaN, but its payload bits aren't promised.
- The report's size is of the saved bytes. In memory a block takes more, mostly for its strays.
- Packing can take more space than it saves, as for a very short list. The report then says so.

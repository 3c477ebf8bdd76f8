# Notes

## Open questions about the spec
- **Is the error limit absolute or relative?** It's taken as absolute, in the measurements' own unit.
- **What is a missing value?** A NaN. An infinity is a stray extreme, and comes back exactly.
- **What if sixteen bits fail too?** The block keeps its floats as they are, so the limit still holds.
- **How many extremes are "stray"?** Up to one in ten of a block's values, rounded down. A stray takes
  ten bytes, so any more would make an eight-bit block larger than a sixteen-bit one.
- **Should a block take more strays, rather than keep all its floats?** Today it doesn't. So with
  -9999 among readings near 20 and a limit of 0.01, a block with 102 of them takes 2,064 bytes, and
  one with 103 takes 8,193. A long outage that's marked that way, and not with NaNs, saves nothing.
  Allowing more would need a new format, since today's reader refuses such a block.
- **Should whole numbers stay narrow at a limit of 0?** Today the steps always divide the bounds
  evenly, so counts from 1 to 200 miss them and keep their floats. At a limit of 0.4 they take eight
  bits, but come back with fractions. The high bound could be raised to make the step a whole number.
- **Should bounds always leave room for rounding?** Today they only do so after a failed check, so
  that a block which passes keeps the bytes that it always had. But readings with two decimals and a
  limit of exactly 0.01 can then have twice the strays, and take a tenth more space, than at 0.00999.

## Rules that must always hold
1. Every number comes back within the error that I asked for, in the place where I put it.
2. My zeros come back exactly, with their signs. My missing values come back missing, and nothing
   else does.
3. A block is only stored in a wider form if each narrower one failed its check.
4. The SIMD and plain versions produce the same integers.
5. What I save loads back the same, and damaged bytes are refused without a crash.
6. The report tells me the space that my data really takes.

## Other rules
- An error of exactly the limit is within it.
- Among bounds that leave out equally few extremes, the lowest are used.
- A block takes the first bounds that pass the check, even if others would give it fewer strays.
- A block can be widened by overflow alone, if the limit is below 1e-306, or if its bounds are
  farther apart than the largest float.
- A block of fewer than ten values can have no strays, so one infinity makes it exact.
- An exact block keeps its missing values in place. The report counts them all the same.
- A missing value comes back as a NaN, but its payload bits aren't promised.
- The report's size is of the saved bytes. In memory a block takes a little more, mostly for its
  strays, which are sixteen bytes each there.
- Packing can take more space than it saves, as for a very short list. The report then says so.

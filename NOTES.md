# Notes

## Open questions about the spec
- **Should memory count when a block's form is chosen?** Today only the saved bytes do. A stray takes
  ten bytes saved and sixteen in memory, so a full block with over 448 strays at eight bits, or over
  384 at sixteen, saves smaller than its floats but takes up to a quarter more memory than they would.

## Rules that must always hold
1. Every number comes back within the error that I asked for, in the place where I put it.
2. My zeros come back exactly, with their signs. My missing values come back missing, and nothing
   else does.
3. A block is only stored in a wider form if each narrower one failed its check.
4. The SIMD and plain versions produce the same integers.
5. What I save loads back the same, and damaged bytes are refused without a crash.
6. The report tells me the space that my data really takes.
7. No list saves in more bytes than it did in format 1, and no block takes a wider form.
8. Whatever was saved in format 1 still loads, with the same values to the last bit.
9. `pack` uses the packer that I chose, which is the SIMD one by default.

## Other rules
The owner has settled these five:
- The error limit is absolute, in the measurements' own unit.
- A missing value is a NaN. An infinity is a stray extreme, and comes back exactly.
- If sixteen bits fail too, a block may keep its floats as they are, so the limit still holds.
- A width passes its check with up to one in ten of a block's values as strays, rounded down.
- Whole numbers get no steps of their own, so at a limit of 0 they usually keep their floats.

And also:
- An error of exactly the limit is within it.
- Among bounds that leave out equally few extremes, the lowest are used.
- Where both widths fail the check, each is considered again with up to half of the block as strays,
  rounded down, and the bounds within reach that leave out the fewest values, however many. The block
  takes whichever saves in the fewest bytes: eight bits, sixteen or its floats, and the narrower in a
  tie. That goes for blocks of fewer than ten values too.
- Whenever bounds take the last 0.05% of a width's reach, the closer bounds are considered too. The
  block gets whichever give fewer strays, and the first in a tie.
- In the check, the closer bounds are chosen as the first are. So if they'd leave out more than a
  tenth, the least and greatest values stand in for them.
- A list is saved in format 2 only if it has a block with more than a tenth as strays. Any other is
  saved in format 1, which earlier versions can read.
- A block with 255 strays or more takes two more bytes to count them.
- A block can be widened by overflow alone, if the limit is below 1e-306, or if its bounds are
  farther apart than the largest float.
- An exact block keeps its missing values in place. The report counts them all the same.
- A missing value comes back as a NaN, but its payload bits aren't promised.
- The report's size is of the saved bytes. In memory a block takes more, mostly for its strays.
- Packing can take more space than it saves, as for a very short list. The report then says so.

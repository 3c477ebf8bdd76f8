# Notes

## Rules that must always hold
1. Every number comes back in the place where I put it, and within my limit in exact arithmetic.
   A relative limit is a fraction of the number itself, so under one, no number changes sign, or
   becomes zero or infinite. A loosened list's limit is measured from the values that I first
   packed, however often it's loosened.
2. My zeros come back exactly, with their signs, and so do my infinities. My missing values come
   back missing, and nothing else does.
3. A block is only stored in a wider form if each narrower one failed its check. The exception is a
   block that loosening wouldn't make smaller, which stays just as it was.
4. `pack`, `pack_relative` and `loosen` use the packer that I chose, which is the SIMD one by
   default. The SIMD and plain packers produce the same integers, and the same loosened list.
5. What I save loads back the same, and damaged bytes are refused without a crash. A list tells me
   its limit and which kind that is, also once it's loaded.
6. A relative list restores to the same bits on every machine.
7. The report tells me the space that my data really takes.
8. A loosened list never saves in more bytes than the list that it came from, which stays as it was.
9. No list that's packed under an absolute limit saves in more bytes than it did in format 1, and no
   block takes a wider form.
10. Whatever was saved in format 1 still loads, with the same values to the last bit.

## Other rules
- An error of exactly the limit is within it.
- Among bounds that leave out equally few extremes, the lowest are used.
- A block can be widened by overflow alone, if an absolute limit is below 1e-306, or if its bounds
  are farther apart than the largest float.
- Under a relative limit, the steps are even in a rough logarithm that keeps 41 of a value's 52
  fraction bits. So below a limit of about 5e-13, even a block of equal values may keep its floats.
  Subnormal values may be strays, however close they are to the rest.
- A relative limit of -0 counts as 0. Loosening a list from 0 to -0, or back, changes nothing.
- Loosening from a limit of 0 packs every block at the whole new limit. From any other, a block that
  has codes has a ten-billionth of the new limit held back for rounding.
- Every refusal to loosen gives both limits.
- An exact block keeps its missing values in place. The report counts them all the same.

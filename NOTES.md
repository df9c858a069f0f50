# Notes

## Open questions about the spec
- **How strict is Grubbs's test?** The spec gives no level. It's two-sided at 5%, and is repeated
  on the rest after each drop.
- **What if the test finds an outlier among the last three replicates?** Three have to remain, so
  it stays in the mean, and the standardization is recorded with a warning. A lab might prefer a refusal.
- **What is an assay's result?** The spec names no analyte. An assay records a sample and a volume,
  and its result is the amount of titrant used, in micromoles.
- **Are purity and blanks corrected for?** No. A titrant has one primary standard, with one
  equivalent mass, and a purity can be folded into that.
- **What do "after" and "before" mean when times are equal?** The order of the journal decides.

## Rules that must always hold
1. A replicate whose mass or volume is zero or negative is rejected before any arithmetic.
2. Grubbs's test drops at most one replicate per pass, and never leaves fewer than three.
3. A standardization records the mean of the replicates that the test kept.
4. A new standardization corrects every assay of its titrant that was logged since the previous
   one, and no other.
5. A corrected concentration is interpolated by time, and never lies outside the two
   standardizations around it.
6. No original value is ever erased or changed.
7. Every recorded entry survives a crash, and a standardization is never recorded without its
   corrections.

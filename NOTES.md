# Notes

## Open questions
- **Does "multiply correctly" include position 1?** It's taken literally: a(m·n) = a(m)·a(n) for all
  coprime m, n ≥ 1. So E4, whose a(1) is 240, fails at q^1, and the zero series passes. The
  constant term plays no part.
- **Does a congruence include the constant term?** Yes, it's checked from q^0.
- **Should negative powers of q be allowed, as in the j-invariant?** The brief says power series, so
  they aren't. q·j can be a column.

## Rules that must always hold
1. Every coefficient that I see is the exact integer, however large it is.
2. A coefficient that depends on a term nobody knows is blank. It's never shown as 0, or as anything
   that a later term could change.
3. The sheet never says that a claim holds further than it has checked it.
4. A failure is a real counterexample, and there's none at an earlier position.
5. What I see and export belongs to the sheet as it is now, and not as it was before an edit.
6. The export has the whole table, and the first counterexample to each claim that fails.
7. What I've typed isn't lost without my being told.

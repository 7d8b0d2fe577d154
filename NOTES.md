# Notes

## Rules that must always hold
1. Every coefficient that I see is the exact integer, however large it is.
2. A coefficient that depends on a term nobody knows is blank. It's never shown as 0, or as anything
   that a later term could change.
3. A verdict is true, and never says that a claim holds further than it was checked. The counterexample
   that a failure quotes is real, and there's none at an earlier position. When an eigenform claim holds,
   a(1) · hecke(m, f) and a(m) · f, with the same weight, level and character, agree wherever both are
   known, for every m.
4. Multiplying a column by a whole number other than 0 never changes whether an eigenform claim holds,
   or where it first fails.
5. What I see and export belongs to the sheet as it is now, with each figure under its own column's
   heading and each verdict beside its own claim. Once the work is done, none of it depends on what was
   kept in the meantime.
6. Adding a column or a claim never hides a figure or a verdict that was there.
7. The export has the whole table, and the first counterexample to each claim that fails.
8. What I've typed isn't lost without my being told, so every undo says what it undid.
9. The program never exits with 0 when its last saved sheet is no longer in the file, or the last export
   that it tried to write failed.
10. Digits, `-`, Enter and pastes in the table never change anything but the terms of the selected guess.

## Other rules that a user would notice
### Columns
- A column's known coefficients run from q^0 without gaps, so it's blank from its first unknown term
  on. A guess can't skip a term.
- Blanks are decided one operation at a time, with no algebra, so `g - g` is blank wherever `g` is.
  Known zeros at the start of a factor do count: `q*g` is known one row further than `g`.
- Nothing is worked out beyond the last row, so `f/q` has a blank last row. A guess's terms beyond the
  last row are kept, but not used.
- A column is undefined, and wholly blank, if a quotient in it has a known coefficient that isn't
  whole, may have a negative power of q, or has a divisor with no known term other than 0. So j can't be
  a column, though q·j can. The screen and the export say why. Columns that use it are undefined too, and
  claims about it are "not checked", with that as the reason.
- Anything to the power 0 is 1.
- Names are ASCII, and case matters. q, n, sigma, prod and deriv are reserved. hecke, weight, level and
  character aren't, so `hecke(q^2)` is a column named hecke, and `hecke(2, …)` is the operator.
- An edit is refused if it would leave a name without a column, give two columns one name or make a
  definition circular. So a column that's in use can't be deleted or renamed.
- Brackets in a formula can nest about 200 deep. Rows, exponents and positions can't pass 2^56, and
  nor can a weight, which is an exponent. Otherwise only time and memory limit a sheet. It may use all
  of the machine's memory, and one that runs out says so.

### Claims
- A claim is about columns, and not formulas. A congruence is checked from q^0, and its modulus is 1 or more.
- Multiplicative means a(m·n) = a(m)·a(n) for all coprime m, n ≥ 1. So E4, whose a(1) is 240, fails at
  q^1, and the zero series passes. The constant term plays no part.
- A character needn't suit its level or weight: its length needn't divide the level, and χ(-1) needn't
  be (-1)^k. A claim keeps a `level 1` or a `character [1]` that was typed.
- An eigenform claim tests every m that the known terms allow, even past the 1,000,000 that `hecke`
  takes. An a(1) of 0 fails it even when too few terms are known for any test.

### The keys and the screen
- Typing over a term of a guess says that it was replaced.
- Enter accepts a typed term and moves down, or on the last row says that it can't. In the table with no
  line open it does nothing, and leaves any message on screen. Only `e` opens a column's formula.
- A whole number that's pasted onto a cell acts as if typed, with the same refusals, and waits for Enter.
  Spaces of any kind and line breaks around it are ignored, and its sign is an ASCII `-` or `+`. Any other
  paste into the table or the list of claims is refused with a message, and never acts as keys. That needs
  a terminal that marks its pastes, as nearly all do.
- Undo goes back as far as the start of this run, and there's no redo. Its message begins "Undid", and
  names the column, with the position of a typed or erased term, or the claim, or the number of rows. It's
  cut to one line, and the cursor doesn't go to what was undone.
- A number that's too wide for its column has … in place of its middle.
- What stays on screen during work comes from the last sheet that was finished, and only if the new work is
  sure to repeat it. Columns are matched by name, so a renamed one or a new copy of another keeps nothing.
  Nor does a new formula, unless it and the old one are both guesses. When the rows or a guess's terms
  change, a column with `hecke` or `f[an+b]` keeps its figures only if rows or terms were added, and none of
  its blanks. One with a quotient keeps nothing, since it may turn out undefined, unless the divisor is
  written as a `prod` or a power of one. The same goes for columns that use them.

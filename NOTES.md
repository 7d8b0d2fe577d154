# Notes

## Open questions
None.

## Rules that must always hold
1. Every coefficient that I see is the exact integer, however large it is.
2. A coefficient that depends on a term nobody knows is blank. It's never shown as 0, or as anything
   that a later term could change.
3. The sheet never says that a claim holds further than it has checked it.
4. A failure is a real counterexample, and there's none at an earlier position.
5. What I see and export belongs to the sheet as it is now, and not as it was before an edit.
6. The export has the whole table, and the first counterexample to each claim that fails.
7. What I've typed isn't lost without my being told.
8. When an eigenform claim holds, a(1) · hecke(m, f) and a(m) · f, with the same weight, level and
   character, agree wherever both are known, for every m. When it fails, the test that it quotes
   really fails, and no earlier position has one that does.
9. Multiplying a column by a whole number other than 0 never changes whether an eigenform claim holds,
   or where it first fails.
10. Adding a column or a claim never hides a figure or a verdict that was there.
11. A figure is always under its own column's heading, and a verdict beside its own claim.
12. Once the work is done, the screen and the export don't depend on what was kept in the meantime.
13. Digits, `-`, Enter and pastes in the table never change anything but the terms of the selected guess.
14. The program never exits with 0 when its last saved sheet is no longer in the file, or the last
    export that it tried to write failed.
15. Every undo says what it undid.

## Other rules that a user would notice
- A column's known coefficients run from q^0 without gaps, so it's blank from its first unknown term
  on. A guess can't skip a term.
- Blanks are decided one operation at a time, with no algebra, so `g - g` is blank wherever `g` is.
  Known zeros at the start of a factor do count: `q*g` is known one row further than `g`.
- Nothing is worked out beyond the last row, so `f/q` has a blank last row. A guess's terms beyond the
  last row are kept, but not used.
- Typing over a term of a guess says that it was replaced. On the last row, Enter says that it can't
  move down.
- Only `e` opens a column's formula. In the table, with no line open, Enter does nothing, and leaves any
  message on screen.
- A whole number that's pasted onto a cell acts as if typed, with the same refusals, and waits for Enter.
  Spaces of any kind and line breaks around it are ignored, and its sign is an ASCII `-` or `+`. Any other
  paste into the table or the list of claims is refused with a message, and never acts as keys. That needs
  a terminal that marks its pastes, as nearly all do.
- A column is undefined, and wholly blank, if a quotient in it has a known coefficient that isn't
  whole, may have a negative power of q, or has a divisor with no known term other than 0. The
  screen and the export say why. Columns that use it are undefined too, and claims about it are "not
  checked", with that as the reason.
- There are no negative powers of q, so j can't be a column, though q·j can.
- Anything to the power 0 is 1.
- A claim is about columns, and not formulas. A modulus is 1 or more.
- Multiplicative means a(m·n) = a(m)·a(n) for all coprime m, n ≥ 1. So E4, whose a(1) is 240, fails at
  q^1, and the zero series passes. The constant term plays no part.
- A congruence is checked from q^0.
- A character needn't suit its level or weight: its length needn't divide the level, and χ(-1) needn't
  be (-1)^k. A claim keeps a `level 1` or a `character [1]` that was typed.
- An eigenform claim tests every m that the known terms allow, even past the 1,000,000 that `hecke`
  takes. An a(1) of 0 fails it even when too few terms are known for any test.
- An edit is refused if it would leave a name without a column, give two columns one name or make a
  definition circular. So a column that's in use can't be deleted or renamed.
- Names are ASCII, and case matters. q, n, sigma, prod and deriv are reserved. hecke, weight, level and
  character aren't, so `hecke(q^2)` is a column named hecke, and `hecke(2, …)` is the operator.
- Brackets in a formula can nest about 200 deep. Rows, exponents and positions can't pass 2^56, and
  nor can a weight, which is an exponent. Otherwise only time and memory limit a sheet. It may use all
  of the machine's memory, and one that runs out says so.
- A number that's too wide for its column has … in place of its middle. A dot is a cell that hasn't
  been worked out yet, and nothing can be exported until all have.
- While the sheet is being worked out, or after that has stopped, a figure, blank, mark or verdict
  stays only if the finished work is sure to give the same one. It comes from the last sheet that was
  finished, so undoing an unfinished edit brings back what that edit hid.
- When the number of rows changes, a column keeps the rows that both tables have, and a counterexample
  stays if its row does. A column with `hecke` or `f[an+b]` keeps its figures only if rows are added,
  and none of its blanks. One with a quotient keeps nothing, since it may turn out undefined, unless
  the divisor is written as a `prod` or a power of one. The same goes for columns that use them.
- An edited guess keeps the terms above the first that changed. Columns that use it keep those rows
  too, with the same exceptions: adding terms is like adding rows. Any other new formula keeps nothing.
- A column is known by its name, so a renamed one is new, and shows dots. So does a new copy of another.
- A new sheet's file isn't written until its first change. `--empty` does nothing to an existing one.
- If something else changes the sheet's file, it's not overwritten. After a save fails for any reason,
  the top line says so, and if the sheet is still unsaved at the end, it's printed and the exit code is
  1, or the signal's if one ended it. The key Ctrl-C isn't a signal. It's never saved to a second file.
- A run that has saved the sheet reads the file again at the end. If it's missing, has other text or
  can't be read, the sheet counts as unsaved, and the file is left as it's found. A run that changed
  nothing doesn't look.
- An export asks before it replaces a file, unless this run exported that file and it hasn't changed
  since. It never replaces the sheet's own. But a link between the two names isn't noticed until the
  sheet's file exists.
- When an export can't be written, even for lack of memory, the top line says NOT EXPORTED and why until
  one succeeds, unless it has to say NOT SAVED. If none has by the end, the reason is printed, and the
  exit code is as for an unsaved sheet. Answering `n`, or a refusal for an unfinished table or the sheet's
  own file, isn't such a failure, and doesn't clear one.
- Undo goes back as far as the start of this run, and is saved at once. There's no redo. Its message
  begins "Undid", and names the column, with the position of a typed or erased term, or the claim, or the
  number of rows. It's cut to one line, and the cursor doesn't go to what was undone.

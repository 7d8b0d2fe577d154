# Reviews

## 2027-01-07, at a340d8c
**No bug was found.** All of this was tried on the built program, in a terminal:
- 6,000 drawn formulas and 8,000 claims, at 1 to 30 rows. Every exported cell, blank, verdict and
  position matched a model that was written for this review.
- 800 drawn changes to the rows or to a guess, while a slow column kept the work from finishing. The
  33,998 cells and 2,018 verdicts that stayed on screen all matched that model for the new sheet.
- Dropping slow work seven times running, quitting during it, and pressing keys while memory ran out
  (under `STET_MEMORY`, from 100M to 1G). The machine's own memory was never filled.
- Formulas that are nearly right, exponents and rows of 2^56, brackets 199 and 300 deep, a pasted
  guess of 100,000 terms, paging through a long number with `v`, and terminals down to 1 by 1.
- A sheet or an export reached through a link, in a missing folder or under the other's name. A sheet
  with CRLF, a byte order mark or a cut line. Two copies of the program on one sheet.

### For the owner to decide
Each of these was seen, and may be what's wanted. The worst is first.

1. **Should quitting warn if the sheet's file was replaced or removed after the last edit?** Add
   `b = [1, 2, 3]`, overwrite sheet.txt with an older copy, as an open editor would, and press `q`.
   There's no NOT SAVED, nothing is printed, the exit code is 0, and b is gone. The change is noticed
   only if another edit follows. The program did save b, but rule 7 says that what's typed isn't lost
   without a word, and NOTES.md promises a warning when the sheet is "unsaved for any reason".
2. **Should "holds through q^5" say which terms had no test?** `[0, 1, -24, 252, -1472, 999]` is an
   eigenform of weight 12 "through q^5", though 999 is in no test. README.md warns of that. It doesn't
   warn that `[0, 1, 5, 5, 5, 5]` is multiplicative "through q^5", when nothing but a(1) can fail
   before q^6. Someone who types a guess term by term may take each ✓ as confirming that term.
3. **Should one term that isn't whole blank a whole quotient?** With `g = [2, 4]`, `h = g/2` shows 1
   and 2. Type 3 as g's next term, and both vanish, and claims about h are no longer checked. NOTES.md
   says so. It means that a quotient's figures and its ✓ stand only if its later terms are whole too.
4. **Should the old table be given up when the new one doesn't fit beside it?** With
   `STET_MEMORY=450M`, `f = 10^1000/(1 - q)` works at 120,000 rows. Lower that to 90,000, and it says
   "Stopped: the work ran out of memory. Try fewer rows". Started afresh, 90,000 rows work.
5. **Should the export say why a claim isn't checked?** With `U = E4/2`, the screen has "not checked:
   U is undefined", but the export has just `U is multiplicative,not checked,,,`, as it does for too
   few terms. U's own line there does say that it's undefined.
6. **Should a link to a sheet that isn't saved yet be noticed?** NOTES.md names this gap. If sheet.txt
   is a link to a missing coefficients.csv, `x` writes the table there without asking. Edits are then
   NOT SAVED and are printed at the end, and the next start refuses the file until it's removed.

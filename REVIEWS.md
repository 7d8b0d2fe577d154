# Reviews
The owner has settled all twelve questions below. The program changed for 1, 7, 8, 9 and 12, as NOTES.md
now says. It stays as it is for the others, and README.md gives 2, 4 and 10 as limits.

## 2027-01-07, at a340d8c
**No bug was found.** All of this was tried on the built program, in a terminal:
- 6,000 drawn formulas and 8,000 claims, at 1 to 30 rows. Every exported cell, blank, verdict and
  position matched a model that was written for this review.
- 800 drawn changes to the rows or to a guess, while a slow column kept the work from finishing. The
  33,998 cells and 2,018 verdicts that stayed on screen all matched that model for the new sheet.
- Dropping slow work seven times running, quitting during it, and pressing keys while memory ran out
  (under `STET_MEMORY`, from 100M to 1G). The machine's own memory was never filled.
- Formulas that are nearly right, exponents and rows of 2^56, brackets 199 and 300 deep, a pasted
  guess of 100,000 terms, paging through a long number with `v`, and terminals down to 1 by 1.
- A sheet or an export reached through a link, in a missing folder or under the other's name. A sheet
  with CRLF, a byte order mark or a cut line. Two copies of the program on one sheet.

### For the owner to decide
Each of these was seen, and may be what's wanted. The worst is first.

1. **Should quitting warn if the sheet's file was replaced or removed after the last edit?** Add
   `b = [1, 2, 3]`, overwrite sheet.txt with an older copy, as an open editor would, and press `q`.
   There's no NOT SAVED, nothing is printed, the exit code is 0, and b is gone. The change is noticed
   only if another edit follows. The program did save b, but rule 7 says that what's typed isn't lost
   without a word, and NOTES.md promises a warning when the sheet is "unsaved for any reason".
2. **Should "holds through q^5" say which terms had no test?** `[0, 1, -24, 252, -1472, 999]` is an
   eigenform of weight 12 "through q^5", though 999 is in no test. README.md warns of that. It doesn't
   warn that `[0, 1, 5, 5, 5, 5]` is multiplicative "through q^5", when nothing but a(1) can fail
   before q^6. Someone who types a guess term by term may take each ✓ as confirming that term.
3. **Should one term that isn't whole blank a whole quotient?** With `g = [2, 4]`, `h = g/2` shows 1
   and 2. Type 3 as g's next term, and both vanish, and claims about h are no longer checked. NOTES.md
   says so. It means that a quotient's figures and its ✓ stand only if its later terms are whole too.
4. **Should the old table be given up when the new one doesn't fit beside it?** With
   `STET_MEMORY=450M`, `f = 10^1000/(1 - q)` works at 120,000 rows. Lower that to 90,000, and it says
   "Stopped: the work ran out of memory. Try fewer rows". Started afresh, 90,000 rows work.
5. **Should the export say why a claim isn't checked?** With `U = E4/2`, the screen has "not checked:
   U is undefined", but the export has just `U is multiplicative,not checked,,,`, as it does for too
   few terms. U's own line there does say that it's undefined.
6. **Should a link to a sheet that isn't saved yet be noticed?** NOTES.md names this gap. If sheet.txt
   is a link to a missing coefficients.csv, `x` writes the table there without asking. Edits are then
   NOT SAVED and are printed at the end, and the next start refuses the file until it's removed.

## 2027-01-07, at 812aaf7
**No bug was found.** This review looked where the one above didn't, on the built program in a terminal:
- 83 columns and 279 claims at 1,500 rows, entered by the keys: eta quotients, q·j, a Hecke operator, a
  level and a modulus of over 40 digits, columns named `is`, `mod` or `weight`, and 60 guesses with planted
  mistakes. Every exported cell and first failure matched a separate calculation, also after a restart.
- 300 drawn runs of keys, each typed singly and then in one burst. The screen, sheet and export were the
  same both ways. In 100 more, undoing everything brought back the first sheet and export.
- SIGKILL while typing, 100 times. The sheet was always whole, and the next run could save it. Also four
  other signals with an unsaved sheet, a closed terminal, and Ctrl-Z with a resize in mid-line.
- Writes that fail part way (under a limit on file size), a hard link, a renamed folder, options in any
  order, devices and pipes as files, and pastes with line breaks or text that isn't ASCII.
- Dropping or quitting in the middle of one huge number, 3,000 columns in a chain, operators nested 199
  deep, and 5,000 terms typed in one run. Again, the machine's own memory was never filled.

### For the owner to decide
The six questions above are still open. Each of these was seen too, and may be what's wanted. The worst
is first.

7. **Should Enter in the table open the formula, when it also ends each typed term?** On the example, go
   to q^6 of `guess`, one row too low, and type `-6048`, Enter, `-16744`, Enter. The first number is
   refused, but Enter clears the refusal and opens the formula, and the second number is added to its end.
   The sheet is saved with `guess = [0, 1, -24, 252, 576]-16744`, which "fails first at q^0". Pressing
   Enter twice between two terms does the same. It's all on screen and `u` undoes it, but someone who is
   copying terms from a book won't be looking.
8. **Should `u` say what it undid?** On the example, type 4830 and -6048 as the next terms of `guess`, and
   press Left and End. Now `u` leaves the screen exactly as it was, and so does a second `u`. Both terms
   are gone from the file, and there's no redo. The user did ask to undo, but rule 7 says that what's
   typed isn't lost without a word, and `d` and Backspace both say what they removed.
9. **Should a failed export stay on screen, as a failed save does?** Any key clears the message, even one
   pressed while the export was still being written. With a 300 MB export that fails at 250 MB, press `q`
   as it runs. The message only flashes, nothing is printed, the exit code is 0, and coefficients.csv is
   still the old file. With `--export no/x.csv` and `xq` in one burst, the message is never drawn.
10. **Should a long export show that it's running, and be stoppable?** A sheet that has only guesses is
    ready at once with any number of rows. With `rows 1000000000`, the export froze the screen, and Ctrl-C
    took 42 s to act. SIGTERM ends such an export after 5 s, and leaves a hidden partial file behind.
11. **Should `v` show the cell before the column's formula?** A guess's formula is all of its terms. With
    1,000 terms of 31 digits, the cell that was asked for is more than 20 presses of PgDn away.
12. **Should a number that's pasted onto a guess's cell start a term, as a typed one does?** It's ignored,
    with no message. Pasting works once a line is open for typing.

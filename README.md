# qsheet
qsheet is a full-screen terminal program for experiments with modular forms, which it treats as power
series with whole-number coefficients. It shows a table in which each column is a series and each row is a
power of q. You define columns by formulas or type in a guess, and then make claims about them: that a
column is multiplicative or a Hecke eigenform, or that two columns are equal or congruent. The sheet says
how far each claim holds, or names its first counterexample, and can export all of that as CSV.

Every coefficient is exact, and one that isn't known stays blank. The basic operations on series and
the checks are each [proved](#whats-proved). The code that joins them, from reading a formula to the screen
and the files, is [only tested](#whats-only-tested).

## A first sheet
This example checks a guess at Ramanujan's Δ. Build the program, and start it on an empty sheet, in a
terminal of 80 columns and at least 17 lines:

    stet build -o qsheet
    ./qsheet week1.txt --empty --export week1.csv

Then type these keys, in order:

1. Press `r`, type `7` and press Enter. The table now has seven rows, from q^0 to q^6.
2. Press `a`, type `Delta = q*prod(1 - q^n)^24` and press Enter. That adds a column.
3. Press `m` to claim that Delta is multiplicative.
4. Press `a`, type `guess = []` and press Enter. That adds a guess with no terms yet.
5. Type `0`, `1`, `-24`, `252` and `576`, and press Enter after each.
6. Press `c`, which begins the claim `guess = `. Type `Delta` and press Enter.
7. Press `x` to export.

The screen now shows this, with more empty lines if your terminal is taller:

    Modular form coefficient sheet · week1.txt
     n    Delta  guess
     0 │      0      0
     1 │      1      1
     2 │    -24    -24
     3 │    252    252
     4 │  -1472✗   576✗
     5 │   4830
     6 │  -6048
    ────────────────────────────────────────────────────────────────────────────────
    guess = [0, 1, -24, 252, 576]
    known through q^4   q^5: blank
    ────────────────────────────────────────────────────────────────────────────────
    ✓ Delta is multiplicative  holds through q^6, not checked further
    ✗ guess = Delta            fails first at q^4: 576 is not -1472
    ────────────────────────────────────────────────────────────────────────────────
    Exported to week1.csv

The first claim holds as far as the table goes. The second fails at q^4, where both cells are marked. The
guess is blank below its last term, since those coefficients are unknown.

Press `q` to quit. The sheet is in week1.txt, so `./qsheet week1.txt` opens it again, and week1.csv has this:

    n,Delta,guess
    0,0,0
    1,1,1
    2,-24,-24
    3,252,252
    4,-1472,576
    5,4830,
    6,-6048,

    column,status
    Delta = q*prod(1 - q^n)^24,known through q^6
    "guess = [0, 1, -24, 252, 576]",known through q^4

    claim,verdict,checked through,first failure,counterexample
    Delta is multiplicative,holds so far,6,,
    guess = Delta,fails,4,4,at q^4: 576 is not -1472

With no arguments, `./qsheet` opens sheet.txt. A new sheet has 100 rows, and without `--empty` it starts
as a larger example, which has E4, E6, Δ and Ramanujan's congruence modulo 691.

## Keys
Press `?` for help, which fits in 24 lines and scrolls in fewer.

| Key | What it does |
|-|-|
| arrows, PgUp, PgDn, Home, End, `g` | Move, or go to a power |
| `a`, `e`, `d` | Add, edit or delete a column, or in the list of claims, a claim |
| a digit or `-`, Backspace | Type a term of a guess, or erase its last term. You can also paste one whole number |
| `m` | Claim that this column is multiplicative |
| `h` | Claim that it's an eigenform, as in `f is an eigenform of weight 12` |
| `c` | Compare it with another column, as in `f = g` or `f = g mod 691` |
| Tab | Switch between the table and the claims. Enter on a claim goes to its counterexample |
| `v` | View every digit of a cell or a counterexample, and the whole of a long claim |
| `r`, `u`, `x`, `q` | Set the number of rows, undo, export or quit |

## Columns
Press `a`, and type `NAME = FORMULA`.

| Example | Meaning |
|-|-|
| `s3 = sigma(3)` | The coefficient of q^n is the sum of d^3 over the divisors d of n. The constant term is 0 |
| `r = sigma(0, [0, 1, 0, -1])` | The same, with each term weighted by the list's entry at d mod 4, counted from 0 |
| `P = 1/prod(1 - q^n)` | A product over n = 1, 2, 3, … |
| `odd = prod(1 + q^(2n - 1))` | Either sign, and any exponent an + b that starts at 1 or more |
| `g = [0, 1, -24]` | A guess, from q^0. Its later terms are unknown, and not 0 |
| `h = (P^2 - 3*q*g)*P^-1` | `+ - * / ^` on columns, whole numbers and q. Write every `*` |
| `P2 = P(q^2)` | q^2 in place of q |
| `p5 = P[5n+4]` | The series whose coefficient of q^n is P's of q^(5n+4) |
| `dP = deriv(P)` | q d/dq |
| `A = hecke(2, Delta, weight 12)` | The Hecke operator T2, applied to any formula |

Every quotient has to be a power series with whole coefficients, so divide last: write `(f + g)/2`
and not `f/2 + g/2`. For Ramanujan's congruence modulo 5, add `P`, `p5` and `zero = 0`, move to `p5`,
press `c` and complete the line to `p5 = zero mod 5`. It holds through q^19, because 100 rows of P give
only 20 of p5.

The time grows with the square of the rows. The larger example takes about 0.2 s for 1,000 rows and
13 s for 10,000.

## While it's being worked out
You can go on reading, editing or undoing while it works. The table keeps its figures, blanks and
marks, and the claims their verdicts, through further changes and even if the work runs out of memory.
Scrolling, `v` and Enter on a claim work on them as usual, and where `v` has nothing to show, it says how
the work stands. An export is refused until the whole table is ready.

What stays is never out of date. So whatever a change may have altered is a dot, or reads "not checked
yet", as a new column or claim does.

| After you | What stays |
|-|-|
| Add or delete a column or a claim, or edit a claim | Everything else |
| Edit a column's formula or name | The other columns and claims, unless they depend on it |
| Type or erase a term of a guess | Those, and also the rows above that term in the guess and in what uses it, with any counterexample there |
| Change the number of rows | The rows that were there, with their counterexamples, but not "holds through" the last row |
| Undo a change that's still being worked out | All that was there before it |

In the third and fourth cases, a column with a quotient, `hecke` or `f[an+b]` may keep less, since its
cells depend on later rows. NOTES.md has the details.

## Hecke operators and eigenforms
Both take a weight k, and then a level and a character, which may each be left out:

    A = hecke(3, g, weight 3, level 16, character [0, 1, 0, -1])
    g is an eigenform of weight 3, level 16, character [0, 1, 0, -1]

The weight and the level are 1 or more. χ(d) is 0 if d shares a factor with the level. Otherwise it's
the list's entry at d mod its length, counted from 0, or 1 with no list. The list has to be a real
Dirichlet character: 0 at just the positions that share a factor with its length, 1 or -1 elsewhere,
and χ(ab) = χ(a)χ(b). The screen waits while that's checked, which takes about 0.1 s for 10,000
entries and 8 s for 100,000.

In `hecke(m, f, …)`, m is from 1 to 1,000,000. The coefficient of q^n, called Tm(n), is the sum of
χ(d) · d^(k-1) · a(mn/d²) over every d that divides both m and n. It's blank where a(mn) is blank or
beyond the last row, so 100 rows of f give 50 of `hecke(2, f, …)`.

An eigenform claim fails at q^1 if a(1) is 0. Otherwise it tests a(1) · Tm(n) = a(m) · a(n) at
position mn, for every m ≥ 2 and n ≥ 2. Unless a(0) is 0, it also tests n = 0, at position m. So the
column needn't be scaled to a(1) = 1. It fails at the earliest position where a test does, and quotes
the one with the smallest m. If none fails it holds through the last known term, and if none could be
made it's not checked.

**Passing doesn't show that a series is modular.** It shows only that the known coefficients obey
these relations. With a(0) = 0, no test involves a(p) for a prime p until q^(2p) is known.

## Saving
The sheet is saved as plain text at each change or undo, and a new sheet has no file until then. `--empty`
does nothing to a sheet that already has one.

A file that something else has changed is never overwritten. If a save fails for that or any other reason,
the top line says NOT SAVED until one succeeds. A run that has saved also reads the file again at the end,
and counts the sheet as unsaved if the file is missing, has other text or can't be read. A sheet that's
unsaved at the end is printed with the reason, so that you can copy it. The exit code is then 1, even after
the key Ctrl-C, or the signal's code if a signal ended the program.

## The export
`x` writes coefficients.csv, or the file that `--export` names. It has three parts, with an empty line
between them: the table, each column's definition and how far it's known, and each claim's verdict with its
first counterexample. Every digit is written. Spreadsheets round numbers of more than 15 digits, so import
those columns as text.

The export asks before it replaces a file, unless this run exported that file and it hasn't changed since.
It refuses to replace the sheet's own file, though it can't notice a link between the two names until that
file exists.

If the export can't be written, even for lack of memory, the top line says NOT EXPORTED and why until one
succeeds, unless it has to say NOT SAVED. If none has succeeded by the end, the reason is printed, and the
exit code is as for an unsaved sheet. Answering `n`, or a refusal for an unfinished table or the sheet's own
file, isn't such a failure, and doesn't clear one.

## Limits
- **A multiplicative claim tests only a(1) before q^6,** and a term at a prime power only once a product
  uses it. So `[0, 1, 5, 5, 5, 5]` holds through q^5, and a(4) has no test until q^12 is known. If a(1) is
  0, though, the first later term that isn't 0 fails it.
- **The old table takes memory while the new one is worked out,** so a restart may help after running out.
- **An export can't be interrupted by a key,** not even Ctrl-C. The screen waits until it's done.
- **An export that runs out of memory leaves a hidden partial file** beside the export's own, with a name
  like `.coefficients.csv.….saving~`. You can delete it.
- **If drawing the table itself runs out of memory, `q` may not work,** though Ctrl-C does.

## What's proved
The compiler proves the following, for series of any length and integers of any size.

- **The checks.** When a claim "holds through" a position, that's the last one where its coefficients
  are known, and it's true that far. A failure is a real counterexample, and no earlier position has
  one. The coefficients, remainders and products that a failure quotes are exact.
- **Eigenforms.** Every test whose position is known is made, and the one that's quoted has the
  smallest m that fails there. When the claim holds, a(1) · Tm(n) = a(m) · a(n) for every m and n
  where both sides are known, including those that have no test. Multiplying the series by a whole
  number other than 0 changes neither the verdict nor its position.
- **Hecke operators.** Each coefficient is the sum above, and is given exactly when a(mn) is known. A
  list is accepted exactly when it's a real Dirichlet character. The reason that's given for refusing
  one is only tested, as is reading m, the weight, the level and the list from a line.
- **The arithmetic.** Divisor sums, infinite products, sums, negation, products of two series, powers
  of 0 or more, `f(q^k)`, `f[an+b]` and `deriv` have exactly the coefficients that their definitions
  give. The factors that an infinite product leaves out couldn't change any of them.
- **Division.** A quotient, multiplied by the divisor, agrees with the dividend for as many terms as
  it has. It's refused only for the reasons in NOTES.md, and if it's refused as not whole, no series
  with whole coefficients would do. The fraction that the refusal quotes is only tested.
- **Unknown terms.** No coefficient that these operations give could be changed by a term that isn't
  known yet. But such a term may show that a quotient isn't whole further on, and then its whole column
  becomes undefined. That a product, a power or a quotient isn't blank too soon is only tested.
- **Digits.** The digits that are worked out for a cell are exactly its coefficient's, and an unknown
  coefficient has none.
- **What stays on screen.** It's chosen afresh after each change and undo. Figures that stay come from
  the earlier column of the same name, and a verdict from the same claim. How much stays, and that it's
  still right, are only tested.

Each proof is about one step, and joining the steps is only tested. So for
`Delta = q*prod(1 - q^n)^24`, the infinite product, its 24th power and the product with q are each
proved, but not that the formula is read as those three. Nor is it proved that the screen and the
export are up to date after an edit, or put each figure and verdict in the right place.

The proofs rely on the claims of Stet's library of big integers, and say nothing about a calculation
that runs out of memory.

## What's only tested
Everything else is tested on examples and on random inputs, which the code calls "drawn".

Random formulas and sheets are compared with a slow model that shares no code with the program:
- **Formulas** of every kind are followed from their text to their coefficients, blanks or refusal. That
  covers reading them, negative powers, and passing the right columns to the arithmetic and the checks.
- **The export** is read back for every cell, definition and first counterexample.
- **The screen** is read back at several sizes as the cursor moves. That covers each figure's row and
  column, the marks on counterexamples, each claim's verdict, and what `v` shows.

Other tests check the following:
- **Known results.** The program gives published coefficients, confirms classical identities, and recognizes
  eigenforms with and without a level or character.
- **Blanks.** More terms or rows never change a coefficient that a whole formula gave, and a product's first
  blank really does depend on an unknown term.
- **Background work.** Reusing columns after an edit gives what starting afresh does. What stays on screen
  is what the finished work gives, adding a column or a claim hides nothing, and the finished screen is the
  same as if there had been no wait.
- **Editing.** An edit changes only what's selected, and every undo says what it undid. Entering numbers
  changes only the selected guess's terms, and the screen says when one replaces another. A paste acts as
  its number does when typed, or else is refused.
- **Saving.** A failing disk, a power cut or a second copy of the program never loses a sheet unannounced.
  The exit code isn't 0 if the last saved sheet has left its file.
- **Exporting.** An export asks before it replaces anything but its own last file, and works when memory is
  short. The exit code isn't 0 if the last one failed.

A sheet's names are checked at run time, on loading and at each change: that they differ, that each
one used is a column's, and that no definition is circular.

## The code
| In src/ | What it has |
|-|-|
| series, sources, hecke, character, coprime, checks, lemmas/ | The mathematics, with its proofs |
| formula, expand | Reading a formula, and turning it into coefficients |
| mistake | The refusal of a typed line or a sheet's file |
| sheet, results, kept | What was typed, what follows from it, and what stays on screen until that's ready |
| app, controls | The state of the interface, and the keys that change it |
| view, grid, help.txt | The screen with its open line and dialogs, the table in it, and the help |
| sheet_file, export_file, export | The sheet's file, the export's file, and the CSV that goes in it |
| calculator, main | Background work, and starting and ending a run |

A module's tests are in the .tests file of the same name. These other files have tests or their helpers:

| In src/ | What it has |
|-|-|
| model.tests, drawn.tests | The slow model, and the random formulas and sheets that it's tried on |
| driver.tests, readback.tests | Running the view with no terminal, and reading its screen back |
| keystrokes.tests, cursor.tests, helpers.tests | The keys' codes, random moves of the cursor, and lists of big integers |
| waiting.tests | Hand-written cases of the screen during unfinished work. view.tests has the other cases |
| drawn_screens.tests, drawn_edits.tests | Random sheets compared with the model, and random keys checked against the rules |

test/run.stet types into the built program, to cover what takes real time or memory. To run every check,
use `stet prove --thorough` and then `stet test --thorough --scripts`. NOTES.md has the rules that must
always hold, and the finer ones that this page leaves out.

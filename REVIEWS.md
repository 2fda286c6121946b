# Reviews

## 2027-01-07, at 95d109d

Three bugs, all seen in the built program. None is in the new `NR` code.

**What I tried.** 6,000 random formulas against mpmath, to 9 figures. Extreme answers through every
function and kind of tolerance, with no panic. 1,359 worksheets with awkward names and cells, filled in
and read back. Odd ways to write a number or `NR`, ditto marks, each line ending, other encodings, and
files that were doubled, cut short, linked or piped back in. Deep and circular schemes, 5,000-digit
answers and a class of 50,000. The gaps that README.md and NOTES.md name.

### Bugs, worst first

**1. The true value, correctly rounded, is marked wrong, and a wrongly rounded one earns the marks.**

    part total = 1e9 * exp(0.08)
      to 2 dp
      marks 1

    name,total
    Ann,1083287067.67
    Ben,1083287067.68

- Right: the value is 1083287067.67496, so Ann is correct and Ben is wrong, by SPEC.md, the table of
  tolerances, and rules 1, 3 and 6 in NOTES.md.
- Seen: Ann gets `0/1  wrong  expected 1083287067.68 (to 2 dp)`, and Ben is `correct`. Nothing is flagged.
- The right answer was marked wrong in 14 of 200 such questions (a billion, at 1% to 10%, for 1 to 20
  years), and in none of the same 200 on 1e7 or 1e8. `sqrt(7)`, `to 11 dp`, also refuses 2.64575131106
  and accepts 2.64575131107. README.md says that approximate values are trusted to 13 figures, but these
  ask for only 12.

**2. The value that's shown can contradict the verdict beside it.**

    part total = 10000 * 1.05^5
      within 0.05
      marks 1

    name,total
    Ann,12762.76
    Ben,12762.86

- Right: the value is 12762.815625, and the marks are right. But the reason has to bear them out, as it's
  what an examiner checks, decides from and gives in an appeal.
- Seen: Ann gets `wrong  expected 12762.8 (within 0.05)`, though she's 0.04 from that. Ben gets
  `correct  matches 12762.8 (within 0.05)`, though he's 0.06 from it.
- With `part cost = 1234567`, `within 5`, `check` lists 1234570, and a blank's reason says "the true value
  is 1234570". 1234574 is `wrong  expected 1234570 (within 5)`, and 1234562 "matches 1234570 (within 5)".

**3. One mistake is charged twice under `exact`, where a root gives a power its exponent.**

    part n = sqrt(16)
      exact
      marks 1
    part p = 1 / 3^n
      uses n
      exact
      marks 1

    name,n,p
    Ann,5,0.00412

- Right: `p` follows through, as 1/243 correctly rounded. README.md says that a true value "that comes
  from a root is approximate even if it's tidy", so the exception for exact fractions doesn't apply.
- Seen: `0/1  wrong  expected 1/81, or 1/243 from their n = 5 (exact)`, with no flag. If the scheme has
  `n = sqrt(2) * sqrt(8)`, the same answers get `follow-through`.

### Known gaps that could hurt, for the owner to decide

Each follows from README.md or NOTES.md, and I saw each happen.

- **An `NR` can still hold up a total,** though the ticket says that it raises no flag. On the tank,
  `NR,50.3,603,1244` gets two flags, and `NR,78.5,943,NR` gets one though its area is correct. This is
  the open question in NOTES.md.
- **Sound work is marked wrong, with no flag:**
  - On the tank, a radius of 5.04 that's written as 5.0 is correct, so its area of 79.8 is wrong.
  - With the radius `to 3 sf`, writing 4.5 and going on from 4.523 loses the area, 64.3.
  - With two wrong answers of 5, `to 0 dp`, that were each 5.49, their product of 30.14 is wrong.
  - A sum of eight roots, all `exact` and correctly rounded after one mistake, is past the limit on
    choices. It's wrong if four are retyped and four are kept.
  - Where the true value is an exact fraction, a mistake can lead to a value that no fraction equals.
    With `n = 4` in bug 3's scheme, 2.5 and then 0.06415 loses both parts.
- **The true value is marked wrong at the limits of the arithmetic,** and the scheme isn't refused.
  `round(((1 + sqrt(5))/2)^70 / sqrt(5))`, `exact`, expects 190392490709100 and refuses the true
  190392490709135. `exp(-800)`, `to 3 sf`, accepts 0 and refuses 3.67e-348.
- **A candidate with no mistake can earn `exact` marks by rounding** more easily than in README.md's two
  rare cases. With `h = sqrt(2)`, `to 3 sf`, and then `1/h`, `exact`, 1.41 and 0.709 earn full marks. The
  better answer, 0.707, is wrong.
- **A namesake can get another's decision.** Two candidates called Cho leave the radius blank, and the
  first is given 2. Delete that one's answers, and the second gets the 2.
- **Answers can move to other parts, in a file that's accepted.** On the tank, `"Ben,4",50.3,603,1244`
  is a candidate called `Ben,4` with three wrong parts. `Ben,4,50.3,1,244`, a short row with a thousands
  separator, gets a total with no flag.
- **`review … --decisions d.csv > d.csv` loses every decision,** as README.md warns.
- **Some schemes are slow for a large class.** With ten `exact` parts whose values are fractions, `mark`
  takes 18 s for 20,000 correct papers, where `results` takes 0.4 s. With twelve parts that use powers and
  sines of the two before, a paper that's wrong in only the last takes about 60 ms, which would be 20
  minutes for 20,000 of them.

## 2027-01-07, at 8b90611

A second look at the same code. Three more bugs, all seen in the built program. The first two are like
bug 1 above, but need no large value or tight tolerance, so try a fix for that one on these too.

**What I tried.** 27,187 papers on 460 random schemes of up to 11 parts, with at most one mistake and each
value retyped or kept at random: no sound part was marked wrong. 12,759 answers at and near the edges of
tolerances, with each value written as a fraction and then by way of a root, a sine and pi. 10,000 roots
copied from a calculator. 600 rounds of `review` and `--decisions`, with the answers shuffled and added
to between rounds: `mark` and `results` agreed, and no decision was lost. Mixed line endings, rows above
the headings, Unicode line separators, names in other scripts, edge cases of powers and a full disk. Loan
schemes (up to 38 ms a paper), a sum of 3,000 parts (4 s) and a class of 500,000 (55 s, 190 MB).

### Bugs, worst first

**1. A follow-through value that's copied from a calculator is marked wrong, so one mistake costs twice.**

    part a = 4
      exact
      marks 1
    part h = sqrt(a)
      uses a
      exact
      marks 1

    name,a,h
    Ann,5,2.236067977
    Ben,5,2.236067978

- Right: the root of 5 is 2.23606797749979, so Ann's is correctly rounded to ten figures and follows
  through, and Ben's doesn't, by SPEC.md and rules 2, 6 and 9 in NOTES.md.
- Seen: Ann gets `0/1  wrong  expected 2, or 2.2360679775 from their a = 5 (exact)`, with no flag. Ben gets
  `follow-through … (correctly rounded)`. Ann would have had the mark for 2.24.
- The ten-figure root was refused for 11 of the values of `a` from 5 to 10,004, among them 180 and 500.
  README.md does say that the value is taken to 13 figures first, but not that this costs a right
  rounding its marks here.

**2. An answer that's just within a percentage is marked wrong if the formula has a root, a sine or pi.**

    part speed = sqrt(400) / 3
      within 1%
      marks 1

    name,speed
    Ann,6.6

- Right: the value is 20/3, and 6.6 is exactly 1% below it. So it's correct, by the table of tolerances
  ("at most that share") and rules 1 and 6 in NOTES.md.
- Seen: `0/1  wrong  expected 6.66667 (within 1%)`, with no flag. With `speed = 20 / 3`, it's `correct`.
- Follow-through is lost in the same way. With `f = 30`, `exact`, and `acc = f * sin(radians(30)) / 3`,
  `within 1%`, the answers 40 and 6.6 get 0 of 2. With 0.5 in place of the sine, they get 1.
- Of 954 short answers that are exactly 1%, 2%, 5% or 10% from a recurring value, 476 were refused, such
  as 0.66 for 2/3 and 3.5 for 10/3. None was when the value was written as a fraction.

**3. An empty row above the headings gets the file refused.** No mark is wrong, so this is minor.

    ,,,,
    name,radius,area,volume,density
    Ann,5,78.5,942,796

- Right: on the tank, Ann gets 8, as NOTES.md says that an empty row is skipped. The same row is skipped
  below the headings, and so is a blank line above them.
- Seen: exit code 1, with `1: the heading "" isn't a part of the scheme`.

### More known gaps that could hurt, for the owner to decide

Each follows from README.md or NOTES.md, and I saw each happen.

- **A mistake in an `exact` part costs twice, with no flag, if the candidate goes on from the calculator.**
  Take `h = sqrt(3^2 + 4^2)`, `exact`, and `cost = 120 * h`, `to 2 dp`. Someone who uses 5 for 4 writes 5.83,
  goes on from the root of 34 to 699.71, and loses both parts. If `h` is `to 2 dp`, the cost is flagged.
- **Sound work is marked wrong where a margin reaches a value that's impossible.** With `t = 2`,
  `within 0.1`, and then `1/t`, `to 3 sf`, writing 0.1 for a wrong 0.06 and going on to 16.7 loses both.
- **A decision can go to a candidate with a different name,** if a spreadsheet drops a zero. Candidates
  `1.1` and `1.10` leave the radius blank, and only the second is given 2. If that row is saved as `1.1`
  (I made the change by hand), the first gets the 2 with no warning, though `line` is still the second's.
- **A row of zeros earns marks.** On the tank, `0,0,0,0` gets 3 of 8 by follow-through, with only the
  density flagged. That matters if someone types 0 for no attempt.
- **A name in a scheme can't hold a combining mark,** so words such as `त्रिज्या` and `รัศมี` are refused,
  with ``expected `=` ``. `θ` and `半径` work.

# followthrough

This command marks multipart numeric answers against an examiner's scheme, and gives credit for correct
work that follows from an earlier mistake. Someone who gets a radius wrong, and then correctly finds the
area from that radius, earns the marks for the area. What it can't settle, it flags for a human.

To try it, build it and mark the example's four candidates:

    stet build -o tmp/followthrough
    tmp/followthrough mark examples/tank.scheme examples/tank.csv

```
Ann: 8 of 8
  radius   5.0   2/2  correct  matches 4.99747 (within 0.05)
  area     78.5  2/2  correct  matches 78.4602 (to 3 sf)
  volume   942   1/1  correct  matches 941.522 (to 3 sf)
  density  796   3/3  correct  matches 796.582 (within 1%)

Ben: 6 of 8
  radius   4     0/2  wrong           expected 4.99747 (within 0.05)
  area     50.3  2/2  follow-through  matches 50.2655 from their radius = 4 (to 3 sf)
  volume   603   1/1  follow-through  matches 603.186 from their area = 50.3, before rounding (to 3 sf)
  density  1244  3/3  follow-through  matches 1243.78 from their volume = 603 (within 1%)

Cho: 1 of 8, with 4 marks flagged for review
  radius         ?/2  FLAGGED         left blank; the true value is 4.99747
  area     80    ?/2  FLAGGED         needs radius, which is blank; the true value is 78.4602
  volume   960   1/1  follow-through  matches 960 from their area = 80 (to 3 sf)
  density  78.1  0/3  wrong           expected 796.582, or 781.25 from their volume = 960 (within 1%)

Dee: 4 of 8, with 3 marks flagged for review
  radius   5     2/2  correct  matches 4.99747 (within 0.05)
  area     78.5  2/2  correct  matches 78.4602 (to 3 sf)
  volume   0     0/1  wrong    expected 941.522, or 942 from their area = 78.5 (to 3 sf)
  density  750   ?/3  FLAGGED  can't be worked out from their volume = 0, as it divides by zero; the true value is 796.582

4 candidates marked, 2 to review
```

An examiner [writes a scheme](#1-write-a-scheme), [types in the answers](#2-type-in-the-answers),
[marks them](#3-mark-them) and [decides the flagged parts](#4-decide-the-flags-and-print-the-results).
After those steps come [the rules in detail](#the-rules-in-detail), [the limits](#limits), which are worth
reading before you mark a real class, and [what's proved](#whats-proved-and-whats-tested).

## 1. Write a scheme

A scheme holds one question. Each line starts with a keyword, indentation is optional, and `#` starts
a comment. This is [examples/tank.scheme](examples/tank.scheme):

```
# A cylindrical tank is 31.4 m around and 12 m tall, and holds 750 tonnes of oil.
given circumference = 31.4
given height = 12
given mass = 750e3

part radius = circumference / (2 * pi)
  within 0.05
  marks 2

part area = pi * radius^2
  uses radius
  to 3 sf
  marks 2

part volume = area * height
  uses area
  to 3 sf
  marks 1

part density = mass / volume
  uses volume
  within 1%
  marks 3
```

| Line | Meaning |
|-|-|
| `given NAME = FORMULA` | A value that the question gives. It can use the givens above it. |
| `part NAME = FORMULA` | Something that the candidate works out. The lines below belong to it. |
| `uses a, b` | The earlier parts in its formula. It has to list all of them, and no others. |
| `marks 2` | What it's worth, as a whole number. Every part needs this. |

Every part also needs one tolerance:

| Tolerance | An answer matches if it |
|-|-|
| `exact` | equals the value. An exact third has to be written as `1/3`. |
| `within 0.05` | is at most that far from the value. |
| `within 2%` | is at most that share of the value away from it. |
| `to 2 dp`, `to 3 sf` | rounds to the same as the value, with halves going away from zero, or is the value correctly rounded to more digits. |

Follow-through has the same tolerance. Under `exact`, a follow-through value can also be
[correctly rounded](#rounding-under-exact).

Formulas have numbers such as `2.5` and `6.02e23`, names, `pi`, brackets, and `+ - * / ^`. The
functions are `sqrt cbrt exp ln log10 sin cos tan asin acos atan radians degrees abs floor ceil round`,
`min(a, b)` and `max(a, b)`. **Angles are in radians,** so write `sin(radians(30))`. For e, write
`exp(1)`. A name starts with a letter, can go on with digits and `_`, and has to be defined above the
line that mentions it.

Check the scheme before you use it. This lists its true values, or else says which line is at fault, as
it does for an unknown name or a circular dependency.

    tmp/followthrough check examples/tank.scheme

```
radius   4.99747  within 0.05  2 marks
area     78.4602  to 3 sf      2 marks  uses radius
volume   941.522  to 3 sf      1 mark   uses area
density  796.582  within 1%    3 marks  uses volume
8 marks in all
```

## 2. Type in the answers

The answers go in a CSV file in UTF-8. The first column has the candidates' names, and each part has a
column, in any order, headed by its name. An answer is a decimal or a fraction, such as `-2.5`, `1.2e3` or
`3/4`, with no unit or thousands separator. This is [examples/tank.csv](examples/tank.csv):

```
name,radius,area,volume,density
Ann,5.0,78.5,942,796
Ben,4,50.3,603,1244
Cho,,80,960,78.1
Dee,5,78.5,0,750
```

### NR or a blank

**Type `NR` when you've seen that the part wasn't attempted,** with no answer and no working. It's marked
wrong with no review, so someone who skipped parts can get a total straight away. Like any wrong part,
it's listed by `review --wrong`, and can be decided.

```
  density  NR    0/3  wrong    no response; the true value is 796.582
```

**Leave a blank when someone should look at the script,** as when there's working but no final answer,
or you can't make the answer out. A blank is flagged.

Each letter of `NR` can be in either case. `N/R`, `-` and `NR 5` can't be read, so they're flagged.

**An answer that builds on a skipped part can still be flagged.** If it uses that part and isn't the true
value, it may be sound work from a value that was never written down, so a human decides:

```
  area     50.3  ?/2  FLAGGED         needs radius, which wasn't attempted; the true value is 78.4602
```

And like any wrong part, an `NR` puts later parts in doubt, so a [close](#answers-that-are-close) answer
there is flagged.

### When the answers are refused

To CSV, all that's between one `"` and the next is one cell, so a stray `"` or a ditto mark can move
answers to another part or another candidate. A file is refused, with nobody marked, if:

- any cell below the headings holds a line feed or a carriage return, even a name,
- any such cell starts and ends with a comma once it's trimmed, as a lone comma does, or
- a row has fewer cells than there are headings, and one of its answers holds a comma.

Other short rows end in blanks. A quoted name may hold a comma, `"1,244"` in a full row is flagged, and
lines may end in CRLF. A row whose cells are all empty once trimmed is skipped, even above the headings.
Line numbers still count it.

## 3. Mark them

`mark` prints each candidate's score, and a reason for each part, as at the top of this page. Each answer
gets the first of these verdicts that fits:

| Verdict | When |
|-|-|
| wrong | It's `NR`. |
| FLAGGED | It's blank, or isn't a number. |
| correct | It matches the true value. |
| FLAGGED | A part that it uses has no number, or has one that makes the formula impossible. |
| follow-through | It matches the formula's value from the candidate's earlier answers, each either as it was written or as it was before rounding. |
| FLAGGED | Its part is in doubt, and it's [close](#answers-that-are-close). |
| wrong | Otherwise. |

Flagged marks are left out of the score, and counted beside it for a human to
[decide](#4-decide-the-flags-and-print-the-results).

The command exits with 0 once everyone is marked, even if some parts are flagged. It exits with 1 if the
scheme, the answers or the decisions are refused, and with 2 for a wrong command line or a file that can't
be read.

## 4. Decide the flags, and print the results

**Print a worksheet.** It's CSV, with a row for each flagged part. Add `--wrong` to list the wrong
parts too, for method marks and appeals.

    tmp/followthrough review examples/tank.scheme examples/tank.csv > tmp/decisions.csv

**Fill in `marks`,** in a spreadsheet or an editor, with a whole number from 0 to `out of`. Leave the
other cells as they are. Rows can be reordered or deleted, and one with empty `marks` is ignored. Here
Cho's parts are decided, and Dee's is left for later:

```
name,line,part,reason,out of,marks
Cho,4,radius,left blank; the true value is 4.99747,2,0
Cho,4,area,"wrote 80: needs radius, which is blank; the true value is 78.4602",2,1
Dee,5,density,"wrote 750: can't be worked out from their volume = 0, as it divides by zero; the true value is 796.582",3,
```

**Print the results.** An undecided flag shows `?`, even if it's worth 0, and so does that
candidate's total.

    tmp/followthrough results examples/tank.scheme examples/tank.csv --decisions tmp/decisions.csv

```
name,radius,area,volume,density,total marks
Ann,2,2,1,3,8
Ben,0,2,1,3,6
Cho,0,1,1,0,2
Dee,2,2,0,?,?
```

**Go on until no `?` is left.** `mark` and `review` take `--decisions` too. `mark` shows such a part
as `decided`, and counts its marks in the score. `review` prints a new worksheet with the decisions so
far filled in. **Save it under another name,** as the shell would empty `tmp/decisions.csv` before
it's read.

A decision changes only its own part's marks. Other parts' verdicts, follow-through and doubt stay as
they were.

A name is written as the report shows it, with `'` before a leading `=`, `+`, `-` or `@`, so that a
spreadsheet won't run it. A decision finds its candidate by that name, so the answers can be sorted or
added to. Only where several share a name does `line`, their line in the answers, have to match too.
**Give each candidate a different name,** such as `Cho 0412`, or
[a decision can go astray](#names-and-files).

### When a decision is refused

Nothing is printed but the first bad row's line in the worksheet, and its first fault:

    tmp/decisions.csv:2: this decision is out of date, as radius is now out of 3

| The message says | What to do |
|-|-|
| no candidate is called … | Write the name as `review` does, with any `'` or zeros that a spreadsheet dropped. If they've gone, delete the row. |
| several candidates are called … | Find that candidate in the answers, and put their line in `line`. |
| … isn't a part of the scheme | Correct the part's name, or delete the row. |
| … already earns its marks | The part is now correct or follow-through, so delete the row. |
| this decision is out of date | The `reason` or `out of` isn't what `review --wrong` would write now, as when the answers or the scheme have changed. Empty the row's `marks`, print a new worksheet with `--wrong` and `--decisions`, and decide the part again there. |
| expected a whole number of marks | Write just digits, from 0 to the part's worth. |
| this is a second decision | Delete one of the two rows, even if they agree. |

A worksheet is also refused for any other headings, broken quoting, too many cells or a line break in a
cell, even in a row with no marks. So remove any column of your own, and save it as CSV in UTF-8, with
commas. Cells are trimmed, short rows end in blanks, empty rows above the headings are skipped, and CRLF
and a byte order mark work.

## The rules in detail

### Retyped and kept values

A candidate may retype one value and keep the next in the calculator. So an earlier answer can stand
for the number written, for its true value if it matches that, and for any value of its formula that it
matches, worked from what its own earlier answers can stand for. The choice is made separately for each
part that a formula uses, so two parts that can stand for 3 and 4 values make 12 choices.
Up to [200 choices](#sound-work-that-can-be-marked-wrong) are tried.

### Rounding under `exact`

An earlier mistake can turn a tidy value into one such as `sqrt(32)`. So under `exact`, an answer also
matches a follow-through value if it's that value **correctly rounded**: to a whole number or to any
number of decimal places, so long as that keeps at least three of the value's significant figures.

```
  h     5.66    2/2  follow-through  matches 5.656854249492 from their a = 4 (correctly rounded)
```

Halves go away from zero. So 4.29 matches 30/7, but 4.3 doesn't, and 7020 doesn't match 7021. Only the
answer's value counts, so 3 is as good as 3.00. This holds for each value that follow-through tries, and
the answer can then stand for that value in later parts. There are two exceptions:

- **Rounding the true value stays wrong.** So the rule doesn't hold for a value that's the same as the
  true value. If either is approximate, they're the same when they agree once both are taken to 13
  figures, as 5/13 and `5 / sqrt(169)` do. Two exact values are the same only if they're equal.
- **It doesn't hold where the true value is an exact fraction that no decimal equals,** such as 2/21.
  That part asks everyone for a fraction. Only an exact true value does that, and one that comes from
  a root is approximate even if it's tidy. So if the true value is `5 / sqrt(169)`, someone who wrongly
  gets 14 for the root can still write 0.357 for 5/14.

The rule gives an `exact` answer no margin, and plays no part in what's close.

### Answers that are close

The page doesn't always show the calculator's digits. Someone who wrongly gets a radius of 4.523 may
write 4.52 and go on from 4.523, and past the limit on choices a kept value may not be found. The
answers can't settle whether such work is sound, so it goes to a human with the script:

```
  area     64.3  ?/2  FLAGGED         close to 64.184 from their radius = 4.52, so check their rounding; the true value is 78.4602
```

- A part is **in doubt** if it has more than 200 choices, or if a part that it uses is in doubt, marked
  wrong or flagged. So doubt passes through a part that earns its marks.
- A written answer has a **margin**, from its own part's tolerance. It's 0 for `exact`, the amount for
  `within 0.05`, and that share of the answer's size for `within 2%`. For `to 2 dp` or `to 3 sf`, it's
  half a unit in that place or figure of the answer. A zero has no margin under `sf`.
- A part's **spread** is found from the written answers. Each answer that it uses is moved down by its
  margin, and then up, with the others left as written. The larger change in the formula's value is
  taken, skipping a move that makes the formula impossible, and those changes are added up.
- An answer is **close** if the spread is above zero, and it matches any value within the spread of what
  its formula gives from the written answers, ends included.

Being close earns nothing by itself, and a near miss in a part that isn't in doubt stays wrong.

### Exact and approximate values

Arithmetic is done in exact fractions, so 2.6 is within 0.1 of 2.5. Pi, roots, logarithms and
trigonometry are approximate, and are worked out to 50 figures.

An approximate value is judged as it really is, and an answer within 1 part in 1e12 of it matches too,
whatever the tolerance. A value that's truly on a half or an edge counts as on it, so
`sqrt(2) * sqrt(3.125)` rounds to 3, and 6.6 is within 1% of `sqrt(400) / 3`.

### The values that are shown

A value is shown to 6 figures, or to as many more as make it a right answer. For an approximate value,
that's at most 13. Then the fewest figures, [up to 15](#arithmetic), are added that make each of these so,
in order:

- Under `within` an amount, any value that's shown, even by `check`, is off by at most a hundredth of
  that amount. So `10000 * 1.05^5`, `within 0.05`, is shown as 12762.816.
- In a reason that begins `matches` or `expected`, the answer matches each value shown, by the same
  rules, just when it matches the real one. So beside a wrong 12762.866, that value is 12762.8156.

## Limits

### Sound work that can be marked wrong

None of these is flagged. `review --wrong` lists the part, so that you can decide it.

- **A mistake in an `exact` part costs twice if the candidate goes on from the calculator,** as an `exact`
  answer has no margin. Someone who wrongly gets the root of 34 for `h`, writes 5.83 and goes on to 699.71
  for `120 * h`, `to 2 dp`, loses both parts. If `h` is `to 2 dp` instead, the second part is flagged.
- **A part that asks for a fraction does so even where a mistake leads to a value that no fraction
  equals.** With `n = 4` and then `1 / 3^n`, both `exact`, 2.5 and 0.06415 lose both parts.
- **A mistake that earns its own marks casts no doubt.** On the tank, someone who wrongly gets a radius
  of 5.04, writes 5.0 and goes on from 5.04 has a correct radius. So their area isn't in doubt, and is
  wrong. So can be any other part that uses that radius directly.
- **The spread comes from the tolerance, and not from the digits written.** With a wrong radius marked
  `to 3 sf`, someone who writes 4.5 and goes on from 4.523 loses the area too.
- **The spread is an estimate.** Sound work can fall outside it when a formula turns or jumps within a
  margin, or multiplies two rounded answers that are both near the ends of theirs. It can also do so when
  a margin reaches an impossible value. With `t`, `within 0.1`, and then `1 / t`, `to 3 sf`, someone who
  writes 0.1 for a wrong 0.06 and goes on to 16.7 loses both parts.
- **A part with more than 200 choices is tried in just two ways,** with every value retyped and with every
  value kept. Later parts get only those two of its formula's values. Other work is flagged if it's close,
  but an `exact` answer has no margin, so retyping some rounded ones and keeping others can be marked wrong.

### Marks and flags that you may not expect

- **A row of zeros earns follow-through marks, so type `NR` for no attempt.** On the tank, `0,0,0,0` earns
  3 of 8, and only the density is flagged.
- **An `exact` part that uses a rounded one can accept 0.709 and refuse the better 0.707.** With
  `d = sqrt(2)`, `to 3 sf`, and then `1 / d`, `exact`, 0.709 follows through from a correct 1.41. But 0.707
  is a rounding of the true value, and so is wrong.
- **Values that fall either side of a rounding in the 13th figure aren't the same.** So a candidate with no
  mistake can earn `exact` marks by rounding in two more cases, which are rare:
  - They retype an approximate value to 13 figures. With `h = sqrt(2)` and then `1 / h`, both `exact`,
    1.414213562373 is correct, and 0.707 follows through from it.
  - The true value is approximate, has just 14 figures and ends in 5, so the computer's error decides
    which way it rounds. With `h = sqrt(8) / sqrt(2)` and then `1 / h^20`, 2 and 9.54e-7 earn full marks.
- **A second mistake can be close by luck,** and so be flagged.
- **An `NR` can hold up a total,** since [later parts can be flagged](#nr-or-a-blank).

### Names and files

- **Don't move or delete candidates who share a name or have none.** Only their lines tell them apart, so
  one could get another's decision, if the reason is the same for both.
- **A spreadsheet can change a name into another candidate's.** If it saves `1.10` as `1.1`, and both are
  candidates, a decision can go to the wrong one with no warning.
- **A stray comma or quote can move answers in a file that's accepted.** On the tank,
  `"Ben,4",50.3,603,1244` is a candidate called `Ben,4`. And `Ben,4,50.3,1,244`, a short row with a
  thousands separator, is read as four answers and gets a total with no flag.
- **Printing a worksheet over the one that `--decisions` names loses every decision.**
- **A name in a scheme can't hold a combining mark.** So `θ` and `半径` work, but `त्रिज्या` and `รัศมี` are
  refused.

### Arithmetic

A scheme isn't refused for a true value that these limits spoil, so read what `check` lists.

- **`round`, `floor` and `ceil` keep only 13 figures of an approximate value.** So
  `round(((1 + sqrt(5))/2)^70 / sqrt(5))` is 190392490709100, and not the true 190392490709135.
- **Functions and fractional powers work from 1e-308 to 1e308.** A result below that range is zero, so
  `exp(-800)` is zero. An argument outside it, a result above it or an angle above 1e9 makes a formula
  impossible.
- **Any result above 1e1000 in size makes a formula impossible.** A fraction that outgrows 4,096 bits
  becomes approximate, or zero if it's below 1e-1000.
- **A formula can subtract nearly equal approximate values that share up to 29 figures.** An approximate
  sum, sine or cosine that's at most 1e-30 of what it came from is zero, so `tan(radians(90))` is impossible.
- **An approximate value within 1 part in 1e16 of a half or an edge may count as on it.** One that's off by
  that much never does. It's taken to 18 figures before it's rounded, and under `within` it may move by 1
  part in 1e17.
- **Figures are added to a shown value only up to 15.** Either [step](#the-values-that-are-shown) is skipped
  if those aren't enough. 6.6 is just within 1% of 20/3, and its reason says that it matches 6.66667.
- **A written number can have 5,000 digits,** and an exponent from -5,000 to 5,000. A tolerance can ask for
  up to 100 places or figures, and a formula can nest 500 deep.

### Speed

- **`mark` is slow on many `exact` fractions.** Ten of them can take about 16 seconds for 20,000 papers,
  where `results` takes under a second.
- **A wrong answer at the end of a long chain is slow,** as every choice is tried. With twelve parts that use
  powers and sines of the two before, such a paper can take 60 ms, or 20 minutes for 20,000 of them.
- **A spread works the formula out twice for each part that it uses,** so it can take seconds or more where
  one formula uses a thousand parts.

## What's proved and what's tested

These are proved for every scheme and every set of answers, whenever the command runs to its end. That
it never crashes on the way is only tested.

Three jobs feed all of these rules, and are only tested: reading a scheme's text, reading a number, and
working a formula out, with its powers and functions. So it's proved that marks follow the rules from the
values that were worked out, but not that those values are accurate, or which of them count as exact.

**The scheme**

- In a scheme that's accepted, no name is defined twice, and formulas mention only what's defined above
  them, or the built-in pi. So there's no unknown name and no circular dependency.
- Its parts are just those that were defined, in order, each with its own formula, tolerance and marks.
  Each name in a formula stands for the given or the part that has that name.
- A given has its formula's value, and a part's true value is what its formula gives from the true
  values above it.

Accepting every good scheme is only tested.

**Numbers and tolerances**

- Adding, subtracting, multiplying or dividing exact numbers gives the exact result, if that's in range
  and fits in 4,096 bits. Rounding to places or figures sends a half away from zero.
- A power is never exact if its base or its exponent is approximate.
- An answer is within tolerance of an exact value just when the table of tolerances says so, or it's the
  value itself. Under `to 2 dp`, one that's more than 0.01 out never is.
- Under `within`, an answer is within tolerance of an approximate value just when the table says so for
  some value within 1 part in 1e17 of it. Under `dp` and `sf`, the table is applied to its first 18
  figures, which moves it no further than that. Any answer within 1 part in 1e12 of it is also within
  tolerance, and under `exact` no other is.
- An answer outside the tolerance matches a follow-through value just when the part is `exact`, it's
  that value [correctly rounded](#rounding-under-exact), and neither exception applies. Such an answer
  is within 0.5 of the value and within 0.5% of it, once an approximate value is taken to 18 figures.
- A follow-through value that equals the true value is never matched as a rounding, whether either of
  them is exact or approximate.

Keeping fractions in lowest terms is only tested. That reducing one leaves no remainder is checked on
every call.

**Verdicts, before any decision**

- An answer is marked correct just when it's within tolerance of the true value, whatever else was
  written.
- An answer that matches what its formula gives from the written answers earns its marks. So a
  candidate who works soundly from those in every part but one loses at most that part's marks. Here
  and below, work is only sound if its answer is within the part's tolerance, or is correctly rounded
  where `exact` allows that.
- If they work soundly in every part but one, retyping some values and keeping others, no other part
  is marked wrong or flagged as close. This needs them to go on from the mistaken number just as they
  wrote it, and no part to have more than 200 choices, counting even values that the limit takes as one.
- If they give a number for every part and keep every sound value, no sound part is marked wrong or
  flagged as close, however many choices there are. This needs them to go on from each mistake just as
  they wrote it, and no mistake to match the true value or what their own work gives.
- The only other answer that earns marks is one that matches its formula, worked from what its earlier
  answers stand for. Each of those stands only for itself, for its true value if it matches that, or
  for a value that it matches and that the candidate's own work leads to.
- An `NR` is marked wrong, whatever else was written, and no other answer is taken as no response. A
  number in a part that uses an `NR` is either correct or flagged.
- A number that would be wrong is flagged exactly when its part is in doubt and it's close. That
  changes no other verdict, and nobody's earned marks. Doubt, margins, spreads and matching a value
  within the spread are each as [the rule](#answers-that-are-close) says. A part that uses only `exact`
  parts is never close.
- A part has too many choices exactly when the values that were found for the answers that it uses make
  more than 200. Values count as one if they're equal once any that's approximate is taken to 13 figures.
- Any other part is flagged exactly when it's neither correct nor `NR`, and it has no number or its
  formula has no value from the written answers. A part with no number only holds up the formulas that
  use it.

Where a part is only within the limit because some values count as one, that it finds all of its values
is only tested. So is rounding a spread that outgrows 4,096 bits. The rule for close answers is an
estimate, so no proof says that it catches all sound work.

**The answers and the report**

- In a file that's accepted, each row that isn't empty is one candidate, in order, and each answer is
  taken from the column that has its part's name. Below the headings, no cell that was read holds a
  line feed or a carriage return, or starts and ends with a comma once it's trimmed, and no short row
  has a comma in an answer.
- A score is the sum of the marks earned or decided, and the flagged total is the sum of the undecided
  flags' marks. Together they never exceed the total, and they reach it if nothing is marked wrong or
  decided for less than its worth.
- `mark`, `review` and `results` print no marks until every file is accepted. Then `mark` prints each
  candidate's paper once, in order, and how many were marked and need a review.
- A paper gives that score and that flagged total, and then a row for each part, with what was written,
  its marks and its verdict.
- `results` prints a row for each candidate, in order, with each part's marks, or `?` for an undecided
  flag. It has a total just when there's no such flag. That's the row's sum, and the paper's score.

Opening the files, splitting the CSV into rows and cells and lining up the report are left to
libraries, and only tested. So are:

- skipping the empty rows above the headings,
- the name and the line that are shown for a candidate, and the headings and quoting of `results`,
- the reasons and the values that they show, the output of `check`, the messages and the exit codes,
- accepting every good file, and refusing a carriage return outside quotes, and
- that no other character in a cell, such as a form feed, can start a line of the report.

**Decisions**

- A decided part gets the marks given, and every other part keeps its verdict.
- In a worksheet that's accepted, every decision takes effect, and no other part is decided. Each goes
  to a part with its `part`, of a candidate with its `name`, and with its `line` if the name is shared.
- That part was flagged or wrong, and the decision has the `reason` and `out of` that its row has now.
- A part whose cell is `NR`, in either case, is never flagged, and earns nothing but what's decided.
- No part gets fewer marks than it would have had with no decisions, or more than it's worth.

These start from the worksheet's rows as they were read. Reading and writing it, which rows `review`
lists and what they say, refusing a second decision and accepting every worksheet that's filled with
allowed marks are only tested.

The tests include generated schemes and candidates that are checked against plain models, differences
of nearly equal values from the approximate functions, generated worksheets with awkward names and
answers, a class of 20,000 candidates, a chain of 20,000 parts, and 20,000 decisions.

## Working on the program

`stet test --scripts` runs the tests, and `stet prove` proves the claims, which takes a few minutes.
[NOTES.md](NOTES.md) has the rules that must always hold, and the small ones that this page leaves out.

Each file in src/ begins by saying what it's for, and [src/main.stet](src/main.stet) is the place to start.
A module's tests are beside it. Those in src/end_to_end/ run the whole command, with a file for each rule,
and test/large.sh runs the built program on the largest inputs.

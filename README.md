# followthrough

Marks multipart numeric answers against an examiner's scheme, and gives credit for correct work that
follows from an earlier mistake. Someone who gets a radius wrong, and then correctly finds the area
from that radius, earns the marks for the area.

    stet build -o tmp/followthrough
    tmp/followthrough check examples/tank.scheme                    # lists the true values
    tmp/followthrough mark examples/tank.scheme examples/tank.csv   # marks the candidates

Two of that example's four candidates:

```
Ben: 6 of 8
  radius   4     0/2  wrong           expected 4.99747 (within 0.05)
  area     50.3  2/2  follow-through  matches 50.2655 from their radius = 4 (to 3 sf)
  volume   603   1/1  follow-through  matches 603.186 from their area = 50.3, before rounding (to 3 sf)
  density  1244  3/3  follow-through  matches 1243.78 from their volume = 603 (within 1%)

Cho: 1 of 8, with 4 marks flagged for review
  radius         ?/2  FLAGGED         left blank; the true value is 4.99747
  area     80    ?/2  FLAGGED         needs radius, which is blank; the true value is 78.4602
  volume   960   1/1  follow-through  matches 960 from their area = 80 (to 3 sf)
  density  78.1  0/3  wrong           expected 796.582, or 781.25 from their volume = 960 (within 1%)
```

It exits with 0 once everyone is marked, even if some parts are flagged, with 1 if the scheme, the
answers or the decisions are refused, and with 2 for a wrong command line or a file that can't be read.

## From flags to final results

**1. Print a worksheet.** It's CSV, with a row for each flagged part. Add `--wrong` to list the wrong
parts too, for method marks and appeals.

    tmp/followthrough review examples/tank.scheme examples/tank.csv > decisions.csv

**2. Fill in `marks`,** in a spreadsheet or an editor, with a whole number from 0 to `out of`. Leave the
other cells as they are. Rows can be reordered or deleted, and one with empty `marks` is ignored. Here
Cho's parts are decided, and Dee's is left for later:

```
name,line,part,reason,out of,marks
Cho,4,radius,left blank; the true value is 4.99747,2,0
Cho,4,area,"wrote 80: needs radius, which is blank; the true value is 78.4602",2,1
Dee,5,density,"wrote 750: can't be worked out from their volume = 0, as it divides by zero; the true value is 796.582",3,
```

**3. Print the results.** An undecided flag shows `?`, even if it's worth 0, and so does that
candidate's total.

    tmp/followthrough results examples/tank.scheme examples/tank.csv --decisions decisions.csv

```
name,radius,area,volume,density,total marks
Ann,2,2,1,3,8
Ben,0,2,1,3,6
Cho,0,1,1,0,2
Dee,2,2,0,?,?
```

**4. Go on until no `?` is left.** `mark` and `review` take `--decisions` too. `mark` shows such a part
as `decided`, and counts its marks in the score. `review` prints a new worksheet with the decisions so
far filled in. **Save it under another name,** as `> decisions.csv` would empty that file before it's
read.

A decision changes only its own part's marks. Other parts' verdicts, follow-through and doubt stay as
they were.

A name is written as the report shows it, with `'` before a leading `=`, `+`, `-` or `@`, so that a
spreadsheet won't run it. A decision finds its candidate by that name, so the answers can be sorted or
added to. Only where several share a name does `line`, their line in the answers, have to match too.
**So don't move or delete candidates who share a name or have none.** One could get another's decision,
if the reason is the same for both. A candidate number in each name avoids that.

### When a decision is refused

Nothing is printed but the first bad row's line in the worksheet, and its first fault:

    decisions.csv:2: this decision is out of date, as radius is now out of 3

| The message says | What to do |
|-|-|
| no candidate is called … | Write the name as `review` does, with any `'` or zeros that a spreadsheet dropped. If they've gone, delete the row. |
| several candidates are called … | Find that candidate in the answers, and put their line in `line`. |
| … isn't a part of the scheme | Correct the part's name, or delete the row. |
| … already earns its marks | The part is now correct or follow-through, so delete the row. |
| this decision is out of date | The `reason` or `out of` isn't what `review --wrong` would write now, as when the answers or the scheme have changed. Empty the row's `marks`, print a new worksheet with `--wrong` and `--decisions`, and decide the part again there. |
| expected a whole number of marks | Write just digits, from 0 to the part's worth. |
| this is a second decision | Delete one of the two rows, even if they agree. |

A worksheet is also refused for any other headings, broken quoting, too many cells or a line break in a
cell, even in a row with no marks. So remove any column of your own, and save it as CSV in UTF-8, with
commas. Cells are trimmed, short rows end in blanks, empty rows above the headings are skipped, and CRLF
and a byte order mark work.

## Writing a scheme

A scheme holds one question. Each line starts with a keyword, indentation is optional, and `#` starts
a comment. This is how [examples/tank.scheme](examples/tank.scheme) begins:

```
# A cylindrical tank is 31.4 m around and 12 m tall, and holds 750 tonnes of oil.
given circumference = 31.4
given height = 12
given mass = 750e3

part radius = circumference / (2 * pi)
  within 0.05
  marks 2

part area = pi * radius^2
  uses radius
  to 3 sf
  marks 2
```

| Line | Meaning |
|-|-|
| `given NAME = FORMULA` | A value that the question gives. It can use the givens above it. |
| `part NAME = FORMULA` | Something that the candidate works out. The lines below belong to it. |
| `uses a, b` | The earlier parts in its formula. It has to list all of them, and no others. |
| `marks 2` | What it's worth, as a whole number. Every part needs this. |

Every part also needs one tolerance:

| Tolerance | An answer matches if it |
|-|-|
| `exact` | equals the value. An exact third has to be written as `1/3`. |
| `within 0.05` | is at most that far from the value. |
| `within 2%` | is at most that share of the value away from it. |
| `to 2 dp`, `to 3 sf` | rounds to the same as the value, with halves going away from zero, or is the value correctly rounded to more digits. |

Follow-through has the same tolerance. Under `exact`, a follow-through value can also be
[correctly rounded](#rounding-under-exact).

Formulas have numbers such as `2.5` and `6.02e23`, names, `pi`, brackets, and `+ - * / ^`. The
functions are `sqrt cbrt exp ln log10 sin cos tan asin acos atan radians degrees abs floor ceil round`,
`min(a, b)` and `max(a, b)`. **Angles are in radians,** so write `sin(radians(30))`. For e, write
`exp(1)`. A name starts with a letter, can go on with digits and `_`, and has to be defined above the
line that mentions it.

## The answers

They're a CSV file in UTF-8. The first column has the candidates' names, and each part has a column,
in any order, headed by its name. An answer is a decimal or a fraction, such as `-2.5`, `1.2e3` or `3/4`,
or else [`NR`](#nr-or-a-blank) for no response.

```
name,radius,area,volume,density
Ann,5.0,78.5,942,796
Ben,4,50.3,603,1244
Cho,,80,960,78.1
Dee,5,78.5,0,750
```

To CSV, all that's between one `"` and the next is one cell, so a stray `"` or a ditto mark can move
answers to another part or another candidate. A file is refused, with nobody marked, if:

- any cell below the headings holds a line feed or a carriage return, even a name,
- any such cell starts and ends with a comma once it's trimmed, as a lone comma does, or
- a row has fewer cells than there are headings, and one of its answers holds a comma.

Other short rows end in blanks. A quoted name may hold a comma, `"1,244"` in a full row is flagged, and
lines may end in CRLF. A row whose cells are all empty once trimmed is skipped, even above the headings.
Line numbers still count it.

Each answer gets the first of these verdicts that fits:

| Verdict | When |
|-|-|
| wrong | It's `NR`. |
| FLAGGED | It's blank, or isn't a number. |
| correct | It matches the true value. |
| FLAGGED | A part that it uses has no number, or has one that makes the formula impossible. |
| follow-through | It matches the formula's value from the candidate's earlier answers, each either as it was written or as it was before rounding. |
| FLAGGED | Its part is in doubt, and it's [close](#answers-that-are-close). |
| wrong | Otherwise. |

Flagged marks are left out of the score, and counted beside it for a human to
[decide](#from-flags-to-final-results).

A candidate may retype one value and keep the next in the calculator. So an earlier answer can stand
for the number written, for its true value if it matches that, and for any value of its formula that it
matches, worked from what its own earlier answers can stand for. The choice is made separately for each
part that a formula uses, so two parts that can stand for 3 and 4 values make 12 choices.

**The limit is 200 choices for a part.** A part with more is tried in just two ways: with every value
retyped, and with every value kept. Later parts get only those two of its formula's values.

Arithmetic is done in exact fractions, so 2.6 is within 0.1 of 2.5. Pi, roots, logarithms and
trigonometry are approximate. They're worked out to 50 figures, so a formula can subtract nearly equal
values that share up to 29. [NOTES.md](NOTES.md) has the details.

An approximate value is judged as it really is, and an answer within 1 part in 1e12 of it matches too.
A value that's truly on a half or an edge counts as on it, so `sqrt(2) * sqrt(3.125)` rounds to 3, and 6.6
is within 1% of `sqrt(400) / 3`. **The limit is 1 part in 1e16.** A value that's off by that much doesn't
count, but a nearer one may: it's taken to 18 figures before it's rounded, and under `within` it may move
by 1 part in 1e17.

### The values that are shown

A value is shown to 6 figures, or to as many more as make it a right answer. For an approximate value,
that's at most 13. Then the fewest figures are added that make each of these so, in order:

- Under `within` an amount, any value that's shown, even by `check`, is off by at most a hundredth of
  that amount. So `10000 * 1.05^5`, `within 0.05`, is shown as 12762.816.
- In a reason that begins `matches` or `expected`, the answer matches each value shown, by the same
  rules, just when it matches the real one. So beside a wrong 12762.866, that value is 12762.8156.

**The limit is 15 figures.** Either step is skipped if they can't make it so. 6.6 is just within 1% of
20/3, and its reason says that it matches 6.66667.

### NR or a blank

**Type `NR` when you've seen that the part wasn't attempted,** with no answer and no working. It's marked
wrong with no review, so someone who skipped parts can get a total straight away. Like any wrong part,
it's listed by `review --wrong`, and can be decided.

```
  density  NR    0/3  wrong    no response; the true value is 796.582
```

**Leave a blank when someone should look at the script,** as when there's working but no final answer,
or you can't make the answer out. A blank is flagged.

Each letter can be in either case. `N/R`, `-` and `NR 5` can't be read, so they're flagged.

**An answer that builds on a skipped part can still be flagged.** If it uses that part and isn't the true
value, it may be sound work from a value that was never written down, so a human decides:

```
  area     50.3  ?/2  FLAGGED         needs radius, which wasn't attempted; the true value is 78.4602
```

And like any wrong part, an `NR` puts later parts in doubt, so a [close](#answers-that-are-close) answer
there is flagged.

### Rounding under `exact`

An earlier mistake can turn a tidy value into one such as `sqrt(32)`. So under `exact`, an answer also
matches a follow-through value if it's that value **correctly rounded**: to a whole number or to any
number of decimal places, so long as that keeps at least three of the value's significant figures.

```
  h     5.66    2/2  follow-through  matches 5.656854249492 from their a = 4 (correctly rounded)
```

Halves go away from zero. So 4.29 matches 30/7, but 4.3 doesn't, and 7020 doesn't match 7021. Only the
answer's value counts, so 3 is as good as 3.00. This holds for each value that follow-through tries, and
the answer can then stand for that value in later parts. There are two exceptions:

- **Rounding the true value stays wrong.** So the rule doesn't hold for a value that's the same as the
  true value. If either is approximate, they're the same when they agree once both are taken to 13
  figures, as 5/13 and `5 / sqrt(169)` do. Two exact values are the same only if they're equal.
- **It doesn't hold where the true value is an exact fraction that no decimal equals,** such as 2/21.
  That part asks everyone for a fraction. Only an exact true value does that, and one that comes from
  a root is approximate even if it's tidy. So if the true value is `5 / sqrt(169)`, someone who wrongly
  gets 14 for the root can still write 0.357 for 5/14.

The rule gives an `exact` answer no margin, and plays no part in what's close. So past the limit on
choices, sound work that retypes some rounded `exact` answers and keeps others can be marked wrong.

**The 13th figure is a limit.** Values that fall either side of a rounding there aren't the same, so in
two rare cases a candidate with no mistake can still earn marks by rounding:

- They retype an approximate value to 13 figures. With `h = sqrt(2)` and then `1 / h`, both `exact`,
  1.414213562373 is correct, and 0.707 follows through from it.
- The true value is approximate, has just 14 figures and ends in 5, so the computer's error decides
  which way it rounds. With `h = sqrt(8) / sqrt(2)` and then `1 / h^20`, 2 and 9.54e-7 earn full marks.

### Answers that are close

The page doesn't always show the calculator's digits. Someone who wrongly gets a radius of 4.523 may
write 4.52 and go on from 4.523, and past the limit on choices a kept value may not be found. The
answers can't settle whether such work is sound, so it goes to a human with the script:

```
  area     64.3  ?/2  FLAGGED         close to 64.184 from their radius = 4.52, so check their rounding; the true value is 78.4602
```

- A part is **in doubt** if it has more than 200 choices, or if a part that it uses is in doubt, marked
  wrong or flagged.
- A written answer has a **margin**, from its own part's tolerance. It's 0 for `exact`, the amount for
  `within 0.05`, and that share of the answer's size for `within 2%`. For `to 2 dp` or `to 3 sf`, it's
  half a unit in that place or figure of the answer. A zero has no margin under `sf`.
- A part's **spread** is found from the written answers. Each answer that it uses is moved down by its
  margin, and then up, with the others left as written. The larger change in the formula's value is
  taken, skipping a move that makes the formula impossible, and those changes are added up.
- An answer is **close** if the spread is above zero, and it matches any value within the spread of what
  its formula gives from the written answers, ends included.

Being close earns nothing by itself, and a near miss in a part that isn't in doubt stays wrong.

**This is an estimate.** A second mistake can be close by luck. Sound work can fall outside the spread
and be marked wrong, as when a formula turns or jumps within a margin, or multiplies two rounded answers
that are both near the ends of theirs. A spread works the formula out twice for each part that it uses,
so it can take seconds or more where one formula uses a thousand parts.

Two more limits can leave sound work marked wrong, with no flag:

- **A mistake that earns its own marks casts no doubt.** On the tank, someone who wrongly gets a radius
  of 5.04, writes 5.0 and goes on from 5.04 has a correct radius. So their area isn't in doubt, and is
  wrong. So can be any other part that uses that radius directly.
- **The spread comes from the tolerance, and not from the digits written.** With a wrong radius marked
  `to 3 sf`, someone who writes 4.5 and goes on from 4.523 loses the area too.

## What's proved and what's tested

These are proved for every scheme and every set of answers, whenever the command runs to its end. That
it never crashes on the way is only tested.

Three jobs feed all of these rules, and are only tested: reading a scheme's text, reading a number, and
working a formula out, with its powers and functions. So it's proved that marks follow the rules from the
values that were worked out, but not that those values are accurate, or which of them count as exact.

**The scheme**

- In a scheme that's accepted, no name is defined twice, and formulas mention only what's defined above
  them, or the built-in pi. So there's no unknown name and no circular dependency.
- Its parts are just those that were defined, in order, each with its own formula, tolerance and marks.
  Each name in a formula stands for the given or the part that has that name.
- A given has its formula's value, and a part's true value is what its formula gives from the true
  values above it.

Accepting every good scheme is only tested.

**Numbers and tolerances**

- Adding, subtracting, multiplying or dividing exact numbers gives the exact result, if that's in range
  and fits in 4,096 bits. Rounding to places or figures sends a half away from zero.
- A power is never exact if its base or its exponent is approximate.
- An answer is within tolerance of an exact value just when the table of tolerances says so, or it's the
  value itself. Under `to 2 dp`, one that's more than 0.01 out never is.
- Under `within`, an answer is within tolerance of an approximate value just when the table says so for
  some value within 1 part in 1e17 of it. Under `dp` and `sf`, the table is applied to its first 18
  figures, which moves it no further than that. Any answer within 1 part in 1e12 of it is also within
  tolerance, and under `exact` no other is.
- An answer outside the tolerance matches a follow-through value just when the part is `exact`, it's
  that value [correctly rounded](#rounding-under-exact), and neither exception applies. Such an answer
  is within 0.5 of the value and within 0.5% of it, once an approximate value is taken to 18 figures.
- A follow-through value that equals the true value is never matched as a rounding, whether either of
  them is exact or approximate.

Keeping fractions in lowest terms is only tested. That reducing one leaves no remainder is checked on
every call.

**Verdicts, before any decision**

- An answer is marked correct just when it's within tolerance of the true value, whatever else was
  written.
- An answer that matches what its formula gives from the written answers earns its marks. So a
  candidate who works soundly from those in every part but one loses at most that part's marks. Here
  and below, work is only sound if its answer is within the part's tolerance, or is correctly rounded
  where `exact` allows that.
- If they work soundly in every part but one, retyping some values and keeping others, no other part
  is marked wrong or flagged as close. This needs them to go on from the mistaken number just as they
  wrote it, and no part to have more than 200 choices, counting even values that the limit takes as one.
- If they give a number for every part and keep every sound value, no sound part is marked wrong or
  flagged as close, however many choices there are. This needs them to go on from each mistake just as
  they wrote it, and no mistake to match the true value or what their own work gives.
- The only other answer that earns marks is one that matches its formula, worked from what its earlier
  answers stand for. Each of those stands only for itself, for its true value if it matches that, or
  for a value that it matches and that the candidate's own work leads to.
- An `NR` is marked wrong, whatever else was written, and no other answer is taken as no response. A
  number in a part that uses an `NR` is either correct or flagged.
- A number that would be wrong is flagged exactly when its part is in doubt and it's close. That
  changes no other verdict, and nobody's earned marks. Doubt, margins, spreads and matching a value
  within the spread are each as [the rule](#answers-that-are-close) says. A part that uses only `exact`
  parts is never close.
- A part has too many choices exactly when the values that were found for the answers that it uses make
  more than 200. Values count as one if they're equal once any that's approximate is taken to 13 figures.
- Any other part is flagged exactly when it's neither correct nor `NR`, and it has no number or its
  formula has no value from the written answers. A part with no number only holds up the formulas that
  use it.

Where a part is only within the limit because some values count as one, that it finds all of its values
is only tested. So is rounding a spread that outgrows 4,096 bits. The rule for close answers is an
estimate, so no proof says that it catches all sound work.

**The answers and the report**

- In a file that's accepted, each row that isn't empty is one candidate, in order, and each answer is
  taken from the column that has its part's name. Below the headings, no cell that was read holds a
  line feed or a carriage return, or starts and ends with a comma once it's trimmed, and no short row
  has a comma in an answer.
- A score is the sum of the marks earned or decided, and the flagged total is the sum of the undecided
  flags' marks. Together they never exceed the total, and they reach it if nothing is marked wrong or
  decided for less than its worth.
- `mark`, `review` and `results` print no marks until every file is accepted. Then `mark` prints each
  candidate's paper once, in order, and how many were marked and need a review.
- A paper gives that score and that flagged total, and then a row for each part, with what was written,
  its marks and its verdict.
- `results` prints a row for each candidate, in order, with each part's marks, or `?` for an undecided
  flag. It has a total just when there's no such flag. That's the row's sum, and the paper's score.

Opening the files, splitting the CSV into rows and cells and lining up the report are left to
libraries, and only tested. So are:

- skipping the empty rows above the headings,
- the name and the line that are shown for a candidate, and the headings and quoting of `results`,
- the reasons and the values that they show, the output of `check`, the messages and the exit codes,
- accepting every good file, and refusing a carriage return outside quotes, and
- that no other character in a cell, such as a form feed, can start a line of the report.

**Decisions**

- A decided part gets the marks given, and every other part keeps its verdict.
- In a worksheet that's accepted, every decision takes effect, and no other part is decided. Each goes
  to a part with its `part`, of a candidate with its `name`, and with its `line` if the name is shared.
- That part was flagged or wrong, and the decision has the `reason` and `out of` that its row has now.
- A part whose cell is `NR`, in either case, is never flagged, and earns nothing but what's decided.
- No part gets fewer marks than it would have had with no decisions, or more than it's worth.

These start from the worksheet's rows as they were read. Reading and writing it, which rows `review`
lists and what they say, refusing a second decision and accepting every worksheet that's filled with
allowed marks are only tested.

The tests include generated schemes and candidates that are checked against plain models, differences
of nearly equal values from the approximate functions, generated worksheets with awkward names and
answers, a class of 20,000 candidates, a chain of 20,000 parts, and 20,000 decisions.

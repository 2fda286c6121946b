# Notes

## Rules that must always hold
README.md gives the limits that rules 2, 6, 8, 10 and 13 are subject to. Rules 3, 4 and 7 are about parts
with no decision.

1. An answer that matches the true value earns its marks, whatever else the candidate wrote.
2. One mistake costs marks only once: an answer that follows from the candidate's earlier answers earns
   its marks, however long the chain, and whichever values they retype or keep in the calculator.
3. An answer that is neither right nor follows from the candidate's own work earns nothing.
4. A blank, or an earlier value that a formula can't work from, goes to a human. It's never silently
   marked wrong, and the rest is still marked. No formula can work from an `NR`, but a part that's itself
   `NR` is never flagged.
5. A scheme with an unknown name or a circular dependency is refused before anyone is marked.
6. Nobody loses a mark to the computer's rounding. 2.6 is within 0.1 of 2.5, and a value that's correctly
   rounded, or on the edge of its tolerance, is judged alike whether its formula is exact or approximate.
7. An answer that's close goes to a human, and is never marked wrong. Being close earns nothing by
   itself, and takes nothing away.
8. Under `exact`, a correctly rounded follow-through value earns its marks, unless the part asks for a
   fraction. No other answer matches by this rule, so a rounding of the true value never does, whether
   that's exact or approximate.
9. In a file that's accepted, each candidate's name and answers come from one line, and nothing written
   in a cell can start a line of the report. Empty rows above the headings change nothing but line numbers.
10. A decision changes only the part that it was made for, and only while that part's reason and worth
    are as the examiner saw them. It never takes away an earned mark.
11. `results` gives a total just when that candidate has no undecided flag. It's their row's sum, and
    `mark`'s score.
12. Any worksheet, filled with allowed marks, is accepted for the same files, whatever the names and
    answers hold.
13. The values in a `matches` or `expected` reason bear out its verdict.

## Other rules
- If a part uses several that have no number, its flag names the first in its formula.
- A part that's impossible from the numbers written is flagged, even if it follows from a value before
  rounding. Later parts can still follow from that value.
- A "before rounding" line shows the value from keeping every earlier value, if that matches. Otherwise
  it shows the matching value that's closest to the answer, or the smaller of two.
- An answer whose two moves are both impossible adds nothing to a spread. A spread and its ends can be
  larger than a formula's result can, and are approximate if any value behind them is.
- Only the first mistake in a scheme or a file of answers is reported.
- A scheme is also refused if it has no parts, has a given that depends on a part, or has a formula
  that can't be worked out from the true values.
- Names are case-sensitive. A scheme may define its own `pi`, which replaces the built-in one.
- Unless it's decided, a part earns all of its marks or none. It may be worth 0.
- A file of answers is refused if a part has no column, a heading is unknown or repeated, a row has
  too many cells, or its quoting is broken, since answers might then be under the wrong parts.
- A cell that starts and ends with a comma is reported after its row's other signs of a ditto mark, and
  before too many cells. A worksheet isn't refused for any comma in a cell.
- A worksheet's quotes and carriage returns are read as in a file of answers. A row below its headings
  with too many cells is refused even if they're all empty.
- Candidates share a name if `review` writes theirs the same, as it does `=A` and `'=A`.
- A decision's `marks` and `line` may have leading zeros. Its `out of` is compared as text.
- Giving an option twice is a wrong command line, so no file of decisions is silently left out.
- A lone carriage return ends a line above the headings, and below them if they end that way. Otherwise
  it's ignored at either end of a line, and anywhere else in a candidate's row it's refused, even outside
  quotes.
- A file with only empty rows is refused like an empty one, at line 1.
- Rows with the same name are marked separately, and a row with no name is called by its line number.
- In asking whether a reason bears out its verdict, a value that's shown for an approximate one is
  approximate too. So under `exact`, 1.4142135623731 matches a `sqrt(2)` that's shown as 1.414213562373.
- `min` and `max` give one of their values as it is, and `floor`, `ceil` and `round` are exact.
- `0^0` and a fractional power of a negative number are impossible. `cbrt` takes negative numbers.

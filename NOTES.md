# Notes

## Open questions
- **Which part does a blank affect?** We flag the blank part, and each part that uses it directly.
  Parts further down are marked from what the candidate wrote in between.
- **What if an answer matches the true value, but a part that it uses is blank or impossible to work
  from?** The spec says both that it "always earns its marks" and that the affected part is flagged.
  We take "always" at its word: it earns its marks, and isn't flagged.
- **Does a candidate who goes on from an unrounded value get follow-through?** The spec recomputes
  "from what that candidate actually wrote". Taken alone, that charges twice for one mistake: a wrong
  radius of 4 gives an area of 50.265, written as 50.3, and 12 times it is 603 on a calculator but 604
  from the page. We accept both, and the report says "before rounding" for the first.

## Rules that must always hold
1. An answer that matches the true value earns its marks, whatever else the candidate wrote.
2. One mistake costs marks only once: an answer that follows from what the candidate wrote earlier
   earns its marks, however long the chain.
3. An answer that is neither right nor follows from the candidate's own work earns nothing.
4. A blank, or an earlier value that a formula can't work from, goes to a human. It's never silently
   marked wrong, and the rest is still marked.
5. A scheme with an unknown name or a circular dependency is refused before anyone is marked.
6. Nobody loses a mark to the computer's rounding: 2.6 is within 0.1 of 2.5.

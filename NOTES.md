# Notes

## Open questions about the spec
- **What does "consistently leads its neighbors" mean?** It's decided for each window, since a late
  reading can only change its own. A likely source leads every neighbor that it correlates strongly
  with, and there has to be at least one. A neighbor that the damp never reached doesn't count
  against it. Two neighbors that turn damp in the same step keep each other from being marked.
- **What does "correlate best" mean?** The highest Pearson correlation, and not the largest in
  size, because a bay that dries as another gets damp isn't catching its damp.
- **What if two lags correlate equally well?** The one nearer to zero wins. If it's the same lag in
  both directions, the correlation is reported with no lag, since either sign would name a leader
  that the data doesn't show.
- **Who may call?** The spec doesn't say. One server is for one business, whose growers share all of
  its zones. Callers need a token, and a sensor's can only post readings.
- **How long are readings kept?** For good. A wrong one can be corrected, but not deleted.

## Rules that must always hold
1. Every timestamp belongs to exactly one window, which starts at or before it and ends after it.
2. A reported lag never exceeds the limit, and no lag within the limit correlates better.
3. A positive lag always means that the first zone leads.
4. A reported correlation lies between minus one and one.
5. Once a late reading is accepted, nobody who asks is given an earlier answer for its window.
6. A zone is marked as a likely source only if it leads a neighbor, and no neighbor leads it.
7. An accepted reading is never lost, and the order in which readings arrive doesn't change an
   answer, unless one corrects another.

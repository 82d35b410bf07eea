# Notes

## Open questions about the spec
None.

## Rules that must always hold
1. Every timestamp belongs to exactly one window, which starts at or before it and ends after it.
2. A reported lag never exceeds the limit, and no lag within the limit correlates better.
3. A positive lag always means that the first zone leads.
4. A reported correlation lies between minus one and one.
5. Once a late reading is accepted, nobody who asks is given an earlier answer for its window.
6. A zone is marked as a likely source only if it clearly leads a neighbor, and none leads it
   with a strong correlation, which is one of at least `min_correlation`.
7. An accepted reading is never lost, and the order in which readings arrive doesn't change an
   answer, unless one corrects another.
8. A report is exactly the count of its windows' own answers, all as of one moment, which is after
   every change that was accepted before it was asked for.
9. With `min_gain` 0, a likely source is any zone that correlates strongly with some neighbor, and
   leads every neighbor that it does. Raising `min_gain` never adds one.
10. A typical lag is one that a window in the range reports for that pair.
11. An offset never changes a stored reading, so setting it back to 0 gives the lags and sources
    that there would be without it.
12. An offset changes nothing for a pair that doesn't have its zone.
13. Following `next` to the end skips no reading in the range, even starting with another list's
    cursor.
14. An ignored sensor affects no lag or source. Bringing it back gives the lags and sources that
    there would be had it never been ignored.

## Other rules
- One server is for one business, whose growers share all of its zones. Any sensor's token can post
  or correct any zone's readings, and nothing limits how many are kept.
- A zone's or a sensor's name is 1 to 64 of a-z, 0-9, - and _. A zone needn't be created first, and
  a path with any other name gets 404. A batch that names no sensor is from `main`.
- A reading's time may be anywhere in the years 1 to 9998, however late it is, or in the future. A
  time that's asked about may be up to 60 days outside those years, as a window's start or end can.
- A humidity and a sample are both rounded to two places, with a half going to the even side.
- A reading with the same zone, sensor and time replaces the last one, even in the same batch, where
  only the last can count as `changed`. A batch may be empty. If one leaves a window's readings as
  they were, no event is sent for that window.
- A new reading gives a new revision to the window that its offset puts it in, and `/changes` lists
  that one, even if the sensor is ignored or the window is just outside the years 1 to 9998.
- An offset may be written as 120.0, but one with an exponent, such as 1e2, gets 400.
- The limits of 1,000 offsets and 1,000 ignored sensors are separate. A sensor counts toward them
  even if it has never posted, or its zone isn't on the map.
- A step with no reading isn't filled in, and a longer lag has fewer samples to line up. If no lag
  counts, a pair's lag and correlation are null.
- The best correlation is the highest Pearson's, and not the largest in size, because a bay that
  dries as another gets damp isn't catching its damp. A weak pair still shows its lag and `leader`.
- With `min_gain` 0, a report can count a window as both led and `unjudged`.
- A window lists each pair with its zones in the order of their names, so bay-10 is before bay-2. An
  export has them in the order of its path.
- An export puts a ' before a zone's name that a spreadsheet would take for a number or a formula,
  such as 3-4, 007 or -a. A name such as mar12 has none, and may be shown as a date.
- A window that hasn't ended has an answer too, from its readings so far. A request that's already
  running when a reading is accepted may get the answer from before it.
- An event is sent without working out any answer, and several changes may share one. One grower's
  token can have 100 event streams open, and the next gets 429.
- `/changes` says `all` after a change to the map, the settings, an offset or which sensors are
  ignored, and if `after` is missing or hasn't been reached.
- Slow requests aren't queued. With the largest settings, even a window with no readings is slow,
  and dashboards only share its work if no reading came between.

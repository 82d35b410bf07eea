# Notes

## Open questions about the spec
- **What does "consistently leads its neighbors" mean?** It's decided for each window, since a late
  reading can only change its own. A likely source leads every neighbor that it correlates strongly
  with, and there has to be at least one. A neighbor that the damp never reached doesn't count
  against it. Two neighbors that turn damp in the same step keep each other from being marked.
- **What does "correlate best" mean?** The highest Pearson correlation, and not the largest in
  size, because a bay that dries as another gets damp isn't catching its damp.
- **What if two lags correlate equally well?** The one nearer to zero wins. If it's the same lag in
  both directions, the correlation is reported with no lag, since either sign would name a leader
  that the data doesn't show.
- **Who may call?** The spec doesn't say. One server is for one business, whose growers share all of
  its zones. Callers need a token, and a sensor's can only post readings.
- **How long are readings kept?** For good. A wrong one can be corrected, but not deleted. Any
  sensor's token can correct any zone's readings, and nothing limits how many it stores.
- **Should dashboards notice a restore from a backup?** The spec has no backups, and today they
  have to be reloaded after one. Revisions go back with the data, and once new readings have taken
  them past a dashboard's `after`, `/changes` leaves out the windows that were rolled back or that
  changed first. The alternative is to say `all` after every restart, which needs a mark of the
  server's start in `after`.
- **Is it all right to refuse slow requests under load?** With the largest settings, a window or an
  export takes seconds, even one with no readings. Four of those for each caller can run on a core,
  and more get 429. Dashboards only share the work if no reading came between their requests. The
  alternatives are a queue, or keeping each pair's answer apart.

## Rules that must always hold
1. Every timestamp belongs to exactly one window, which starts at or before it and ends after it.
2. A reported lag never exceeds the limit, and no lag within the limit correlates better.
3. A positive lag always means that the first zone leads.
4. A reported correlation lies between minus one and one.
5. Once a late reading is accepted, nobody who asks is given an earlier answer for its window.
6. A zone is marked as a likely source only if it leads a neighbor, and no neighbor leads it.
7. An accepted reading is never lost, and the order in which readings arrive doesn't change an
   answer, unless one corrects another.

## Other rules
- A zone's or a sensor's name is 1 to 64 of a-z, 0-9, - and _. A zone needn't be created first, and a
  path with any other name gets 404. A batch that names no sensor is from `main`.
- A reading's time may be anywhere in the years 1 to 9998, however late it is, or in the future. A
  time that's asked about may be up to 60 days outside those years, as a window's start or end can.
- Humidity is rounded to two places. A reading with the same zone, sensor and time replaces the last
  one, even in the same batch, where only the last can count as `changed`. If a batch leaves a
  window's readings as they were, its answer is kept, and no event is sent for it.
- Windows follow one another from the start of 1970 in UTC, and ignore local time.
- A zone's sample for a step is the mean of all of its sensors' readings in that step, rounded to
  two places, with a half going to the even side. A step with none is left out, and not filled in.
- A window's answer uses only its own readings, so a longer lag has fewer samples to line up.
- A pair's lag and correlation are null if no lag has enough samples that vary in both zones.
- Correlations are compared as they're reported, at six places.
- In rule 6, only a correlation of at least `min_correlation` counts as leading. A weaker pair still
  shows its lag and its `leader`.
- A window lists each pair with its zones in the order of their names, so bay-10 is before bay-2. An
  export has them in the order of its path.
- An export puts a ' before a zone's name that a spreadsheet would take for a number or a formula,
  such as 3-4, 007 or -a. A name such as mar12 is left as it is, and may be shown as a date.
- A list of readings starts from its first page if it's given a `cursor` that isn't its own.
- One grower's token can have 100 event streams open, and the next gets 429.
- A window that hasn't ended has an answer too, from its readings so far.
- A request that's already running when a reading is accepted may get the answer from before it.
- An event means that some window's answer may have changed. It's sent without working that out, and
  several changes may share one. `/changes` says `all` after a change to the map or the settings, and
  if `after` is missing or hasn't been reached.

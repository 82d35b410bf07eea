# Notes

## Open questions about the spec
None.

## Rules that must always hold
1. Every timestamp belongs to exactly one window, which starts at or before it and ends after it.
2. A reported lag never exceeds the limit, and no lag within the limit correlates better.
3. A positive lag always means that the first zone leads.
4. A reported correlation lies between minus one and one.
5. Once a late reading is accepted, nobody who asks is given an earlier answer for its window.
6. A zone is marked as a likely source only if it clearly leads a neighbor, and none leads it.
7. An accepted reading is never lost, and the order in which readings arrive doesn't change an
   answer, unless one corrects another.
8. A report is exactly the count of its windows' own answers, all as of one moment, which is after
   every change that was accepted before it was asked for.
9. With `min_gain` 0, a likely source is any zone that correlates strongly with some neighbor, and
   leads every neighbor that it does. Raising `min_gain` never adds one.
10. A typical lag is one that a window in the range reports for that pair.
11. An offset never changes a stored reading, so setting it back to 0 gives the lags and sources
    that there would be without it.
12. An offset changes nothing for a pair that doesn't have its zone.
13. Following `next` to the end skips no reading in the range, even starting with another list's
    cursor.
14. An ignored sensor affects no lag or source. Bringing it back gives the lags and sources that
    there would be had it never been ignored.

## Other rules
- One server is for one business, whose growers share all of its zones. Any sensor's token can post
  or correct any zone's readings.
- Readings are kept for good, and nothing limits how many. A wrong one can't be deleted, though
  its sensor can be ignored.
- A zone's or a sensor's name is 1 to 64 of a-z, 0-9, - and _. A zone needn't be created first, and
  a path with any other name gets 404. A batch that names no sensor is from `main`.
- A reading's time may be anywhere in the years 1 to 9998, however late it is, or in the future. A
  time that's asked about may be up to 60 days outside those years, as a window's start or end can.
- Humidity is rounded to two places. A reading with the same zone, sensor and time replaces the last
  one, even in the same batch, where only the last can count as `changed`. If a batch leaves a
  window's readings as they were, its answer is kept, and no event is sent for it.
- A reading's window and step are those of its `at` plus its sensor's offset. That's also the window
  that a late one changes, and that `/changes` lists, even if it's just outside the years 1 to 9998.
- An offset may be written as 120.0, but one with an exponent, such as 1e2, gets 400.
- Each offset that isn't 0 counts toward the 1,000, even if its sensor has never posted, or its zone
  isn't on the map. Changing any of them gives every window a new revision.
- Each ignored sensor counts toward a separate 1,000, even if it has never posted. Its posts still
  give their windows new revisions, by its offset, though no lag changes.
- Windows follow one another from the start of 1970 in UTC, and ignore local time.
- A zone's sample for a step is the mean of its readings in that step, from all the sensors that
  aren't ignored. It's rounded to two places, with a half going to the even side. A step with none
  is left out, and not filled in.
- A window's answer uses only its own readings, so a longer lag has fewer samples to line up.
- A pair's lag and correlation are null if no lag has enough samples that vary in both zones.
- The best correlation is the highest Pearson's, and not the largest in size, because a bay that
  dries as another gets damp isn't catching its damp.
- Correlations are compared as they're reported, at six places. Of lags that tie, the nearer to zero
  wins. If it's the same lag in both directions, the correlation is reported with no lag.
- In rules 6 and 9, only a correlation of at least `min_correlation` is strong, or counts as
  leading. A weaker pair still shows its lag and its `leader`.
- A pair is `clear` if it has a leader, is strong, and its `correlation` beats
  `zero_lag_correlation` and any `reverse_correlation` by at least
  `min_gain * (1 - zero_lag_correlation)`, with nothing rounded. With no correlation at lag 0, that
  last test only passes if `min_gain` is 0.
- A strong pair that isn't clear still counts against a zone that doesn't lead it. So two neighbors
  that turn damp in the same step keep each other from being likely sources. A lead that a cycle
  makes unclear still counts in that way, in whichever direction fit best.
- A report's consistent source is a likely source in at least 3 windows, and in at least three times
  as many as it's clearly led in. A window counts once, however many neighbors lead the zone in it.
- A typical lag is the median of the clear lags in the direction that led more often, or the nearer
  to zero of two middle ones. With `min_gain` 0, a window can count as both led and `unjudged`.
- A report has at most 3,000 windows, even with no pairs, and at most 15,000 windows times pairs.
- A window lists each pair with its zones in the order of their names, so bay-10 is before bay-2. An
  export has them in the order of its path.
- An export puts a ' before a zone's name that a spreadsheet would take for a number or a formula,
  such as 3-4, 007 or -a. A name such as mar12 is left as it is, and may be shown as a date.
- A `cursor` belongs to its list's zone, `from` and `to`, however those times are written, and not
  to its `limit`. With any other, a list of readings starts from its first page.
- One grower's token can have 100 event streams open, and the next gets 429.
- A window that hasn't ended has an answer too, from its readings so far.
- A request that's already running when a reading is accepted may get the answer from before it.
- An event means that some window's answer may have changed. It's sent without working that out, and
  several changes may share one. `/changes` says `all` after a change to the map, the settings, an
  offset or which sensors are ignored, and if `after` is missing or hasn't been reached.
- Dashboards have to be reloaded after a restore from a backup. Revisions go back with the data, so
  `/changes` can then leave out windows. The same goes for the upgrades that brought `min_gain` and
  `reverse_correlation`, which can take a likely source from a past window without changing its
  revision.
- Slow requests get 429 if too many run at once, and aren't queued. With the largest settings, even
  a window with no readings is slow. Dashboards only share its work if no reading came between.
- A long report may start again as of a later moment, if the store drops the data that it was
  reading. It gets 503 if that happens four times, and the answers so far are still kept.

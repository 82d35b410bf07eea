# Reviews

## 2027-01-07, of 733a4a6 (after clock offsets)
I found one small bug, in paging. I found no wrong lag, correlation, source or report, no stale
answer and no panic.

### Bug
1. **A cursor from another range of the same zone skips readings, with no warning.** It's minor,
   since a client has to change `from` or `to` and keep its cursor, as a dashboard may when a grower
   picks an earlier date.
   - Input: zone a has a reading a minute from 09:00 to 09:05 on 2027-01-07. Take `next` from
     `GET /zones/a/readings?from=2027-01-07T09:03:00Z&to=2027-01-07T09:06:00Z&limit=2`. Pass it as
     the `cursor` of the list from 09:00 to 09:03, with `limit=2`.
   - Right answer: the readings of 09:00 and 09:01, and a `next`. NOTES.md says that a list "starts
     from its first page if it's given a `cursor` that isn't its own".
   - What it did: 200 with `{"readings":[],"next":null}`, as if the range had none. With that
     cursor, the list from 09:00 to 09:06 has just 09:05. Another zone's cursor does give the first
     page, so if that's all that NOTES.md means, it's the note that's wrong.

### For the owner to decide
README.md or NOTES.md names each of these gaps. I tried them, and they could hurt a grower.
- **A window that takes over 10 s can't be read, however often it's asked for.** I had 100 zones in
  a row, a reading every 10 s, and 60-day windows (`step_seconds` 3600, `window_steps` 1440,
  `max_lag_steps` 360). `/windows` gave 500 `over_cpu` after 11 s each time. Its message names a
  limit of 250 ms, and says to "ask for less at a time", which a caller can't. `/sources` for that
  same window took 12 s and answered, and then `/windows` did too, from the kept answer. A week of
  readings a second from 40 zones took 5 s, so it takes a very large window.
- **After a restore, an open dashboard can go on showing the wrong source.** I copied the data,
  posted readings that changed a window's source from b to a, restored the copy, and posted 20
  readings for another zone. `/changes` after the dashboard's last revision had `all` false and left
  that window out, though its source was b again. The owner has settled that dashboards reload, but
  nothing tells them to, and only NOTES.md says so.
- **The store is trusted, and a journal that's cut short looks like a crash to it.** I accepted
  3,000 readings, killed the server, and cut its journal in half, as an unfinished copy would. It
  started and listed 1,400, with just a line in the log about 584 bytes. A journal that was empty,
  missing or had a changed bit was refused.

### What I tried
All of it was against the built server.
- 9,000 windows, with their reports and exports, against test/support/model.py on new random input:
  times a microsecond from an edge, before 1970 and in the year 1, offsets at and next to a window's
  length and at both limits, names such as a, a- and a0, many ties, and kills along the way.
- Odd times, numbers, bodies, patches, offsets, cursors and names in the export, and README.md's
  examples.
- Each route as a stranger and as a sensor, repeats with and without an idempotency key, sensors
  that hang up, 101 event streams, and one that stayed open past the two-minute limit.
- Eight callers who each corrected a window and read it at once, 1,100 offsets set by 16 callers, a
  kill during four streams of batches, and a second server on the same folder.
- The largest export and a report of 3,000 of the longest windows while sensors posted, six of each
  at once, a window of 1,000 pairs whose first caller hung up, and 20 dashboards on a live one.

# Reviews

## 2027-01-07, of 733a4a6 (after clock offsets)
I found one small bug, in paging. I found no wrong lag, correlation, source or report, no stale
answer and no panic.

### Bug
1. **A cursor from another range of the same zone skips readings, with no warning.** It's minor,
   since a client has to change `from` or `to` and keep its cursor, as a dashboard may when a grower
   picks an earlier date.
   - Input: zone a has a reading a minute from 09:00 to 09:05 on 2027-01-07. Take `next` from
     `GET /zones/a/readings?from=2027-01-07T09:03:00Z&to=2027-01-07T09:06:00Z&limit=2`. Pass it as
     the `cursor` of the list from 09:00 to 09:03, with `limit=2`.
   - Right answer: the readings of 09:00 and 09:01, and a `next`. NOTES.md says that a list "starts
     from its first page if it's given a `cursor` that isn't its own".
   - What it did: 200 with `{"readings":[],"next":null}`, as if the range had none. With that
     cursor, the list from 09:00 to 09:06 has just 09:05. Another zone's cursor does give the first
     page, so if that's all that NOTES.md means, it's the note that's wrong.

### For the owner to decide
README.md or NOTES.md names each of these gaps. I tried them, and they could hurt a grower.
- **A window that takes over 10 s can't be read, however often it's asked for.** I had 100 zones in
  a row, a reading every 10 s, and 60-day windows (`step_seconds` 3600, `window_steps` 1440,
  `max_lag_steps` 360). `/windows` gave 500 `over_cpu` after 11 s each time. Its message names a
  limit of 250 ms, and says to "ask for less at a time", which a caller can't. `/sources` for that
  same window took 12 s and answered, and then `/windows` did too, from the kept answer. A week of
  readings a second from 40 zones took 5 s, so it takes a very large window.
- **After a restore, an open dashboard can go on showing the wrong source.** I copied the data,
  posted readings that changed a window's source from b to a, restored the copy, and posted 20
  readings for another zone. `/changes` after the dashboard's last revision had `all` false and left
  that window out, though its source was b again. The owner has settled that dashboards reload, but
  nothing tells them to, and only NOTES.md says so.
- **The store is trusted, and a journal that's cut short looks like a crash to it.** I accepted
  3,000 readings, killed the server, and cut its journal in half, as an unfinished copy would. It
  started and listed 1,400, with just a line in the log about 584 bytes. A journal that was empty,
  missing or had a changed bit was refused.

### What I tried
All of it was against the built server.
- 9,000 windows, with their reports and exports, against test/support/model.py on new random input:
  times a microsecond from an edge, before 1970 and in the year 1, offsets at and next to a window's
  length and at both limits, names such as a, a- and a0, many ties, and kills along the way.
- Odd times, numbers, bodies, patches, offsets, cursors and names in the export, and README.md's
  examples.
- Each route as a stranger and as a sensor, repeats with and without an idempotency key, sensors
  that hang up, 101 event streams, and one that stayed open past the two-minute limit.
- Eight callers who each corrected a window and read it at once, 1,100 offsets set by 16 callers, a
  kill during four streams of batches, and a second server on the same folder.
- The largest export and a report of 3,000 of the longest windows while sensors posted, six of each
  at once, a window of 1,000 pairs whose first caller hung up, and 20 dashboards on a live one.

## 2027-01-07, of 3dc8514 (a second look)
I looked where the review above didn't, and found no new bug. The code hasn't changed since, so its
bug and its gaps are still open.

### For the owner to decide
The first three follow the rules as they're written, but can send a grower to the wrong bay. Each is
a week of readings from neighbors a and b, with the default settings, so it has 56 windows. They have
a daily swing of 10 points either way and noise of 0.2, which alone named no source.
- **A probe that posted to the wrong zone can't be taken out of it.** NOTES.md says that a wrong
  reading can't be deleted. With a leading b by 8 minutes, a was the source in all 56 windows. I
  added a probe to b that turned damp 10 minutes before a. Then b was the source in all 56, and the
  report's consistent source. No route leaves a sensor out, so each of its 10,080 readings would have
  to be overwritten with some value. A failing probe in b that sent 0 in a tenth of the minutes hid
  a in all 56, and the report had no `unjudged` window to hint at it.
- **Damp on a timer names the wrong bay half of the time.** a was misted every 30 minutes, and b
  followed 5 minutes later. 28 windows had the lag 5. The other 28 had -25, clear, with b as the
  likely source, and the report had no consistent source. Cycles of 20 and 40 minutes, with b 15
  behind, split the same way. With `max_lag_steps` 14, under half of the 30, a was the source in all
  56. README.md warns of chance, but not of a cycle.
- **Probes that take turns make a clear lead out of no damp.** Each zone had three probes that read
  2 points low, true and 2 points high. They posted in turn, one a minute, with b's turns a minute
  ahead of a's. So each zone had a reading in every step, as README.md advises. All 56 windows named
  a likely source, b in 31 and a in 25, though neither was consistent. None did when the probes
  agreed, or when all three posted each minute. README.md could ask for a step that has every probe.
- **A token can use 100,000 idempotency keys a day, and its sensors are then refused.** 80 sensors
  shared one token, as in README.md's example, and each sent a day's 1,440 readings with a key for
  each. I sent them in under a minute. The last 15,200 got 429 `too_many`, with a `Retry-After` of
  nearly a day, and a restart didn't lift it. A post with no key still worked. 70 sensors that post
  once a minute would reach this. It's the server library's limit, and no note mentions it.
- **`/healthz` says `ok` while no reading can be saved.** It did with a journal that couldn't grow
  (posts got 507), a table's file cut short while in use (500), and a data folder that was replaced
  while in use (503, for all of the 90 s that I watched). A monitor wouldn't notice.
- **A long export can get 503 during a large upload.** 2 of 58 exports of the 3,000 largest windows
  did, after 16 s and 29 s, while about 80,000 readings a second came in. They had a `Retry-After`,
  and the rest were right. NOTES.md says this only of reports, which start again by themselves.

### What I tried
All of it was against the built server.
- Weeks of lifelike readings, as above, and with a reading every 5 or 10 minutes. The windows of the
  30-minute timer and of the probes that take turns matched test/support/model.py exactly.
- 10 million readings, loaded while windows, exports, reports, lists and `/changes` were read. Then
  200 full batches at once, each scattered over the year, and 300 backlogs at once. All were accepted.
  With `STET_MEMORY` at 256M, some got 503 and the server stayed up.
- Up to 40 slow windows or reports at once, the same and different. A sensor's posts took under 0.1 s.
- Data saved by the builds of cc1f266 and fd3c219, which were then killed: opening it, a repeat under
  an old idempotency key, going back after setting an offset (refused), and coming forward again.
- A table's file with a changed bit, zeroed in part, cut short or missing, a linked data folder, one
  removed or replaced while in use, and a journal that couldn't grow. None gave a wrong answer, and
  no batch got a receipt that couldn't be saved.
- SIGTERM and SIGINT during 16 streams of batches, with 200 unread event streams, and 400 reloads of
  a dashboard.
- Humidities at a half, times with nine places or a time zone, a leap second, bodies that stop
  early, indented full batches, HEAD, and pages that end among many sensors with the same time.

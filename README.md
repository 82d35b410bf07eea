# Zone lag correlation service

This is an HTTP service for growers who want to know where the damp in a greenhouse starts. The
greenhouse is divided into zones, such as bays, and a grower says which of them are neighbors.
Sensors post each zone's humidity, and may do so late and in any order.

The service cuts time into windows, which are three hours long by default, and follow one another
from the start of 1970 in UTC. It averages a zone's readings into one sample for each step of a
window, which is a minute by default. For each pair of neighbors, it finds the lag, which is the
number of steps by which one zone best follows the other. A zone that clearly leads its neighbors
is that window's likely source, and a report names the zones that are sources again and again.

NOTES.md has the rules that must always hold, and the finer ones that this page leaves out.

## Running it
These commands build the server, start it on an empty folder, and wait until it answers. They need
`curl` and `openssl`, and port 8080 has to be free.

    stet build
    GROWER=$(openssl rand -hex 16) SENSOR=$(openssl rand -hex 16)
    DATA=$(mktemp -d) GROWER_TOKENS=ann:$GROWER SENSOR_TOKENS=probes:$SENSOR tmp/main &
    SERVER=$!
    curl -s --retry 120 --retry-delay 1 --retry-connrefused -w '\n' 127.0.0.1:8080/healthz

Next, a grower asks for windows of ten minutes, and says that two bays are neighbors. The sensors
post readings in which bay 2 turns damp a minute after bay 1. Then the grower reads the window's
answer, the pair's lags as a spreadsheet, and a report on the half hour.

    grower() { curl -s -w '\n' "127.0.0.1:8080$@" -H "Authorization: Bearer $GROWER"; }
    sensor() { curl -s -w '\n' "127.0.0.1:8080$@" -H "Authorization: Bearer $SENSOR"; }

    grower /settings -X PATCH --json '{"window_steps": 10, "max_lag_steps": 2, "min_overlap_steps": 4}'
    grower /neighbors/bay-1/bay-2 -X PUT
    sensor /zones/bay-1/readings --json '{"readings": [
      {"at": "2027-01-07T09:00:00Z", "humidity": 60}, {"at": "2027-01-07T09:01:00Z", "humidity": 85},
      {"at": "2027-01-07T09:02:00Z", "humidity": 75}, {"at": "2027-01-07T09:03:00Z", "humidity": 62},
      {"at": "2027-01-07T09:04:00Z", "humidity": 60}]}'
    sensor /zones/bay-2/readings --json '{"readings": [
      {"at": "2027-01-07T09:04:00Z", "humidity": 61}, {"at": "2027-01-07T09:01:00Z", "humidity": 58},
      {"at": "2027-01-07T09:02:00Z", "humidity": 80}, {"at": "2027-01-07T09:03:00Z", "humidity": 73}]}'
    grower /windows/2027-01-07T09:05:00Z
    grower '/neighbors/bay-1/bay-2/lags.csv?from=2027-01-07T09:00:00Z&to=2027-01-07T09:30:00Z'
    grower '/sources?from=2027-01-07T09:00:00Z&to=2027-01-07T09:30:00Z'

The window's answer says that bay 1 leads by a minute, and names it as the likely source:

    {"start":"2027-01-07T09:00:00.000Z","end":"2027-01-07T09:10:00.000Z","revision":11,
     "pairs":[{"first":"bay-1","second":"bay-2","lag_steps":1,"lag_seconds":60,
               "correlation":0.996135,"leader":"bay-1",
               "zero_lag_correlation":-0.165562,"clear":true,"reverse_correlation":null}],
     "likely_sources":["bay-1"]}

The report covers that window and two with no readings. One isn't enough for a consistent source:

    {"windows":3,"revision":11,
     "zones":[{"zone":"bay-1","source_windows":1,"led_windows":0},
              {"zone":"bay-2","source_windows":0,"led_windows":1}],
     "consistent_sources":[],
     "pairs":[{"first":"bay-1","second":"bay-2","first_led":1,"second_led":0,"unjudged":2,
               "typical_lag_seconds":60}]}

When you've finished, `kill $SERVER` stops it.

For real use, set `DATA` to a folder that you keep, or leave it unset to use `data`. `GROWER_TOKENS`
and `SENSOR_TOKENS` are each a list of `name:token`, with commas between. `HOST` (127.0.0.1) and
`PORT` (8080) say where the server listens, and `HOSTS` lists the names that it answers to.

## Clear leads
The day's swing moves every zone together, so every lag correlates near 1, and noise picks the best.
Real damp fits much better at its lag than at lag 0. So a pair is only `clear` if it has a leader,
its correlation is at least `min_correlation`, and

    correlation - zero_lag_correlation >= min_gain * (1 - zero_lag_correlation)

Readings that repeat, as with misting on a timer, also fit at an echo of their lag in the other
direction. `reverse_correlation` is the highest correlation at any lag that counts, within the
limit, in the direction opposite to the pair's lag. It's null if there's no leader or no such lag,
and otherwise a clear lead also needs

    correlation - reverse_correlation >= min_gain * (1 - zero_lag_correlation)

With the default `min_gain` of 0.3, the lag has to make up 30% of what lag 0 falls short of 1. Raise
it if the swing still names sources, or lower it to catch fainter damp. At 0, any lead that's strong
enough is clear, and otherwise a pair with no correlation at lag 0 never is. A likely source has at
least one clear lead, and leads every neighbor that it correlates with by `min_correlation`. So two
neighbors that turn damp in the same step keep each other from being sources.

A clear lead is one simple rule, in which nothing is rounded. It can miss faint damp, and it can be
fooled by chance.

**A cycle hides a real lead** unless `max_lag_steps` admits the true lag but not its echo the other
way. If bay 1 is misted every 30 minutes and bay 2 follows 5 minutes later, the echo has bay 2
leading by 25, so set a limit of at least 5 minutes and well under 25. **Admitting just the echo
names the wrong bay,** as that same limit would if bay 2 really followed 25 minutes later.

**A cycle can name a middle bay,** because a lead that it makes unclear still counts in whichever
direction fit best. Say that bay a is misted every 40 minutes, b is 15 minutes behind it, and c is 5
behind b. With the default settings, b seems to lead a in some windows and clearly leads c, so a
week's report names b as its consistent source. With `max_lag_steps` 19, it names a.

**Choose a step that has a reading from every probe in a zone.** Probes that differ a little and
post in turn make a cycle of their own, which can hide real damp. If three take turns, one a minute,
set `step_seconds` to 180. Windows and lags are counted in steps, so they grow with it.

## Reading a report
| Field | Meaning |
|-|-|
| `windows` | How many windows the range touches. They're all judged by the current map and settings |
| `revision` | Pass it to `/changes` as `after`, to hear of any change that the report doesn't show |
| `zones` | Each zone on the map, with the windows in which it's a likely source (`source_windows`), and those in which some neighbor clearly leads it (`led_windows`). The most often a source is first, and ties are by name |
| `consistent_sources` | The zones whose `source_windows` is at least 3, and at least three times their `led_windows` |
| `pairs` | Each pair, with the windows in which either zone clearly leads (`first_led`, `second_led`), and those with no correlation at lag 0 (`unjudged`). `typical_lag_seconds` is the median of the clear lags in the direction that led more often, or null if neither did. Of two middle lags, it takes the nearer to zero |

A pair that's mostly `unjudged` has a silent or stuck sensor, or needs a longer `step_seconds`.

## A clock that's off
A slow clock makes its zone seem to turn damp first. If bay 1's `main` is two minutes slow:

    grower /zones/bay-1/sensors/main/clock -X PUT --json '{"offset_seconds": 120}'
    grower /clocks

In windows, exports and reports, each of its readings then counts as taken at its `at` plus the
offset. So a slow clock needs a positive offset, and a fast one a negative. In the example above,
bay 2 now leads by a minute. Setting it back to 0 undoes that, since no stored reading changes.

**One offset covers all of a sensor's readings,** past and future. So a sensor whose clock is reset
should post under a new name, and its old name should keep the offset.

Sensors go on posting by their own clocks. A zone's list of readings selects, orders and shows them
by `at` as it was sent, and a correction goes by that time too.

## A stray probe
A probe that posts to the wrong zone, or that has failed, can name the wrong bay. To leave it out:

    grower /zones/bay-2/sensors/stray/ignored -X PUT
    grower /ignored

Its readings, past and future, then don't count in that zone's windows, exports and reports. Its
posts are still saved, listed and announced, and it keeps its offset. `DELETE` on the same path
brings all of its readings back.

## Routes
A sensor's token can only use the first, and `GET /healthz` needs none. Times are in RFC 3339, and a
range includes `from` but not `to`. An error is `{"error": code, "message": text}`.

| Route | What it does |
|-|-|
| `POST /zones/:zone/readings` | Saves up to 5,000 `readings` of 0 to 100%, all or none. Add `"sensor": name` if the zone has several. It replies with how many were `accepted`, and how many `changed` anything |
| `GET /zones/:zone/readings?from&to` | Lists the series by time, `limit` readings a page (1,000, at most 5,000). Pass `next` back as `cursor`. A cursor belongs to its zone and range, however the times are written and whatever the `limit`. With any other, the list starts from its first page |
| `PUT /zones/:zone/sensors/:sensor/clock` | Sets that sensor's `offset_seconds`, a whole number from -3,600 to 3,600, in that zone alone. It applies to past windows too. Every sensor starts at 0, and needn't have posted yet. There can be 1,000 that aren't 0, and one more gets 409 |
| `GET /clocks` | Lists the offsets that aren't 0 as `clocks`, each with its `zone`, `sensor` and `offset_seconds`, by zone and then sensor |
| `PUT`, `DELETE /zones/:zone/sensors/:sensor/ignored` | Ignores that sensor in that zone alone, or brings it back. It needn't have posted yet. There can be 1,000, and one more gets 409. `DELETE` gets 404 if it isn't ignored |
| `GET /ignored` | Lists the ignored `sensors`, each with its `zone` and `sensor`, by zone and then sensor |
| `PUT`, `DELETE /neighbors/:first/:second` | Makes two zones neighbors, or ends that. There can be 1,000 pairs |
| `GET /neighbors` | Lists the pairs |
| `GET /windows/:time` | The lags and likely sources of the window that has this time |
| `GET /neighbors/:first/:second/lags.csv?from&to` | A pair's lag table, with a row for each window that the range touches, up to 3,000 |
| `GET /sources?from&to` | The report on the windows that the range touches. There can be 3,000, and windows times pairs can be 15,000 |
| `GET /events` | Sends a server-sent event named `changed` at once, and again whenever an answer may have changed |
| `GET /changes?after` | What to ask at each event. It lists up to 100 `windows` that changed after that revision, or says that `all` may have. Pass its `revision` as the next `after`, at once if there's `more` |
| `GET`, `PATCH /settings` | Shows or changes the settings below. A change applies to past windows too |

| Setting | Default | Range | Meaning |
|-|-|-|-|
| `step_seconds` | 60 | 1 to 3,600 | One sample step. It should have a reading from every probe in a zone |
| `window_steps` | 180 | 3 to 1,440 | A window's length. It's at least the next two added together |
| `max_lag_steps` | 30 | 0 to 360 | The limit on a lag, in either direction |
| `min_overlap_steps` | 30 | 3 to 1,440 | How many samples have to line up for a lag to count |
| `min_correlation` | 0.7 | above 0, up to 1 | How strong a correlation has to be to count toward a source |
| `min_gain` | 0.3 | 0 to 1, with at most six places | How much better than lag 0, and than any lag the other way, a lead has to fit to be clear |

A request that's sent again within a day with the same `Idempotency-Key` header gets its first
reply, and isn't carried out again. So it succeeds even if a later request has undone it. A token
can use any number of keys.

## Limits
With the largest settings and a reading a minute, a window of 1,000 pairs took 4 s to work out and
1 ms to serve again, and an export of 3,000 windows took 16 s. The largest report took about a
minute. It uses and keeps the windows' answers, so asking again took under 0.1 s. More readings take
longer, and a request is stopped after two minutes. If too many slow ones run at once, the rest get
429. Each different offset in a zone can add a read to each of its windows. With 1,000 in one zone
and the shortest windows, an export of 3,000 took 12 s.

- **A window that takes over 10 s to work out gets 500 each time,** until a report on it has kept
  its answer. So ask `/sources` for that window first.
- **A long export can get 503 during a large upload,** with a `Retry-After`. That happened to 2 of
  58 of the largest exports while about 80,000 readings a second came in. A long report starts again
  by itself as of a later moment, and only gets 503 the fourth time. It keeps its answers so far.
- **`/healthz` says `ok` even while posts can't be saved,** as on a full disk. So watch the replies
  that sensors get too.
- **Dashboards have to be reloaded after a restore from a backup.** Revisions go back with the data,
  so `/changes` can then leave out windows whose answers differ.
- **A journal that's cut short opens without its later readings,** and only the log says so. The
  journal is the store's file of recent changes, and an unfinished copy can cut it short.

## Upgrading
Keep a copy of the data before you upgrade, and reload any open dashboards afterward. A new build
opens older data, and gives its default to anything that the data lacks, but the earlier build may
then refuse that data. A new build's rules apply to past windows too, and can change their answers
without changing their revisions.

## What's proved, and what's only tested
The numbers are those of the rules in NOTES.md. A proof covers every input, for the requests that
get an answer. That a valid request does get one is only tested, and one that takes too long is
stopped, as described above.

These rules are proved:
- **Windows (1).** A time's window starts at or before it and ends after it, and no other window has
  that time. Windows are counted from 1970. Any reading's window can be asked for by its start, and
  its end is a valid time too, whatever the offset. An export has a row for each window that its
  range touches, once and in order.
- **Lags (2).** In a window's answer and in an export, a lag is within `max_lag_steps`. No lag
  within that limit correlates better, to six places. A lag only counts if at least
  `min_overlap_steps` samples line up, and they vary in both zones. Of lags that tie, the nearest to
  zero wins, and none is given if it fits as well the other way around. `reverse_correlation` is the
  highest at the lags that count in the opposite direction, and is null exactly if there's no leader
  or no such lag.
- **Signs (3).** A positive lag compares the first zone's samples with the second zone's later on,
  and names the first as the leader. A negative one names the second, and otherwise there's no
  leader. `lag_seconds` is the same lag.
- **Correlations (4).** A correlation is Pearson's, cut to six places, and is between -1 and 1 with
  no clamping. It's of the two zones' samples. A sample is the rounded mean of the readings that
  were found for that zone and step, each counted at its `at` plus its sensor's offset, without
  those of ignored sensors.
- **Late readings (5).** Once a reading is accepted, no later request gets an out-of-date answer for
  its window. The same goes for a change to the map, the settings, an offset or which sensors are
  ignored. A window's answer depends only on those four and its own readings. Its `revision` is new
  whenever one of them changes, and otherwise stays the same.
- **Sources (6).** A pair is clear exactly by the rules under "Clear leads". So if it has a
  correlation at lag 0, a clear lead beats every lag that counts the other way by the same margin.
  A zone is a likely source exactly if it has a clear lead, and leads every neighbor that it
  correlates with by at least `min_correlation`.
- **Readings (7).** A batch is only given a receipt once it's been recorded under the zone, sensor
  and times that were sent. It changes no other reading, and no route can remove one. Unless one
  corrects another, the same readings give the same lags and sources, in any order and any batches,
  however often they're sent.
- **Reports (8, 10).** A report counts each window that its range touches once, as `/windows` would
  show it. All of them are as of one moment after the request came, and so is `revision`. It lists
  each zone of the map once and in order, and each pair. Its counts, consistent sources and medians
  are as under "Reading a report". A typical lag is a clear lag that the pair has in one of those
  windows.
- **`min_gain` (9).** It changes no lag or correlation. At 0, a zone is a likely source exactly if
  it correlates strongly with some neighbor, and leads all that it does. Raising it never adds one.
- **Offsets (11, 12).** If a request to set an offset succeeds, that sensor has it, and no reading,
  setting, pair or other offset changes. Setting one and then setting it back to 0 leaves the same
  lags and sources as never setting it, whatever was posted in between. An offset changes no lag or
  correlation of a pair that doesn't have its zone. Whatever the offsets, a window looks for each of
  its readings exactly once, unless their sensor is ignored.
- **Ignored sensors (14).** If a request to ignore a sensor or bring it back succeeds, that's done,
  and no reading, setting, pair, offset or other sensor changes. Nothing that an ignored sensor has
  posted, and no offset that it has, changes a lag, a correlation or a source. Ignoring one and then
  bringing it back leaves the same lags and sources as never ignoring it, whatever was posted in
  between.
- **The map and the settings.** If a request to add or remove a pair succeeds, that's done,
  whichever zone it names first, and no other pair changes. If a patch of the settings succeeds, the
  saved settings are the earlier ones with that patch applied.

A repeat with an `Idempotency-Key` isn't carried out, so these rules are about the first request.

The rules above rest on these, which are only tested:
- **The store.** It's trusted to keep a change once it has replied, and to show it to every later
  request. Tests crash the server, cut the power and fail the disk.
- **Finding a window's readings.** It isn't proved that the store finds all of a zone's readings in
  the times that a window looks at, and no others. So it isn't proved that a sample has each of its
  readings, just once. That's tested at each edge, and on a year of readings after a crash.
- **The cache.** Windows and reports use kept answers, and the cache is trusted to give back the one
  that was kept for that window and revision. Tests race it with late readings, settings, offsets
  and ignored sensors. Exports don't use it.
- **What comes in and goes out.** That's reading a request, applying a patch, rounding humidities to
  two places, and writing the JSON and the CSV's cells.

These rules are only tested too:
- Swapping two zones only changes the lag's sign.
- Dashboards hear of each change, by `/events` and `/changes`.
- An answer is kept, and isn't worked out again, while its revision stays the same.
- The lists of readings, of clocks and of ignored sensors are right, and so are a receipt's counts.
- Following `next` skips no reading, whichever list's cursor it starts with (13).
- Misting on a timer, and probes that take turns, name neither of two zones as a source, so long as
  the limit admits both the lag and its echo.
- A token can use any number of idempotency keys. test/many_keys.py tries 115,200 in a day.
- A stranger can only use `/healthz`, and a sensor can only post readings besides.
- Data from earlier builds opens, and the last build's cursors still work.

The server checks some rules as it runs. They are the ranges of inputs, the limits on pairs, offsets
and ignored sensors, and that a pair is two different zones in the order of their names.

`stet prove --thorough` runs the proofs, and `stet test --thorough --scripts` runs the tests. Those
in src/scenes/ run the whole server on a simulated network, disk and clock, and the scripts in test/
run the built one. test/reference.py compares its receipts, answers, exports, reports and lists of
changed windows with a plain version in Python, exactly, with many ties, and as the map, the
settings and the offsets change. test/ignored.py does so as sensors are ignored and brought back,
and test/trial_weeks.py for lifelike weeks of readings that repeat. slow/largest_reports.py runs the
largest reports, and has to be run by hand.

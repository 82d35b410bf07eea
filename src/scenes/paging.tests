// Listing a zone's readings, a page at a time.
import time
import server/scenarios { Reply, kill, start }
import ./helpers { get_series, grower, items_of, minute, post_from, post_series, Sent, with_server }
import ./set_ups { use_ten_minute_windows }

with scenarios

// The minutes that a page of readings has.
fn minutes_in(page: Reply) -> List<Int> {
  items_of(page, "readings", ["at"])
    .map(at => ((time.parse(at) else panic("that's a time")) - minute(0)) / 1m)
}

data Listing { zone: Text, from: Moment, to: Moment }

// Follows `next` to the end. Returns the readings, and each cursor with how many came before it.
fn Listing.follow(self, first_cursor: Str, limit: Int) -> (List<Text>, List<(Text, Int)>) {
  var readings = List<Text>(), cursors = List<(Text, Int)>(), cursor: Text = first_cursor
  loop {
    query = "from={@from}&to={@to}&limit={limit}&cursor={cursor}"
    page = grower().get("/zones/{@zone}/readings?{query}")
    readings.append(items_of(page, "readings", ["at", "sensor"]))
    if page.json_at("next") == "null" { return (readings, cursors) }
    cursor = page.text_at("next")
    cursors.push((cursor, readings.size))
  }
}

test "a series is listed in the order of its times, a page at a time" {
  with_server(() => {
    _ = post_series("a", 2, [52, 53, 54])
    _ = post_series("a", 0, [50, 51])
    _ = post_series("ab", 0, [90, 91, 92])

    first = get_series("a", 1, 4, "&limit=2")
    expect first.json_at("readings.0")
      == `{"at":"2027-01-07T09:01:00.000Z","sensor":"main","humidity":51.00}`
    expect first.json_at("readings.1.humidity") == "52.00"

    second = get_series("a", 1, 4, "&limit=2&cursor={first.text_at("next")}")
    expect second.int_at("readings.size") == 1 and second.json_at("next") == "null"
    expect second.json_at("readings.0.humidity") == "53.00"
    expect get_series("a", 4, 1).status() == 400
  })
}

test "a page has 1,000 readings, unless it's given a limit of 1 to 5,000" {
  with_server(() => {
    use_ten_minute_windows()
    day = 24 * 60
    expect post_series("a", 0, List.filled(1_001, 50)).status() == 200
    first = get_series("a", 0, day)
    expect first.int_at("readings.size") == 1_000

    last = get_series("a", 0, day, "&cursor={first.text_at("next")}")
    expect items_of(last, "readings", ["at"]) == ["2027-01-08T01:40:00.000Z"]
    expect last.json_at("next") == "null"

    for (limit, status) in [(5_000, 200), (0, 400), (5_001, 400)] {
      expect get_series("a", 0, day, "&limit={limit}").status() == status
    }
  })
}

test "a cursor only goes on with the range that it came from, however that's written" {
  with_server(() => {
    _ = post_series("a", 0, [50, 51, 52, 53, 54, 55])
    first = get_series("a", 3, 6, "&limit=2")
    expect minutes_in(first) == [3, 4]
    cursor = "&cursor={first.text_at("next")}"

    for (from, to, minutes) in [(0, 3, [0, 1]), (0, 6, [0, 1]), (3, 7, [3, 4])] {
      page = get_series("a", from, to, "&limit=2{cursor}")
      expect minutes_in(page) == minutes and page.json_at("next") != "null"
    }

    for _ in 0..2 {
      for query in [
        "from=2027-01-07T09:03:00Z&to=2027-01-07T09:06:00Z&limit=2",
        "from=2027-01-07T09:03:00Z&to=2027-01-07T09:06:00Z&limit=5",
        "from=2027-01-07T10:03:00%2B01:00&to=2027-01-07T09:06:00.000Z&limit=2",
      ] {
        last = grower().get("/zones/a/readings?{query}{cursor}")
        expect minutes_in(last) == [5] and last.json_at("next") == "null"
      }

      kill()
      start([])
    }
  })
}

test "any cursor goes on with its own list, and gives the whole of every other" {
  set_time_limit(2m)
  with_server(() => {
    // One zone's name begins the other's, and some ranges only differ by a microsecond or a sign.
    times = [-1m, 0s, 1us, 1m, 2m].map(offset => Moment.epoch() + offset)
    var lists = List<(Listing, List<Text>)>()
    for zone in ["a", "a-"] {
      sent = times.map(at => Sent { at, humidity: 50 })
      for name in ["north", "south"] { expect post_from(zone, name, sent).status() == 200 }

      for i, from in times {
        for j in i + 1..times.size {
          all = times[i..j].flat_map(at => ["{at} north", "{at} south"])
          lists.push((Listing { zone, from, to: times[j] }, all))
        }
      }
    }

    for (origin, _) in lists {
      for (cursor, passed) in origin.follow("", 3).1 {
        for (listing, all) in lists {
          expect listing.follow(cursor, 5).0 == all[if listing == origin { passed } else { 0 }..]
        }
      }
    }
  })
}

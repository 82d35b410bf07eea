import time

const hourly = Grid { step_seconds: 600, window_steps: 6 }

fn at(text: Str) -> Time { time.parse(text) else panic("that's a time") }

test "a window has its start, and not its end" {
  nine = Window { start: at("2027-01-07T09:00:00Z"), end: at("2027-01-07T10:00:00Z") }
  expect hourly.window_of(at("2027-01-07T09:00:00Z")) == nine
  expect hourly.window_of(at("2027-01-07T09:59:59.999999Z")) == nine
  expect hourly.window_of(at("2027-01-07T11:30:00+02:00")) == nine
  expect hourly.window_of(at("2027-01-07T10:00:00Z")).start == nine.end
}

test "a time before 1970 is in the window that starts before it" {
  expect hourly.window_of(at("1969-12-31T23:59:59.5Z")).start == at("1969-12-31T23:00:00Z")
}

test "the longest windows of the first and last times can be written" {
  longest = Grid { step_seconds: 3_600, window_steps: max_window_steps }
  window = longest.window_of(
    at(
      each(
        "0000-11-02T00:00:00Z",
        "0001-01-01T00:00:00Z",
        "9998-12-31T23:59:59.999999Z",
        "9999-03-01T23:59:59.999999Z",
      )
    )
  )
  for edge in [window.start, window.end] { expect time.parse(time.format(edge)) == edge }
}

test "a step's sample is the mean of its readings, and a step with none has no sample" {
  var sampler = Sampler(hourly, hourly.window_of(at("2027-01-07T09:00:00Z")))
  sampler.add(at("2027-01-07T09:59:59.999999Z"), 100)
  sampler.add(at("2027-01-07T09:09:59Z"), 61)
  sampler.add(at("2027-01-07T09:10:00Z"), 0)
  sampler.add(at("2027-01-07T09:00:00Z"), 50)
  sampler.add(at("2027-01-07T08:59:59.999999Z"), 1)  // These two are in other windows.
  sampler.add(at("2027-01-07T10:00:00Z"), 1)
  expect sampler.samples() == [5_550, 0, none, none, none, 10_000]
}

test "a mean that's halfway between two hundredths goes to the even one" {
  var sampler = Sampler(hourly, hourly.window_of(at("2027-01-07T09:00:00Z")))
  sampler.add(at("2027-01-07T09:00:00Z"), 50.00)
  sampler.add(at("2027-01-07T09:00:00Z"), 50.01)
  sampler.add(at("2027-01-07T09:10:00Z"), 50.01)
  sampler.add(at("2027-01-07T09:10:00Z"), 50.02)
  expect sampler.samples()[..2] == [5_000, 5_002]
}

fn starts_between(from: Str, to: Str, limit: Size = 2) -> List<Moment>? {
  hourly.windows_between(at(from), at(to), limit)
    .map(windows => windows.map(window => window.start))
}

test "a range has each window that it touches, up to a limit" {
  (nine, ten) = (at("2027-01-07T09:00:00Z"), at("2027-01-07T10:00:00Z"))
  expect starts_between("2027-01-07T09:59:00Z", "2027-01-07T10:01:00Z") == [nine, ten]
  expect starts_between("2027-01-07T09:00:00Z", "2027-01-07T11:00:00Z") == [nine, ten]
  expect starts_between("2027-01-07T09:00:00Z", "2027-01-07T11:00:01Z") is none
  expect starts_between("2027-01-07T09:30:00Z", "2027-01-07T09:30:00Z") == []
  expect starts_between("9998-12-31T23:00:00Z", "9998-12-31T23:59:59Z")
    == [at("9998-12-31T23:00:00Z")]
  expect starts_between("9999-03-01T23:00:00Z", "9999-03-01T23:59:59Z")
    == [at("9999-03-01T23:00:00Z")]
}

test "the longest range that's allowed has just as many windows as the limit" {
  from = at("1969-12-31T22:59:59.999999Z")
  expect hourly.windows_between(from, at("1970-01-01T01:00:00Z"), 3)?.size == 3
  expect hourly.windows_between(from, at("1970-01-01T01:00:00.000001Z"), 3) is none
}

pub fn day(text: Str) -> Day { Date.parse(text) else panic("that isn't a date") }

// Reads a time such as "2027-02-27 22:30".
pub fn wall(text: Str, is_repeat: Bool = false) -> WallTime {
  time = TimeOfDay.parse(text[11..]) else panic("that isn't a time")
  WallTime { day: day(text[..10]), time, is_repeat }
}

fn utc(text: Str) -> Int {
  minute_of(time.parse(text) else panic("that isn't a moment"))
}

test "Norway is an hour ahead of UTC in winter, and two in summer" {
  expect wall("2027-02-27 22:30").minute() == utc("2027-02-27T21:30:00Z")
  expect wall("2026-07-01 00:30").minute() == utc("2026-06-30T22:30:00Z")
  expect date_at(utc("2026-06-30T22:30:00Z")) == day("2026-07-01")
}

test "a day has 24 hours, unless the clocks change" {
  expect hours_of(day("2027-02-27")).size == 24
  expect hours_of(day("2027-02-27"))[0] * 60 == utc("2027-02-26T23:00:00Z")
  expect hours_of(day("2027-03-28")).size == 23
  expect hours_of(day("2026-10-25")).size == 25
}

test "one hour is skipped in spring, and one happens twice in autumn" {
  expect wall("2027-03-28 02:30").minute() is none

  (first, second) = (utc("2026-10-25T00:30:00Z"), utc("2026-10-25T01:30:00Z"))
  expect wall("2026-10-25 02:30").minute() == first
  expect wall("2026-10-25 02:30", is_repeat: true).minute() == second
  expect [clock_text(first), clock_text(second), clock_text(second + 30)]
    == ["02:30 (summer time)", "02:30 (winter time)", "03:00"]
}

test "every minute around a clock change reads back from its wall time" {
  for start in [utc("2026-10-24T22:00:00Z"), utc("2027-03-27T22:00:00Z")] {
    for minute in start..start + 360 { expect wall_time(minute).minute() == minute }
  }
}

test "a session of about a day or more names the day that it ended" {
  start = utc("2027-02-26T17:00:00Z")
  expect span_text(start, start + 13 * 60) == "Fri 26 Feb 2027, 18:00 – 07:00"
  expect span_text(start, start + 37 * 60) == "Fri 26 Feb 2027, 18:00 – Sun 28 Feb, 07:00"
}

// Norwegian time. Prices and sessions go by Norway's clocks, wherever the server or a device is.
//
// An instant is a count of minutes since 1970 in UTC, and an hour is a count of hours since then.
// Norway is always a whole number of hours from UTC, so those hours start when its own do.
import time { Date, TimeOfDay, YearMonth }
import tzdata
import zone { LocalTime, Zone }

const norway: Zone = tzdata.load("Europe/Oslo") else panic("tzdata has Oslo")

// Far enough back, Oslo's offset wasn't a whole number of hours.
pub type Day = Date where 2000 <= it.year <= 2099, "Enter a date from 2000 to 2099."

pub fn minute_of(moment: Moment) -> Int {
  claim result * 60_000 <= moment.ms() < (result + 1) * 60_000

  moment.ms().floor_div(60_000)
}

pub fn moment_of(minute: Int) -> Moment { Moment.epoch() + 1m * minute }

pub fn date_of(moment: Moment) -> Date { norway.to_local(moment).date }

pub fn date_at(minute: Int) -> Date { date_of(moment_of(minute)) }

pub fn clock_at(minute: Int) -> LocalTime { norway.to_local(moment_of(minute)) }

pub fn start_of(day: Date) -> Moment { norway.start_of_day(day) }

// There are 24, but 23 on the day that summer time starts and 25 on the day that it ends.
pub fn hours_of(day: Day) -> List<Int> {
  claim every i, hour in result { hour == result[0] + i }

  next_day = day.plus_days(1) else panic("a Day is long before the last date")
  (first, end) = (minute_of(start_of(day)) / 60, minute_of(start_of(next_day)) / 60)
  List.filled_by(end - first, i => first + i)
}

// What a calendar and a clock showed. When summer time ends, clocks show 02:00 to 02:59 twice, and
// `is_repeat` chooses the second time round.
pub data WallTime { day: Day, time: TimeOfDay, is_repeat: Bool = false }

fn WallTime.instants(self) -> zone.LocalResult {
  norway.to_moment(LocalTime { date: @day, time: @time })
}

pub fn WallTime.happened_twice(self) -> Bool { @instants() is :ambiguous(_, _) }

// Returns none for a time that the clocks skipped.
pub fn WallTime.minute(self) -> Int? {
  match @instants() {
    :unique(moment) => minute_of(moment)
    :ambiguous(first, second) => minute_of(if @is_repeat { second } else { first })
    :skipped(_, _) => none
  }
}

pub fn wall_time(minute: Int) -> WallTime {
  local = norway.to_local(moment_of(minute))
  is_repeat = norway.to_moment(local) is :ambiguous(_, second) and second == moment_of(minute)
  WallTime { day: local.date, time: local.time, is_repeat }
}

// Takes a strftime pattern.
pub fn format(pattern: Str, minute: Int) -> Text { norway.format(pattern, moment_of(minute)) }

// Gives "22:30", and adds which time round it was if that's needed.
pub fn clock_text(minute: Int) -> Text {
  (wall, clock) = (wall_time(minute), format("%H:%M", minute))
  if not wall.happened_twice() { return clock }
  if wall.is_repeat { "{clock} (winter time)" } else { "{clock} (summer time)" }
}

// Gives "Sun 28 Feb 2027".
pub fn day_text(day: Date) -> Text { zone.format("%a %-d %b %Y", day.start_of_day()) }

pub fn month_text(month: YearMonth) -> Text {
  zone.format("%B %Y", month.first_day().start_of_day())
}

// Gives "22:30 – 06:15". It names the last day too, if the clocks alone would mislead.
pub fn clocks_text(start: Int, end: Int) -> Text {
  last_day = if end - start >= 23 * 60 { format("%a %-d %b, ", end) } else { "" }
  "{clock_text(start)} – {last_day}{clock_text(end)}"
}

pub fn span_text(start: Int, end: Int) -> Text {
  "{day_text(date_at(start))}, {clocks_text(start, end)}"
}

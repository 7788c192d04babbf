// Turns what an employee typed into a session, or says what's wrong with it.
import calls
import ../share/oslo { WallTime }
import ../share/units { Cost, Energy, Power, duration_text, power_text }
import ./access { Viewer }
import ./homes { charger_on }
import ./overlaps
import ./saved_claim { Statement }
import ./session { Session, Span, max_days }
import ./state { State }

pub data Entry { plugged_in: WallTime, unplugged: WallTime, energy: Energy, cost: Cost }

pub fn entry_of(statement: Statement) -> Entry {
  Session { span, energy, .. } = statement.session
  (plugged_in, unplugged) = (oslo.wall_time(span.start), oslo.wall_time(span.end))
  Entry { plugged_in, unplugged, energy, cost: statement.cost }
}

// `claim_id` is the claim that's being corrected, or none for a new one.
pub fn read_session(
  db: State,
  employee: Viewer,
  now: Moment,
  claim_id: Str?,
  plugged_in: WallTime,
  unplugged: WallTime,
  energy: Energy,
) -> Session {
  claim if succeeds {
    result.energy == energy
      and plugged_in.minute() == result.span.start
      and unplugged.minute() == result.span.end
      and charger_on(db, employee.id, result.span.first_day()) == result.charger
      and result.span.end <= oslo.minute_of(now)
      and overlaps.is_free(db, employee.id, result.span, claim_id)
  }

  span = read_span(plugged_in, unplugged, now)
  charger = charger_on(db, employee.id, span.first_day()) else {
    day = oslo.day_text(span.first_day())
    fail calls.invalid("A clerk has to enter your charger for {day} before you can claim for it.")
  }

  if overlaps.clash(db, employee, span, claim_id) is some(other) {
    (start, end) = (other.saved.span().start, other.saved.span().end)
    fail calls.invalid(
      "You've already claimed for {oslo.span_text(start, end)}, which overlaps this."
    )
  }

  session.fitting(span, energy, charger)
    else fail calls.invalid(what_fits(span, charger.power), field: "energy")
}

pub fn what_fits(span: Span, power: Power) -> Text {
  length = "{duration_text(span.minutes())} at {power_text(power)}"
  "At most {span.capacity(power)} kWh fits in {length}."
}

fn read_span(plugged_in: WallTime, unplugged: WallTime, now: Moment) -> Span {
  start = read_minute(plugged_in, "plugged_in.time")
  end = read_minute(unplugged, "unplugged.time")
  if end <= start {
    fail calls.invalid("This has to be after you plugged in.", field: "unplugged.time")
  }

  if end > oslo.minute_of(now) {
    fail calls.invalid("That time hasn't come yet in Norway.", field: "unplugged.time")
  }

  if end - start > max_days * 24 * 60 {
    fail calls.invalid("A session can last up to {max_days} days.", field: "unplugged.day")
  }

  Span { start, end }
}

fn read_minute(wall: WallTime, field: Str) -> Int {
  wall.minute()
    else fail calls.invalid("The clocks skipped from 02:00 to 03:00 that night.", field: field)
}

// Finds the prices of a session's hours.
import time { Date }
import ../share/oslo
import ../share/units { Area, Price }
import ./home_price { HomePrice }
import ./homes { has_fixed_price, is_on_fixed_price, tariff_on }
import ./session { Session }
import ./state { State }

pub fn entered_price(db: State, area: Area, hour: Int) -> Price? {
  db.prices.get((area.name, hour))?.price
}

// Gives each of the session's home prices, or none where it needs one that hasn't been entered.
pub fn prices_for(db: State, employee_id: Str, session: Session) -> List<HomePrice?> {
  claim result.size == session.span.hour_count()
  claim every i, price in result { price == price_in(db, employee_id, session, i) }

  // Finding the tariff takes longer than all the rest, so that's done once for each day.
  var prices = List<HomePrice?>(), day = session.span.first_day()
  var tariff = tariff_on(db, employee_id, day)
  for done, hour in session.span.hours() {
    invariant tariff == tariff_on(db, employee_id, day) and prices.size == done
    invariant every i, price in prices { price == price_in(db, employee_id, session, i) }

    clock = oslo.clock_at(hour * 60)
    if clock.date != day {
      (day, tariff) = (clock.date, tariff_on(db, employee_id, clock.date))
    }

    prices.push(home_price.of_hour(tariff, entered_price(db, session.charger.area, hour), clock))
  }

  prices
}

// The days on which the session needs an entered price, and has none.
pub fn unpriced_days(db: State, employee_id: Str, session: Session) -> List<Date> {
  claim result.is_empty() != lacks_price(db, employee_id, session)

  area = session.charger.area
  unpriced = session.span.hours().filter(hour => entered_price(db, area, hour) is none)
  days = Set.of(unpriced.map(hour => oslo.date_at(hour * 60))).keys()
  days.filter(day => not has_fixed_price(db, employee_id, day))
}

pub fn uses_own_price(db: State, employee_id: Str, session: Session) -> Bool {
  claim result == has_own_price(db, employee_id, session)

  session.span.hours().any(hour => {
    db.prices.get((session.charger.area.name, hour))?.changed_by == employee_id
      and not has_fixed_price(db, employee_id, oslo.date_at(hour * 60))
  })
}

// ## What those claims mean

// The employee's home price `i` hours after the hour that the session began in. It goes by their
// tariff for that hour's own day, and by the price that's saved for the session's area.
pub spec fn price_in(db: State, employee_id: Str, session: Session, i: Int) -> HomePrice? {
  hour = session.span.start / 60 + i
  clock = oslo.clock_at(hour * 60)
  entered = db.prices.contents().get((session.charger.area.name, hour))?.price
  home_price.of_hour(tariff_on(db, employee_id, clock.date), entered, clock)
}

pub spec fn are_prices_of(
  db: State,
  employee_id: Str,
  session: Session,
  prices: [HomePrice],
) -> Bool {
  prices.size == session.span.hour_count()
    and every i, price in prices { price_in(db, employee_id, session, i) == price }
}

// Whether the session uses an entered price that isn't there.
pub spec fn lacks_price(db: State, employee_id: Str, session: Session) -> Bool {
  opaque
  any i in 0..session.span.hour_count() {
    hour = session.span.start / 60 + i
    db.prices.row((session.charger.area.name, hour)) is none
      and not is_on_fixed_price(db, employee_id, oslo.date_at(hour * 60))
  }
}

// Whether the employee was the last to change an entered price that their session uses.
pub spec fn has_own_price(db: State, employee_id: Str, session: Session) -> Bool {
  opaque
  any i in 0..session.span.hour_count() {
    hour = session.span.start / 60 + i
    db.prices.row((session.charger.area.name, hour))?.changed_by == employee_id
      and not is_on_fixed_price(db, employee_id, oslo.date_at(hour * 60))
  }
}

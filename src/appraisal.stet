// A session's range, with the hours behind it, as the page shows them.
import ../share/range { Range }
import ../share/units { Kwh, OrePerKwh }
import ./filling
import ./home_price { HomePrice, Parts }
import ./saved_claim { Claim }
import ./session { Session }
import ./session_prices { are_prices_of, price_in, prices_for }
import ./state { State }

// `room` is the most that the hour could take. `cheapest` and `dearest` are what it takes in each
// way of charging, once every price is known. All three are rounded for showing.
pub data HourLine {
  key hour: Int,
  minutes: Int,
  price: OrePerKwh?,  // the home price
  parts: Parts?,
  room: Kwh,
  cheapest: Kwh? = none,
  dearest: Kwh? = none,
}

// `range` is none while any hour has no price.
pub data Appraisal { hours: List<HourLine>, range: Range? }

// An accepted claim keeps the prices that it was accepted on. Any other follows the current ones.
pub fn prices_of(db: State, owner_id: Str, saved: Claim) -> List<HomePrice?> {
  if saved.status is :accepted(acceptance) { return acceptance.prices.map(price => some(price)) }
  prices_for(db, owner_id, saved.statement.session)
}

pub fn range_of(db: State, owner_id: Str, saved: Claim) -> Range? {
  spec session = saved.statement.session
  claim if saved.status is :accepted(acceptance) {
    result == acceptance.range
  } else if result is some(range) {
    any prices: List<HomePrice> {
      are_prices_of(db, owner_id, session, prices) and range == session.range(prices)
    }
  } else {
    any i in 0..session.span.hour_count() { price_in(db, owner_id, session, i) is none }
  }

  claim every prices: List<HomePrice> {
    if saved.status is not :accepted(_) and are_prices_of(db, owner_id, session, prices) {
      result == session.range(prices)
    }
  }

  if saved.status is :accepted(acceptance) { return acceptance.range }
  saved.statement.session.range(try all_known(prices_of(db, owner_id, saved)))
}

pub fn all_known(prices: [HomePrice?]) -> List<HomePrice>? {
  claim if result is some(known) {
    known.size == prices.size and every i, price in known { prices[i] == price }
  } else {
    any price in prices { price is none }
  }

  known = prices.filter_map(price => price)
  if known.size == prices.size { known } else { none }
}

pub fn appraise(session: Session, prices: [HomePrice?]) -> Appraisal {
  require prices.size == session.span.hour_count()
  claim if all_known(prices) is some(known) {
    result.range == session.range(known)
  } else {
    result.range is none
  }

  var hours = List<HourLine>()
  for i, hour in session.span.hours() {
    minutes = session.span.minutes_in(hour)
    room = kwh_of(session.charger.power.units * minutes)
    hours.push(HourLine { hour, minutes, price: prices[i]?.total, parts: prices[i]?.parts, room })
  }

  known = all_known(prices) else return Appraisal { hours, range: none }
  slots = session.slots(known)
  for i, ticks in filling.cheapest(slots, session.ticks()) { hours[i].cheapest = kwh_of(ticks) }
  for i, ticks in filling.dearest(slots, session.ticks()) { hours[i].dearest = kwh_of(ticks) }
  Appraisal { hours, range: session.range(known) }
}

fn kwh_of(ticks: Int) -> Kwh { Kwh.units(ticks).div(60, :half_up) }

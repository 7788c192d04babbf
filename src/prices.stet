// The hourly prices. Only clerks read and enter them.
import calls { Edit }
import time { YearMonth }
import server/backend { Now, Staff, Tx }
import ../share/oslo { Day }
import ../share/units { Area, Price }
import ./homes { charger_on }
import ./pasted_prices
import ./session_prices { entered_price }
import ./state { SavedPrice, State }

// `price` is none until it has been entered.
pub data HourPrice { key hour: Int, price: Price? }

pub data DayPrices { key day: Day, hours: List<HourPrice> }

pub data MonthPrices { area: Area, month: YearMonth, today: time.Date, days: List<DayPrices> }

fn saved_hours(db: State, area: Area, day: Day) -> List<HourPrice> {
  oslo.hours_of(day).map(hour => HourPrice { hour, price: entered_price(db, area, hour) })
}

// The defaults are the clerk's own area, and this month.
export query in_month(
  staff: Staff,
  db: State,
  now: Now,
  area: Area?,
  month: YearMonth?,
) -> MonthPrices {
  today = oslo.date_of(now)
  shown_area = area else charger_on(db, staff.id, today)?.area else :no1
  shown_month = month else today.year_month()
  dates = shown_month.first_day().through(shown_month.last_day())
  days = dates
    .filter_map(date => Day.of(date))
    .map(day => DayPrices { day, hours: saved_hours(db, shown_area, day) })

  MonthPrices { area: shown_area, month: shown_month, today, days }
}

export query on_day(_: Staff, db: State, area: Area, day: Day) -> List<HourPrice> {
  saved_hours(db, area, day)
}

// Saving the same price again isn't a change, so it stays with whoever made the last one.
fn save_price(edit db: State, tx: Tx, area: Area, hour: Int, price: Price) {
  if entered_price(db, area, hour) == price { return }
  db.prices.put((area.name, hour), SavedPrice { price, changed_by: tx.user_id })
}

// An hour that's left blank loses its price.
export mutation set_day(
  _: Staff,
  edit db: State,
  edit tx: Tx,
  area: Area,
  day: Day,
  change: Edit<List<HourPrice>>,
) -> List<HourPrice> {
  hours = change.over(saved_hours(db, area, day))
  if hours.map(it => it.hour) != oslo.hours_of(day) {
    fail calls.invalid("Those aren't the hours of {oslo.day_text(day)}.")
  }

  for i, entered in hours {
    invariant every later in hours[i..] {
      db.prices.row((area.name, later.hour)) == (old db).prices.row((area.name, later.hour))
    }

    if entered.price is some(price) {
      save_price(edit db, tx, area, entered.hour, price)
    } else {
      db.prices.remove((area.name, entered.hour))
    }
  }

  hours
}

// A year of prices takes about 70 kB.
pub type Pasted = Text where it.size <= 200_000, "That's too much at once. Paste a year at a time."

// Returns the number of days. This never replaces a price, since the clerk hasn't been shown it.
export mutation paste(_: Staff, edit db: State, edit tx: Tx, area: Area, text: Pasted) -> Int {
  days = pasted_prices.read(text)
  for pasted in days {
    for i, hour in oslo.hours_of(pasted.day) {
      if entered_price(db, area, hour) is some(price) and price != pasted.prices[i] {
        day = oslo.day_text(pasted.day)
        fail calls.invalid(
          "{day} has other prices already. Open that day to correct them.",
          field: "text",
        )
      }

      save_price(edit db, tx, area, hour, pasted.prices[i])
    }
  }

  days.size
}

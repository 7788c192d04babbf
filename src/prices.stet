// The hourly prices. Everyone who is signed in may read them, and clerks enter them.
import calls { Edit }
import time { YearMonth }
import server/backend { Now, Staff, User }
import ../share/oslo { Day }
import ../share/units { Area, Price }
import ./state { State }

// `price` is none until it has been entered.
pub data HourPrice { key hour: Int, price: Price? }

pub data DayPrices { key day: Day, hours: List<HourPrice> }

pub data MonthPrices { area: Area, month: YearMonth, today: time.Date, days: List<DayPrices> }

fn saved_hours(db: State, area: Area, day: Day) -> List<HourPrice> {
  oslo.hours_of(day).map(hour => HourPrice { hour, price: db.price(area, hour) })
}

// The defaults are the user's own area, and this month.
export query in_month(
  user: User,
  db: State,
  now: Now,
  area: Area?,
  month: YearMonth?,
) -> MonthPrices {
  today = oslo.date_of(now)
  shown_area = area else db.chargers.get(user.id)?.area else :no1
  shown_month = month else today.year_month()
  dates = shown_month.first_day().through(shown_month.last_day())
  days = dates
    .filter_map(date => Day.of(date))
    .map(day => DayPrices { day, hours: saved_hours(db, shown_area, day) })

  MonthPrices { area: shown_area, month: shown_month, today, days }
}

export query on_day(_: User, db: State, area: Area, day: Day) -> List<HourPrice> {
  saved_hours(db, area, day)
}

// An hour that's left blank loses its price.
export mutation set_day(
  _: Staff,
  edit db: State,
  area: Area,
  day: Day,
  change: Edit<List<HourPrice>>,
) -> List<HourPrice> {
  hours = change.over(saved_hours(db, area, day))
  if hours.map(it => it.hour) != oslo.hours_of(day) {
    fail calls.invalid("Those aren't the hours of {oslo.day_text(day)}.")
  }

  for entered in hours {
    if entered.price is some(price) {
      db.prices.put((area.name, entered.hour), price)
    } else {
      db.prices.remove((area.name, entered.hour))
    }
  }

  hours
}

import ../share/oslo { wall }
import ../share/tariff { Daytime, MarketTerms, Percent }
import ./samples { fixed_tariff, market_tariff }

fn clock_of(text: Str) -> LocalTime { LocalTime { date: wall(text).day, time: wall(text).time } }

// 1 December 2026 is a Tuesday.
fn total_of(tariff: Tariff?, entered: Price?, at: Str = "2026-12-01 22:00") -> OrePerKwh? {
  of_hour(tariff, entered, clock_of(at))?.total
}

test "support comes off the market price alone, and VAT goes on the whole" {
  parts = Parts {
    is_fixed: false,
    power: 100,
    markup: 4,
    support: 22.50,
    grid_rent: 40,
    vat: 30.38,
  }

  expect of_hour(market_tariff(), 100, clock_of("2026-12-01 20:00"))
    == HomePrice { total: 151.88, parts }

  // The markup takes this over the threshold, but brings no support.
  expect total_of(market_tariff(), 75) == 123.75
}

test "a home price can be negative, or beyond the limits for entered prices" {
  expect total_of(market_tariff(share: 0), 10_000) == 12_530
  expect total_of(market_tariff(share: 0), -1_000) == -1_220
}

test "a home price is rounded once, with halves away from zero" {
  expect total_of(market_tariff(), -24.02) == -0.03 and total_of(market_tariff(), -23.98) == 0.03

  // This is 99.005 × 1.25. Rounding the support first would give 123.75.
  expect total_of(market_tariff(), 75.05) == 123.76
}

test "only an hour on a fixed price can do without an entered one" {
  expect total_of(fixed_tariff, each(none, some(900))) == 75
  expect total_of(market_tariff(), none) is none and total_of(none, none) is none
  expect of_hour(none, -3, clock_of("2026-12-01 20:00")) == HomePrice { total: -3, parts: none }
}

test "the day rate has its first hour but not its last, and a public holiday is an ordinary day" {
  day_hours: List<Str> = ["2026-12-07 06:00", "2026-12-04 21:00", "2026-12-25 12:00"]
  expect day_hours.all(at => total_of(fixed_tariff, none, at) == 100)

  night_hours: List<Str> = [
    "2026-12-07 05:00", "2026-12-04 22:00", "2026-12-05 12:00", "2026-12-06 12:00",
  ]
  expect night_hours.all(at => total_of(fixed_tariff, none, at) == 75)

  var always = fixed_tariff
  always.grid_rent.daytime = Daytime { from: 0, until: 24, days: :every_day }
  expect total_of(always, none, each("2026-12-06 00:00", "2026-12-06 23:00")) == 100
}

test "the parts add up to within a hundredth of an øre" (tariff: Tariff, entered: Price) {
  price = of_hour(tariff, entered, clock_of("2026-12-01 12:00")) else panic("it has a price")
  Parts { power, markup, support, grid_rent, vat, .. } = price.parts else panic("it has a tariff")
  expect (power + markup - support + grid_rent + vat - price.total).abs() <= 0.01
}

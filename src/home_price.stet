// What a kWh costs in one hour at one home.
import zone { LocalTime }
import ../share/tariff { GridRent, Rate, Tariff }
import ../share/units { OrePerKwh, Price }

// `power` is the fixed price or the market price. `support` and `vat` are rounded for showing, and
// the total isn't worked out from them.
pub data Parts {
  is_fixed: Bool,
  power: OrePerKwh,
  markup: OrePerKwh,
  support: OrePerKwh,
  grid_rent: OrePerKwh,
  vat: OrePerKwh,
}

// An hour with no tariff has no parts.
pub data HomePrice { total: OrePerKwh, parts: Parts? = none }

// `clock` is when the hour begins in Norway. Returns none if it needs an entered price, and has
// none.
pub fn of_hour(tariff: Tariff?, entered: Price?, clock: LocalTime) -> HomePrice? {
  claim (result is none) == (entered is none and tariff?.supply is not some(:fixed(_)))
  claim if result is some(price) {
    if tariff is some(terms) {
      is_rounded(price.total, exact_price(terms, entered else 0, clock))
    } else {
      price.total == entered
    }
  }

  terms = tariff else return HomePrice { total: try entered }
  grid_rent = rent_at(terms.grid_rent, clock)
  match terms.supply {
    :fixed(price) => add_up(true, price, 0, 0, grid_rent, terms.vat)
    :market(market) => {
      price: OrePerKwh = try entered
      support = max(price - market.threshold, 0) * market.share
      add_up(false, price, market.markup, support, grid_rent, terms.vat)
    }
  }
}

fn rent_at(rent: GridRent, clock: LocalTime) -> Rate {
  is_day = rent.daytime.from <= clock.time.hour < rent.daytime.until
    and (rent.daytime.days is :every_day or clock.date.weekday() <= 5)
  if is_day { rent.day_rate } else { rent.night_rate }
}

// Each percentage makes an amount a hundred times too large, which keeps it exact until the end.
fn add_up(
  is_fixed: Bool,
  power: OrePerKwh,
  markup: OrePerKwh,
  support_times_100: OrePerKwh,
  grid_rent: OrePerKwh,
  vat_percent: Int,
) -> HomePrice {
  net_times_100 = (power + markup + grid_rent) * 100 - support_times_100
  support = support_times_100.div(100, :half_up)
  vat = (net_times_100 * vat_percent).div(10_000, :half_up)
  HomePrice {
    total: (net_times_100 * (100 + vat_percent)).div(10_000, :half_up),
    parts: Parts { is_fixed, power, markup, support, grid_rent, vat },
  }
}

// ## What those claims mean

// In millionths of an øre. This shares no code with the above, so that it would notice a mistake.
spec fn exact_price(tariff: Tariff, market_price: Price, clock: LocalTime) -> Int {
  GridRent { day_rate, night_rate, daytime } = tariff.grid_rent
  is_weekend = clock.date.weekday() is 6 | 7
  is_night = clock.time.hour < daytime.from
    or clock.time.hour >= daytime.until
    or (is_weekend and daytime.days is :weekdays)
  rent = if is_night { night_rate.units } else { day_rate.units }
  power = match tariff.supply {
    :fixed(price) => 100 * price.units
    :market(terms) if market_price <= terms.threshold =>
      100 * (market_price.units + terms.markup.units)
    :market(terms) => 100 * (market_price.units + terms.markup.units)
      - terms.share * (market_price.units - terms.threshold.units)
  }

  (power + 100 * rent) * (100 + tariff.vat)
}

// It's the nearest hundredth of an øre, with halves away from zero.
spec fn is_rounded(price: OrePerKwh, millionths: Int) -> Bool {
  excess = price.units * 10_000 - millionths
  if millionths >= 0 { -5_000 < excess <= 5_000 } else { -5_000 <= excess < 5_000 }
}

// ## Harm that no tariff may do

// Otherwise an accepted claim on a fixed price could tell its employee which hours have prices.
pub proof fn a_fixed_price_ignores_the_market(tariff: Tariff, entered: Price?, clock: LocalTime) {
  require tariff.supply is :fixed(_)
  claim of_hour(tariff, entered, clock) == of_hour(tariff, none, clock)
}

// Support is never so large that a home is paid for power that the market charges for.
pub proof fn only_the_market_goes_below_zero(tariff: Tariff, entered: Price, clock: LocalTime) {
  require entered >= 0
  claim of_hour(tariff, entered, clock) is some(price) and price.total >= 0
}

// Sessions, tariffs and saved data that the tests share. None of them needs a server.
import server/private_rows { Private }
import ../share/oslo { day, wall }
import ../share/tariff { Daytime, GridRent, MarketTerms, Percent, Tariff }
import ../share/units { Charger, ClaimNumber, Cost, Energy, OrePerKwh, Price }
import ./claim_numbers { add_series }
import ./entry { Entry }
import ./home_price { HomePrice }
import ./saved_claim { Claim }
import ./state { State }

// ## Sessions

pub fn entry_for(from: Str, to: Str, energy: Energy = 10, cost: Cost = 5) -> Entry {
  Entry { plugged_in: wall(from), unplugged: wall(to), energy, cost }
}

// The session that a test uses unless it needs another. 1 December 2026 is a Tuesday.
pub fn night(cost: Cost = 6, energy: Energy = 9) -> Entry {
  entry_for("2026-12-01 20:00", "2026-12-01 23:00", energy, cost)
}

// The night's hours, each at what it cost, in the order that Ann hands them in.
pub fn three_hours() -> List<Entry> {
  [
    entry_for("2026-12-01 22:00", "2026-12-01 23:00", 3, 2.40),
    entry_for("2026-12-01 20:00", "2026-12-01 21:00", 3, 3.00),
    entry_for("2026-12-01 21:00", "2026-12-01 22:00", 3, 1.50),
  ]
}

// For a test that needs a midnight, or parts of hours. At 6 kW, its four hours have room for 3, 6,
// 6 and 1.5 kWh.
pub fn late_night(cost: Cost = 5, energy: Energy = 10) -> Entry {
  entry_for("2027-02-27 22:30", "2027-02-28 01:15", energy, cost)
}

// ## Tariffs

const usual_rent = GridRent {
  day_rate: 40,
  night_rate: 20,
  daytime: Daytime { from: 6, until: 22, days: :weekdays },
}

pub fn market_tariff(share: Percent = 90, vat: Percent = 25) -> Tariff {
  Tariff {
    supply: :market(MarketTerms { markup: 4, share, threshold: 75 }),
    grid_rent: usual_rent,
    vat,
  }
}

pub const fixed_tariff = Tariff { supply: :fixed(40), grid_rent: usual_rent, vat: 25 }

// With these for the night, `market_tariff()` makes another hour the cheapest.
pub const market_prices: [Price] = [100, 50, 60]

// The home prices of hours that have no tariff.
pub fn plain(ore: [OrePerKwh]) -> List<HomePrice> { ore.map(total => HomePrice { total }) }

// ## Saved data

// Each of them has a series, in this order, and a charger.
pub fn with_drivers(names: [Str]) -> State {
  var db = State {}
  for name in names {
    add_series(edit db, name)
    db.chargers.insert((name, day("2026-01-01")), Charger { power: 6, area: :no1 })
  }

  db
}

// Saves one of Ann's claims with just this number.
pub fn add_claim(edit db: State, id: Str, number: ClaimNumber, saved: Claim) {
  db.claims.insert(id, Private("ann", saved))
  db.numbers.insert(("ann", id), number)
}

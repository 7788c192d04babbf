import ./samples { plain }

fn span_of(start: Int, end: Int) -> Span { Span { start, end } }

fn session_of(span: Span, energy: Energy, power: Power) -> Session {
  fitting(span, energy, Charger { power, area: :no1 }) else panic("that doesn't fit")
}

// From half past one hour to a quarter past the third after it, so 6 kW gives 3, 6, 6 and 1.5 kWh.
const night = Span { start: 30, end: 195 }

test "part of an hour counts in proportion" {
  // The cheapest way is 6 kWh at 20 and 4 at 50. The dearest is 3 at 90, 1.5 at 70 and 5.5 at 50.
  expect session_of(night, 10, 6).range(plain([90, 20, 50, 70]))
    == Range { lowest: 3.20, highest: 6.50 }
}

test "energy that just fits can only have cost one amount, and any more is refused" {
  expect session_of(night, 16.5, 6).range(plain([90, 20, 50, 70]))
    == Range { lowest: 7.95, highest: 7.95 }
  expect fitting(night, 16.51, Charger { power: 6, area: :no1 }) is none
}

test "a cost between two øre is rounded outward, on both sides of zero" {
  session = session_of(span_of(0, 60), 1.5, 6)
  expect session.range(plain([33.33])) == Range { lowest: 0.49, highest: 0.50 }
  expect session.range(plain([-33.33])) == Range { lowest: -0.50, highest: -0.49 }
}

test "a session that ends on the hour doesn't need the next hour's price" {
  expect span_of(60, 180).hours() == [1, 2] and span_of(59, 181).hours() == [0, 1, 2, 3]
  expect not span_of(60, 180).overlaps(span_of(180, 200))
}

test "the longest, strongest and dearest session doesn't overflow" {
  month = span_of(0, max_days * 24 * 60)
  range = session_of(month, 10_000, 43).range(plain(List.filled(744, OrePerKwh(24_000))))
  expect range == Range { lowest: 2_400_000, highest: 2_400_000 }
}

// The model knows nothing of slots. A 6 kW charger gives 0.1 kWh a minute, so it lists each
// minute's price, and charges for whole minutes from one end of that list.
test "the range matches charging minute by minute" (
  start: u8,
  length: u8,
  wanted: u8,
  ore: [i8; 10],
) {
  span = span_of(start, Int(start) + length + 1)
  minutes = min(Int(wanted) + 1, span.minutes())
  by_price = List.filled_by(span.minutes(), i => Int(ore[(span.start + i) / 60])).sorted()
  range = session_of(span, Kwh.units(minutes * 10), 6)
    .range(plain(span.hours().map(it => OrePerKwh(ore[it]))))
  expect range.lowest.units == by_price[..minutes].sum().floor_div(10)
  expect range.highest.units == by_price[by_price.size - minutes..].sum().ceil_div(10)
}

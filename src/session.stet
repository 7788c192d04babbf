// A charging session, and the least and the most that it can have cost.
//
// To keep part of an hour exact, energy is counted here in *ticks*. A tick is what a hundredth of a
// kW gives in a minute. Costs are only rounded at the very end.
import time { Date }
import ../share/oslo
import ../share/range { Range }
import ../share/units { Charger, Energy, Kroner, Kwh, OrePerKwh, Power }
import ./filling
import ./filling { Slot }
import ./home_price { HomePrice }

pub const max_days = 31

// Prices are in hundredths of an øre for each kWh, and a kWh is 100 × 60 ticks.
const cost_units_per_ore = 100 * 100 * 60

// Minutes since 1970, as in share/oslo.stet.
pub type Minute = Int where 0 <= it <= 1 << 32

// The car was plugged in from the start of minute `start` to the start of minute `end`.
pub data Span { start: Minute, end: Minute } where 0 < end - start <= max_days * 24 * 60

pub fn Span.minutes(self) -> Int { @end - @start }
pub fn Span.first_day(self) -> Date { oslo.date_at(@start) }
pub fn Span.last_day(self) -> Date { oslo.date_at(@end - 1) }
pub fn Span.first_hour(self) -> Int { @start / 60 }
pub fn Span.hour_count(self) -> Int { (@end + 59) / 60 - @start / 60 }

// The hours in which the car was plugged in for at least a minute.
pub fn Span.hours(self) -> List<Int> {
  claim result.size == (@end - 1) / 60 - @start / 60 + 1
  claim every i, hour in result { hour == @start / 60 + i }

  List.filled_by(@hour_count(), i => @first_hour() + i)
}

pub fn Span.minutes_in(self, hour: Int) -> Int {
  require @first_hour() <= hour < @first_hour() + @hour_count()
  claim result == range_list(hour * 60, hour * 60 + 60).count(minute => @start <= minute < @end)

  proof minutes_between(self, hour * 60, hour * 60 + 60)
  min(@end, hour * 60 + 60) - max(@start, hour * 60)
}

spec fn Span.minutes_before(self, hour: Int) -> Int { max(0, min(@end, hour * 60) - @start) }

proof fn minutes_between(span: Span, from: Int, to: Int) {
  decreases to - from
  claim range_list(from, to).count(minute => span.start <= minute < span.end)
    == max(0, min(span.end, to) - max(span.start, from))

  if from < to { minutes_between(span, from, to - 1) }
}

pub fn Span.overlaps(self, other: Span) -> Bool {
  claim result == any minute in @start..@end { other.start <= minute < other.end }

  @start < other.end and other.start < @end
}

// The most energy that fits, rounded down to what can be entered.
pub fn Span.capacity(self, power: Power) -> Kwh { Kwh.units(power.units * @minutes() / 60) }

// There's no such thing as a session with more energy than could fit.
pub data Session { span: Span, energy: Energy, charger: Charger }
  where energy.units * 60 <= charger.power.units * (span.end - span.start)

// Returns none if the energy couldn't fit.
pub fn fitting(span: Span, energy: Energy, charger: Charger) -> Session? {
  claim (result is none) == (energy.units * 60 > charger.power.units * (span.end - span.start))
  claim if result is some(it) { (it.span, it.energy, it.charger) == (span, energy, charger) }

  if energy > span.capacity(charger.power) { return none }
  Session { span, energy, charger }
}

// Whether the energy could have come from this charger instead.
pub spec fn Session.would_fit(self, other: Charger) -> Bool {
  opaque
  @energy.units * 60 <= other.power.units * (@span.end - @span.start)
}

pub fn Session.ticks(self) -> Int { @energy.units * 60 }

// `prices` has one for each of the span's hours.
pub fn Session.slots(self, prices: [HomePrice]) -> List<Slot> {
  require prices.size == @span.hour_count()
  claim result.size == prices.size
  claim every i, slot in result {
    slot.room == @charger.power.units * @span.minutes_in(@span.first_hour() + i)
      and slot.price == prices[i].total.units
  }

  claim result.sum(slot => slot.room) == @charger.power.units * (@span.end - @span.start)

  var slots = List<Slot>()
  for i, price in prices {
    invariant slots.sum(slot => slot.room)
      == @charger.power.units * @span.minutes_before(@span.first_hour() + i)

    minutes = @span.minutes_in(@span.first_hour() + i)
    slots.push(Slot { room: @charger.power.units * minutes, price: price.total.units })
  }

  slots
}

// Rounds outward to whole øre, so that an honest claim is inside however it was rounded.
pub fn Session.range(self, prices: [HomePrice]) -> Range {
  require prices.size == @span.hour_count()
  spec hours = @slots(prices)
  spec low = result.lowest.units * cost_units_per_ore
  spec high = result.highest.units * cost_units_per_ore

  // No way of charging the car costs less than the lowest, or more than the highest.
  claim every plan: List<Int> {
    if filling.is_plan(hours, @energy.units * 60, plan) { low <= filling.cost(hours, plan) <= high }
  }

  // And the range is no wider than it has to be, since some way comes within an øre of each end.
  claim any plan: List<Int> {
    filling.is_plan(hours, @energy.units * 60, plan)
      and filling.cost(hours, plan) < low + cost_units_per_ore
  }

  claim any plan: List<Int> {
    filling.is_plan(hours, @energy.units * 60, plan)
      and filling.cost(hours, plan) > high - cost_units_per_ore
  }

  slots = @slots(prices)
  least = filling.cost_of(slots, filling.cheapest(slots, @ticks()))
  most = filling.cost_of(slots, filling.dearest(slots, @ticks()))
  Range {
    lowest: Kroner.units(least.floor_div(cost_units_per_ore)),
    highest: Kroner.units(most.ceil_div(cost_units_per_ore)),
  }
}

// The claims above share their units with the code, so this pins those without ticks: if the price
// is the same all night, the session cost its kWh times that price.
pub proof fn one_price_gives_one_cost(session: Session, prices: [HomePrice], price: OrePerKwh) {
  require prices.size == session.span.hour_count(), every other in prices { other.total == price }

  spec ten_thousandths_of_ore = session.energy.units * price.units
  claim session.range(prices).lowest.units == ten_thousandths_of_ore.floor_div(10_000)
  claim session.range(prices).highest.units == ten_thousandths_of_ore.ceil_div(10_000)

  slots = session.slots(prices)
  prove every plan: List<Int> {
    if filling.is_plan(slots, session.energy.units * 60, plan) {
      filling.cost(slots, plan) == ten_thousandths_of_ore * 60
    }
  } by {
    if filling.is_plan(slots, session.energy.units * 60, plan) {
      filling.cost_at_one_price(slots, plan, price.units)
    }
  }
}

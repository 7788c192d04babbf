// What an employee pays for electricity at home. A form shows the message that follows each
// `where`.
import json { Json }
import ./units { OrePerKwh }

// Without VAT.
pub type Rate = OrePerKwh where 0 <= it <= 1_000, "Enter an amount from 0 to 1 000 øre."

pub type Percent = Int where 0 <= it <= 100, "Enter a whole percentage from 0 to 100."

pub type ClockHour = Int where 0 <= it <= 24, "Enter a whole hour from 00 to 24."

// The state pays `share` of whatever the market price alone is above `threshold`.
pub data MarketTerms { markup: Rate, share: Percent, threshold: Rate }

pub type Supply = market(MarketTerms) | fixed(Rate)

// Public holidays count as ordinary days.
pub table RateDays | label: Str {
  weekdays         | "Monday to Friday"
  every_day        | "every day"
}

// When the day rate applies, by Norway's clocks. The hour that begins at `until` isn't included.
pub data Daytime { from: ClockHour, until: ClockHour, days: RateDays }
  where from < until, "The day rate has to end later than it begins."

pub data GridRent { day_rate: Rate, night_rate: Rate, daytime: Daytime }

pub data Tariff { supply: Supply, grid_rent: GridRent, vat: Percent }

pub Tariff is Json

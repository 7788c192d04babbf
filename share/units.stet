// The quantities that people enter. They're exact decimals, so nothing is rounded by accident. A
// form shows the message that follows each `where`.
import json { Json }

pub type Kw = Decimal(2)
pub type Kwh = Decimal(2)
pub type Kroner = Decimal(2)
pub type OrePerKwh = Decimal(2)

// Home chargers reach 22 kW, and no car takes more than 43 kW of alternating current.
pub type Power = Kw where 1 <= it <= 43, "Enter a power from 1 to 43 kW."

pub type Energy = Kwh where 0 < it <= 10_000, "Enter an amount above 0, up to 10 000 kWh."

pub type Cost = Kroner where 0 <= it <= 100_000, "Enter an amount from 0 to 100 000 kr."

// Prices do go below zero. These limits are beyond those of the Nordic power exchange.
pub type Price = OrePerKwh where -1_000 <= it <= 10_000, "Enter a price from -1 000 to 10 000 øre."

// At most nine digits, so that it can be read out on the phone.
pub type ClaimNumber = Int where 1 <= it <= 999_999_999

// Norway's five price areas. Each has its own price for every hour.
pub table Area | code: Str | region: Str {
  no1          | "NO1"     | "Oslo"
  no2          | "NO2"     | "Kristiansand"
  no3          | "NO3"     | "Trondheim"
  no4          | "NO4"     | "Tromsø"
  no5          | "NO5"     | "Bergen"
}

pub fn Area.label(self) -> Text { "{@code} {@region}" }

// An employee's charger at home.
pub data Charger { power: Power, area: Area }

pub Charger is Json

pub fn Charger.label(self) -> Text { "{power_text(@power)}, {@area.label()}" }

// Leaves off the zeros that nobody writes, as in "7.4 kW" and "11 kW".
pub fn power_text(power: Kw) -> Text {
  digits = "{power}"
  "{digits.strip_suffix(".00") else digits.strip_suffix("0") else digits} kW"
}

expect [power_text(3.68), power_text(7.4), power_text(10)] == ["3.68 kW", "7.4 kW", "10 kW"]

pub fn duration_text(minutes: Int) -> Text {
  match (minutes / 60, minutes % 60) {
    (0, rest) => "{rest} min"
    (hours, 0) => "{hours} h"
    (hours, rest) => "{hours} h {rest} min"
  }
}

// Groups the thousands by a space, since a Norwegian would read a comma as the decimal mark.
pub fn kroner_text(amount: Kroner) -> Text { "{"{amount}".with_commas().replace(",", " ")} kr" }

expect kroner_text(12_345.6) == "12 345.60 kr"

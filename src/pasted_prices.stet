// Reads prices that were copied from a spreadsheet or a price service. Each date is followed by its
// hours' prices, across or down, and a decimal comma is as good as a point.
import calls
import time { Date }
import ../share/oslo { Day }
import ../share/units { OrePerKwh, Price }

pub data PastedDay { day: Day, prices: List<Price> }

// Each day that's returned has one price for each of its hours.
pub fn read(text: Str) -> List<PastedDay> {
  // Norwegian spreadsheets write a true minus sign, which isn't the hyphen.
  plain = text.replace(";", " ").replace(",", ".").replace("−", "-")
  var days = List<PastedDay>()
  for word in plain.words() {
    if read_day(word) is some(day) {
      if days.any(it => it.day == day) { fail problem("{oslo.day_text(day)} is there twice.") }
      days.push(PastedDay { day, prices: [] })
    } else if edit days.last() is some(current) {
      current.prices.push(read_price(word, current.day))
    } else {
      break
    }
  }

  if days.is_empty() {
    fail problem("Begin with a date, such as 2027-03-01 or 01.03.2027.")
  }

  for pasted in days { check_complete(pasted) }
  days
}

fn read_day(word: Str) -> Day? {
  if Date.parse(word) is some(date) { return Day.of(date) }
  [day, month, year] = word.split('.').list() else return none
  Day.of(try Date.of(try year.to_int(), try month.to_int(), try day.to_int()))
}

fn read_price(word: Str, day: Day) -> Price {
  // `read` takes 1.250 for 1.25, but a spreadsheet may well mean 1 250.
  decimals = word.cut('.').1 else ""
  if decimals.size <= 2
      and OrePerKwh.read(word) is some(number)
      and Price.of(number) is some(price) {
    return price
  }

  place = "“{word.first_bytes(30)}”, under {oslo.day_text(day)},"
  fail problem("{place} isn't a price from -1 000 to 10 000 øre with up to two decimals.")
}

fn check_complete(pasted: PastedDay) {
  hours = oslo.hours_of(pasted.day).size
  if pasted.prices.size != hours {
    found = pasted.prices.size.with_noun("price", "prices")
    fail problem("{oslo.day_text(pasted.day)} has {hours} hours, but you gave it {found}.")
  }
}

fn problem(message: Str) -> calls.CallError { calls.invalid(message, field: "text") }

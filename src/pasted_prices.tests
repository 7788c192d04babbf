import ../share/oslo { day }

test "days can run across or down, and be written the Norwegian way" {
  across = "2027-02-27\t81.25{"\t5".repeat(23)}"
  down = "28.2.2027;−1,5{"\r\n7".repeat(23)}\r\n"
  [first, second] = read("{across}\n{down}") else panic("there are two days")
  expect first.day == day("2027-02-27") and first.prices[..2] == [81.25, 5]
  expect second.day == day("2027-02-28") and second.prices[..2] == [-1.5, 7]
}

fn problem_with(text: Str) -> Text {
  _ = read(text) catch e { return e.message }
  "none"
}

test "each mistake is named" {
  expect problem_with(each("", "12 2027-03-01", "1999-03-01 5")).starts_with("Begin with a date")
  expect problem_with("2027-03-28{" 5".repeat(24)}")
    == "Sun 28 Mar 2027 has 23 hours, but you gave it 24 prices."
  expect problem_with("2027-03-01 5 1.3.2027") == "Mon 1 Mar 2027 is there twice."

  word = each("abc", "0.8125", "10001", "31.02.2027")
  expect problem_with("2027-03-01 5 {word}").starts_with("“{word}”, under Mon 1 Mar 2027, isn't")
}

test "no text makes it panic" (text: Text) { _ = problem_with("2027-03-01 {text}") }

test "a price with a mark between its thousands isn't taken for one that's 1 000 times less" {
  word = each("1.250", "1,250")
  expect problem_with("2027-03-01 {word}{" 5".repeat(23)}").contains("with up to two decimals")
}

// How a spreadsheet may write a number.
table Style | thousands: Str | mark: Str {
  point     | ""             | "."
  comma     | ""             | ","
  english   | ","            | "."
  norwegian | "\u{a0}"       | ","
  typed     | " "            | ","
  older     | "."            | ","
}

fn Style.write(self, price: Price) -> Text {
  (whole, decimals) = "{price}".cut('.')
  grouped = whole.with_commas().replace(",", @thousands)
  if decimals is some(digits) and digits != "00" { "{grouped}{@mark}{digits}" } else { grouped }
}

type WholeTens = Int where -100 <= it <= 1000

test "a price is read as itself or refused, however it's written" (
  any_price: Price,
  tens: WholeTens,
  style: Style,
) {
  price = each(any_price, Price(tens * 10))
  word = style.write(price)
  days = read("2027-03-01\t{word}{"\t5".repeat(23)}") catch _ {
    expect price.abs() >= 1_000 and not style.thousands.is_empty()
    return
  }

  expect days[0].prices == [price] + List.filled(23, Price(5))
}

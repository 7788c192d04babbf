import calls
import server/saved_state
import ../share/oslo
import ../share/units { Charger }
import ./claims { entry_for }

// Each of them has a series, in this order, and a charger.
pub fn with_drivers(names: [Str]) -> State {
  var db = State {}
  for name in names {
    add_series(edit db, name)
    db.chargers.insert((name, oslo.day("2026-01-01")), Charger { power: 6, area: :no1 })
  }

  db
}

// Hands in an evening in February, and returns its number.
fn hand_in(edit db: State, name: Str, day: Int) -> Int {
  var tx = saved_state.fake_tx(name, oslo.start_of(oslo.day("2027-03-01")) + 1m * day, 0)
  date = "2027-02-{day.zero_pad(2)}"
  id = claims.hand_in(edit db, edit tx, entry_for("{date} 20:00", "{date} 23:00"))
  db.numbers.get((name, id)) else panic("it has no number")
}

test "an employee's numbers rise in their own series, whatever a colleague hands in" {
  var db = with_drivers(["ann", "bo"])
  if each(true, false) { expect hand_in(edit db, "ann", 1) == 100_001 }
  expect hand_in(edit db, "bo", 9) == 200_001
  if each(true, false) { _ = hand_in(edit db, "ann", 2) }
  add_series(edit db, "bo")
  expect hand_in(edit db, "bo", 3) == 200_002
}

test "a series that's used up doesn't run into the next one" {
  var db = with_drivers(["ann", "bo"])
  for number in 100_001..199_999 { db.numbers.insert(("ann", "{number}"), ClaimNumber(number)) }
  expect hand_in(edit db, "ann", 1) == 199_999
  expect hand_in(edit db, "ann", 2) fails calls.CallError(e)
    and e.message == "There are no claim numbers left for your account."
  expect hand_in(edit db, "bo", 3) == 200_001
}

test "no number has more than nine digits" {
  var db = State {}
  for i in 1..=10_000 { add_series(edit db, "{i}") }
  expect next_for(db, "9999") == 999_900_001
  expect next_for(db, "10000") is none
}

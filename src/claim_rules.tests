// These tests break each rule on purpose. The mutations never do, so nothing else would notice if a
// rule were weakened or removed.
import time
import server/private_rows { Private }
import server/saved_state
import ../share/range { Range }
import ../share/units { Area, Charger, ClaimNumber, Cost, Power, Price }
import ./home_price { HomePrice, Parts }
import ./roles { Role }
import ./samples { add_claim, fixed_tariff, market_tariff, plain }
import ./saved_claim { Acceptance, Event, Statement, Status }
import ./session { Session, Span }
import ./session_prices { prices_for }
import ./state { SavedPrice }

const now = Moment.epoch() + 10h

const acceptance = Acceptance {
  at: now,
  prices: plain([100, 200]),
  range: Range { lowest: 1, highest: 2 },
}

// It's for 1 kWh in two hours.
fn handed_in(start: Int, cost: Cost = 2, power: Power = 6, area: Area = :no1) -> Claim {
  span = Span { start, end: start + 120 }
  session = Session { span, energy: 1, charger: Charger { power, area } }
  moved(Claim { statement: Statement { session, cost } }, :waiting)
}

// Ann hands in and withdraws, and Kari decides.
fn moved(take saved: Claim, status: Status, remark: Str = "") -> Claim {
  saved.move_to(status, if status is :waiting | :withdrawn { "ann" } else { "kari" }, now, remark)
  saved
}

// Ann has this claim, under the id "first".
fn with_claim(first: Claim) -> State {
  var before = State {}
  before.chargers.insert(("ann", time.date(now)), Charger { power: 6, area: :no1 })
  before.prices.insert(("no1", 0), SavedPrice { price: 100, changed_by: none })
  before.prices.insert(("no1", 1), SavedPrice { price: 200, changed_by: "kari" })
  add_claim(edit before, "first", 100_002, first)
  before
}

fn broken(first: Claim, user_id: Str, role: Role, make_edit: fn(edit State)) -> Text {
  broken_from(with_claim(first), user_id, role, make_edit)
}

// Returns the rule that the edit breaks, or "".
fn broken_from(before: State, user_id: Str, role: Role, make_edit: fn(edit State)) -> Text {
  var after = copy before, tx = saved_state.fake_tx(user_id, now, role.rank())
  make_edit(edit after)
  saved_state.run_rules(before, after, edit tx)
  if tx.broken_rule is some(error) { "{error.text()}" } else { "" }
}

fn broken_by_move(was: Claim, to: Claim, user_id: Str = "kari", role: Role = :clerk) -> Text {
  broken(was, user_id, role, db => db.claims.put("first", Private("ann", to)))
}

fn broken_by_adding(second: Claim, first: Claim = handed_in(0), user_id: Str = "ann") -> Text {
  broken(first, user_id, :clerk, db => add_second(edit db, second))
}

fn add_second(edit db: State, second: Claim) { add_claim(edit db, "second", 100_003, second) }

test "an employee makes a claim, and a different clerk decides on it" {
  (first, rule) = (handed_in(0), "an employee makes a claim, and a different clerk decides on it")
  decision: Status = each(:accepted(acceptance), :returned)
  decided = moved(first, decision, "Why")
  expect broken_by_move(first, decided) == ""
  expect broken_by_move(first, decided, "ann", each(:employee, :admin)) == rule
  expect broken_by_move(first, decided, "bo", :employee) == rule
  expect broken_by_move(first, Claim { ..decided, statement: handed_in(0, 1).statement }) == rule
  expect broken_by_move(first, moved(first, :withdrawn)) == rule
  expect broken_by_adding(handed_in(200), user_id: "kari") == rule
}

test "no claim is erased or given away, and its history only grows" {
  first = handed_in(0)
  expect broken(first, each("ann", "kari"), :admin, db => db.claims.remove("first")) != ""

  taken = Private("kari", moved(first, :withdrawn))
  expect broken(first, "kari", :admin, db => db.claims.put("first", taken)) != ""

  rewritten = moved(handed_in(0, cost: 1), :waiting)
  expect broken_by_move(first, rewritten, "ann") == "a claim's history only grows"
}

const true_step_rule = "each change to a claim adds one true step to its history"

test "a new step names the right person, time, stage and statement" {
  first = handed_in(0)
  var returned = moved(first, :returned, "Why")
  expect broken_by_move(first, returned) == ""

  step = copy returned.history[1]
  returned.history[1] = each(
    Event { ..step, by_id: "admin" },
    Event { ..step, at: now - 1ms },
    Event { ..step, stage: :accepted },
    Event { ..step, statement: handed_in(0, cost: 1).statement },
  )
  expect broken_by_move(first, returned) == true_step_rule
}

test "a change adds just one step, so a new claim has no past" {
  (first, second) = (handed_in(0), handed_in(120))
  expect broken_by_adding(Claim { ..second, history: [] }) == true_step_rule
  expect broken_by_adding(moved(moved(second, :returned, "Made up"), :waiting)) == true_step_rule
  expect broken_by_move(first, moved(moved(first, :accepted(acceptance)), :waiting), "ann")
    == true_step_rule
}

test "an accepted or withdrawn claim never changes" {
  closed = moved(handed_in(0), each(:accepted(acceptance), :withdrawn))
  expect broken_by_move(closed, moved(closed, :waiting), "ann")
    == "an accepted or withdrawn claim never changes"
}

test "a claim keeps its minutes unless it's withdrawn, and a correction can't take them" {
  first = moved(handed_in(120), each(:waiting, :returned, :accepted(acceptance)), "Why")
  expect broken_by_adding(handed_in(each(0, 240)), first: first) == ""
  expect broken_by_adding(handed_in(each(1, 120, 239)), first: first).contains("same minute twice")

  var before = with_claim(first), second = handed_in(240)
  before.claims.insert("second", Private("ann", second))
  second.statement = handed_in(239).statement
  corrected = Private("ann", moved(second, :waiting))
  expect broken_from(before, "ann", :employee, db => db.claims.put("second", corrected))
    .contains("same minute twice")
}

test "a session has ended, is on the entered charger, and shares no minute with another" {
  expect broken_by_adding(handed_in(each(120, 480))) == ""
  expect broken_by_adding(handed_in(481)).contains("hasn't ended")
  expect broken_by_adding(handed_in(120, power: 22)).contains("the charger that a clerk entered")
  expect broken_by_adding(handed_in(119)).contains("the same minute twice")
  expect broken_by_adding(handed_in(119), first: moved(handed_in(0), :withdrawn)) == ""
}

test "a session has its own day's charger, and not the next day's" {
  var before = with_claim(handed_in(0))
  before.chargers.insert(("ann", time.date(now + 24h)), Charger { power: 22, area: :no1 })
  power: Power = each(6, 22)
  expect broken_from(
    before,
    "ann",
    :employee,
    db => add_second(edit db, handed_in(120, power: power)),
  ) == if power == 6 { "" } else { "a session has the charger that a clerk entered for its day" }
}

test "an employee's claims in a year are limited, even if they're withdrawn" {
  (first, count) = (handed_in(0), each(1999, 2000))
  var before = with_claim(first)
  for i in 1..count {
    before.claims.insert("{i}", Private("ann", moved(first, :withdrawn)))
  }

  corrected = Private("ann", moved(first, :waiting))
  expect broken_from(before, "ann", :employee, db => db.claims.put("first", corrected)) == ""
  expect broken_from(before, "ann", :employee, db => add_second(edit db, handed_in(120)))
    == if count == 2000 { "an employee's claims in a year are limited" } else { "" }
}

test "a new claim has a higher number than its employee's earlier ones, even a withdrawn one" {
  rule = "a new claim has a higher number than its employee's earlier ones"
  (first, second) = (moved(handed_in(0), each(:waiting, :withdrawn)), handed_in(120))
  number: ClaimNumber = each(100_001, 100_002, 100_003)
  expect broken(first, "ann", :employee, db => add_claim(edit db, "second", number, second))
    == if number == 100_003 { "" } else { rule }
  expect broken(first, "ann", :employee, db => db.claims.put("second", Private("ann", second)))
    == rule
}

test "a claim is accepted on the range that its hours' prices give" {
  wrong = each(
    Acceptance { ..acceptance, range: Range { lowest: 1, highest: 3 } },
    Acceptance { ..acceptance, prices: plain([200, 100]) },
    Acceptance { ..acceptance, at: now - 1h },
  )
  expect broken_by_move(handed_in(0), moved(handed_in(0), :accepted(wrong))).contains("prices give")

  // These prices are for other hours, or for another area.
  var unpriced = handed_in(each(1, 60, 120))
  expect broken_by_move(unpriced, moved(unpriced, :accepted(acceptance))).contains("prices give")
  unpriced = handed_in(0, area: :no2)
  expect broken_by_move(unpriced, moved(unpriced, :accepted(acceptance))).contains("prices give")
}

test "a claim is accepted on its own employee's tariff, and keeps the true parts" {
  first = handed_in(0, cost: 0.75)
  var before = with_claim(first)
  before.tariffs.insert((each("ann", "bo"), time.date(now)), fixed_tariff)
  parts = Parts { is_fixed: true, power: 40, markup: 0, support: 0, grid_rent: 20, vat: 15 }
  by_tariff = Acceptance {
    at: now,
    prices: List.filled(2, HomePrice { total: 75, parts }),
    range: Range { lowest: 0.75, highest: 0.75 },
  }

  are_allowed = [acceptance, by_tariff, Acceptance { ..by_tariff, prices: plain([75, 75]) }].map(
    it => {
      accepted = Private("ann", moved(first, :accepted(it)))
      broken_from(before, "kari", :clerk, db => db.claims.put("first", accepted)) == ""
    }
  )

  is_anns = before.tariffs.has(("ann", time.date(now)))
  expect are_allowed == [not is_anns, is_anns, false]
}

test "a return, or an acceptance above the range, has a reason" {
  dear = handed_in(0, cost: 2.01)
  decision: Status = each(:accepted(acceptance), :returned)
  expect broken_by_move(dear, moved(dear, decision, " ")).contains("has a reason")
  expect broken_by_move(dear, moved(dear, decision, "Grid rent")) == ""
}

// Ann's charger has been changed since she handed in 3 kWh for two hours.
fn broken_with_charger(charger: Charger?, decision: Status, remark: Str) -> Text {
  var first = handed_in(0)
  first.statement.session.energy = 3
  var before = with_claim(first)
  key: (Text, time.Date) = ("ann", time.date(now))
  if charger is some(it) { before.chargers.put(key, it) } else { before.chargers.remove(key) }
  decided = Private("ann", moved(first, decision, remark))
  broken_from(before, "kari", :clerk, db => db.claims.put("first", decided))
}

const of_three_kwh =
  Status.accepted(Acceptance { ..acceptance, range: Range { lowest: 3, highest: 6 } })

test "an accepted claim's energy fits its day's charger, whatever the reason" {
  expect broken_with_charger(Charger { power: 1.5, area: :no1 }, of_three_kwh, "Why") == ""

  too_weak: Charger? = each(some(Charger { power: 1.49, area: :no1 }), none)
  expect broken_with_charger(too_weak, of_three_kwh, "Why").contains("fits its day's charger")
  expect broken_with_charger(too_weak, :returned, "Why") == ""
}

test "accepting a claim whose charger has changed has a reason" {
  expect broken_with_charger(Charger { power: 6, area: :no1 }, of_three_kwh, "") == ""

  changed = each(Charger { power: 7, area: :no1 }, Charger { power: 6, area: :no2 })
  expect broken_with_charger(changed, of_three_kwh, " ").contains("has a reason")
}

test "accepting a claim that runs into another charger's day has a reason" {
  start = oslo.wall("2026-12-01 23:00").minute() else panic("the clocks showed that")
  (first, power) = (handed_in(start), Power(each(6, 7)))
  var before = with_claim(first)
  before.chargers.insert(("ann", oslo.day("2026-12-02")), Charger { power, area: :no1 })
  for i, price in [Price(100), 200] {
    before.prices.insert(("no1", start / 60 + i), SavedPrice { price, changed_by: none })
  }

  remark: Str = each("", "Why")
  accepted = Private("ann", moved(first, :accepted(acceptance), remark))
  expect broken_from(before, "kari", :clerk, db => db.claims.put("first", accepted))
    == if power == 7 and remark == "" {
      "a return, or an unusual acceptance, has a reason"
    } else {
      ""
    }
}

test "a claim on its employee's own prices is accepted alone" {
  var before = with_claim(handed_in(0))
  before.chargers.insert(("bo", time.date(now)), Charger { power: 6, area: :no1 })
  before.claims.insert("second", Private("bo", handed_in(0)))
  (hour, author) = (each(0, 1, 2), each("ann", "per"))
  before.prices.put(("no1", hour), SavedPrice {
    price: Price(100 * (hour + 1)),
    changed_by: author,
  })

  accepted = moved(handed_in(0), :accepted(acceptance))
  alone =
    broken_from(before, "kari", :clerk, db => db.claims.put("first", Private("ann", accepted)))
  together = broken_from(before, "kari", :clerk, db => {
    db.claims.put("first", Private("ann", accepted))
    db.claims.put("second", Private("bo", accepted))
  })

  expect alone == ""
  expect together
    == if author == "ann" and hour < 2 {
      "a claim on its employee's own prices is accepted alone"
    } else {
      ""
    }
}

test "an hour on a fixed price isn't on its employee's own prices, but one on the market is" {
  first = handed_in(0, cost: 0.75)
  var before = with_claim(first)
  before.chargers.insert(("bo", time.date(now)), Charger { power: 6, area: :no1 })
  before.claims.insert("second", Private("bo", first))
  before.prices.put(("no1", 0), SavedPrice { price: 100, changed_by: "ann" })
  tariff = each(fixed_tariff, market_tariff())
  before.tariffs.insert(("ann", time.date(now)), tariff)

  session = first.statement.session
  prices = prices_for(before, "ann", session).filter_map(it => it)
  anns = Acceptance { at: now, prices, range: session.range(prices) }
  together = broken_from(before, "kari", :clerk, db => {
    db.claims.put("first", Private("ann", moved(first, :accepted(anns))))
    db.claims.put("second", Private("bo", moved(first, :accepted(acceptance))))
  })

  expect together
    == if tariff == fixed_tariff {
      ""
    } else {
      "a claim on its employee's own prices is accepted alone"
    }
}

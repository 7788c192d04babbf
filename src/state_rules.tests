// These tests break each rule in `State.rules` on purpose. The mutations never do, so nothing else
// would notice if a rule were weakened or removed.
import time { Date }
import ../share/units { Charger, Price }
import ./samples { fixed_tariff, market_tariff }
import ./state { SavedPrice }

const charger = Charger { power: 7.4, area: :no1 }
const anns_first: (Text, Date) = ("ann", Date { year: 2026, month: 1, day: 1 })

// Returns whether the rules let someone make this edit.
fn is_allowed(user_id: Str, role: Role, make_edit: fn(edit State)) -> Bool {
  var before = State {}
  before.chargers.insert(anns_first, charger)
  before.tariffs.insert(anns_first, market_tariff())
  put_price(edit before, 0, 50, "per")
  before.names.insert("cy", "Cy")
  before.series.insert("ann", 1)
  before.numbers.insert(("ann", "first"), 100_001)
  var after = copy before, tx = saved_state.fake_tx(user_id, Moment.epoch(), role.rank())
  make_edit(edit after)
  saved_state.run_rules(before, after, edit tx)
  tx.broken_rule is none
}

test "only an admin can set someone else's name, but a clerk can remove one" {
  expect is_allowed("ann", :employee, db => db.names.put("ann", "Ann"))
  expect not is_allowed("bo", each(:employee, :clerk), db => db.names.put("ann", "Ann"))
  expect is_allowed("bo", :admin, db => db.names.put("ann", "Ann"))
  expect is_allowed("bo", :clerk, db => db.names.remove("cy"))
  expect not is_allowed("bo", :employee, db => db.names.remove("cy"))
}

test "only a clerk can enter a charger, and never their own" {
  faster = Charger { ..charger, power: 22 }
  expect is_allowed("kari", :clerk, db => db.chargers.put(anns_first, faster))

  (user_id, role) =
    each(("bo", Role.employee), ("ann", :employee), ("ann", :clerk), ("ann", :admin))
  expect not is_allowed(user_id, role, db => db.chargers.put(anns_first, faster))
  expect not is_allowed(user_id, role, db => db.chargers.remove(anns_first))
}

test "only a clerk can enter a tariff, and never their own" {
  expect is_allowed("kari", each(:clerk, :admin), db => db.tariffs.put(anns_first, fixed_tariff))

  (user_id, role) =
    each(("bo", Role.employee), ("ann", :employee), ("ann", :clerk), ("ann", :admin))
  next: (Text, Date) = ("ann", Date { year: 2027, month: 1, day: 1 })
  expect not is_allowed(user_id, role, db => db.tariffs.put(next, fixed_tariff))
  expect not is_allowed(user_id, role, db => db.tariffs.put(anns_first, fixed_tariff))
  expect not is_allowed(user_id, role, db => db.tariffs.remove(anns_first))
}

fn put_price(edit db: State, hour: Int, price: Price, changed_by: Str?) {
  db.prices.put(("no1", hour), SavedPrice { price, changed_by })
}

test "only a clerk can enter a price" {
  expect is_allowed("kari", :clerk, db => put_price(edit db, 5, 80, "kari"))
  expect not is_allowed("ann", :employee, db => put_price(edit db, 5, 80, "ann"))
}

test "a price is kept with whoever last changed it" {
  expect is_allowed("kari", :clerk, db => put_price(edit db, 0, 51, "kari"))
  expect not is_allowed("kari", :clerk, db => put_price(edit db, 0, 50, each("kari", none)))
  expect not is_allowed("kari", :clerk, db => put_price(edit db, each(0, 5), 51, each("per", none)))
}

test "nobody changes or removes a claim's number, or an account's series" {
  (user_id, role) = each(("ann", Role.employee), ("bo", :admin), ("", :employee))
  expect not is_allowed(user_id, role, db => db.numbers.put(("ann", "first"), 100_002))
  expect not is_allowed(user_id, role, db => db.numbers.remove(("ann", "first")))
  expect not is_allowed(user_id, role, db => db.series.put("ann", 2))
  expect not is_allowed(user_id, role, db => db.series.remove("ann"))
}

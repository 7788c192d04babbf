// Finds an employee's chargers and tariffs.
import time { Date }
import ../share/tariff { DatedTariff, Tariff }
import ../share/units { Charger, DatedCharger }
import ./session { Span }
import ./state { State }

// The earliest comes first.
pub fn chargers_of(db: State, employee_id: Str) -> List<DatedCharger> {
  db.chargers.all()
    .under(employee_id)
    .map(row => DatedCharger { first_day: row.key().1, charger: row.value() })
}

// Of the employee's chargers that have begun by that day, this is the one that began last.
pub fn charger_on(db: State, employee_id: Str, day: Date) -> Charger? {
  claim (result is none)
    == every first: Date { first > day or db.chargers.row((employee_id, first)) is none }
  claim every first: Date {
    if first <= day and db.chargers.row((employee_id, first)) is some(charger) {
      result == charger or any next: Date {
        first < next <= day and db.chargers.row((employee_id, next)) is not none
      }
    }
  }

  db.chargers.get(try db.chargers.keys_in(:under(employee_id)).last_where(key => key.1 <= day))
}

// Whether a charger begins during the session that has another power or area than its first day's.
pub spec fn has_two_chargers(db: State, employee_id: Str, span: Span) -> Bool {
  at_first = charger_on(db, employee_id, span.first_day())
  any day: Date {
    span.first_day() < day <= span.last_day()
      and db.chargers.row((employee_id, day)) is some(charger)
      and charger != at_first
  }
}

// Gives each of those chargers, with the earliest first.
pub fn other_chargers(db: State, employee_id: Str, span: Span) -> List<DatedCharger> {
  claim result.is_empty() != has_two_chargers(db, employee_id, span)

  (first_day, last_day) = (span.first_day(), span.last_day())
  at_first = charger_on(db, employee_id, first_day)
  keys = db.chargers.keys_in(:under(employee_id))
    .filter(key => first_day < key.1 <= last_day and db.chargers.get(key) != at_first)
  keys.map(key => DatedCharger {
    first_day: key.1,
    charger: db.chargers.get(key) else panic("that key is in the table"),
  })
}

// The earliest comes first.
pub fn tariffs_of(db: State, employee_id: Str) -> List<DatedTariff> {
  claim every it in result { db.tariffs.row((employee_id, it.first_day)) == it.tariff }
  claim every day: Date {
    db.tariffs.row((employee_id, day)) is none or result.any(it => it.first_day == day)
  }

  claim result.strictly_sorted((a, b) => a.first_day < b.first_day)

  db.tariffs.keys_in(:under(employee_id)).map(key => DatedTariff {
    first_day: key.1,
    tariff: db.tariffs.get(key) else panic("that key is in the table"),
  })
}

// Of the employee's tariffs that have begun by that day, this is the one that began last.
pub fn tariff_on(db: State, employee_id: Str, day: Date) -> Tariff? {
  claim (result is none)
    == every first: Date { first > day or db.tariffs.row((employee_id, first)) is none }
  claim every first: Date {
    if first <= day and db.tariffs.row((employee_id, first)) is some(tariff) {
      result == tariff or any next: Date {
        first < next <= day and db.tariffs.row((employee_id, next)) is not none
      }
    }
  }

  claim if result is some(tariff) {
    any first: Date {
      db.tariffs.row((employee_id, first)) == tariff and is_last_tariff(db, employee_id, first, day)
    }
  }

  // Most claims are recent, so this seldom goes far.
  for row in db.tariffs.all().under(employee_id).reversed() {
    invariant every first: Date {
      first > day
        or db.tariffs.row((employee_id, first)) is none
        or _rest.rows_left().has((employee_id, first))
    }

    if row.key().1 <= day {
      prove is_last_tariff(db, employee_id, row.key().1, day)
      return row.value()
    }
  }

  none
}

// No tariff of the employee's begins after `first` and by `day`.
spec fn is_last_tariff(db: State, employee_id: Str, first: Date, day: Date) -> Bool {
  first <= day and every next: Date {
    next <= first or next > day or db.tariffs.row((employee_id, next)) is none
  }
}

// A proof of `State.rules` can't follow `tariff_on` for every hour of every claim, but can this.
pub spec fn is_on_fixed_price(db: State, employee_id: Str, day: Date) -> Bool {
  opaque
  any first: Date {
    db.tariffs.row((employee_id, first))?.supply is some(:fixed(_))
      and is_last_tariff(db, employee_id, first, day)
  }
}

// Such a day doesn't use the entered prices at all.
pub fn has_fixed_price(db: State, employee_id: Str, day: Date) -> Bool {
  claim result == is_on_fixed_price(db, employee_id, day)

  tariff_on(db, employee_id, day)?.supply is some(:fixed(_))
}

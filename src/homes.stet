// Finds an employee's chargers and tariffs. Both are saved by employee and first day.
import time { Date }
import server/backend { Staff }
import server/store
import ../share/dated { Dated }
import ../share/tariff { Tariff }
import ../share/units { Charger }
import ./access
import ./account
import ./session { Span }
import ./state { State, database }

pub type DatedTable<T: Copy + Owned> = store.Table<(Text, Date), T>

// Gives all of the employee's, with the earliest first.
pub fn dated_list<T: Copy + Owned + Equal>(
  table: DatedTable<T>,
  employee_id: Str,
) -> List<Dated<T>> {
  claim every it in result { table.row((employee_id, it.first_day)) == it.value }
  claim every day: Date {
    table.row((employee_id, day)) is none or result.any(it => it.first_day == day)
  }

  claim result.strictly_sorted((a, b) => a.first_day < b.first_day)

  table.all().under(employee_id).to_list().map(((key, value)) => Dated { first_day: key.1, value })
}

// Of the employee's that have begun by that day, this is the one that began last.
fn in_use_on<T: Copy + Owned + Equal>(table: DatedTable<T>, employee_id: Str, day: Date) -> T? {
  claim (result is none)
    == every first: Date { first > day or table.row((employee_id, first)) is none }
  claim every first: Date {
    if first <= day and table.row((employee_id, first)) is some(value) {
      result == value or any next: Date {
        first < next <= day and table.row((employee_id, next)) is not none
      }
    }
  }

  claim if result is some(value) {
    any first: Date {
      table.row((employee_id, first)) == value and began_last(table, employee_id, first, day)
    }
  }

  // Most claims are recent, so this seldom goes far.
  for row in table.all().under(employee_id).reversed() {
    invariant every first: Date {
      first > day
        or table.row((employee_id, first)) is none
        or _rest.rows_left().has((employee_id, first))
    }

    if row.key().1 <= day {
      prove began_last(table, employee_id, row.key().1, day)
      return row.value()
    }
  }

  none
}

// None of the employee's begins after `first` and by `day`.
spec fn began_last<T: Copy + Owned>(
  table: DatedTable<T>,
  employee_id: Str,
  first: Date,
  day: Date,
) -> Bool {
  first <= day and every next: Date {
    next <= first or next > day or table.row((employee_id, next)) is none
  }
}

// An employee, with their chargers or their tariffs. Two can have the same name, but not the same
// address.
pub data Home<T> { key id: Text, name: Text, email: Text, list: List<Dated<T>>, may_change: Bool }

// Gives everyone who has an account, whether or not they have any.
pub fn all_homes<T: Copy + Owned + Equal>(
  staff: Staff,
  db: State,
  table: DatedTable<T>,
) -> List<Home<T>> {
  database.members().list().items.map(member => Home {
    id: member.id,
    name: account.name_of(db, member.id),
    email: member.name,
    list: dated_list(table, member.id),
    may_change: access.clerk(staff).may_change_home(member.id),
  })
}

// ## Chargers

pub fn charger_on(db: State, employee_id: Str, day: Date) -> Charger? {
  in_use_on(db.chargers, employee_id, day)
}

// Whether a charger begins during the session that has another power or area than its first day's.
pub spec fn has_two_chargers(db: State, employee_id: Str, span: Span) -> Bool {
  at_first = charger_on(db, employee_id, span.first_day())
  any day: Date {
    span.first_day() < day <= span.last_day()
      and db.chargers.row((employee_id, day)) is some(charger)
      and charger != at_first
  }
}

// Gives each of those chargers, with the earliest first.
pub fn other_chargers(db: State, employee_id: Str, span: Span) -> List<Dated<Charger>> {
  claim result.is_empty() != has_two_chargers(db, employee_id, span)

  (first_day, last_day) = (span.first_day(), span.last_day())
  at_first = charger_on(db, employee_id, first_day)
  keys = db.chargers.keys_in(:under(employee_id))
    .filter(key => first_day < key.1 <= last_day and db.chargers.get(key) != at_first)
  keys.map(key => Dated {
    first_day: key.1,
    value: db.chargers.get(key) else panic("that key is in the table"),
  })
}

// ## Tariffs

pub fn tariff_on(db: State, employee_id: Str, day: Date) -> Tariff? {
  in_use_on(db.tariffs, employee_id, day)
}

// Such a day doesn't use the entered prices at all.
pub fn has_fixed_price(db: State, employee_id: Str, day: Date) -> Bool {
  claim result == is_on_fixed_price(db, employee_id, day)

  tariff_on(db, employee_id, day)?.supply is some(:fixed(_))
}

// A proof of `State.rules` can't follow `tariff_on` for every hour of every claim, but can this.
pub spec fn is_on_fixed_price(db: State, employee_id: Str, day: Date) -> Bool {
  opaque
  any first: Date {
    db.tariffs.row((employee_id, first))?.supply is some(:fixed(_))
      and began_last(db.tariffs, employee_id, first, day)
  }
}

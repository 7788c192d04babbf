// What to repay each employee. A claim goes by the month in which it was accepted, and not by the
// night that it's for, so a month's list is final once that month is over.
import calls
import fields
import time { YearMonth }
import server/backend { Now, Staff }
import ../share/oslo
import ../share/units { Kroner, Kwh }
import ./access
import ./account
import ./state { State, database }

// Two employees can have the same name, but not the same address.
pub data PayLine {
  key employee_id: Text,
  name: Text,
  email: Text,
  claims: Int = 0,
  energy: Kwh = 0,
  amount: Kroner = 0,
}

pub PayLine is fields.Fields

pub data Payroll { month: YearMonth, is_final: Bool, lines: List<PayLine> }

// The default is this month.
export query in_month(staff: Staff, now: Now, month: YearMonth?) -> Payroll {
  shown = month else oslo.date_of(now).year_month()
  next = shown.plus_months(1) else fail calls.not_found()
  (from, until) = (oslo.start_of(shown.first_day()), oslo.start_of(next.first_day()))

  db = database.state()
  var lines = Map<Text, PayLine>()
  for found in access.clerk(staff).claims_accepted(db, from, until) {
    edit line = lines.get_or_insert(found.owner_id, blank_line(db, found.owner_id))
    line.claims += 1
    line.energy += found.saved.statement.session.energy
    line.amount += found.saved.statement.cost
  }

  Payroll { month: shown, is_final: until <= now, lines: lines.values() }
}

fn blank_line(db: State, employee_id: Str) -> PayLine {
  email = database.members().get(employee_id)?.name else ""
  PayLine { employee_id, name: account.name_of(db, employee_id), email }
}

// What to repay each employee. A claim goes by the month in which it was accepted, and not by the
// night that it's for, so a month's list is final soon after that month is over.
import calls
import fields
import time { YearMonth }
import server/backend { Now, Staff }
import server/members { Members }
import ../share/oslo
import ../share/units { ClaimNumber, Kroner, Kwh }
import ./access { Found, Viewer }
import ./account
import ./claim_numbers { number_of }
import ./state { State, database }

// Two employees can have the same name, but not the same address.
pub data PayLine {
  key employee_id: Text,
  name: Text,
  email: Text,
  claims: Int = 0,
  energy: Kwh = 0,
  amount: Kroner = 0,
  numbers: List<ClaimNumber> = [],  // lowest first
}

pub PayLine is fields.Fields

pub data Payroll { month: YearMonth, is_final: Bool, lines: List<PayLine> }

// Just after midnight, an acceptance from before it may still be on its way to the disk, and a fast
// clock may yet be put right. So a list only counts as final once this has passed too.
const time_to_settle = 3h

// The default is this month.
export query in_month(staff: Staff, now: Now, month: YearMonth?) -> Payroll {
  shown = month else oslo.date_of(now).year_month()
  payroll_of(database.state(), database.members(), access.clerk(staff), shown, now)
}

fn payroll_of(
  db: State,
  accounts: Members,
  clerk: Viewer,
  month: YearMonth,
  now: Moment,
) -> Payroll {
  claim if succeeds and clerk.is_clerk and bounds_of(month) is some((from, until)) {
    result.is_final == (until + time_to_settle <= now) and any accepted: List<Found> {
      access.are_accepted_between(db, from, until, accepted)
        and are_totals_of(result.lines, accepted)
        and every line in result.lines { line.lists_numbers_of(db, accepted) }
    }
  }

  (from, until) = bounds_of(month) else fail calls.not_found()
  lines = add_up(db, accounts, clerk.claims_accepted(db, from, until))
  Payroll { month, is_final: until + time_to_settle <= now, lines }
}

// The month's first instant in Norway, and the first that's after it.
fn bounds_of(month: YearMonth) -> (Moment, Moment)? {
  next = try month.plus_months(1)
  (oslo.start_of(month.first_day()), oslo.start_of(next.first_day()))
}

// No instant falls between two months, or in both.
pub proof fn months_meet(month: YearMonth, next: YearMonth) {
  require month.plus_months(1) == next
  claim if bounds_of(month) is some(first) and bounds_of(next) is some(second) {
    first.1 == second.0
  }
}

fn add_up(db: State, accounts: Members, accepted: [Found]) -> List<PayLine> {
  claim are_totals_of(result, accepted)
  claim every line in result { line.lists_numbers_of(db, accepted) }

  var lines = Map<Text, PayLine>()
  for done, found in accepted {
    invariant every id, line in lines { line.employee_id == id and line.adds_up(accepted[..done]) }
    invariant every id, line in lines {
      line.numbers.size == line.claims and line.numbers == numbers_of(db, id, accepted[..done])
    }

    invariant every earlier in accepted[..done] { lines.has(earlier.owner_id) }
    invariant lines.values().sum(line => line.amount.units) == accepted[..done].sum(ore_of)

    edit line = lines.get_or_insert(found.owner_id, blank_line(db, accounts, found.owner_id))
    line.claims += 1
    line.energy += found.saved.statement.session.energy
    line.amount += found.saved.statement.cost
    line.numbers.push(number_of(db, found.owner_id, found.id))
  }

  lines.values().map(line => PayLine { ..line, numbers: line.numbers.sorted() })
}

fn blank_line(db: State, accounts: Members, employee_id: Str) -> PayLine {
  email = accounts.get(employee_id)?.name else ""
  PayLine { employee_id, name: account.name_of(db, employee_id), email }
}

// Each employee who has any of these claims has one line, and not an øre is lost or paid twice.
spec fn are_totals_of(lines: [PayLine], accepted: [Found]) -> Bool {
  has_each = every found in accepted { lines.any(line => line.employee_id == found.owner_id) }
  has_each
    and lines.all_distinct(line => line.employee_id)
    and lines.sum(line => line.amount.units) == accepted.sum(ore_of)
    and every line in lines { line.adds_up(accepted) }
}

spec fn PayLine.adds_up(self, accepted: [Found]) -> Bool {
  id = @employee_id
  0 < @claims
    and @claims == accepted.count(it => it.owner_id == id)
    and @energy.units == accepted.sum(it => if it.owner_id == id { energy_of(it) } else { 0 })
    and @amount.units == accepted.sum(it => if it.owner_id == id { ore_of(it) } else { 0 })
}

// It has a number for each of the claims that it adds up, and no others, lowest first.
spec fn PayLine.lists_numbers_of(self, db: State, accepted: [Found]) -> Bool {
  @numbers.size == @claims
    and is_permutation(@numbers, numbers_of(db, @employee_id, accepted))
    and @numbers.sorted((a, b) => a < b)
}

spec fn numbers_of(db: State, employee_id: Text, accepted: [Found]) -> [ClaimNumber] {
  accepted
    .filter(it => it.owner_id == employee_id)
    .filter_map(it => db.numbers.row((employee_id, it.id)))
}

spec fn ore_of(found: Found) -> Int { found.saved.statement.cost.units }
spec fn energy_of(found: Found) -> Int { found.saved.statement.session.energy.units }

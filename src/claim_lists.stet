// Claims as rows of a list.
import calls
import time { Date }
import server/backend { Now, User }
import ../share/claim_row { ClaimRow }
import ../share/dated { Dated }
import ../share/oslo
import ../share/range { standing_of }
import ../share/tariff { Tariff }
import ../share/units { Charger }
import ./access { Found, Viewer }
import ./account
import ./appraisal
import ./claim_numbers { number_of }
import ./homes { dated_list }
import ./marks
import ./saved_claim { Statement }
import ./session
import ./state { State }

// The row has this claim's own figures and marks, as they are now.
pub spec fn shows(row: ClaimRow, db: State, found: Found) -> Bool {
  Statement { session, cost } = found.saved.statement
  is_within = row.range is some(it) and it.lowest <= cost <= it.highest
  (row.id, row.employee_id, row.revision) == (found.id, found.owner_id, found.saved.history.size)
    and (row.start, row.end, row.energy, row.cost)
      == (session.span.start, session.span.end, session.energy, cost)
    and row.range == appraisal.range_of(db, found.owner_id, found.saved)
    and (row.standing == :within) == is_within
    and marks.are_true(db, found, row.marks)
}

// This much is true of a row whoever it's for.
spec fn has_figures_of(row: ClaimRow, db: State, found: Found) -> Bool {
  Statement { session, cost } = found.saved.statement
  (row.id, row.employee_id, row.stage) == (found.id, found.owner_id, found.saved.status.stage())
    and db.numbers.row((found.owner_id, found.id)) == row.number
    and (row.start, row.end, row.energy, row.cost)
      == (session.span.start, session.span.end, session.energy, cost)
    and (found.saved.status is not :accepted(acceptance) or row.range == acceptance.range)
}

pub fn row_of(db: State, viewer: Viewer, found: Found) -> ClaimRow {
  claim has_figures_of(result, db, found)
  claim if viewer.is_clerk { shows(result, db, found) }
  claim result.marks.has(:own_prices) == (viewer.is_clerk and marks.is_on_own_prices(db, found))

  Found { id, owner_id, saved } = found
  stage = saved.status.stage()
  shows_prices = viewer.may_see_prices(stage)
  range = if shows_prices { appraisal.range_of(db, owner_id, saved) } else { none }
  standing = if shows_prices { some(standing_of(saved.statement.cost, range)) } else { none }
  ClaimRow {
    id,
    number: number_of(db, owner_id, id),
    employee_id: owner_id,
    employee: account.name_of(db, owner_id),
    plugged_in: oslo.moment_of(saved.span().start),
    start: saved.span().start,
    end: saved.span().end,
    energy: saved.statement.session.energy,
    cost: saved.statement.cost,
    range,
    standing,
    stage,
    accepted_on: if saved.status is :accepted(it) { oslo.date_of(it.at) } else { none },
    revision: saved.history.size,
    marks: marks.marks_of(db, viewer, found),
  }
}

pub data Ledger {
  name: Text,
  chargers: List<Dated<Charger>>,
  tariffs: List<Dated<Tariff>>,
  today: Date,
  rows: List<ClaimRow>,
}

// One employee's claims. With no id, they're the user's own.
export query ledger(user: User, db: State, now: Now, employee_id: Text?) -> Ledger {
  claim if employee_id is none and db.names.row(user.id) is not none { succeeds }
  claim if succeeds { are_rows_of(db, employee_id else user.id, result.rows) }

  viewer = access.viewer(user)
  id = employee_id else viewer.id
  if not viewer.may_see(id) or not db.names.has(id) { fail calls.not_found() }
  Ledger {
    name: account.name_of(db, id),
    chargers: dated_list(db.chargers, id),
    tariffs: dated_list(db.tariffs, id),
    today: oslo.date_of(now),
    rows: viewer.claims_of(db, id).map(found => row_of(db, viewer, found)),
  }
}

// Each of the employee's claims has one row, with its true figures, and there are no others.
spec fn are_rows_of(db: State, employee_id: Text, rows: [ClaimRow]) -> Bool {
  are_true = every row in rows {
    access.claim_at(db, row.id) is some(found)
      and found.owner_id == employee_id
      and has_figures_of(row, db, found)
  }

  has_each = every id: Text {
    if access.claim_at(db, id)?.owner_id == employee_id { rows.any(row => row.id == id) }
  }

  are_true and has_each and rows.all_distinct(row => row.id)
}

// How many claims the user has to do something about.
pub data ToDo { to_review: Int, to_correct: Int }

export query to_do(user: User, db: State) -> ToDo {
  viewer = access.viewer(user)

  // Skipping colleagues' claims one by one would take a time that tells how many there are.
  waiting = if viewer.is_clerk { viewer.claims_in(db, :waiting) } else { [] }
  ToDo {
    to_review: waiting.count(it => viewer.refusal_to_decide(it) is none),
    to_correct: viewer.count_own_returned(db),
  }
}

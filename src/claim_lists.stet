// Claims as rows of a list.
import calls
import fields
import time { Date }
import server/backend { Now, User }
import ../share/oslo
import ../share/range { Range, Standing, standing_of }
import ../share/stage { Stage }
import ../share/tariff { DatedTariff }
import ../share/units { Charger, ClaimNumber, DatedCharger, Kroner, Kwh }
import ./access { Found, Viewer }
import ./account
import ./appraisal
import ./claim_numbers { number_of }
import ./homes {
  charger_on, chargers_of, has_fixed_price, has_two_chargers, other_chargers, tariffs_of,
}
import ./overlaps
import ./saved_claim { Statement }
import ./session { Session }
import ./session_prices { has_own_price }
import ./state { State }

// `start` and `end` are minutes, as in share/oslo.stet.
pub data ClaimRow {
  key id: Text,
  number: ClaimNumber,
  employee_id: Text,
  employee: Text,
  plugged_in: Moment,  // A table would align `start` as a number, so it sorts by this.
  start: Int,
  end: Int,
  energy: Kwh,
  cost: Kroner,
  range: Range?,
  standing: Standing?,  // This and `range` are none if the viewer may not see the prices.
  stage: Stage,
  accepted_on: Date?,
  revision: Int,
  charger_now: Charger?,  // For its day. A clerk who was shown one change is told of the next.
  has_old_charger: Bool,  // A clerk has changed that day's charger, and this is still open.
  is_returned_before: Bool,  // It's waiting, and a clerk once returned it or one for its minutes.
  other_chargers: List<DatedCharger>,  // These mark a waiting claim as having two chargers.
  is_routine: Bool,  // These figures need no closer look than a list gives.
}

pub ClaimRow is fields.Fields

// The row has this claim's own figures, as they are now.
pub spec fn ClaimRow.shows(self, db: State, found: Found) -> Bool {
  Statement { session, cost } = found.saved.statement
  is_plain = @range is some(it)
    and it.lowest <= cost <= it.highest
    and @charger_now == session.charger
    and not @is_returned_before
    and @other_chargers.is_empty()
  (@id, @employee_id, @revision) == (found.id, found.owner_id, found.saved.history.size)
    and (@start, @end, @energy, @cost)
      == (session.span.start, session.span.end, session.energy, cost)
    and @range == appraisal.range_of(db, found.owner_id, found.saved)
    and @charger_now == charger_on(db, found.owner_id, session.span.first_day())
    and @is_returned_before
      == (found.saved.status is :waiting and overlaps.is_returned_before(db, found))
    and @other_chargers.is_empty()
      != (found.saved.status is :waiting and has_two_chargers(db, found.owner_id, session.span))
    and (found.saved.status is not :waiting or @is_routine == is_plain)
}

// This much is true of a row whoever it's for.
spec fn ClaimRow.has_figures_of(self, db: State, found: Found) -> Bool {
  Statement { session, cost } = found.saved.statement
  (@id, @employee_id, @stage) == (found.id, found.owner_id, found.saved.status.stage())
    and db.numbers.row((found.owner_id, found.id)) == @number
    and (@start, @end, @energy, @cost)
      == (session.span.start, session.span.end, session.energy, cost)
    and (found.saved.status is not :accepted(acceptance) or @range == acceptance.range)
}

pub fn row_of(db: State, viewer: Viewer, found: Found) -> ClaimRow {
  claim result.has_figures_of(db, found)
  claim if viewer.is_clerk { result.shows(db, found) }

  Found { id, owner_id, saved } = found
  stage = saved.status.stage()
  shows_prices = viewer.may_see_prices(stage)
  range = if shows_prices { appraisal.range_of(db, owner_id, saved) } else { none }
  standing = if shows_prices { some(standing_of(saved.statement.cost, range)) } else { none }
  charger_now = charger_on(db, owner_id, saved.span().first_day())
  has_old_charger = stage.is_open() and charger_now != saved.statement.session.charger
  shows_marks = viewer.may_see_marks(stage)
  is_returned_before = shows_marks
    and (saved.was_ever_returned()
      or not overlaps.withdrawn_after_return(db, viewer, found).is_empty())
  other_chargers = if shows_marks { other_chargers(db, owner_id, saved.span()) } else { [] }
  is_marked = has_old_charger or is_returned_before or not other_chargers.is_empty()
  ClaimRow {
    id,
    number: number_of(db, owner_id, id),
    employee_id: owner_id,
    employee: account.name_of(db, owner_id),
    plugged_in: oslo.moment_of(saved.span().start),
    start: saved.span().start,
    end: saved.span().end,
    energy: saved.statement.session.energy,
    cost: saved.statement.cost,
    range,
    standing,
    stage,
    accepted_on: if saved.status is :accepted(it) { oslo.date_of(it.at) } else { none },
    revision: saved.history.size,
    charger_now,
    has_old_charger,
    is_returned_before,
    other_chargers,
    is_routine: standing == :within and not is_marked,
  }
}

// This mark isn't part of a row. A decision is stopped by any change to that, and a corrected price
// that leaves the range alone mustn't stop one.
pub fn has_own_prices(db: State, viewer: Viewer, found: Found) -> Bool {
  claim result
    == (viewer.is_clerk
      and found.saved.status is :waiting
      and has_own_price(db, found.owner_id, found.saved.statement.session))

  if not viewer.may_see_marks(found.saved.status.stage()) { return false }
  Session { span, charger, .. } = found.saved.statement.session
  span.hours().any(hour => {
    db.prices.get((charger.area.name, hour))?.changed_by == found.owner_id
      and not has_fixed_price(db, found.owner_id, oslo.date_at(hour * 60))
  })
}

pub data Ledger {
  name: Text,
  chargers: List<DatedCharger>,
  tariffs: List<DatedTariff>,
  today: Date,
  rows: List<ClaimRow>,
}

// One employee's claims. With no id, they're the user's own.
export query ledger(user: User, db: State, now: Now, employee_id: Text?) -> Ledger {
  claim if employee_id is none and db.names.row(user.id) is not none { succeeds }
  claim if succeeds { are_rows_of(db, employee_id else user.id, result.rows) }

  viewer = access.viewer(user)
  id = employee_id else viewer.id
  if not viewer.may_see(id) or not db.names.has(id) { fail calls.not_found() }
  Ledger {
    name: account.name_of(db, id),
    chargers: chargers_of(db, id),
    tariffs: tariffs_of(db, id),
    today: oslo.date_of(now),
    rows: viewer.claims_of(db, id).map(found => row_of(db, viewer, found)),
  }
}

// Each of the employee's claims has one row, with its true figures, and there are no others.
spec fn are_rows_of(db: State, employee_id: Text, rows: [ClaimRow]) -> Bool {
  are_true = every row in rows {
    access.claim_at(db, row.id) is some(found)
      and found.owner_id == employee_id
      and row.has_figures_of(db, found)
  }

  has_each = every id: Text {
    if access.claim_at(db, id)?.owner_id == employee_id { rows.any(row => row.id == id) }
  }

  are_true and has_each and rows.all_distinct(row => row.id)
}

// How many claims the user has to do something about.
pub data ToDo { to_review: Int, to_correct: Int }

export query to_do(user: User, db: State) -> ToDo {
  viewer = access.viewer(user)

  // Skipping colleagues' claims one by one would take a time that tells how many there are.
  waiting = if viewer.is_clerk { viewer.claims_in(db, :waiting) } else { [] }
  ToDo {
    to_review: waiting.count(it => viewer.refusal_to_decide(it) is none),
    to_correct: viewer.count_own_returned(db),
  }
}

// What a clerk does with claims.
import calls { Seen }
import time { Date }
import server/backend { Staff, Tx }
import ../share/claim_row { ClaimRow }
import ../share/mark
import ../share/stage { Remark }
import ../share/units { Area }
import ./access { Found, Viewer }
import ./account
import ./appraisal
import ./claim_lists { row_of, shows }
import ./claim_rules { is_held_back, is_routine }
import ./entry
import ./homes { charger_on, has_two_chargers, other_chargers }
import ./marks
import ./roles
import ./saved_claim { Acceptance, Statement, Status }
import ./session_prices { are_prices_of, lacks_price, prices_for, unpriced_days }
import ./state { State }

// A day whose prices a waiting claim needs.
pub data Gap { day: Date, area: Area }

// `rows` leaves out the clerk's own claims, which are for another clerk to decide. `held_back` has
// the name of each other employee who is held back, by their id.
pub data Queue { rows: List<ClaimRow>, held_back: Map<Text, Text>, gaps: List<Gap> }

export query queue(staff: Staff, db: State) -> Queue {
  clerk = access.clerk(staff)
  waiting = clerk.claims_in(db, :waiting)
  missing = missing_prices(db, waiting)
  held_back = missing.employee_ids.keys().filter(id => id != staff.id)
  Queue {
    rows: waiting
      .filter(found => found.owner_id != staff.id)
      .map(found => row_of(db, clerk, found)),
    held_back: Map.of(held_back, id => (id, account.name_of(db, id))),
    gaps: missing.gaps.keys().sorted_by(gap => (gap.day.day_number(), Int(gap.area))),
  }
}

// The prices that some claims lack, and whose claims those are.
data MissingPrices { gaps: Set<Gap> = Set(), employee_ids: Set<Text> = Set() }

fn missing_prices(db: State, claims: [Found]) -> MissingPrices {
  claim every id: Text {
    result.employee_ids.has(id) == is_any_unpriced(db, claims, id)
  }

  var missing = MissingPrices {}
  for done, found in claims {
    invariant every id: Text {
      missing.employee_ids.has(id) == is_any_unpriced(db, claims[..done], id)
    }

    session = found.saved.statement.session
    days = unpriced_days(db, found.owner_id, session)
    for day in days { missing.gaps.add(Gap { day, area: session.charger.area }) }
    if not days.is_empty() { missing.employee_ids.add(found.owner_id) }
  }

  missing
}

pub type Verdict = accept | send_back

// `seen` is the claim and its range as the clerk saw them.
// allow(mass-assignment): `seen` is only compared, and never saved.
export mutation decide(
  _: Staff,
  edit db: State,
  edit tx: Tx,
  seen: Seen<ClaimRow>,
  verdict: Verdict,
  remark: Remark,
) {
  claim if succeeds { is_decided_as_seen(old db, db, seen.value, verdict) }
  claim if succeeds {
    is_decided(old db, db, tx, seen.value.id)
      and access.claim_at(db, seen.value.id) is some(now)
      and access.is_only_change(old db, db, now)
  }

  claim identical(tx, old tx)

  clerk = access.writer(tx)
  found = clerk.claim_to_decide(db, seen.value.id)
  seen.check_unchanged(row_of(db, clerk, found).for_deciding())
  save_verdict(edit db, tx, found, verdict, remark)
}

// Accepts all of these claims, or none. `mark.handling_of` has to allow each.
// allow(mass-assignment): `seen` is only compared, and never saved.
export mutation accept_routine(_: Staff, edit db: State, edit tx: Tx, seen: Seen<List<ClaimRow>>) {
  claim if succeeds {
    every row in seen.value { is_decided_as_seen(old db, db, row, :accept) }
  }

  claim if succeeds {
    every row in seen.value { is_routine_row(old db, row) }
  }

  claim if succeeds {
    are_all_that_changed(old db, db, tx, seen.value.map(row => row.id))
  }

  claim identical(tx, old tx)

  clerk = access.writer(tx)
  ids = seen.value.map(row => row.id)
  var rows = List<ClaimRow>()
  for id in ids {
    invariant every row in rows { clerk.is_clerk and is_waiting_row(db, row) }

    rows.push(row_of(db, clerk, clerk.claim_to_decide(db, id)))
  }

  seen.check_unchanged(rows.map(row => row.for_deciding()))
  check_routine(db, clerk, rows)
  for done, id in ids {
    invariant are_all_that_changed(old db, db, tx, ids[..done])
    invariant every earlier in ids[..done] {
      access.claim_at(db, earlier) is some(now) and now.saved.status is :accepted(_)
    }

    save_verdict(edit db, tx, clerk.claim_to_decide(db, id), :accept, "")
  }
}

fn check_routine(db: State, clerk: Viewer, rows: [ClaimRow]) {
  proved require every row in rows { clerk.is_clerk and is_waiting_row(db, row) }
  claim if succeeds {
    every row in rows { is_routine_row(db, row) }
  }

  held_back = held_back_among(db, clerk, Set.of(rows.map(row => row.employee_id)))
  handlings =
    rows.map(row => mark.handling_of(row.standing, row.marks, held_back.has(row.employee_id)))
  if handlings.has(:closer_look) {
    fail calls.invalid("One of those claims needs a closer look, so open it to decide.")
  }

  if handlings.has(:held_back) {
    fail calls.invalid(
      "One of those is held back, since another of its employee's claims needs prices."
    )
  }

  prove every i, row in rows {
    handlings[i] is :at_once and row.marks.is_empty() and not is_held_back(db, row.employee_id)
  }
}

fn held_back_among(db: State, clerk: Viewer, employee_ids: Set<Text>) -> Set<Text> {
  claim if clerk.is_clerk {
    every id in employee_ids { result.has(id) == is_held_back(db, id) }
  }

  theirs = clerk.claims_in(db, :waiting).filter(found => employee_ids.has(found.owner_id))
  missing_prices(db, theirs).employee_ids
}

fn save_verdict(edit db: State, tx: Tx, found: Found, verdict: Verdict, remark: Remark) {
  proved require access.claim_at(db, found.id) == found and found.saved.status is :waiting
  proved require roles.is_clerk(tx.role) and found.owner_id != tx.user_id
  claim if succeeds {
    is_decided(old db, db, tx, found.id)
      and access.claim_at(db, found.id) is some(now)
      and access.is_only_change(old db, db, now)
      and (now.saved.status is :returned) == (verdict is :send_back)
  }

  if verdict is :send_back and remark.is_blank() {
    fail calls.invalid("Say what needs correcting.", field: "remark")
  }

  status: Status = match verdict {
    :accept => :accepted(acceptance_of(db, found, tx.now, remark))
    :send_back => :returned
  }

  var saved = found.saved
  saved.move_to(status, tx.user_id, tx.now, remark)
  access.save(edit db, found.id, found.owner_id, saved)
}

fn acceptance_of(db: State, found: Found, now: Moment, remark: Str) -> Acceptance {
  claim if succeeds { is_true_acceptance(db, found, now, remark, result) }

  Statement { session, cost } = found.saved.statement
  charger = charger_on(db, found.owner_id, session.span.first_day())
    else fail calls.invalid("This can't be accepted, since its day has no charger any more.")
  if session.energy > session.span.capacity(charger.power) {
    fits = entry.what_fits(session.span, charger.power)
    fail calls.invalid("This can't be accepted with the charger as it is now. {fits}")
  }

  prices = appraisal.all_known(prices_for(db, found.owner_id, session))
    else fail calls.invalid("Enter each hour's price before you accept this claim.")
  range = session.range(prices)
  if cost > range.highest and remark.is_blank() {
    fail calls.invalid("This is above the range, so say why you accept it.", field: "remark")
  }

  if charger != session.charger and remark.is_blank() {
    fail calls.invalid("The charger has changed, so say why you accept it.", field: "remark")
  }

  if remark.is_blank() and not other_chargers(db, found.owner_id, session.span).is_empty() {
    fail calls.invalid("This has two chargers, so say why you accept it.", field: "remark")
  }

  Acceptance { at: now, prices, range }
}

// ## What those claims mean

// The clerk's row showed the claim as it stood, and it now has their verdict, on the range in that
// row.
spec fn is_decided_as_seen(before: State, after: State, row: ClaimRow, verdict: Verdict) -> Bool {
  was = access.claim_at(before, row.id) else return false
  now = access.claim_at(after, row.id) else return false
  shows(row, before, was) and now.saved.statement == was.saved.statement and match verdict {
    :accept => now.saved.status is :accepted(acceptance) and row.range == acceptance.range
    :send_back => now.saved.status is :returned
  }
}

// It's a waiting claim's row, as a clerk is shown it.
spec fn is_waiting_row(db: State, row: ClaimRow) -> Bool {
  access.claim_at(db, row.id) is some(found)
    and found.saved.status is :waiting
    and shows(row, db, found)
    and row.marks.has(:own_prices) == marks.is_on_own_prices(db, found)
}

spec fn is_routine_row(db: State, row: ClaimRow) -> Bool {
  access.claim_at(db, row.id) is some(found)
    and row.range is some(range)
    and is_routine(db, found, range)
}

spec fn is_any_unpriced(db: State, claims: [Found], employee_id: Text) -> Bool {
  claims.any(
    it => it.owner_id == employee_id and lacks_price(db, employee_id, it.saved.statement.session)
  )
}

spec fn are_all_that_changed(before: State, after: State, tx: Tx, ids: [Text]) -> Bool {
  identical(after, State { ..before, claims: after.claims })
    and after.claims.has_same_origin(before.claims)
    and every id: Text {
      if ids.has(id) {
        is_decided(before, after, tx, id)
      } else {
        after.claims.row(id) == before.claims.row(id)
      }
    }
}

// A clerk has just decided on someone else's waiting claim, and all that's new is their verdict.
spec fn is_decided(before: State, after: State, tx: Tx, id: Text) -> Bool {
  found = access.claim_at(before, id) else return false
  Found { owner_id, saved: was, .. } = found
  Found { owner_id: new_owner_id, saved: now, .. } = access.claim_at(after, id) else return false
  step = now.history.last() else return false
  roles.is_clerk(tx.role)
    and owner_id == new_owner_id
    and owner_id != tx.user_id
    and was.status is :waiting
    and now.statement == was.statement
    and now.history.size == was.history.size + 1
    and now.history[..was.history.size] == was.history
    and (step.by_id, step.at, step.statement) == (tx.user_id, tx.now, now.statement)
    and step.stage == now.status.stage()
    and match now.status {
      :accepted(acceptance) => is_true_acceptance(before, found, tx.now, step.remark, acceptance)
      :returned => not step.remark.is_blank()
      :waiting | :withdrawn => false
    }
}

spec fn is_true_acceptance(
  db: State,
  found: Found,
  now: Moment,
  remark: Str,
  acceptance: Acceptance,
) -> Bool {
  Statement { session, cost } = found.saved.statement
  charger = charger_on(db, found.owner_id, session.span.first_day()) else return false
  is_usual = cost <= acceptance.range.highest
    and charger == session.charger
    and not has_two_chargers(db, found.owner_id, session.span)
  acceptance.at == now
    and are_prices_of(db, found.owner_id, session, acceptance.prices)
    and acceptance.range == session.range(acceptance.prices)
    and session.would_fit(charger)
    and (is_usual or not remark.is_blank())
}

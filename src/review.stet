// What a clerk does with claims.
import calls { Seen }
import time { Date }
import server/backend { Staff, Tx }
import ../share/oslo
import ../share/stage { Remark }
import ../share/units { Area }
import ./access { Found }
import ./appraisal
import ./claim_lists { ClaimRow, row_of }
import ./saved_claim { Acceptance, Claim, Status }
import ./state { State }

// A day whose prices a waiting claim needs.
pub data Gap { day: Date, area: Area }

// `rows` leaves out the clerk's own claims, which are for another clerk to decide.
pub data Queue { rows: List<ClaimRow>, gaps: List<Gap> }

export query queue(staff: Staff, db: State) -> Queue {
  waiting = access.clerk(staff).claims_in(db, :waiting)
  Queue {
    rows: waiting.filter(found => found.owner_id != staff.id).map(found => row_of(db, found)),
    gaps: gaps_in(db, waiting),
  }
}

fn gaps_in(db: State, waiting: [Found]) -> List<Gap> {
  var gaps = Set<Gap>()
  for found in waiting {
    area = found.saved.statement.session.charger.area
    for hour in found.saved.span().hours() {
      if db.price(area, hour) is not none { continue }
      gaps.add(Gap { day: oslo.date_at(hour * 60), area })
    }
  }

  gaps.keys().sorted_by(gap => (gap.day.day_number(), Int(gap.area)))
}

pub type Verdict = accept | send_back

// `seen` is the claim and its range as the clerk saw them. It's only compared, and never saved.
export mutation decide(
  _: Staff,
  edit db: State,
  edit tx: Tx,
  seen: Seen<ClaimRow>,
  verdict: Verdict,
  remark: Remark,
) {
  found = access.writer(tx).claim_to_decide(db, seen.value.id)
  seen.check_unchanged(row_of(db, found))
  save_verdict(edit db, tx, found, verdict, remark)
}

// Accepts all of these claims, or none. Each has to be one that needs no closer look.
export mutation accept_routine(_: Staff, edit db: State, edit tx: Tx, seen: Seen<List<ClaimRow>>) {
  clerk = access.writer(tx)
  ids = seen.value.map(row => row.id)
  rows = ids.map(id => row_of(db, clerk.claim_to_decide(db, id)))
  seen.check_unchanged(rows)
  if not rows.all(row => row.is_routine) {
    fail calls.invalid("One of those claims needs a closer look, so open it to decide.")
  }

  for id in ids {
    invariant every other: Text {
      db.claims.row(other) == (old db).claims.row(other) or is_decided(old db, db, other)
    }

    save_verdict(edit db, tx, clerk.claim_to_decide(db, id), :accept, "")
  }
}

// The claim was waiting, and all that's new is its verdict.
spec fn is_decided(before: State, after: State, id: Text) -> Bool {
  was = access.claim_at(before, id) else return false
  now = access.claim_at(after, id) else return false
  was.saved.status is :waiting
    and now.saved.status is :returned | :accepted(_)
    and now.owner_id == was.owner_id
    and now.saved.statement == was.saved.statement
}

fn save_verdict(edit db: State, tx: Tx, found: Found, verdict: Verdict, remark: Remark) {
  if verdict is :send_back and remark.is_blank() {
    fail calls.invalid("Say what needs correcting.", field: "remark")
  }

  status: Status = match verdict {
    :accept => :accepted(acceptance_of(db, found.saved, tx.now, remark))
    :send_back => :returned
  }

  var saved = found.saved
  saved.move_to(status, tx.user_id, tx.now, remark)
  access.save(edit db, found.id, found.owner_id, saved)
}

fn acceptance_of(db: State, saved: Claim, now: Moment, remark: Str) -> Acceptance {
  session = saved.statement.session
  prices = appraisal.all_known(db.prices_for(session))
    else fail calls.invalid("Enter each hour's price before you accept this claim.")
  range = session.range(prices)
  if saved.statement.cost > range.highest and remark.is_blank() {
    fail calls.invalid("This is above the range, so say why you accept it.", field: "remark")
  }

  Acceptance { at: now, prices, range }
}

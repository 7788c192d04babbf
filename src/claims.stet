// What an employee does with their own claims.
import calls { Edit, Seen }
import server/backend { Now, Tx, User }
import ../share/oslo { WallTime }
import ../share/stage { Remark }
import ../share/units { Energy }
import ./access { Viewer }
import ./appraisal { Appraisal }
import ./claim_numbers
import ./entry { Entry }
import ./saved_claim { Claim, Statement, max_claims_a_year }
import ./session_prices { prices_for }
import ./state { State }

// Each correction adds to a claim's history, which would otherwise grow without end.
const max_corrections = 20

// Returns the new claim's id.
export mutation hand_in(edit db: State, edit tx: Tx, typed: Entry, remark: Remark = "") -> Text {
  employee = access.writer(tx)
  if employee.count_own_in_year(db, oslo.date_of(tx.now).year) >= max_claims_a_year {
    limit = max_claims_a_year.with_commas().replace(",", " ")
    fail calls.invalid("You've handed in {limit} claims this year, which is the most that you can.")
  }

  var saved = Claim { statement: read_statement(db, employee, tx.now, none, typed) }
  saved.move_to(:waiting, employee.id, tx.now, remark)
  id = tx.new_id()
  if not claim_numbers.add_number(edit db, employee.id, id) {
    fail calls.invalid("There are no claim numbers left for your account.")
  }

  access.add(edit db, id, employee.id, saved)
  id
}

// Hands a waiting or returned claim in again, against the charger that's now entered for its day.
export mutation correct(
  edit db: State,
  edit tx: Tx,
  id: Text,
  change: Edit<Entry>,
  remark: Remark = "",
) -> Entry {
  employee = access.writer(tx)
  var saved = employee.claim_to_change(db, id)
  if saved.history.count(event => event.stage is :waiting) > max_corrections {
    fail calls.invalid(
      "This has been corrected too many times. Withdraw it, and hand in a new claim."
    )
  }

  typed = change.over(entry.entry_of(saved.statement))
  saved.statement = read_statement(db, employee, tx.now, id, typed)
  saved.move_to(:waiting, employee.id, tx.now, remark)
  access.save(edit db, id, employee.id, saved)
  entry.entry_of(saved.statement)
}

export mutation withdraw(edit db: State, edit tx: Tx, id: Text, seen: Seen<Entry>) {
  employee = access.writer(tx)
  var saved = employee.claim_to_change(db, id)
  seen.check_unchanged(entry.entry_of(saved.statement))
  saved.move_to(:withdrawn, employee.id, tx.now, "")
  access.save(edit db, id, employee.id, saved)
}

fn read_statement(db: State, employee: Viewer, now: Moment, id: Str?, typed: Entry) -> Statement {
  // The rules can't see a request, so only this says that a claim is for what was typed.
  claim if succeeds {
    (result.session.energy, result.cost) == (typed.energy, typed.cost)
      and typed.plugged_in.minute() == result.session.span.start
      and typed.unplugged.minute() == result.session.span.end
  }

  Entry { plugged_in, unplugged, energy, cost } = typed
  session = entry.read_session(db, employee, now, id, plugged_in, unplugged, energy)
  Statement { session, cost }
}

// Someone who may not see the prices is only told that the session `fits`.
pub type Preview = refused(Text) | fits | possible(Appraisal)

// What handing in would come to, for a form that's being filled in.
export query preview(
  user: User,
  db: State,
  now: Now,
  id: Text,
  plugged_in: WallTime,
  unplugged: WallTime,
  energy: Energy,
) -> Preview {
  employee = access.viewer(user)
  session = entry.read_session(db, employee, now, id, plugged_in, unplugged, energy) catch refusal {
    return :refused(refusal.message)
  }

  if not employee.may_see_prices(:waiting) { return :fits }
  :possible(appraisal.appraise(session, prices_for(db, employee.id, session)))
}

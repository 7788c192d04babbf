// One claim, with all that's behind it.
import calls
import unicode
import server/backend { User }
import ../share/claim_row { ClaimRow }
import ../share/stage { Stage }
import ../share/units { Charger, ClaimNumber, Kroner, Kwh }
import ./access
import ./account
import ./appraisal { Appraisal }
import ./claim_lists
import ./claim_numbers { number_of }
import ./entry { Entry }
import ./overlaps
import ./saved_claim { Event }
import ./state { State }

// A step in a claim's history, and what the claim said afterward.
pub data Step {
  at: Moment,
  by_name: Text,
  stage: Stage,
  start: Int,
  end: Int,
  energy: Kwh,
  cost: Kroner,
  remark: Text,
}

pub data ClaimPage {
  row: ClaimRow,
  entry: Entry,
  charger: Charger,       // as it was when the claim was handed in
  appraisal: Appraisal?,  // none if the viewer may not see the prices
  history: List<Step>,
  withdrawn_after_return: List<ClaimNumber>,  // The claims that mark this one as returned before.
  is_own: Bool,
  refusal_to_change: Text?,
  may_decide: Bool,
}

export query open(user: User, db: State, id: Text) -> ClaimPage {
  viewer = access.viewer(user)
  found = viewer.claim_by_id(db, id)
  statement = found.saved.statement
  ClaimPage {
    row: claim_lists.row_of(db, viewer, found),
    entry: entry.entry_of(statement),
    charger: statement.session.charger,
    appraisal: if viewer.may_see_prices(found.saved.status.stage()) {
      appraisal.appraise(statement.session, appraisal.prices_of(db, found.owner_id, found.saved))
    } else {
      none
    },
    history: found.saved.history.map(event => step_of(db, event)),
    withdrawn_after_return: if viewer.may_see_marks(found.saved.status.stage()) {
      overlaps.withdrawn_after_return(db, viewer, found)
        .map(it => number_of(db, it.owner_id, it.id))
    } else {
      []
    },
    is_own: found.owner_id == viewer.id,
    refusal_to_change: viewer.refusal_to_change(found),
    may_decide: viewer.refusal_to_decide(found) is none,
  }
}

// Returns the claim's id. `number` is as it was typed.
export query find(user: User, db: State, number: Text) -> Text {
  refusal = calls.invalid("There's no such claim.", field: "number")
  wanted = read_number(number) else fail refusal
  access.viewer(user).id_with_number(db, wanted) else fail refusal
}

// A number that's copied from a spreadsheet may have no-break spaces.
pub fn read_number(typed: Str) -> Int? {
  unicode.words(typed).list().join("").bytes.parse_digits(10)
}

expect read_number(each("300001", " 3 00 001 ", "300\u{a0}001", "300\u{202f}001")) == 300_001
expect read_number(each("", " ", "abc", "-300001", "300001x", "300,001", "9".repeat(20))) is none

fn step_of(db: State, event: Event) -> Step {
  session = event.statement.session
  Step {
    at: event.at,
    by_name: account.name_of(db, event.by_id),
    stage: event.stage,
    start: session.span.start,
    end: session.span.end,
    energy: session.energy,
    cost: event.statement.cost,
    remark: event.remark,
  }
}

// Who may see and do what with a claim. Saved claims are private, and `Viewer.read` is the only way
// to look inside one, so every query, mutation and rule gets its claims from here.
import calls
import server/backend { Staff, Tx, User }
import server/private_rows { Private }
import ../share/stage { Stage }
import ./roles
import ./saved_claim { Claim }
import ./session { Span }
import ./state { State }

// Who is asking. Only this module can make one, so a query can't ask as someone else.
pub check Viewer { pub readonly id: Text, pub readonly is_clerk: Bool }

pub fn viewer(user: User) -> Viewer { Viewer { id: user.id, is_clerk: roles.is_clerk(user.role) } }

pub fn clerk(staff: Staff) -> Viewer { Viewer { id: staff.id, is_clerk: true } }

// The one that a change is being made for.
pub fn writer(tx: Tx) -> Viewer { Viewer { id: tx.user_id, is_clerk: roles.is_clerk(tx.role) } }

pub fn Viewer.may_see(self, employee_id: Str) -> Bool { @is_clerk or employee_id == @id }

// Returns none unless the claim is the viewer's own, or they're a clerk.
pub fn Viewer.read(self, stored: Private<Claim>) -> read Claim? {
  from stored

  claim (result is not none) == (stored.owner == @id or @is_clerk)

  stored.read(private_rows.read_as(if @may_see(stored.owner) { stored.owner } else { @id }))
}

// A claim that the viewer may see.
pub data Found { id: Text, owner_id: Text, saved: Claim }

fn Viewer.find_all(self, db: State, ids: [Text]) -> List<Found> {
  ids.filter_map(id => @find(db, id))
}

fn Viewer.find(self, db: State, id: Str) -> Found? {
  stored = try db.claims.get(id)
  Found { id, owner_id: stored.owner, saved: try @read(stored) }
}

// Someone else's claim gets the same answer as one that doesn't exist.
pub fn Viewer.claim_by_id(self, db: State, id: Str) -> Found {
  @find(db, id) else fail calls.not_found("There's no such claim.")
}

pub fn Viewer.claims_of(self, db: State, owner_id: Str) -> List<Found> {
  @find_all(db, db.claims.all_with_key(it => it.owner, owner_id).keys())
}

pub fn Viewer.claims_in(self, db: State, stage: Stage) -> List<Found> {
  @find_all(db, db.claims.all_with_key(it => it.stage, stage.name).keys())
}

pub fn Viewer.claims_accepted(self, db: State, from: Moment, until: Moment) -> List<Found> {
  @find_all(db, db.claims.all_by(it => it.accepted_at).from(from).before(until).keys())
}

// Finds a claim of the viewer's own that already holds some of these minutes.
pub fn Viewer.clash(self, db: State, span: Span, except_id: Str) -> Found? {
  @claims_of(db, @id).first_where(it => it.id != except_id and it.saved.holds_any_of(span))
}

// Returns why the viewer can't correct or withdraw this claim, or none if they can.
pub fn Viewer.refusal_to_change(self, found: Found) -> Text? {
  claim (result is none) == (found.owner_id == @id and found.saved.status is :waiting | :returned)

  stage = found.saved.status.stage()
  if found.owner_id != @id {
    return "Only the employee who handed in a claim can change it."
  }

  if not stage.is_open() {
    return "This claim has been {stage.name}, so it can't be changed."
  }

  none
}

pub fn Viewer.claim_to_change(self, db: State, id: Str) -> Claim {
  found = @claim_by_id(db, id)
  if @refusal_to_change(found) is some(reason) { fail calls.forbidden(reason) }
  found.saved
}

// Returns why the viewer can't accept or return this claim, or none if they can.
pub fn Viewer.refusal_to_decide(self, found: Found) -> Text? {
  claim (result is none) == (@is_clerk and found.owner_id != @id and found.saved.status is :waiting)

  stage = found.saved.status.stage()
  if not @is_clerk { return "Only a clerk can accept or return a claim." }
  if stage is not :waiting { return "This claim has already been {stage.name}." }
  if found.owner_id == @id { return "Another clerk has to decide on your own claim." }
  none
}

pub fn Viewer.claim_to_decide(self, db: State, id: Str) -> Found {
  found = @claim_by_id(db, id)
  if @refusal_to_decide(found) is some(reason) { fail calls.forbidden(reason) }
  found
}

// Who may see and do what with a claim. Saved claims are private, and `Viewer.read` is the only way
// to look inside one, so every query, mutation and rule gets its claims from here.
import calls
import server/backend { Staff, Tx, User }
import server/private_rows { Private }
import ../share/stage { Stage }
import ./roles
import ./saved_claim { Claim }
import ./state { State }

// Who is asking. Only this module can make one, so a query can't ask as someone else.
pub check Viewer { pub readonly id: Text, pub readonly is_clerk: Bool }

pub fn viewer(user: User) -> Viewer { Viewer { id: user.id, is_clerk: roles.is_clerk(user.role) } }

pub fn clerk(staff: Staff) -> Viewer { Viewer { id: staff.id, is_clerk: true } }

// The one that a change is being made for.
pub fn writer(tx: Tx) -> Viewer { Viewer { id: tx.user_id, is_clerk: roles.is_clerk(tx.role) } }

pub fn Viewer.may_see(self, employee_id: Str) -> Bool { @is_clerk or employee_id == @id }

// Which hours have prices can give away a colleague's night, so an employee only sees those that
// their accepted claims keep. A range, and how a cost compares with it, would tell as much.
pub fn Viewer.may_see_prices(self, stage: Stage) -> Bool { @is_clerk or stage is :accepted }

// A mark tells a clerk to look closer at a claim. "Charger changed" is the only one for everyone.
pub fn Viewer.may_see_marks(self, stage: Stage) -> Bool { @is_clerk and stage is :waiting }

// That's the employee's chargers and tariffs.
pub fn Viewer.may_change_home(self, employee_id: Str) -> Bool { @is_clerk and employee_id != @id }

pub fn Viewer.check_may_change_home(self, employee_id: Str, what: Str) {
  if not @may_change_home(employee_id) {
    fail calls.forbidden("Another clerk has to enter or change your own {what}.")
  }
}

// Returns none unless the claim is the viewer's own, or they're a clerk.
pub fn Viewer.read(self, stored: Private<Claim>) -> read Claim? {
  from stored

  claim (result is not none) == (stored.owner == @id or @is_clerk)

  stored.read(private_rows.read_as(if @may_see(stored.owner) { stored.owner } else { @id }))
}

// A claim that the viewer may see.
pub data Found { id: Text, owner_id: Text, saved: Claim }

// The claim that's saved under an id, whoever owns it. Only proofs can call this.
pub spec fn claim_at(db: State, id: Text) -> Found? {
  stored = try db.claims.row(id)
  Found { id, owner_id: stored.owner, saved: try stored.read(private_rows.read_as(stored.owner)) }
}

// The claim under this id is `found`, and nothing else has changed.
pub spec fn is_only_change(before: State, after: State, found: Found) -> Bool {
  claim_at(after, found.id) == found
    and after.claims.differs_only_at(before.claims, found.id)
    and identical(after, State { ..before, claims: after.claims })
    and every id: Text {
      id == found.id or claim_at(after, id) == claim_at(before, id)
    }
}

// The mutations save claims through these two, whose claims are what the rules' proofs start from.
pub fn add(edit db: State, id: Str, owner_id: Str, saved: Claim) {
  claim (old db).claims.row(id) is none
    and is_only_change(old db, db, Found { id, owner_id, saved })
  claim every key: (Text, Int) {
    db.claims.count_by(it => it.owner_and_year, key)
      <= (old db).claims.count_by(it => it.owner_and_year, key) + 1
  }

  db.claims.insert(id, Private(owner_id, saved))
}

pub fn save(edit db: State, id: Str, owner_id: Str, saved: Claim) {
  claim is_only_change(old db, db, Found { id, owner_id, saved })

  db.claims.put(id, Private(owner_id, saved))
}

fn Viewer.find_all(self, db: State, ids: [Text]) -> List<Found> {
  claim every found in result { ids.has(found.id) and @find(db, found.id) == found }
  claim every id in ids { @find(db, id) is none or result.any(it => it.id == id) }
  claim if ids.all_distinct(id => id) { result.all_distinct(it => it.id) }
  claim if ids.strictly_sorted((a, b) => a < b) { result.strictly_sorted((a, b) => a.id < b.id) }

  ids.filter_map(id => @find(db, id))
}

fn Viewer.find(self, db: State, id: Str) -> Found? {
  claim result == if claim_at(db, id) is some(it) and @may_see(it.owner_id) { it } else { none }

  stored = try db.claims.get(id)
  Found { id, owner_id: stored.owner, saved: try @read(stored) }
}

// Someone else's claim gets the same answer as one that doesn't exist.
pub fn Viewer.claim_by_id(self, db: State, id: Str) -> Found {
  @find(db, id) else fail calls.not_found("There's no such claim.")
}

// Returns the id of the claim that has this number, if the viewer may see it.
pub fn Viewer.id_with_number(self, db: State, number: Int) -> Text? {
  claim if result is some(id) {
    any owner_id: Text {
      @may_see(owner_id) and db.numbers.row((owner_id, id)) == number
    }
  } else {
    every key: (Text, Text) { not @may_see(key.0) or db.numbers.row(key) != number }
  }

  // A proof that starts from any rows at all has to be told which it is if several have the number.
  claim if not @is_clerk and result is some(id) {
    every other: Text { other >= id or db.numbers.row((@id, other)) != number }
  }

  // Numbers can be guessed, so an employee only searches their own. Finding a colleague's and then
  // refusing it would take a time that tells that it's there.
  keys = if @is_clerk {
    db.numbers.all_with_key(it => it.number, number).keys()
  } else {
    db.numbers.keys_in(:under(@id))
  }

  keys.first_where(key => db.numbers.get(key) == number)?.1
}

pub fn Viewer.claims_of(self, db: State, owner_id: Str) -> List<Found> {
  claim every found in result {
    claim_at(db, found.id) == found and found.owner_id == owner_id and @may_see(owner_id)
  }

  claim every id: Text {
    if @may_see(owner_id) and claim_at(db, id)?.owner_id == owner_id {
      result.any(it => it.id == id)
    }
  }

  claim result.strictly_sorted((a, b) => a.id < b.id)

  @find_all(db, db.claims.all_with_key(it => it.owner, owner_id).keys())
}

pub fn Viewer.claims_in(self, db: State, stage: Stage) -> List<Found> {
  claim if stage is :waiting {
    every found in result {
      claim_at(db, found.id) == found and found.saved.status is :waiting
    }
  }

  claim every id: Text {
    if stage is :waiting
        and @is_clerk
        and claim_at(db, id) is some(it)
        and it.saved.status is :waiting {
      result.has(it)
    }
  }

  @find_all(db, db.claims.all_with_key(it => it.stage, stage.name).keys())
}

// The oldest comes first.
pub fn Viewer.claims_withdrawn_after_return(self, db: State, owner_id: Str) -> List<Found> {
  claim every found in result {
    claim_at(db, found.id) == found
      and found.owner_id == owner_id
      and found.saved.is_withdrawn_after_return()
  }

  claim every id: Text {
    if @is_clerk
        and claim_at(db, id) is some(it)
        and it.owner_id == owner_id
        and it.saved.is_withdrawn_after_return() {
      result.has(it)
    }
  }

  @find_all(db, db.claims.all_with_key(it => it.withdrawn_after_return, owner_id).keys())
}

pub fn Viewer.count_own_returned(self, db: State) -> Int {
  db.claims.count_by(it => it.returned_to, @id)
}

pub fn Viewer.count_own_in_year(self, db: State, year: Int) -> Int {
  db.claims.count_by(it => it.owner_and_year, (@id, year))
}

// The list has each claim that was accepted in that time just once, and no others.
pub spec fn are_accepted_between(db: State, from: Moment, until: Moment, list: [Found]) -> Bool {
  has_no_others = every found in list {
    claim_at(db, found.id) == found and found.saved.is_accepted_between(from, until)
  }

  has_each = every id: Text {
    if claim_at(db, id) is some(found) and found.saved.is_accepted_between(from, until) {
      list.any(it => it.id == id)
    }
  }

  has_no_others and has_each and list.all_distinct(it => it.id)
}

pub fn Viewer.claims_accepted(self, db: State, from: Moment, until: Moment) -> List<Found> {
  claim if @is_clerk { are_accepted_between(db, from, until, result) }

  // The index gives each id once, but a proof only knows that of a Set.
  ids = Set.of(ids_accepted(db, from, until)).keys()
  @find_all(db, ids)
}

fn ids_accepted(db: State, from: Moment, until: Moment) -> List<Text> {
  claim every id in result {
    db.claims.row(id) is some(stored) and accepted_at(stored) is some(at) and from <= at < until
  }

  claim every id: Text {
    if db.claims.row(id) is some(stored)
        and accepted_at(stored) is some(at)
        and from <= at < until {
      result.has(id)
    }
  }

  db.claims.all_by(it => it.accepted_at).from(from).before(until).keys()
}

// Returns why the viewer can't correct or withdraw this claim, or none if they can.
pub fn Viewer.refusal_to_change(self, found: Found) -> Text? {
  claim (result is none) == (found.owner_id == @id and found.saved.status is :waiting | :returned)

  stage = found.saved.status.stage()
  if found.owner_id != @id {
    return "Only the employee who handed in a claim can change it."
  }

  if not stage.is_open() {
    return "This claim has been {stage.name}, so it can't be changed."
  }

  none
}

pub fn Viewer.claim_to_change(self, db: State, id: Str) -> Claim {
  found = @claim_by_id(db, id)
  if @refusal_to_change(found) is some(reason) { fail calls.forbidden(reason) }
  found.saved
}

// Returns why the viewer can't accept or return this claim, or none if they can.
pub fn Viewer.refusal_to_decide(self, found: Found) -> Text? {
  claim (result is none) == (@is_clerk and found.owner_id != @id and found.saved.status is :waiting)

  stage = found.saved.status.stage()
  if not @is_clerk { return "Only a clerk can accept or return a claim." }
  if stage is not :waiting { return "This claim has already been {stage.name}." }
  if found.owner_id == @id { return "Another clerk has to decide on your own claim." }
  none
}

pub fn Viewer.claim_to_decide(self, db: State, id: Str) -> Found {
  found = @claim_by_id(db, id)
  if @refusal_to_decide(found) is some(reason) { fail calls.forbidden(reason) }
  found
}

// ## What the claims' indexes go by, for their proofs

pub spec fn accepted_at(stored: Private<Claim>) -> Moment? {
  opaque
  saved = try stored.read(private_rows.read_as(stored.owner))
  if saved.status is :accepted(acceptance) { acceptance.at } else { none }
}

pub spec fn year_of(stored: Private<Claim>) -> Int? {
  opaque
  (try stored.read(private_rows.read_as(stored.owner))).year()
}

pub spec fn is_waiting(stored: Private<Claim>) -> Bool {
  opaque
  stored.read(private_rows.read_as(stored.owner)) is some(saved) and saved.status is :waiting
}

pub spec fn is_withdrawn_after_return(stored: Private<Claim>) -> Bool {
  opaque
  stored.read(private_rows.read_as(stored.owner)) is some(saved)
    and saved.is_withdrawn_after_return()
}

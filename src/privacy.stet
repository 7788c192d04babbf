// Proves that nothing an employee is sent depends on a colleague's claims or tariffs, or on the
// prices that are entered. Each function here makes a call in two worlds, which differ in those,
// and compares the outcomes. Nothing calls them. Add one for each new export that an employee may
// use.
import calls { Edit, Seen }
import time { Date }
import server/backend { Now, Tx, User }
import server/private_rows { Private }
import server/store
import ../share/oslo { WallTime }
import ../share/stage { Remark }
import ../share/tariff { Tariff }
import ../share/units { ClaimNumber, Energy }
import ./access { Found, Viewer, claim_at }
import ./account
import ./claim_lists
import ./claim_numbers
import ./claim_page
import ./claims
import ./entry { Entry }
import ./homes { dated_list }
import ./roles { Role }
import ./saved_claim { Claim }
import ./session { Session }
import ./state { SavedPrice, State }

// Puts any claim at all under an id, or with none, takes away the one that's there. So this covers
// whether there's a claim, its times and amounts, its stage and its history. It also puts any
// prices at all in place of those that are entered, and puts or takes away a tariff and a
// claim's number as it does a claim.
pub data Secret {
  id: Text,
  row: Private<Claim>?,
  prices: store.Table<(Text, Int), SavedPrice>,
  tariff_key: (Text, Date),
  tariff: Tariff?,
  number_key: (Text, Text),
  number: ClaimNumber?,
}

// Returns none if the caller has a right to know the difference. This doesn't ask src/access.stet,
// or a mistake there would change the rule along with the code.
fn other_world(db: State, caller_id: Str, rank: Int, secret: Secret) -> State? {
  if rank != Role.employee.rank() { return none }
  if secret.row?.owner == caller_id or db.claims.get(secret.id)?.owner == caller_id { return none }
  if secret.tariff_key.0 == caller_id or secret.number_key.0 == caller_id { return none }

  var other = copy db
  other.prices = copy secret.prices
  if secret.row is some(row) {
    other.claims.put(secret.id, row)
  } else {
    other.claims.remove(secret.id)
  }

  if secret.tariff is some(tariff) {
    other.tariffs.put(secret.tariff_key, tariff)
  } else {
    other.tariffs.remove(secret.tariff_key)
  }

  if secret.number is some(number) {
    other.numbers.put(secret.number_key, number)
  } else {
    other.numbers.remove(secret.number_key)
  }

  other
}

// A refusal can give a secret away too, so those are compared as well.
type Outcome<T, E> = replied(T) | refused(E)

fn outcome<T, E>(f: fn() -> T fails E) -> Outcome<T, E> {
  :replied(f() catch refusal { return :refused(refusal) })
}

// ## Queries

pub fn counts_tell_nothing(db: State, user: User, secret: Secret) -> ProofOnly<Bool> fails nothing {
  claim result

  other = other_world(db, user.id, user.role, secret) else return proof_only(true)
  first = outcome(() => claim_lists.to_do(user, db))
  second = outcome(() => claim_lists.to_do(user, other))
  proof_only(identical(first, second))
}

pub fn claim_page_tells_nothing(db: State, user: User, secret: Secret, id: Text) -> ProofOnly<Bool>
    fails nothing {
  claim result

  other = other_world(db, user.id, user.role, secret) else return proof_only(true)
  first = outcome(() => claim_page.open(user, db, id))
  second = outcome(() => claim_page.open(user, other, id))
  proof_only(identical(first, second))
}

pub fn finding_tells_nothing(db: State, user: User, secret: Secret, number: Text) -> ProofOnly<Bool>
    fails nothing {
  claim result

  other = other_world(db, user.id, user.role, secret) else return proof_only(true)
  if claim_page.read_number(number) is some(it) {
    viewer = access.viewer(user)
    (id, other_id) = (viewer.id_with_number(db, it), viewer.id_with_number(other, it))
    prove id == other_id
  }

  first = outcome(() => claim_page.find(user, db, number))
  second = outcome(() => claim_page.find(user, other, number))
  proof_only(identical(first, second))
}

pub fn ledger_tells_nothing(
  db: State,
  user: User,
  secret: Secret,
  now: Now,
  id: Text?,
) -> ProofOnly<Bool> fails nothing {
  claim result

  other = other_world(db, user.id, user.role, secret) else return proof_only(true)
  viewer = access.viewer(user)
  own = own_claims(db, other, viewer)
  rows = own.map(found => claim_lists.row_of(db, viewer, found))
  other_rows = own.map(found => claim_lists.row_of(other, viewer, found))
  prove every i in 0..own.size { rows[i] == other_rows[i] }
  same_tariffs(db, other, viewer.id)
  first = outcome(() => claim_lists.ledger(user, db, now, id))
  second = outcome(() => claim_lists.ledger(user, other, now, id))
  proof_only(identical(first, second))
}

pub fn preview_tells_nothing(
  db: State,
  user: User,
  secret: Secret,
  now: Now,
  id: Text,
  from: WallTime,
  to: WallTime,
  energy: Energy,
) -> ProofOnly<Bool> fails nothing {
  claim result

  other = other_world(db, user.id, user.role, secret) else return proof_only(true)
  _ = own_claims(db, other, access.viewer(user))
  first = outcome(() => claims.preview(user, db, now, id, from, to, energy))
  second = outcome(() => claims.preview(user, other, now, id, from, to, energy))
  proof_only(identical(first, second))
}

pub fn own_account_tells_nothing(db: State, user: User, secret: Secret) -> ProofOnly<Bool>
    fails nothing {
  claim result

  other = other_world(db, user.id, user.role, secret) else return proof_only(true)
  first = outcome(() => account.me(user, db))
  second = outcome(() => account.me(user, other))
  proof_only(identical(first, second))
}

// ## Mutations

// Makes a change to a copy, and returns that with the reply.
fn dry_run<T, E>(
  db: State,
  tx: Tx,
  f: fn(edit State, edit Tx) -> T fails E,
) -> Outcome<(T, State), E> {
  var world = copy db, own_tx = copy tx

  // allow(lost-edit): it's a dry run.
  reply = f(edit world, edit own_tx) catch refusal { return :refused(refusal) }
  :replied((reply, world))
}

// If it was saved, the worlds still differ in the secret alone, so later calls tell nothing either.
spec fn are_alike<T, E>(
  first: Outcome<(T, State), E>,
  second: Outcome<(T, State), E>,
  secret: Secret,
) -> Bool {
  :replied((reply, db)) = first else return identical(first, second)
  :replied((other_reply, other)) = second else return false
  identical(reply, other_reply)
    and identical(other, State {
      ..db,
      claims: other.claims,
      prices: secret.prices,
      tariffs: other.tariffs,
      numbers: other.numbers,
    })
    and other.tariffs.differs_only_at(db.tariffs, secret.tariff_key)
    and other.numbers.differs_only_at(db.numbers, secret.number_key)
    and every id: Text { id == secret.id or claim_at(db, id) == claim_at(other, id) }
}

// All that's new is this claim and its number.
spec fn is_only_addition(before: State, after: State, found: Found, number: ClaimNumber) -> Bool {
  key = (found.owner_id, found.id)
  after.numbers.row(key) == number
    and after.numbers.differs_only_at(before.numbers, key)
    and access.is_only_change(State { ..before, numbers: after.numbers }, after, found)
}

// A new claim's id is random, so this compares what's saved under it.
pub fn handing_in_tells_nothing(
  db: State,
  tx: Tx,
  secret: Secret,
  typed: Entry,
  remark: Remark,
) -> ProofOnly<Bool> fails nothing {
  claim result

  other = other_world(db, tx.user_id, tx.role, secret) else return proof_only(true)
  _ = own_claims(db, other, access.writer(tx))
  reading = outcome(() => session_in(db, tx, none, typed))
  other_reading = outcome(() => session_in(other, tx, none, typed))
  prove identical(reading, other_reading)
  (employee, year) = (access.writer(tx), oslo.date_of(tx.now).year)
  (count, other_count) =
    (employee.count_own_in_year(db, year), employee.count_own_in_year(other, year))
  prove count == other_count
  (next, other_next) =
    (claim_numbers.next_for(db, employee.id), claim_numbers.next_for(other, employee.id))
  prove next == other_next
  first = dry_run(db, tx, (world, it) => claims.hand_in(edit world, edit it, typed, remark))
  second = dry_run(other, tx, (world, it) => claims.hand_in(edit world, edit it, typed, remark))
  :replied((id, after)) = first else return proof_only(identical(first, second))
  :replied((other_id, other_after)) = second else return proof_only(false)
  proof_only(
    claim_at(after, id) is some(found)
      and after.numbers.row((found.owner_id, id)) is some(number)
      and is_only_addition(db, after, found, number)
      and is_only_addition(other, other_after, Found { ..found, id: other_id }, number)
  )
}

pub fn correcting_tells_nothing(
  db: State,
  tx: Tx,
  secret: Secret,
  id: Text,
  change: Edit<Entry>,
  remark: Remark,
) -> ProofOnly<Bool> fails nothing {
  claim result

  other = other_world(db, tx.user_id, tx.role, secret) else return proof_only(true)
  employee = access.writer(tx)
  typed = outcome(() => change.over(entry.entry_of(employee.claim_to_change(db, id).statement)))
  _ = own_claims(db, other, employee)
  if typed is :replied(it) {
    reading = outcome(() => session_in(db, tx, id, it))
    other_reading = outcome(() => session_in(other, tx, id, it))
    prove identical(reading, other_reading)
  }

  first = dry_run(db, tx, (world, it) => claims.correct(edit world, edit it, id, change, remark))
  second =
    dry_run(other, tx, (world, it) => claims.correct(edit world, edit it, id, change, remark))
  proof_only(are_alike(first, second, secret))
}

pub fn withdrawing_tells_nothing(
  db: State,
  tx: Tx,
  secret: Secret,
  id: Text,
  seen: Seen<Entry>,
) -> ProofOnly<Bool> fails nothing {
  claim result

  other = other_world(db, tx.user_id, tx.role, secret) else return proof_only(true)
  first = dry_run(db, tx, (world, it) => claims.withdraw(edit world, edit it, id, seen))
  second = dry_run(other, tx, (world, it) => claims.withdraw(edit world, edit it, id, seen))
  proof_only(are_alike(first, second, secret))
}

// ## Steps for those proofs

fn session_in(db: State, tx: Tx, id: Str?, typed: Entry) -> Session {
  Entry { plugged_in, unplugged, energy, .. } = typed
  entry.read_session(db, access.writer(tx), tx.now, id, plugged_in, unplugged, energy)
}

// A proof can't tell that an index finds the same rows in both worlds. But both lists have the same
// claims, in the order of their ids.
fn own_claims(db: State, other: State, viewer: Viewer) -> List<Found> {
  proved require every id: Text {
    if claim_at(db, id)?.owner_id == viewer.id or claim_at(other, id)?.owner_id == viewer.id {
      claim_at(db, id) == claim_at(other, id)
    }
  }

  claim identical(result, viewer.claims_of(db, viewer.id))
  claim identical(result, viewer.claims_of(other, viewer.id))

  (first, second) = (viewer.claims_of(db, viewer.id), viewer.claims_of(other, viewer.id))
  proof same_members_sorted(first, second, (a, b) => a.id < b.id)
  first
}

// The same goes for a walk over the employee's tariffs.
fn same_tariffs(db: State, other: State, employee_id: Str) {
  proved require every day: Date {
    db.tariffs.row((employee_id, day)) == other.tariffs.row((employee_id, day))
  }

  claim identical(dated_list(db.tariffs, employee_id), dated_list(other.tariffs, employee_id))

  (first, second) = (dated_list(db.tariffs, employee_id), dated_list(other.tariffs, employee_id))
  proof same_members_sorted(first, second, (a, b) => a.first_day < b.first_day)
}

// Gives each claim a number. With one counter for everyone, the gaps in an employee's numbers would
// tell them when colleagues hand in claims. So each account has a series of its own, and a number
// is that and then five digits that count the account's claims.
import server/rules
import ../share/units { ClaimNumber }
import ./state { State, database }

// That's room for 50 years at the yearly limit, and leaves four digits for the series.
const series_size = 100_000

// An account gets this when it's added. If that waited for its first claim, the series would tell
// how many colleagues had claimed by then.
pub fn add_series(edit db: State, account_id: Str) {
  if not db.series.has(account_id) { db.series.insert(account_id, db.series.size() + 1) }
}

// Returns none if the employee's series is used up, or is too high for nine digits.
pub fn next_for(db: State, employee_id: Str) -> ClaimNumber? {
  series = try db.series.get(employee_id)
  place = db.numbers.count_under(employee_id) + 1
  if place >= series_size { return none }
  ClaimNumber.of(series * series_size + place)
}

// ## What was saved before there were numbers

// This runs as the server starts, before anyone can hand in a claim. If it's cut short, the next
// start carries on from there.
pub fn catch_up() {
  accounts = without_series(database.state())
  if not accounts.is_empty() {
    database.change(rules.no_caller(), (db, _) => {
      for id in accounts { add_series(edit db, id) }
    })
  }

  // One change can only write so much.
  for ids in without_number(database.state()).chunks(10_000) {
    database.change(rules.no_caller(), (db, _) => {
      for id in ids { add_number(edit db, id) }
    })
  }
}

// That's whether or not they have any claims, in the order that they were added.
fn without_series(db: State) -> List<Text> {
  db.names.all().keys().filter(id => not db.series.has(id))
}

// Ids sort by when they were made, so these are in the order that they were first handed in.
fn without_number(db: State) -> List<Text> {
  if db.numbers.size() == db.claims.size() { return [] }
  db.claims.all().keys().filter(id => not db.numbers.has((owner_of(db, id), id)))
}

fn add_number(edit db: State, id: Str) {
  owner_id = owner_of(db, id)
  number = next_for(db, owner_id) else panic("a saved claim's employee has no numbers left")
  db.numbers.insert((owner_id, id), number)
}

fn owner_of(db: State, id: Str) -> Text {
  db.claims.get(id)?.owner else panic("that id is in the table")
}

// Gives each claim a number. With one counter for everyone, the gaps in an employee's numbers would
// tell them when colleagues hand in claims. So each account has a series of its own, and a number
// is that and then five digits that count the account's claims.
import server/rules
import server/store
import ../share/units { ClaimNumber }
import ./state { NumberIndexes, State, database }

// That's room for 50 years at the yearly limit, and leaves four digits for the series.
const series_size = 100_000

// An account gets this when it's added. If that waited for its first claim, the series would tell
// how many colleagues had claimed by then.
pub fn add_series(edit db: State, account_id: Str) {
  claim identical(db, State { ..old db, series: db.series })
  claim db.series.differs_only_at((old db).series, account_id)
  claim if (old db).series.row(account_id) is not none {
    identical(db, old db)
  } else {
    db.series.row(account_id) == (old db).series.size() + 1
  }

  claim if are_valid((old db).series, (old db).numbers) { are_valid(db.series, db.numbers) }

  if not db.series.has(account_id) { db.series.insert(account_id, db.series.size() + 1) }
}

// Gives the claim its employee's next number. Returns false if they have none left.
pub fn add_number(edit db: State, owner_id: Str, id: Str) -> Bool {
  claim identical(db, State { ..old db, numbers: db.numbers })
  claim db.numbers.differs_only_at((old db).numbers, (owner_id, id))
  claim result == (next_for(old db, owner_id) is not none)
  claim if result {
    (old db).numbers.row((owner_id, id)) is none
      and db.numbers.row((owner_id, id)) == next_for(old db, owner_id)
  } else {
    identical(db, old db)
  }

  claim if are_valid((old db).series, (old db).numbers) { are_valid(db.series, db.numbers) }
  claim if are_valid((old db).series, (old db).numbers) and result {
    db.numbers.row((owner_id, id)) is some(number)
      and has_only_numbers_below(old db, owner_id, number)
  }

  number = next_for(db, owner_id) else return false
  db.numbers.insert((owner_id, id), number)
  true
}

// Returns none if the employee's series is used up, or is too high for nine digits.
pub fn next_for(db: State, employee_id: Str) -> ClaimNumber? {
  series = try db.series.get(employee_id)
  place = db.numbers.count_under(employee_id) + 1
  if place >= series_size { return none }
  ClaimNumber.of(series * series_size + place)
}

// A claim gets one when it's handed in, or else before the server takes any calls.
pub fn number_of(db: State, owner_id: Str, id: Str) -> ClaimNumber {
  db.numbers.get((owner_id, id)) else panic("every claim has a number")
}

pub spec fn has_only_numbers_below(db: State, owner_id: Str, number: Int) -> Bool {
  opaque
  every key: (Text, Text) {
    if key.0 == owner_id and db.numbers.row(key) is some(it) { it < number }
  }
}

// ## Why no two claims have the same number

type Series = store.Table<Text, Int>
type Numbers = store.Table<(Text, Text), ClaimNumber, store.InMemory, NumberIndexes>

// Each account's series is its own, and its numbers have only come as far in that as their count.
// So the next one is free, and higher than the rest. `State.rules` proves that this stays true.
pub spec fn are_valid(series: Series, numbers: Numbers) -> Bool {
  opaque
  are_apart = every first: Text {
    if series.row(first) is some(it) {
      it <= series.count_in(:all)
        and every second: Text { first == second or series.row(second) != it }
    }
  }

  are_in_series = every key: (Text, Text) {
    if numbers.row(key) is some(number) {
      series.row(key.0) == number / series_size
        and number % series_size <= numbers.count_in(:under(key.0))
    }
  }

  are_apart and are_in_series and none_is_shared(numbers)
}

// The harm that all this is there to prevent, whoever's the claims are and whatever became of them.
spec fn none_is_shared(numbers: Numbers) -> Bool {
  every first: (Text, Text) {
    every second: (Text, Text) {
      first == second or numbers.row(first) is none or numbers.row(first) != numbers.row(second)
    }
  }
}

// That's on a new server, or one whose data is from before there were numbers.
pub proof fn valid_at_first() { claim are_valid(State {}.series, State {}.numbers) }

// ## What was saved before there were numbers

// This runs as the server starts, before anyone can hand in a claim. If it's cut short, the next
// start carries on from there.
pub fn catch_up() {
  accounts = without_series(database.state())
  if not accounts.is_empty() {
    database.change(rules.no_caller(), (db, _) => {
      spec was = db
      for id in accounts {
        invariant if are_valid(was.series, was.numbers) { are_valid(db.series, db.numbers) }

        add_series(edit db, id)
      }
    })
  }

  // One change can only write so much.
  for ids in without_number(database.state()).chunks(10_000) {
    database.change(rules.no_caller(), (db, _) => {
      spec was = db
      for id in ids {
        invariant if are_valid(was.series, was.numbers) { are_valid(db.series, db.numbers) }

        number_old_claim(edit db, id)
      }
    })
  }
}

// That's whether or not they have any claims, in the order that they were added.
fn without_series(db: State) -> List<Text> {
  db.names.all().keys().filter(id => not db.series.has(id))
}

// Ids sort by when they were made, so these are in the order that they were first handed in.
fn without_number(db: State) -> List<Text> {
  if db.numbers.size() == db.claims.size() { return [] }
  db.claims.all().keys().filter(id => not db.numbers.has((owner_of(db, id), id)))
}

fn number_old_claim(edit db: State, id: Str) {
  if not add_number(edit db, owner_of(db, id), id) {
    panic("a saved claim's employee has no numbers left")
  }
}

fn owner_of(db: State, id: Str) -> Text {
  db.claims.get(id)?.owner else panic("that id is in the table")
}

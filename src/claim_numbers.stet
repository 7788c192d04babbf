// Gives each claim a number. With one counter for everyone, the gaps in an employee's numbers would
// tell them when colleagues hand in claims. So each account has a series of its own, and a number
// is that and then five digits that count the account's claims.
import ../share/units { ClaimNumber }
import ./state { State }

// That's room for 50 years at the yearly limit, and leaves four digits for the series.
const series_size = 100_000

// An account gets this when it's added. If that waited for its first claim, the series would tell
// how many colleagues had claimed by then.
pub fn add_series(edit db: State, account_id: Str) {
  if not db.series.has(account_id) { db.series.insert(account_id, db.series.size() + 1) }
}

// Returns none if the employee's series is used up, or is too high for nine digits.
pub fn next_for(db: State, employee_id: Str) -> ClaimNumber? {
  series = try db.series.get(employee_id)
  place = db.numbers.count_under(employee_id) + 1
  if place >= series_size { return none }
  ClaimNumber.of(series * series_size + place)
}

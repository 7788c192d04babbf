// A charger or a tariff, with its first day.
import zone
import ./oslo { Day }

// It applies from that day's midnight until the employee's next one begins.
pub data Dated<T> { key first_day: Day, value: T }

// Gives "1 January 2026".
pub fn Dated.first_day_text(self) -> Text { zone.format("%-d %B %Y", @first_day.start_of_day()) }

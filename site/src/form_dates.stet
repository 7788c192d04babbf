// The dates of a new claim that isn't finished. The page puts back what was typed by itself, but
// not a date that the form suggested, nor one that was typed and came out the same.
import json { Json }

// `opened_at` is the form's key, so that no other form's typing is put back beside these dates.
pub data FormDates {
  opened_at: Moment,
  first: Text = "",
  last: Text = "",
  has_chosen_last_day: Bool = false,
}

pub FormDates is Json

const storage_key = "new claim's dates"

// Each tab has its own, and a new tab takes over the latest, since that one's may have been closed.
pub fn load() -> FormDates? {
  text = Storage.get(:session, storage_key) else try Storage.get(:local, storage_key)
  json.try_decode<FormDates>(text)
}

// If the browser refuses, the form gets a new key next time, so its typing is only quoted.
pub fn save(dates: FormDates?) {
  text = dates.map(it => json.encode(it))
  _ = Storage.set(:session, storage_key, text)
  _ = Storage.set(:local, storage_key, text)
}

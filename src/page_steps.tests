// What the scenes of several files do on a page.
import test_tabs { BrowserTab, css }

pub fn sign_in_by_form(tab: BrowserTab, name: Str, password: Str) {
  tab.type("Email", "{name}@example.com")
  tab.type("Password", password)
  tab.click("Sign in")
}

// Fills in a claim's form from the top, by default for `night()`. A time that's given without its
// date, such as "06:17", leaves that date as the form has it.
pub fn type_claim(
  tab: BrowserTab,
  from: Str = "2026-12-01 20:00",
  to: Str = "2026-12-01 23:00",
  energy: Str = "9",
  cost: Str = "6",
) {
  for (label, typed) in [("Plugged in", from), ("Unplugged", to)] {
    (date, time) = typed.cut(' ')
    if time is not none { tab.type("{label} on", date) }
    tab.type("{label} at", time else typed)
  }

  tab.type("Energy (kWh)", energy)
  tab.type("Cost (kr)", cost)
}

// Opens "Hour by hour", and returns the cells of each hour's parts.
pub fn parts_shown(tab: BrowserTab) -> List<List<Text>> {
  tab.click("Hour by hour")
  width = tab.count(css(".parts thead th"))
  tab.texts(css(".parts tbody td")).chunks(width).map(row => row.map(cell => copy cell))
}

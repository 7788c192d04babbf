// What the scenes of several files do on a page.
import test_tabs { BrowserTab, css }

pub fn sign_in_by_form(tab: BrowserTab, name: Str, password: Str) {
  tab.type("Email", "{name}@example.com")
  tab.type("Password", password)
  tab.click("Sign in")
}

// Opens "Hour by hour", and returns the cells of each hour's parts.
pub fn parts_shown(tab: BrowserTab) -> List<List<Text>> {
  tab.click("Hour by hour")
  width = tab.count(css(".parts thead th"))
  tab.texts(css(".parts tbody td")).chunks(width).map(row => row.map(cell => copy cell))
}

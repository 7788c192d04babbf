// What an employee's screens show of prices. A clerk may enter just the hours that a colleague's
// claim needs, so even a sign that one is missing could give that night away.
import test_tabs { css }
import server/scenarios
import ./main { play }
import ./office { december_night, unpriced_office }
import ./prices { set_prices }
import ./claims

test "an employee can't read a colleague's night off the prices" with scenarios, test_tabs {
  play(() => {
    office = unpriced_office()
    _ = office.ann.send(Server.claims.hand_in(december_night()))
    set_prices(office.kari, "2026-12-01", 20, [100, 50, 80])

    tab = office.bo.open_tab(each("/prices?month=2026-12", "/prices/no1/2026-12-01"))
    expect tab.count(css(".bar")) == 0
    tab.visit("/claims")
    expect tab.texts(css("nav a")) == ["My claims"]
  })
}

// What an employee's screens show of prices. A clerk may enter just the hours that a colleague's
// claim needs, so even a sign that one is missing could give that night away.
import calls { Edit }
import test_tabs { BrowserTab, css }
import server/scenarios
import ../share/oslo { day }
import ./main { play }
import ./office { Office, decide_on, hand_in_again, hand_in_new, set_prices, set_tariff }
import ./page_steps { parts_shown, type_claim }
import ./prices
import ./review
import ./samples { fixed_tariff, night }

test "an employee can't read a colleague's night off the prices" with scenarios, test_tabs {
  play(() => {
    office = Office(prices: [])
    _ = hand_in_new(office.ann, night())
    set_prices(office.kari, "2026-12-01", 20, [100, 50, 80])

    tab = office.bo.open_tab(each("/prices?month=2026-12", "/prices/no1/2026-12-01"))
    expect tab.count(css(".bar")) == 0
    tab.visit("/claims")
    expect tab.texts(css("nav a")) == ["My claims"]
  })
}

fn shows_no_prices(tab: BrowserTab) -> Bool {
  screen = tab.screen().lower_ascii()
  signs: [Str] = ["price", "range", "øre", "5.40", "8.40", "within", "above", "below", "not known"]
  tab.count(css(".bar, .range-bar")) == 0 and not signs.any(sign => screen.contains(sign))
}

test "an employee sees a claim's prices and range only once it's accepted"
    with scenarios, test_tabs {
  play(() => {
    office = Office()
    id = hand_in_new(office.ann, night())
    queue = office.kari.open_tab("/review")
    expect queue.texts(css("tbody td"))[5..] == ["5.40 – 8.40 kr", "Within range"]

    tab = office.ann.open_tab("/claims")
    for stage in ["Waiting", "Returned"] {
      if stage == "Returned" { decide_on(office.kari, id, :send_back, "Check it") }
      for address in ["/claims", "/claims/{id}/correct", "/claims/{id}"] {
        tab.visit(address)
        expect shows_no_prices(tab)
      }

      expect tab.is_visible("ann claims 6.00 kr")
        and tab.is_visible("Tue 1 Dec 2026, 20:00 – 23:00")
      expect tab.texts(css(".facts dd"))[..3] == ["300001", stage, "9.00 kWh"]
    }

    hand_in_again(office.ann, id, night())
    decide_on(office.kari, id, :accept)
    tab.reload()
    expect tab.texts(css(".bar span")) == ["100", "50", "80"]
    expect tab.texts(css(".range-summary dd")) == ["5.40 kr", "8.40 kr"]
    expect tab.is_visible("Within range")
    tab.visit("/claims")
    expect tab.is_visible("5.40 – 8.40 kr")
  })
}

test "an employee on a fixed price sees their tariff, but no range until the claim is accepted"
    with scenarios, test_tabs {
  play(() => {
    office = if each(true, false) { Office() } else { Office(prices: []) }
    set_tariff(office.kari, office.bo_id, fixed_tariff)
    tab = office.bo.open_tab("/claims/new")
    type_claim(tab, cost: "8")
    expect shows_no_prices(tab)
    tab.click("Hand in")
    expect tab.is_visible("Fixed price of 40.00 øre per kWh.")
    expect tab.texts(css("tbody td"))[1..]
      == ["400001", "9.00 kWh", "8.00 kr", "Shown once accepted", "Waiting"]
    tab.click("Tue 1 Dec 2026")
    expect tab.is_visible("bo claims 8.00 kr") and shows_no_prices(tab)

    decide_on(office.kari, office.kari.send(Server.review.queue()).rows[0].id, :accept)
    tab.reload()
    expect tab.texts(css(".range-summary dd")) == ["7.50 kr", "9.00 kr"]
    expect parts_shown(tab) == [
      ["Tue 20:00", "40.00", "0.00", "0.00", "40.00", "20.00", "100.00"],
      ["Tue 21:00", "40.00", "0.00", "0.00", "40.00", "20.00", "100.00"],
      ["Tue 22:00", "40.00", "0.00", "0.00", "20.00", "15.00", "75.00"],
    ]
  })
}

test "an employee's form checks the energy and the times, and looks the same without prices"
    with scenarios, test_tabs {
  play(() => {
    office = if each(true, false) { Office() } else { Office(prices: []) }
    tab = office.bo.open_tab("/claims/new")
    type_claim(tab, energy: "18.01")
    expect tab.texts(css(".preview")) == ["At most 18.00 kWh fits in 3 h at 6 kW."]
    tab.type("Energy (kWh)", "9")
    expect tab.texts(css(".preview"))
      == ["The energy fits, and the times overlap no other claim of yours."]
    tab.click("Hand in")

    tab.click("Tue 1 Dec 2026")
    tab.click("Withdraw")
    tab.click("Withdraw it")
    expect tab.is_visible("bo withdrew it") and shows_no_prices(tab)

    _ = hand_in_new(office.bo, night())
    tab.visit("/claims/new")
    type_claim(tab)
    expect tab.has_text(css(".preview"), "You've already claimed for Tue 1 Dec 2026")
    expect office.bo.send(Server.prices.in_month(:no1, day("2026-12-01").year_month())) fails e
      and e.kind is :forbidden
  })
}

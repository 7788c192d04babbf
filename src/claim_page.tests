import test_tabs { css }
import server/scenarios { TestClient }
import ./main { play }
import ./office {
  Office, clear_prices, decide_on, hand_in_again, hand_in_new, set_charger, set_prices, set_tariff,
}
import ./page_steps { parts_shown }
import ./samples { entry_for, fixed_tariff, late_night, market_prices, market_tariff, night }

test "a claim's screen shows its range, and both ways of charging" with scenarios, test_tabs {
  play(() => {
    office = Office()
    office.price_late_night()
    tab = office.admin.open_tab("/claims/{hand_in_new(office.ann, late_night(7))}")
    expect tab.texts(css(".range-summary dd")) == ["3.20 kr", "6.50 kr"]
    expect tab.is_visible("7.00 kr is 0.50 kr more than it can have cost.")
    expect tab.texts(css(".facts dd"))
      == ["300001", "Waiting", "10.00 kWh", "2 h 45 min", "6 kW, NO1 Oslo"]

    expect tab.texts(css(".hour-axis span")) == ["22", "23", "00", "01"]
    expect tab.texts(css(".bar span")) == ["90", "20", "50", "70"]
    expect tab.attribute(css(".price-bars > :first-child"), "style") == "flex-grow: 30;"
    expect tab.texts(css(".cheapest > div")) == ["", "6.0", "4.0", ""]
    expect tab.texts(css(".dearest > div")) == ["3.0", "", "5.5", "1.5"]
    expect tab.attribute(css(".cheapest > :nth-child(3) .fill"), "style") == "width: 67%;"

    tab.click("Hour by hour")
    expect tab.texts(css("tbody tr:nth-child(4) td"))
      == ["Sun 01:00", "15", "70.00", "1.50", "0.00", "1.50"]
    expect tab.count(css(".parts")) == 0
  })
}

test "a claim's screen shows its home prices and their parts, and keeps them once it's accepted"
    with scenarios, test_tabs {
  play(() => {
    office = Office(prices: market_prices)
    set_tariff(office.kari, office.ann_id, market_tariff())
    id = hand_in_new(office.ann, night(11))
    (client, is_accepted) = each((office.kari, false), (office.kari, true), (office.ann, true))
    if is_accepted {
      decide_on(office.kari, id, :accept)
      set_tariff(office.admin, office.ann_id, none)
      clear_prices(office.admin, "2026-12-01")
    }

    tab = client.open_tab("/claims/{id}")
    expect tab.texts(css(".range-summary dd")) == ["9.82 kr", "12.64 kr"]
    expect tab.texts(css(".bar span")) == ["152", "118", "105"]
    expect tab.texts(css(".cheapest > div")) == ["", "3.0", "6.0"]
    expect parts_shown(tab) == [
      ["Tue 20:00", "100.00", "4.00", "22.50", "40.00", "30.38", "151.88"],
      ["Tue 21:00", "50.00", "4.00", "0.00", "40.00", "23.50", "117.50"],
      ["Tue 22:00", "60.00", "4.00", "0.00", "20.00", "21.00", "105.00"],
    ]
  })
}

test "an hour with no tariff has no parts, beside one on a fixed price" with scenarios, test_tabs {
  play(() => {
    office = Office(prices: market_prices)
    set_tariff(office.kari, office.ann_id, fixed_tariff, from: "2026-12-02")
    id = hand_in_new(office.ann, entry_for("2026-12-01 22:00", "2026-12-02 01:00"))
    expect parts_shown(office.kari.open_tab("/claims/{id}")) == [
      ["Tue 22:00", "", "", "", "", "", "60.00"],
      ["Tue 23:00", "", "", "", "", "", "Missing"],
      ["Wed 00:00", "40.00", "0.00", "0.00", "20.00", "15.00", "75.00"],
    ]
  })
}

test "the parts leave out the market or the fixed price if no hour has one"
    with scenarios, test_tabs {
  play(() => {
    office = Office(prices: market_prices)
    set_tariff(office.kari, office.ann_id, market_tariff())
    set_tariff(office.kari, office.bo_id, fixed_tariff)
    expect price_columns(office.kari, office.ann, night()) == ["Market price"]
    expect price_columns(office.kari, office.bo, night()) == ["Fixed price"]

    set_tariff(office.kari, office.ann_id, fixed_tariff, from: "2026-12-02")
    set_prices(office.kari, "2026-12-01", 23, [80])
    across = entry_for("2026-12-01 23:00", "2026-12-02 01:00")
    expect price_columns(office.kari, office.ann, across) == ["Market price", "Fixed price"]

    // Here the only hour on the market isn't on the table's first page.
    set_tariff(office.kari, office.bo_id, market_tariff(), from: "2026-12-05")
    set_prices(office.kari, "2026-12-05", 0, [80])
    long = entry_for("2026-12-03 00:00", "2026-12-05 01:00")
    expect price_columns(office.kari, office.bo, long) == ["Market price", "Fixed price"]
  })
}

// Hands in a claim, and returns the headings that the clerk sees between "Hour" and "Markup".
fn price_columns(clerk: TestClient, employee: TestClient, typed: Entry) -> List<Text> {
  tab = clerk.open_tab("/claims/{hand_in_new(employee, typed)}")
  tab.click("Hour by hour")
  headings = tab.texts(css(".parts thead th"))
  expect headings[0] == "Hour"
  expect headings[headings.size - 5..] == ["Markup", "Support", "Grid rent", "VAT", "Home price"]
  headings[1..headings.size - 5]
}

test "a claim keeps its charger until it's handed in again" with scenarios, test_tabs {
  play(() => {
    office = Office()
    office.price_late_night()
    id = hand_in_new(office.ann, late_night())
    set_charger(office.ann_id, Charger { power: 12, area: :no1 })
    tab = office.admin.open_tab("/claims/{id}")
    expect tab.texts(css(".range-summary dd")) == ["3.20 kr", "6.50 kr"]
    expect tab.has_text(css(".alert"), "changed to 12 kW, NO1 Oslo")
    expect not tab.is_visible("Withdraw")

    // All 10 kWh now fit at 20 øre. The dearest way is 6 at 90, 3 at 70 and 1 at 50.
    hand_in_again(office.ann, id, late_night())
    tab.reload()
    expect tab.texts(css(".range-summary dd")) == ["2.00 kr", "8.00 kr"]
  })
}

test "an employee withdraws a claim, which a colleague can't even open" with scenarios, test_tabs {
  play(() => {
    office = Office()
    id = hand_in_new(office.ann, night(), "Before the trip to Hamar")
    expect office.bo.open_tab("/claims/{id}").is_visible("There's no such claim.")

    tab = office.ann.open_tab("/claims/{id}")
    tab.click("Withdraw")
    tab.click("Withdraw it")
    expect tab.texts(css(".history p")) == ["ann withdrew it", "ann handed it in"]
    expect tab.is_visible("Before the trip to Hamar") and not tab.is_visible("Withdraw")
  })
}

import calls { Edit }
import test_tabs { css }
import server/scenarios
import ./account { signed_in }
import ./chargers { driver, set_charger }
import ./claims { night, price_the_night }
import ./main { play }

test "a claim's screen shows its range, and both ways of charging" with scenarios, test_tabs {
  play(() => {
    ((ann, _), admin) = (driver("ann"), signed_in("admin"))
    price_the_night(admin)
    tab = admin.open_tab("/claims/{ann.send(Server.claims.hand_in(night(10, 7)))}")
    expect tab.texts(css(".range-summary dd")) == ["3.20 kr", "6.50 kr"]
    expect tab.is_visible("7.00 kr is 0.50 kr more than it can have cost.")
    expect tab.texts(css(".facts dd")) == ["Waiting", "10.00 kWh", "2 h 45 min", "6 kW, NO1 Oslo"]

    expect tab.texts(css(".hour-axis span")) == ["22", "23", "00", "01"]
    expect tab.texts(css(".bar span")) == ["90", "20", "50", "70"]
    expect tab.attribute(css(".price-bars > :first-child"), "style") == "flex-grow: 30;"
    expect tab.texts(css(".cheapest > div")) == ["", "6.0", "4.0", ""]
    expect tab.texts(css(".dearest > div")) == ["3.0", "", "5.5", "1.5"]
    expect tab.attribute(css(".cheapest > :nth-child(3) .fill"), "style") == "width: 67%;"

    tab.click("Hour by hour")
    expect tab.texts(css("tbody tr:nth-child(4) td"))
      == ["Sun 01:00", "15", "70.00", "1.50", "0.00", "1.50"]
  })
}

test "a claim keeps its charger until it's handed in again" with scenarios, test_tabs {
  play(() => {
    ((ann, ann_id), admin) = (driver("ann"), signed_in("admin"))
    price_the_night(admin)
    id = ann.send(Server.claims.hand_in(night()))
    set_charger(ann_id, Charger { power: 12, area: :no1 })
    tab = admin.open_tab("/claims/{id}")
    expect tab.texts(css(".range-summary dd")) == ["3.20 kr", "6.50 kr"]
    expect tab.has_text(css(".alert"), "changed to 12 kW, NO1 Oslo")
    expect not tab.is_visible("Withdraw")

    // All 10 kWh now fit at 20 øre. The dearest way is 6 at 90, 3 at 70 and 1 at 50.
    _ = ann.send(Server.claims.correct(id, Edit.of(night(), night())))
    tab.reload()
    expect tab.texts(css(".range-summary dd")) == ["2.00 kr", "8.00 kr"]
  })
}

test "an employee withdraws a claim, which a colleague can't even open" with scenarios, test_tabs {
  play(() => {
    ((ann, _), (bo, _)) = (driver("ann"), driver("bo"))
    id = ann.send(Server.claims.hand_in(night(), "Before the trip to Hamar"))
    expect bo.open_tab("/claims/{id}").is_visible("There's no such claim.")

    tab = ann.open_tab("/claims/{id}")
    tab.click("Withdraw")
    tab.click("Withdraw it")
    expect tab.texts(css(".history p")) == ["ann withdrew it", "ann handed it in"]
    expect tab.is_visible("Before the trip to Hamar") and not tab.is_visible("Withdraw")
  })
}

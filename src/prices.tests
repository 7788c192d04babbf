import test_tabs { css }
import server/scenarios { TestClient }
import ../share/oslo { day }
import ../share/units { Charger }
import ./main { play }
import ./office { invited, set_charger, set_prices, signed_in }

test "a clerk enters a day's prices, and another can read them" with scenarios, test_tabs {
  play(() => {
    tab = signed_in("admin").open_tab("/prices")
    tab.click("Previous month")
    tab.click("Sat 27 Feb 2027")
    tab.type("00:00", "81.25")
    tab.type("01:00", "-20000")
    tab.click("Save prices")
    expect tab.is_visible("Enter a price from -1 000 to 10 000 øre.")
    tab.type("01:00", "-2")
    tab.click("Save prices")

    other = invited("kari", :clerk).0.open_tab("/prices/no1/2027-02-27")
    expect ["00:00", "01:00", "02:00"].map(hour => other.value(hour)) == ["81.25", "-2.00", ""]
  })
}

test "both screens say which prices to enter" with scenarios, test_tabs {
  play(() => {
    tab = signed_in("admin").open_tab(each("/prices", "/prices/no1/2027-02-27"))
    expect tab.is_visible(
      "For anyone who has a tariff, entered prices should be market prices without VAT."
    )
  })
}

test "the calendar has each area's own averages, and says what's missing"
    with scenarios, test_tabs {
  play(() => {
    admin = signed_in("admin")
    set_prices(admin, "2027-03-01", 0, List.filled_by(24, hour => Price(hour * 10)))
    set_prices(admin, "2027-03-02", 0, [50, 60])
    set_prices(admin, "2027-03-28", 0, List.filled(23, Price(7)), area: :no5)
    tab = admin.open_tab("/prices")
    expect tab.texts(css(".day small")) == ["115.00", "22 missing"]
    tab.click(css("[role=tab]:last-of-type"))
    expect tab.texts(css(".day small")) == ["7.00"] and tab.count(css(".day")) == 31
  })
}

test "the calendar opens on a clerk's own area, and puts days under their weekdays"
    with scenarios, test_tabs {
  play(() => {
    (ann, id) = invited("ann", :clerk)
    set_charger(id, Charger { power: 11, area: :no4 })
    set_charger(id, Charger { power: 11, area: :no5 }, from: "2027-03-02")
    tab = ann.open_tab("/prices?month=2027-04")

    // Seven headings come first, and April 1 is a Thursday.
    expect tab.attribute(css(".calendar > :nth-child(11)"), "href") == "/prices/no4/2027-04-01"
  })
}

test "a price below zero hangs under the others" with scenarios, test_tabs {
  play(() => {
    admin = signed_in("admin")
    set_prices(admin, "2027-03-01", 0, [75, -25])
    tab = admin.open_tab("/prices/no1/2027-03-01")
    styles = [1, 2].map(n => tab.attribute(css(".price-bars > :nth-child({n}) > .bar"), "style"))
    expect styles == ["bottom: 25%; height: 75%;", "bottom: 0%; height: 25%;"]
  })
}

test "the day that summer time ends has two prices for 02:00" with scenarios, test_tabs {
  play(() => {
    admin = signed_in("admin")
    tab = admin.open_tab("/prices/no1/2026-10-25")
    tab.type("02:00 (summer time)", "10")
    tab.type("02:00 (winter time)", "20")
    tab.click("Save prices")
    saved = admin.send(Server.prices.on_day(:no1, day("2026-10-25")))
    expect saved.size == 25 and saved[2].price == 10 and saved[3].price == 20
  })
}

test "prices aren't set by an employee, from a stale screen, or for another day" with scenarios {
  play(() => {
    (admin, first) = (signed_in("admin"), day("2027-03-01"))
    blank = admin.send(Server.prices.on_day(:no1, first))
    cheap = Edit.of(blank, blank.map(it => HourPrice { hour: it.hour, price: 1 }))
    expect invited("ann").0.send(Server.prices.set_day(:no1, first, cheap)) fails e
      and e.kind is :forbidden

    elsewhere = Edit.of(blank, blank.map(it => HourPrice { hour: it.hour + 24, price: 1 }))
    expect admin.send(Server.prices.set_day(:no1, first, elsewhere)) fails e
      and e.message == "Those aren't the hours of Mon 1 Mar 2027."

    set_prices(admin, "2027-03-01", 0, [50])
    expect admin.send(Server.prices.set_day(:no1, first, cheap)) fails e
      and e.code == "changed_elsewhere"
  })
}

test "a clerk pastes several days, and nothing is saved if one would replace a price"
    with scenarios, test_tabs {
  play(() => {
    admin = signed_in("admin")
    set_prices(admin, "2027-03-02", 5, [20])
    tab = admin.open_tab("/prices")
    tab.click("Paste prices")
    tab.type("Dates and prices", "2027-03-01{" 10".repeat(24)}\n2027-03-02{" 21".repeat(24)}")
    tab.click("Add prices")
    expect tab.is_visible("Tue 2 Mar 2027 has other prices already. Open that day to correct them.")
    expect admin.send(Server.prices.on_day(:no1, day("2027-03-01"))).all(it => it.price is none)

    tab.type("Dates and prices", "2027-03-01{" 10".repeat(24)}\n2027-03-02{" 20".repeat(24)}")
    tab.click("Add prices")
    expect tab.texts(css(".day small")) == ["10.00", "20.00"]
  })
}

test "prices that are pasted on a day's screen fill its form" with scenarios, test_tabs {
  play(() => {
    tab = signed_in("admin").open_tab("/prices/no2/2027-03-01")
    tab.click("Paste prices")
    tab.type("Dates and prices", "{tab.value("Dates and prices")}{"5 ".repeat(23)}6,5")
    tab.click("Add prices")
    expect tab.value("22:00") == "5.00" and tab.value("23:00") == "6.50"
  })
}

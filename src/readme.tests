// The example in README.md, step by step. Change them together.
import test_tabs { css }
import server/scenarios { anonymous, checkpoint }
import ./main { play }
import ./office { mailed_code, signed_in }
import ./page_steps { type_claim }
import ./reset

test "the README's example goes from an empty server to a payroll line" with scenarios, test_tabs {
  play(() => {
    (tab, since) = (signed_in("admin").open_tab("/"), checkpoint())
    tab.click("People")
    tab.click("Invite someone")
    tab.type("Their name", "Ann")
    tab.type("Their email", "ann@example.com")
    tab.click("Invite")
    anonymous().send(Server.reset.set_password(mailed_code("ann", since), "a-password"))

    tab.click("Chargers")
    tab.click("Add Ann's charger")
    tab.type("First day", "2026-01-01")
    tab.type("Top power (kW)", "6")
    tab.type("Price area", "no1")
    tab.click("Save")

    tab.click("Prices")
    tab.click("Paste prices")
    tab.type("Dates and prices", "2026-12-01{" 40".repeat(20)} 100 50 80 40")
    tab.click("Add prices")

    anns_tab = signed_in("ann").open_tab("/")
    anns_tab.click("New claim")
    type_claim(anns_tab, "2026-12-01 20:00", "2026-12-01 23:00", energy: "9", cost: "6")
    anns_tab.click("Hand in")

    tab.click(css("nav a[href='/review']"))
    expect tab.texts(css("tbody td"))[2..]
      == ["200001", "9.00 kWh", "6.00 kr", "5.40 – 8.40 kr", "Within range"]
    tab.click(css("tbody a"))
    tab.click("Accept")
    tab.click("Payroll")
    expect tab.texts(css("tbody td")) == ["Ann", "ann@example.com", "1", "9.00 kWh", "6.00 kr"]
  })
}

// A browser may take a comma or a point for the mark between thousands, whatever the person meant.
import test_tabs { BrowserTab, css, open_blank_tab }
import server/scenarios
import ./account { sign_in_by_form }
import ./chargers { driver }
import ./claim_lists
import ./main { play }

fn open_in(language: Str, name: Str, address: Str) -> BrowserTab {
  tab = open_blank_tab()
  tab.set_language(language)
  tab.visit(address)
  sign_in_by_form(tab, name, "a-password")
  tab
}

// The session lasts a month, so that a thousand times the energy can fit too.
fn hand_in(tab: BrowserTab, energy: Str, cost: Str) {
  tab.type("Plugged in on", "2027-01-01")
  tab.type("Plugged in at", "20:00")
  tab.type("Unplugged on", "2027-02-01")
  tab.type("Unplugged at", "06:00")
  tab.type("Energy (kWh)", energy)
  tab.type("Cost (kr)", cost)
  tab.click("Hand in")
}

test "a cost with three digits after its mark is refused beside its field, and stays"
    with scenarios, test_tabs {
  play(() => {
    (ann, _) = driver("ann")
    (language, typed) = (each("en-US", "nb-NO"), each("10,523", "10.523"))
    tab = open_in(language, "ann", "/claims/new")
    hand_in(tab, "9", typed)
    expect ann.send(Server.claim_lists.ledger(none)).rows.is_empty()
    expect tab.attribute("Cost (kr)", "aria-invalid") == "true" and tab.value("Cost (kr)") == typed

    tab.type("Cost (kr)", if language == "nb-NO" { "10,52" } else { "10.52" })
    tab.click("Hand in")
    expect ann.send(Server.claim_lists.ledger(none)).rows.map(row => row.cost) == [10.52]
  })
}

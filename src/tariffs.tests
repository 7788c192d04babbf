import json
import tasks
import test_tabs { BrowserTab, css }
import server/scenarios { kill, start, stored_rows, wait }
import ../share/oslo { day }
import ../share/units { Charger }
import ./account
import ./claim_lists
import ./main { play }
import ./office { Office, set_charger, set_tariff, tariffs_seen }
import ./people
import ./samples { fixed_tariff, market_tariff }

test "a clerk adds, replaces and removes tariffs, which leaves the chargers alone" with scenarios {
  play(() => {
    office = Office(prices: [])
    chargers = stored_rows("chargers")
    for from in ["2027-06-01", "2025-03-01", "2026-01-01"] {
      set_tariff(office.kari, office.ann_id, market_tariff(), from: from)
    }

    set_tariff(office.kari, office.ann_id, fixed_tariff, from: "2027-06-01")
    set_tariff(office.kari, office.ann_id, none)
    kill()
    start([])
    expect office.ann.send(Server.claim_lists.ledger(none)).tariffs == [
      Dated { first_day: day("2025-03-01"), value: market_tariff() },
      Dated { first_day: day("2027-06-01"), value: fixed_tariff },
    ]
    expect office.bo.send(Server.claim_lists.ledger(none)).tariffs.is_empty()
    expect stored_rows("chargers") == chargers
  })
}

test "nobody adds, replaces or removes a tariff of their own" with scenarios {
  play(() => {
    office = Office(prices: [])
    client = each(office.kari, office.admin, office.ann)
    id = client.send(Server.account.me()).id
    set_tariff(if id == office.kari_id { office.admin } else { office.kari }, id, market_tariff())
    saved = stored_rows("tariffs")
    changes: List<(Tariff?, Str)> = [
      (fixed_tariff, "2027-01-01"),
      (fixed_tariff, "2026-01-01"),
      (none, "2026-01-01"),
    ]
    for (tariff, from) in changes {
      expect set_tariff(client, id, tariff, from: from) fails e and e.kind is :forbidden
    }

    expect saved.size == 1 and stored_rows("tariffs") == saved
  })
}

test "an employee can't enter or see a colleague's tariff" with scenarios {
  play(() => {
    office = Office(prices: [])
    set_tariff(office.kari, office.bo_id, fixed_tariff)
    expect set_tariff(office.ann, office.bo_id, each(some(market_tariff()), none)) fails e
      and e.kind is :forbidden
    expect office.ann.send(Server.tariffs.list()) fails e and e.kind is :forbidden
    expect office.ann.send(Server.claim_lists.ledger(office.bo_id)) fails e and e.kind is :not_found
  })
}

test "of two clerks who change the same list at once, one is told of the other" with scenarios {
  play(() => {
    office = Office(prices: [])
    set_tariff(office.kari, office.ann_id, market_tariff())
    (id, seen, first_day) = (office.ann_id, tariffs_seen(office.ann_id), day("2026-01-01"))
    simulate(only: [], () => {
      replies = tasks.map_index(2, i => match i {
        0 => office.kari.post_call(Server.tariffs.enter(id, seen, first_day, fixed_tariff))
        else => office.admin.post_call(Server.tariffs.remove(id, seen, first_day))
      })

      expect replies.count(reply => reply.contains("changed_elsewhere")) == 1
      expect tariffs_seen(id).value.map(it => it.value)
        == if replies[0].status() == 200 { [fixed_tariff] } else { [] }
    })
  })
}

test "withdrawing an invitation removes all of that person's tariffs, and no others"
    with scenarios {
  play(() => {
    office = Office(prices: [])
    set_tariff(office.kari, office.ann_id, fixed_tariff)
    office.admin.send(Server.people.invite("cy", "cy@example.com", :employee))
    id = office.kari.send(Server.tariffs.list()).first_where(it => it.name == "cy")?.id else ""
    for from in ["2026-01-01", "2027-01-01"] {
      set_tariff(office.kari, id, fixed_tariff, from: from)
    }

    office.kari.send(Server.people.withdraw(id))
    expect stored_rows("tariffs").size == 1 and tariffs_seen(office.ann_id).value.size == 1
    late =
      Server.tariffs.enter(id, Seen<List<Dated<Tariff>>>.of([]), day("2026-01-01"), fixed_tariff)
    expect office.kari.send(late) fails e and e.kind is :not_found
  })
}

// The page never sends these, but anyone can write a request.
test "the server refuses a tariff that's outside the limits" with scenarios {
  play(() => {
    office = Office(prices: [])
    start = `{"employee_id":"` + office.ann_id + `","seen":[],"first_day":"2026-01-01","tariff":`
    good = start + json.encode(market_tariff()) + "}"
    mistakes: List<(Str, Str)> = [
      (`"day_rate":40.00`, `"day_rate":1000.01`),
      (`"share":90`, `"share":101`),
      (`"from":6,"until":22`, `"from":22,"until":6`),
      (`"until":22`, `"until":25`),
      (`"markup":4.00`, `"markup":0.495`),
      (`"vat":25`, `"vat":-1`),
    ]
    for (right, wrong) in mistakes {
      expect office.kari.post("/_calls/tariffs/enter", good.replace(right, wrong)).status() == 400
    }

    expect office.kari.post("/_calls/tariffs/enter", good).status() == 200
  })
}

// ## Through the page

fn type_market_tariff(tab: BrowserTab) {
  fields: List<(Str, Str)> = [
    ("First day", "2026-01-01"),
    ("Power", "Market price"),
    ("Markup (øre)", "4"),
    ("State support (%)", "90"),
    ("Threshold (øre)", "75"),
    ("Day rate (øre)", "40"),
    ("Night rate (øre)", "20"),
    ("Day rate from (hour)", "06"),
    ("Day rate to (hour)", "22"),
    ("Days with a day rate", "Monday to Friday"),
    ("VAT (%)", "25"),
  ]
  for (label, typed) in fields { tab.type(label, typed) }
}

test "a clerk enters tariffs, each starting from the latest, and the employee sees them"
    with scenarios, test_tabs {
  play(() => {
    office = Office(prices: [])
    tab = office.kari.open_tab("/review")
    tab.click("Tariffs")
    expect not tab.is_visible("Add kari's tariff")
    tab.click("Add ann's tariff")
    type_market_tariff(tab)
    tab.click("Save")

    tab.click("Change ann's tariff")
    expect ["First day", "Markup (øre)", "VAT (%)"].map(it => tab.value(it)) == ["", "4.00", "25"]
    tab.type("First day", "2027-12-02")
    tab.type("Power", "Fixed price")
    tab.type("Fixed price (øre)", "40")
    tab.click("Save")
    expect tariffs_seen(office.ann_id).value.map(it => it.value) == [market_tariff(), fixed_tariff]

    rent =
      "Grid rent of 40.00 øre from 06 to 22 Monday to Friday, otherwise 20.00 øre. 25% VAT on top."
    words: List<Text> = [
      "From 1 January 2026",
      "Market price plus 4.00 øre per kWh, with support of 90% above 75.00 øre.",
      rent,
      "From 2 December 2027",
      "Fixed price of 40.00 øre per kWh.",
      rent,
    ]
    expect tab.texts(css("tbody tr:nth-child(2) .tariff > *")) == words
    expect office.ann.open_tab("/claims").texts(css(".tariff > *")) == words
    expect office.bo.open_tab("/claims").count(css(".tariff")) == 0

    // The latest is the one that begins last, and not the one that was entered last.
    set_tariff(office.admin, office.ann_id, market_tariff(vat: 0))
    tab.reload()
    tab.click("Change ann's tariff")
    expect tab.value("Fixed price (øre)") == "40.00" and tab.value("VAT (%)") == "25"
    tab.click("Remove the tariff from 2 December 2027")
    tab.click("Remove it")
    expect tab.texts(css("dialog .tariff > b")) == ["From 1 January 2026"]
    expect tab.value("VAT (%)") == "0"
  })
}

test "the search finds an employee by their charger, but not by their tariff"
    with scenarios, test_tabs {
  play(() => {
    office = Office()
    set_charger(office.bo_id, Charger { power: 11, area: :no2 }, from: "2026-12-02")
    set_tariff(office.kari, office.bo_id, fixed_tariff)
    searches: List<(Str, Str, List<Text>)> = [
      ("/chargers", "NO2", ["bo"]),
      ("/tariffs", "bo@", ["bo"]),
      ("/tariffs", "Fixed", []),
    ]
    for (address, typed, names) in searches {
      tab = office.kari.open_tab(address)
      tab.type(css(".search input"), typed)
      wait(1s)
      expect tab.texts(css("tbody a")) == names
    }
  })
}

test "what was typed for one employee doesn't start another's tariff" with scenarios, test_tabs {
  play(() => {
    tab = Office(prices: []).kari.open_tab("/tariffs")
    tab.click("Add ann's tariff")
    type_market_tariff(tab)
    tab.click(if each(true, false) { "Save" } else { "Cancel" })
    tab.click("Add bo's tariff")
    labels: List<Str> = ["First day", "Power", "Day rate (øre)", "Days with a day rate", "VAT (%)"]
    expect labels.all(label => tab.value(label) == "")
  })
}

test "a tariff that can't be right is refused beside its field" with scenarios, test_tabs {
  play(() => {
    office = Office(prices: [])
    tab = office.kari.open_tab("/tariffs")
    tab.click("Add ann's tariff")
    (amount, thousand) =
      ("Enter an amount from 0 to 1 000 øre.", "Write at most two digits after a comma or point.")
    mistakes: List<(Str, Str, Str)> = [
      ("Day rate (øre)", "1000.01", amount),
      (
        "Night rate (øre)",
        "1 000.01",
        "Enter a plain number such as 1.50, with at most 2 decimal places.",
      ),
      ("Threshold (øre)", "-0.01", amount),
      ("State support (%)", "101", "Enter a whole percentage from 0 to 100."),
      ("Day rate to (hour)", "25", "Enter a whole hour from 00 to 24."),
      ("Day rate to (hour)", "06", "The day rate has to end later than it begins."),
      ("Markup (øre)", "0,495", thousand),
      ("VAT (%)", "0,025", thousand),
    ]
    for (label, typed, reason) in mistakes {
      type_market_tariff(tab)
      tab.type(label, typed)
      tab.click("Save")
      expect tab.texts(css(".field-error")) == [reason]
      expect tab.attribute(label, "aria-invalid") == "true" and tab.value(label) == typed
    }

    type_market_tariff(tab)
    tab.type("Day rate from (hour)", "22")
    tab.type("Day rate to (hour)", "06")
    tab.click("Save")
    expect tab.attribute("Day rate to (hour)", "aria-invalid") == "true"
    expect tariffs_seen(office.ann_id).value.is_empty()
  })
}

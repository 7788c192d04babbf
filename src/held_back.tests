// If just the claims that have prices were accepted together, an employee could tell from their own
// list which hours a clerk had entered for a colleague.
import test_tabs { css, role }
import server/scenarios { stored_rows }
import ./main { play }
import ./office {
  Office, accept_at_once, decide_on, hand_in_new, row_seen_by, set_prices, set_tariff,
}
import ./payroll
import ./samples { entry_for, fixed_tariff, night }

// Returns the ids of Bo's night, and of Ann's hours at 19:00, which has no price, and at 21:00.
fn hand_in_all(office: Office) -> (Text, Text, Text) {
  (
    hand_in_new(office.bo, night()),
    hand_in_new(office.ann, entry_for("2026-12-01 19:00", "2026-12-01 20:00", 3, 1.50)),
    hand_in_new(office.ann, entry_for("2026-12-01 21:00", "2026-12-01 22:00", 3, 1.50)),
  )
}

test "accepting several doesn't show an employee which of her hours a colleague claimed for"
    with scenarios {
  play(() => {
    office = Office()
    (bos, _, priced) = hand_in_all(office)
    (rows, saved) = ([bos, priced].map(id => row_seen_by(office.kari, id)), stored_rows("claims"))
    expect accept_at_once(office.kari, rows[each(0, 1)..]) fails e
      and e.message.contains("held back")
    expect stored_rows("claims") == saved
  })
}

test "the queue says whose are held back, even if a filter hides the claim that lacks a price"
    with scenarios, test_tabs {
  play(() => {
    office = Office()
    (bos, _, priced) = hand_in_all(office)
    tab = office.kari.open_tab("/review")
    if each(false, true) {
      tab.click("Filter by Check")
      tab.click(role(:checkbox, "Within range"))
      tab.press("escape")
      expect tab.count(css("tbody tr")) == 2
    }

    expect tab.has_text(css(".held-back"), "Held back for missing prices: ann's claims.")
    tab.click("Accept 1 within range")
    tab.click("Accept")
    expect [bos, priced].map(id => row_seen_by(office.kari, id).stage) == [:accepted, :waiting]

    tab.visit("/claims/{priced}")
    tab.click("Accept")
    expect row_seen_by(office.kari, priced).stage is :accepted
  })
}

test "the queue names each of those employees once" with scenarios, test_tabs {
  play(() => {
    office = Office(prices: [])
    _ = hand_in_all(office)
    tab = office.kari.open_tab("/review")
    expect tab.has_text(css(".held-back"), "Held back for missing prices: ann's, bo's claims.")
  })
}

test "they're held back by a claim that's on another page" with scenarios, test_tabs {
  play(() => {
    office = Office()
    for minute in 10..35 {
      typed = entry_for("2026-12-01 20:{minute}", "2026-12-01 20:{minute + 1}", 0.1, 0.1)
      _ = hand_in_new(office.ann, typed)
    }

    tab = office.kari.open_tab("/review")
    expect tab.is_visible("Accept 25 within range")
    _ = hand_in_new(office.ann, entry_for("2026-12-01 22:00", "2026-12-01 23:01", 1))
    tab.reload()
    expect tab.texts(css("tbody .badge")) == List.filled(25, "Within range")
    expect tab.count(css("main > header button")) == 0 and tab.count(css(".held-back")) == 1
  })
}

test "they're no longer held back once that claim has a price, or isn't waiting"
    with scenarios, test_tabs {
  play(() => {
    office = Office()
    (_, unpriced, _) = hand_in_all(office)
    (remedy, count) = each(("price", 3), ("return", 2), ("fixed price", 1))
    match remedy {
      "price" => set_prices(office.kari, "2026-12-01", 19, [50])
      "return" => decide_on(office.kari, unpriced, :send_back, "Check it")
      else => set_tariff(office.kari, office.ann_id, fixed_tariff)  // Hers are then below range.
    }

    tab = office.kari.open_tab("/review")
    expect tab.count(css(".held-back")) == 0
    tab.click("Accept {count} within range")
    tab.click("Accept")
    expect office.kari.send(Server.payroll.in_month(none)).lines.sum(it => it.numbers.size) == count
  })
}

test "a clerk is told of the prices that her own claim lacks, but not that hers are held back"
    with scenarios, test_tabs {
  play(() => {
    office = Office()
    for employee in [office.bo, office.kari] { _ = hand_in_new(employee, night()) }
    _ = hand_in_new(office.kari, entry_for("2026-12-01 19:00", "2026-12-01 20:00", 3, 1.50))

    (hers, admins) = (office.kari.open_tab("/review"), office.admin.open_tab("/review"))
    expect hers.texts(css("tbody td:first-child")) == ["bo"] and hers.count(css(".held-back")) == 0
    expect admins.texts(css("tbody td:first-child")) == ["kari", "bo", "kari"]
    expect admins.has_text(css(".held-back"), "Held back for missing prices: kari's claims.")
    for tab in [hers, admins] {
      expect tab.texts(css(".gaps a")) == ["Tue 1 Dec 2026 in NO1"]
      expect tab.is_visible("Accept 1 within range")
    }
  })
}

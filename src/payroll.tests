import test_tabs { css }
import server/scenarios { wait }
import ./account { signed_in }
import ./chargers { driver }
import ./claims { entry_for, night }
import ./main { play }
import ./review { decide_on, waiting_claim }

test "the list adds up each employee's accepted claims, and no others" with scenarios, test_tabs {
  play(() => {
    ((kari, ann, first), (bo, _), (cy, _)) = (waiting_claim(5.25), driver("bo"), driver("cy"))
    decide_on(kari, first, :accept)
    second = entry_for("2027-02-27 21:00", "2027-02-27 22:00", 2.5, 12.5)
    decide_on(kari, ann.send(Server.claims.hand_in(second)), :accept)
    decide_on(kari, bo.send(Server.claims.hand_in(night(10, 4))), :accept)
    decide_on(kari, cy.send(Server.claims.hand_in(night())), :send_back, "Check it")
    _ = bo.send(Server.claims.hand_in(second))

    tab = kari.open_tab("/payroll")
    expect tab.texts(css(".stats dd")) == ["21.75 kr", "22.50 kWh", "3"]
    expect tab.texts(css("tbody tr:first-child td"))
      == ["ann", "ann@example.com", "2", "12.50 kWh", "17.75 kr"]

    tab.click("Download CSV")
    file = tab.downloads()[0]
    expect file.name == "home-charging-2027-03-so-far.csv"
    expect file.text().replace("\"", "").lines()[1..]
      == ["ann;ann@example.com;2;12,50;17,75", "bo;bo@example.com;1;10,00;4,00"]

    tab.click("Previous month")
    expect tab.is_visible("No claims were accepted in February 2027.")
    expect ann.send(Server.payroll.in_month(none)) fails e and e.kind is :forbidden
  })
}

test "a month ends at midnight in Norway, and its list is then final" with scenarios, test_tabs {
  play(() => {
    (kari, ann, first) = waiting_claim(5)
    second =
      ann.send(Server.claims.hand_in(entry_for("2027-02-27 21:00", "2027-02-27 22:00", 2, 10)))

    // It's then 23:30 on March 31 in Norway, and an hour later it's still March in UTC.
    wait(30 * 24h + 12h + 30m)
    clerk = signed_in("kari")
    decide_on(clerk, first, :accept)
    expect not clerk.send(Server.payroll.in_month(none)).is_final
    wait(1h)
    decide_on(clerk, second, :accept)

    march = clerk.send(Server.payroll.in_month(YearMonth { year: 2027, month: 3 }))
    expect march.is_final and march.lines.map(it => it.amount) == [5]
    expect clerk.send(Server.payroll.in_month(none)).lines.map(it => it.amount) == [10]

    // The employee's own totals are for what's waiting, this month and this year.
    totals = signed_in("ann").open_tab("/claims").texts(css(".stats dt + dd"))
    expect totals == ["0.00 kr", "10.00 kr", "15.00 kr"]
  })
}

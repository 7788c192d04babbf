import calls { Seen }
import tasks
import test_tabs { css }
import server/saved_state
import server/scenarios { move_clock, set_disk_fault, wait }
import ../share/oslo { day }
import ../share/range { Range }
import ../share/units { Charger, Cost }
import ./claim_lists
import ./main { play }
import ./office {
  Office, accept_at_once, decide_on, driver, hand_in_new, row_seen_by, set_prices, signed_in,
  withdraw_claim,
}
import ./people
import ./review
import ./roles { Role }
import ./samples { add_claim, entry_for, night, plain }
import ./saved_claim { Acceptance, Claim, Statement }
import ./session { Session, Span }

const march = YearMonth { year: 2027, month: 3 }

test "the list adds up each employee's accepted claims, and no others" with scenarios, test_tabs {
  play(() => {
    (office, (cy, _)) = (Office(), driver("cy"))
    decide_on(office.kari, hand_in_new(office.ann, night(6.25)), :accept)
    second = entry_for("2026-12-01 19:00", "2026-12-01 20:00", 2.5, 12.5)
    set_prices(office.kari, "2026-12-01", 19, [500])
    decide_on(office.kari, hand_in_new(office.ann, second), :accept)
    decide_on(office.kari, hand_in_new(office.bo, night(7)), :accept)
    decide_on(office.kari, hand_in_new(cy, night()), :send_back, "Check it")
    _ = hand_in_new(office.bo, second)

    tab = office.kari.open_tab("/payroll")
    expect tab.texts(css(".stats dd")) == ["25.75 kr", "20.50 kWh", "3"]
    expect tab.texts(css("tbody tr:first-child td"))
      == ["ann", "ann@example.com", "2", "11.50 kWh", "18.75 kr"]

    tab.click("Download CSV")
    file = tab.downloads()[0]
    expect file.name == "home-charging-2027-03-so-far.csv"
    expect file.text().replace("\"", "").lines()[1..] == [
      "ann;ann@example.com;2;11,50;18,75;300001, 300002",
      "bo;bo@example.com;1;9,00;7,00;400001",
    ]

    tab.click("Previous month")
    expect tab.is_visible("No claims were accepted in February 2027.")
    expect office.ann.send(Server.payroll.in_month(none)) fails e and e.kind is :forbidden
  })
}

test "the file ends each line with its claims' numbers, lowest first" with scenarios, test_tabs {
  play(() => {
    office = Office()
    anns = office.hand_in_three_hours()
    bos = hand_in_new(office.bo, night())
    for id in [anns[2], anns[0], bos] { decide_on(office.kari, id, :accept) }

    tab = office.kari.open_tab("/payroll")
    tab.click("Download CSV")
    expect tab.downloads()[0].text().replace("\"", "").lines() == [
      "Employee;Email;Claims;Energy (kWh);To repay (kr);Claim numbers",
      "ann;ann@example.com;2;6,00;3,90;300001, 300003",
      "bo;bo@example.com;1;9,00;6,00;400001",
    ]
  })
}

test "a month ends at midnight in Norway, and its list is final three hours later"
    with scenarios, test_tabs {
  play(() => {
    office = Office()
    [first, second, third] = office.hand_in_three_hours() else panic("there are three")
    withdraw_claim(office.ann, third)

    // It's then 23:30 on March 31 in Norway, and an hour later it's still March in UTC.
    wait(30 * 24h + 12h + 30m)
    clerk = signed_in("kari")
    decide_on(clerk, first, :accept)
    expect not clerk.send(Server.payroll.in_month(none)).is_final
    wait(1h)
    decide_on(clerk, second, :accept)
    wait(3h)

    list = clerk.send(Server.payroll.in_month(march))
    expect list.is_final and list.lines.map(it => it.amount) == [2.40]
    expect clerk.send(Server.payroll.in_month(none)).lines.map(it => it.amount) == [3]

    // The employee's own totals are for what's waiting, this month and this year.
    totals = signed_in("ann").open_tab("/claims").texts(css(".stats dt + dd"))
    expect totals == ["0.00 kr", "3.00 kr", "5.40 kr"]
  })
}

test "the year's last list and the next year's first each have their own claims" with scenarios {
  play(() => {
    [first, second, _] = Office().hand_in_three_hours() else panic("there are three")

    // It's then 23:59 on December 31 in Norway, and two minutes later it's still 2027 in UTC.
    wait(305 * 24h + 13h + 59m)
    clerk = signed_in("kari")
    decide_on(clerk, first, :accept)
    wait(2m)
    decide_on(clerk, second, :accept)
    wait(3h)

    december = clerk.send(Server.payroll.in_month(YearMonth { year: 2027, month: 12 }))
    expect december.is_final and december.lines.map(it => it.amount) == [2.40]
    january = clerk.send(Server.payroll.in_month(none))
    expect january.month == YearMonth { year: 2028, month: 1 }
    expect not january.is_final and january.lines.map(it => it.amount) == [3]
  })
}

test "a list isn't final while an acceptance from before midnight is being saved" with scenarios {
  play(() => {
    id = hand_in_new(Office().ann, night())

    // It's then four seconds to midnight on March 31 in Norway.
    wait(30 * 24h + 12h + 59m + 56s)
    clerk = signed_in("kari")
    accepting = Server.review.decide(Seen.of(row_seen_by(clerk, id)), :accept, "")
    set_disk_fault(:slow(8s))
    _ = tasks.map_index(2, i => {
      if i == 0 { return clerk.send(accepting) }
      wait(6s)
      early = clerk.send(Server.payroll.in_month(march))
      expect early.lines.is_empty() and not early.is_final
    })

    expect clerk.send(Server.payroll.in_month(march)).lines.map(it => it.amount) == [6]
  })
}

test "a list isn't final while a clock that's put right could go back into it" with scenarios {
  play(() => {
    id = hand_in_new(Office().ann, night())

    // The server's clock is five minutes fast, and says 00:02 on April 1 in Norway.
    wait(30 * 24h + 13h + 2m)
    clerk = signed_in("kari")
    expect not clerk.send(Server.payroll.in_month(march)).is_final
    move_clock(-5m)
    decide_on(clerk, id, :accept)
    expect clerk.send(Server.payroll.in_month(march)).lines.map(it => it.amount) == [6]
  })
}

test "a disabled employee's claims are still accepted and repaid" with scenarios {
  play(() => {
    office = Office()
    [first, second, _] = office.hand_in_three_hours() else panic("there are three")
    office.kari.send(Server.people.set_disabled(office.ann_id, true))
    expect office.ann.send(Server.claim_lists.to_do()) fails e and e.kind is :signed_out

    expect office.kari.send(Server.review.queue()).rows.size == 3
    decide_on(office.kari, first, :accept)
    accept_at_once(office.kari, [row_seen_by(office.kari, second)])
    lines = office.kari.send(Server.payroll.in_month(none)).lines
    expect lines.map(it => (it.name, it.email, it.amount)) == [("ann", "ann@example.com", 5.40)]
  })
}

test "a month that's far off has an empty list, or none" with scenarios {
  play(() => {
    office = Office()
    id = hand_in_new(office.ann, night())
    decide_on(office.kari, id, :accept)
    for year in [1, 1969, 2026, 9999] {
      expect office.kari.send(Server.payroll.in_month(YearMonth { year, month: 3 })).lines
        .is_empty()
    }

    last = YearMonth { year: 9999, month: 12 }
    expect office.kari.send(Server.payroll.in_month(last)) fails e and e.kind is :not_found
  })
}

// ## Without a server, to choose the very millisecond

// This doesn't use the zone's data. April to October begin in summer time.
fn first_midnight(year: Int, month: Int) -> Moment {
  day("{year}-{month.zero_pad(2)}-01").start_of_day() - if 4 <= month <= 10 { 2h } else { 1h }
}

test "every month from 2000 to 2098 begins and ends at midnight in Norway" {
  for year in 2000..2099 {
    for month in 1..=12 {
      end = if month == 12 { first_midnight(year + 1, 1) } else { first_midnight(year, month + 1) }
      expect bounds_of(YearMonth { year, month }) == (first_midnight(year, month), end)
    }
  }
}

fn accepted_claim(cost: Cost, at: Moment) -> Claim {
  charger = Charger { power: 6, area: :no1 }
  session = Session { span: Span { start: 0, end: 60 }, energy: 1, charger }
  acceptance = Acceptance { at, prices: plain([100]), range: Range { lowest: 1, highest: 1 } }
  Claim { statement: Statement { session, cost }, status: :accepted(acceptance) }
}

test "a claim that's accepted at midnight itself is on the new month's list alone" {
  (year, month) = each((2027, 4), (2027, 11), (2028, 1), (2028, 3))
  (midnight, new_month) = (first_midnight(year, month), YearMonth { year, month })
  var db = State {}
  add_claim(edit db, "before", 1, accepted_claim(1, midnight - 1ms))
  add_claim(edit db, "at", 2, accepted_claim(20, midnight))
  add_claim(edit db, "after", 3, accepted_claim(300, midnight + 1ms))

  tx = saved_state.fake_tx("kari", midnight, Role.clerk.rank())
  now = midnight + each(3h - 1ms, 3h)
  lists = [-2, -1, 0, 1].map(n => {
    shown = new_month.plus_months(n) else panic("it's in this century")
    payroll_of(db, tx.members, access.writer(tx), shown, now)
  })

  expect lists.map(it => it.lines.sum(line => line.amount)) == [0, 1, 320, 0]
  expect lists.map(it => it.lines.flat_map(line => line.numbers)) == [[], [1], [2, 3], []]
  expect lists.map(it => it.is_final) == [true, now == midnight + 3h, false, false]
}

// Two hours is how far a clock goes back if it had been set to Norway's summer time in place of
// UTC.
type MinutesBehind = Int where 0 <= it <= 120
type MinutesPastMidnight = Int where -60 <= it <= 600

test "a final list never changes, even by an acceptance whose time is up to two hours behind" (
  looked: MinutesPastMidnight,
  behind: MinutesBehind,
) {
  (year, month) = each((2027, 4), (2027, 11), (2028, 1))
  now = first_midnight(year, month) + 1m * looked
  shown = YearMonth { year, month }.plus_months(-1) else panic("it's in this century")
  tx = saved_state.fake_tx("kari", now, Role.clerk.rank())

  var db = State {}
  first = payroll_of(db, tx.members, access.writer(tx), shown, now)
  add_claim(edit db, "late", 1, accepted_claim(1, now - 1m * behind))
  second = payroll_of(db, tx.members, access.writer(tx), shown, now)
  if first.is_final { expect second == first }
}

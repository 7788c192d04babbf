// Ranges that go by each home's own tariff.
import server/scenarios { TestClient, kill, start }
import ../share/oslo { day }
import ../share/units { Charger, Kroner, Price }
import ./claims
import ./main { play }
import ./office {
  Office, accept_at_once, clear_prices, decide_on, decide_on_row, hand_in_new, page_seen_by,
  row_seen_by, set_charger, set_prices, set_tariff,
}
import ./payroll
import ./review
import ./samples { entry_for, fixed_tariff, market_prices, market_tariff, night }

fn hours_seen_by(client: TestClient, id: Str) -> List<HourLine> {
  (page_seen_by(client, id).appraisal else panic("they may not see the prices")).hours
}

fn prices_seen_by(client: TestClient, id: Str) -> List<OrePerKwh?> {
  hours_seen_by(client, id).map(it => it.price)
}

fn between(lowest: Kroner, highest: Kroner) -> Range { Range { lowest, highest } }

test "the same night has a different range in each home" with scenarios {
  play(() => {
    office = Office(prices: market_prices)
    set_tariff(office.kari, office.ann_id, market_tariff())
    ids = [office.ann, office.bo].map(it => hand_in_new(it, night(11)))
    expect ids.map(id => row_seen_by(office.kari, id)).map(row => (row.standing, row.range))
      == [(:within, between(9.82, 12.64)), (:above, between(4.80, 7.80))]
    expect prices_seen_by(office.kari, ids[0]) == [151.88, 117.50, 105.00]

    // 21:00 is the cheapest on the market, but not at Ann's.
    hours = hours_seen_by(office.kari, ids[0])
    expect hours[0].parts?.support == 22.50 and hours.map(it => it.cheapest) == [0, 3, 6]
  })
}

test "grid rent goes by Norway's weekdays and clocks" with scenarios {
  play(() => {
    office = Office(prices: market_prices)
    set_tariff(office.kari, office.bo_id, fixed_tariff)
    ids = [
      entry_for("2026-12-02 20:00", "2026-12-02 23:00", 9),
      entry_for("2026-12-05 20:00", "2026-12-05 23:00", 9),
      entry_for("2026-10-25 05:00", "2026-10-25 07:00", 12),
    ].map(typed => hand_in_new(office.bo, typed))
    expect ids.map(id => row_seen_by(office.kari, id).range)
      == [between(7.50, 9.00), between(6.75, 6.75), between(9.00, 9.00)]
    expect office.kari.send(Server.review.queue()).gaps.is_empty()

    var daily = fixed_tariff
    daily.grid_rent.daytime.days = :every_day
    set_tariff(office.kari, office.bo_id, daily)
    expect ids.map(id => row_seen_by(office.kari, id).range)
      == [between(7.50, 9.00), between(7.50, 9.00), between(10.50, 10.50)]
  })
}

test "each hour goes by its own day's tariff, and the charger by the first day" with scenarios {
  play(() => {
    office = Office(prices: market_prices)
    set_tariff(office.kari, office.ann_id, market_tariff())
    set_tariff(office.kari, office.ann_id, fixed_tariff, from: "2026-12-02")
    set_charger(office.ann_id, Charger { power: 22, area: :no2 }, from: "2026-12-02")
    id = hand_in_new(office.ann, entry_for("2026-12-01 23:00", "2026-12-02 01:00", 8))
    expect prices_seen_by(office.kari, id) == [none, 75]
    expect office.kari.send(Server.review.queue()).gaps.map(it => it.day) == [day("2026-12-01")]
    expect decide_on(office.kari, id, :accept, "Trust me") fails e
      and e.message == "Enter each hour's price before you accept this claim."

    set_prices(office.kari, "2026-12-01", 23, [80])
    expect prices_seen_by(office.kari, id) == [124.38, 75]
    expect row_seen_by(office.kari, id).range == between(6.98, 8.97)

    set_tariff(office.kari, office.ann_id, none)
    expect prices_seen_by(office.kari, id) == [80, 75]
    expect row_seen_by(office.kari, id).range == between(6.10, 6.30)
  })
}

test "a changed tariff stops a decision on the old range, but never changes an accepted claim"
    with scenarios {
  play(() => {
    office = Office(prices: market_prices)
    set_tariff(office.kari, office.ann_id, market_tariff())
    id = hand_in_new(office.ann, night(11))
    (seen, hours) = (row_seen_by(office.kari, id), hours_seen_by(office.kari, id))
    set_tariff(office.admin, office.ann_id, market_tariff(vat: 0))
    expect decide_on_row(office.kari, seen, :accept) fails e and e.code == "changed_elsewhere"
    expect accept_at_once(office.kari, [seen]) fails e and e.code == "changed_elsewhere"
    page = page_seen_by(office.kari, id)
    expect page.row.standing == :above and page.row.range == between(7.86, 10.11)
    expect page.row.marks.is_empty()

    set_tariff(office.admin, office.ann_id, market_tariff())
    decide_on(office.kari, id, :accept)
    set_tariff(office.admin, office.ann_id, each(none, some(fixed_tariff)))
    clear_prices(office.admin, "2026-12-01")
    kill()
    start([])
    for client in [office.ann, office.kari] {
      expect hours_seen_by(client, id) == hours
      expect row_seen_by(client, id).range == between(9.82, 12.64)
    }

    expect office.kari.send(Server.payroll.in_month(none)).lines.map(it => it.amount) == [11]
  })
}

test "a home price that's beyond the limits for entered ones is accepted and kept" with scenarios {
  play(() => {
    office = Office(prices: market_prices)
    set_tariff(office.kari, office.ann_id, market_tariff(share: 0))
    id = hand_in_new(office.ann, entry_for("2026-12-01 22:00", "2026-12-01 23:00", 1))
    cases: List<(Price, OrePerKwh, Range)> = [
      (10_000, 12_530, between(125.30, 125.30)),
      (-1_000, -1_220, between(-12.20, -12.20)),
      (-24.02, -0.03, between(-0.01, 0)),
    ]
    (entered, price, range) = cases[each(0..3)]
    set_prices(office.kari, "2026-12-01", 22, [entered])
    expect prices_seen_by(office.kari, id) == [price]
    decide_on(office.kari, id, :accept, "It's on the bill")
    kill()
    start([])
    expect prices_seen_by(office.ann, id) == [price] and row_seen_by(office.ann, id).range == range
  })
}

test "a clerk's own form goes by her own tariff" with scenarios {
  play(() => {
    (office, typed) = (Office(prices: market_prices), night())
    set_tariff(office.admin, office.kari_id, market_tariff())
    asking = Server.claims.preview("", typed.plugged_in, typed.unplugged, typed.energy)
    expect office.kari.send(asking) is :possible(found) and found.range == between(9.82, 12.64)
  })
}

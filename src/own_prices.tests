// A clerk may enter the prices for a night of their own, but another has to look at that claim.
import calls { Edit }
import test_tabs { css }
import server/scenarios { becomes_true }
import ../share/oslo { day }
import ../share/units { Area, Price }
import ./main { play }
import ./office {
  Office, accept_at_once, decide_on, decide_on_row, hand_in_again, hand_in_new, marks_seen_by,
  row_seen_by, set_prices, set_tariff,
}
import ./people
import ./prices
import ./review
import ./samples { entry_for, fixed_tariff, market_prices, market_tariff, night }

test "a clerk's claim on prices that she raised isn't accepted with the routine ones"
    with scenarios {
  play(() => {
    office = Office()
    set_prices(office.kari, "2026-12-01", 20, [9000, 9000, 9000])
    ids = [office.ann, office.kari].map(it => hand_in_new(it, night(810)))
    rows = ids.map(id => row_seen_by(office.admin, id))
    expect rows.all(row => row.standing == :within)

    expect accept_at_once(office.admin, rows) fails e and e.message.contains("needs a closer look")
    expect ids.all(id => row_seen_by(office.admin, id).stage is :waiting)
  })
}

test "her claim is marked until someone else changes those prices" with scenarios, test_tabs {
  play(() => {
    office = Office()
    set_prices(office.kari, "2026-12-01", 20, [9000, 9000, 9000])
    ids = [office.ann, office.kari].map(it => hand_in_new(it, night(810)))
    (queue, page) = (office.admin.open_tab("/review"), office.kari.open_tab("/claims/{ids[1]}"))
    expect queue.texts(css("tbody td:first-child")) == ["ann", "kari"]
    expect queue.texts(css("tbody .badge")) == ["Within range", "Within range", "Own prices"]
    expect queue.is_visible("Accept 1 within range") and page.is_visible("Own prices")

    prices = office.admin.open_tab("/prices/no1/2026-12-01")
    prices.click("Save prices")
    expect prices.is_visible("The prices are saved.")
    page.reload()
    expect page.is_visible("Own prices")

    set_prices(office.admin, "2026-12-01", 20, [100, 50, 80])
    queue.reload()
    page.reload()
    expect queue.texts(css("tbody .badge")) == ["Above range", "Above range"]
    expect not page.is_visible("Own prices")
  })
}

test "a marked claim is accepted alone with no reason, and an employee isn't shown the mark"
    with scenarios {
  play(() => {
    office = Office()
    set_prices(office.kari, "2026-12-01", 21, [51])
    id = hand_in_new(office.kari, night())
    office.admin.send(Server.people.set_role(office.kari_id, :employee))
    expect marks_seen_by(office.admin, id).has("Own prices")
    expect not marks_seen_by(office.kari, id).has("Own prices")

    decide_on(office.admin, id, :accept)
    expect not marks_seen_by(office.admin, id).has("Own prices")
  })
}

// 1 kWh costs from 50 to 100 øre, whatever the third hour has between those.
test "a price of her own that leaves the range alone stops only accepting several" with scenarios {
  play(() => {
    office = Office()
    ids = [office.ann, office.kari].map(it => hand_in_new(it, night(1, energy: 1)))
    rows = ids.map(id => row_seen_by(office.admin, id))
    set_prices(office.kari, "2026-12-01", 22, [81])

    expect accept_at_once(office.admin, rows) fails e and e.message.contains("needs a closer look")
    decide_on_row(office.admin, rows[1], :accept)
  })
}

test "a clerk who has the claim open isn't stopped when that mark comes or goes"
    with scenarios, test_tabs {
  play(() => {
    (office, comes) = (Office(), each(true, false))
    id = hand_in_new(office.kari, night(1, energy: 1))
    if not comes { set_prices(office.kari, "2026-12-01", 22, [81]) }
    tab = office.admin.open_tab("/claims/{id}")
    set_prices(if comes { office.kari } else { office.admin }, "2026-12-01", 22, [82])
    expect becomes_true(15s, () => tab.is_visible("Own prices") == comes)
    tab.click("Accept")
    expect row_seen_by(office.kari, id).stage is :accepted
  })
}

test "pasting makes a price hers only if the hour had none" with scenarios {
  play(() => {
    office = Office(prices: [])
    entered = each(3, 2)
    set_prices(office.admin, "2026-12-01", 20, List.filled(entered, Price(70)))
    id = hand_in_new(office.kari, night())
    for clerk in [office.kari, office.admin] {
      _ = clerk.send(Server.prices.paste(:no1, "2026-12-01{" 70".repeat(24)}"))
      expect marks_seen_by(office.admin, id).has("Own prices") == (entered == 2)
    }
  })
}

test "a fixed price takes the mark away, so her claim can be accepted with others"
    with scenarios, test_tabs {
  play(() => {
    office = Office(prices: market_prices)
    set_prices(office.kari, "2026-12-01", 20, [90])
    id = hand_in_new(office.kari, night(7))
    _ = hand_in_new(office.ann, night(6))
    queue = office.admin.open_tab("/review")
    expect queue.texts(css("tbody td:first-child")) == ["kari", "ann"]
    expect queue.texts(css("tbody .badge")) == ["Within range", "Own prices", "Within range"]

    set_tariff(office.admin, office.kari_id, fixed_tariff)
    queue.reload()
    expect queue.texts(css("tbody .badge")) == ["Below range", "Within range"]
    expect queue.is_visible("7.50 – 9.00 kr")

    hand_in_again(office.kari, id, night(8))
    queue.reload()
    queue.click("Accept 2 within range")
    queue.click("Accept")
    expect queue.is_visible("No claims are waiting for you.")
  })
}

test "on a night with two tariffs, only the hours on the market can bring the mark" with scenarios {
  play(() => {
    office = Office(prices: [])
    (first, second) = each((market_tariff(), fixed_tariff), (fixed_tariff, market_tariff()))
    set_tariff(office.admin, office.kari_id, first)
    set_tariff(office.admin, office.kari_id, second, from: "2026-12-02")
    id = hand_in_new(office.kari, entry_for("2026-12-01 23:00", "2026-12-02 01:00"))
    set_prices(office.kari, "2026-12-02", 0, [80])
    expect marks_seen_by(office.admin, id).has("Own prices") == (first == fixed_tariff)
  })
}

// The night has 20:00, 21:00 and 22:00 in NO1.
table Hour | area: Area | clock: Int | is_in_night: Bool {
  before   | :no1       | 19         | false
  first    | :no1       | 20         | true
  last     | :no1       | 22         | true
  after    | :no1       | 23         | false
  far_away | :no2       | 20         | false
}

table Typed | price: Price? {
  blank     | none
  cheap     | 80
  dear      | 100
}

type Edits = List<(Bool, Hour, Typed)> where it.size <= 12

test "a claim is marked just when its employee last changed one of its own hours" (edits: Edits)
    with scenarios {
  set_time_limit(5m)
  play(() => {
    office = Office()
    id = hand_in_new(office.kari, night())
    var is_hers = List.filled(Hour.all.size, false)
    for (is_kari, hour, typed) in edits {
      clerk = if is_kari { office.kari } else { office.admin }
      saved = clerk.send(Server.prices.on_day(hour.area, day("2026-12-01")))
      var hours = copy saved
      hours[hour.clock].price = typed.price
      _ = clerk.send(Server.prices.set_day(hour.area, day("2026-12-01"), Edit.of(saved, hours)))
      if hours != saved { is_hers[Int(hour)] = is_kari and typed is not :blank }

      is_marked = Hour.all.any(it => it.is_in_night and is_hers[Int(it)])
      expect marks_seen_by(office.admin, id).has("Own prices") == is_marked
      expect office.admin.send(Server.review.queue()).rows[0].marks.has(:own_prices) == is_marked
    }
  })
}

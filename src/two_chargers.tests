// A session goes by its first day's charger, so one that runs into another's days needs a look.
import test_tabs { css }
import server/scenarios { TestClient }
import ../share/oslo { day }
import ../share/range { Range }
import ../share/units { Charger, Price }
import ./main { play }
import ./office {
  Office, accept_at_once, decide_on, decide_on_row, hand_in_again, hand_in_new, invited,
  marks_seen_by, row_seen_by, set_charger, set_prices,
}
import ./samples { entry_for, night }

const old_charger = Charger { power: 22, area: :no2 }

// Cy moves on 1 November, and claims for a session that began a minute before. Returns his client,
// his id and the claim's.
fn claim_across_move(office: Office) -> (TestClient, Text, Text) {
  (cy, cy_id) = invited("cy")
  set_charger(cy_id, old_charger)
  set_charger(cy_id, Charger { power: 2.3, area: :no4 }, from: "2026-11-01")
  for date in ["2026-10-31", "2026-11-01"] {
    set_prices(office.admin, date, 0, List.filled(24, Price(100)), area: :no2)
    set_prices(office.admin, date, 0, List.filled(24, Price(10)), area: :no4)
  }

  id = hand_in_new(cy, entry_for("2026-10-31 23:59", "2026-11-01 10:00", 200, 200))
  (cy, cy_id, id)
}

test "one minute on an old charger doesn't get a whole session accepted as routine" with scenarios {
  play(() => {
    office = Office()
    ids = [hand_in_new(office.bo, night()), claim_across_move(office).2]
    rows = ids.map(id => row_seen_by(office.kari, id))
    expect rows[1].range == Range { lowest: 200, highest: 200 }

    expect accept_at_once(office.kari, rows) fails e and e.message.contains("needs a closer look")
    expect decide_on(office.kari, ids[1], :accept, " ") fails e
      and e.message.contains("say why you accept it")
    expect ids.all(id => row_seen_by(office.kari, id).stage is :waiting)
  })
}

test "it's marked for clerks alone, names the other charger, and is accepted with a reason"
    with scenarios, test_tabs {
  play(() => {
    office = Office()
    (cy, _, id) = claim_across_move(office)
    expect marks_seen_by(cy, id).is_empty()

    tab = office.kari.open_tab("/review")
    expect tab.texts(css("tbody .badge")) == ["Within range", "Two chargers"]
    expect tab.count(css("main > header button")) == 0
    tab.click("Sat 31 Oct 2026")
    expect tab.texts(css(".card .alert")) == [
      "Two chargers: the range goes by the first day's, but the session also has 2.3 kW, NO4 Tromsø, from 1 November 2026.",
    ]
    expect tab.has_text(css("form"), "has two chargers, so give a reason either way")
    tab.click("Accept")
    expect tab.texts(css(".field-error")) == ["This has two chargers, so say why you accept it."]
    tab.type("Note to cy", "He moved that afternoon")
    tab.click("Accept")
    row = row_seen_by(office.kari, id)
    expect row.stage is :accepted and row.marks.is_empty()
  })
}

test "the mark goes if the chargers are the same, or the session ends at that midnight"
    with scenarios {
  play(() => {
    office = Office()
    (cy, cy_id, id) = claim_across_move(office)
    if each(true, false) {
      set_charger(cy_id, old_charger, from: "2026-11-01")
    } else {
      hand_in_again(cy, id, entry_for("2026-10-31 22:00", "2026-11-01 00:00", 10, 10))
    }

    accept_at_once(office.kari, [row_seen_by(office.kari, id)])
  })
}

test "nothing is decided if the other charger has changed since the claim was seen" with scenarios {
  play(() => {
    office = Office()
    (_, cy_id, id) = claim_across_move(office)
    seen = row_seen_by(office.kari, id)
    set_charger(cy_id, Charger { power: 1, area: :no4 }, from: "2026-11-01")
    expect decide_on_row(office.kari, seen, :accept, "Seen") fails e
      and e.code == "changed_elsewhere"
  })
}

test "all four marks show beside each other, even on a tablet" with scenarios, test_tabs {
  play(() => {
    office = Office()
    typed = entry_for("2026-12-01 22:00", "2026-12-02 01:00")
    id = hand_in_new(office.kari, typed)
    decide_on(office.admin, id, :send_back, "Check it")
    hand_in_again(office.kari, id, typed)
    set_prices(office.kari, "2026-12-01", 23, [70])
    set_charger(office.kari_id, Charger { power: 7, area: :no1 })
    set_charger(office.kari_id, Charger { power: 6, area: :no1 }, from: "2026-12-02")

    tab = office.admin.open_tab("/review")
    expect tab.texts(css("tbody .badge"))
      == ["Charger changed", "Own prices", "Returned before", "Two chargers"]
    tab.resize(800, 900)
    expect tab.bounding_boxes(css("tbody .badge")).all(box => box.x + box.width <= 770.0)
    tab.click("Tue 1 Dec 2026")
    expect tab.texts(css(".card .alert b"))
      == ["Own prices", "Returned before", "Two chargers", "Charger changed"]
  })
}

// Ann has 11 kW from the 2nd, and claims too much for a session that runs into it.
fn claim_above_range(office: Office) -> Text {
  set_prices(office.admin, "2026-12-01", 23, [70])
  set_prices(office.admin, "2026-12-02", 0, [60])
  set_charger(office.ann_id, Charger { power: 11, area: :no1 }, from: "2026-12-02")
  hand_in_new(office.ann, entry_for("2026-12-01 22:00", "2026-12-02 01:00", 10, 8))
}

test "if it's above its range too, the form names the chargers and the refusal the range"
    with scenarios, test_tabs {
  play(() => {
    office = Office()
    _ = claim_above_range(office)
    tab = office.kari.open_tab("/review")
    expect tab.is_visible("6.40 – 7.60 kr")
    expect tab.texts(css("tbody .badge")) == ["Above range", "Two chargers"]
    tab.click("Tue 1 Dec 2026")
    expect tab.has_text(css("form"), "This claim has two chargers, so give a reason either way.")
    tab.click("Accept")
    expect tab.texts(css(".field-error")) == ["This is above the range, so say why you accept it."]
  })
}

test "if its first day loses its charger, it has both marks, and its employee is shown one"
    with scenarios, test_tabs {
  play(() => {
    office = Office()
    id = claim_above_range(office)
    set_charger(office.ann_id, none)
    tab = office.kari.open_tab("/review")
    expect tab.texts(css("tbody .badge")) == ["Charger changed", "Two chargers"]
    tab.click("Tue 1 Dec 2026")
    expect tab.has_text(
      css("form"),
      "This claim's charger has changed, so give a reason either way.",
    )
    tab.type("Note to ann", "She had one")
    tab.click("Accept")
    expect tab.is_visible("This can't be accepted, since its day has no charger any more.")
    expect office.ann.open_tab("/claims/{id}").texts(css(".alert"))
      == ["Charger changed to none for this day, so the claim can't be accepted."]
  })
}

table Plug | charger: Charger? {
  absent   | none
  usual    | Charger { power: 6, area: :no1 }
  weaker   | Charger { power: 5.99, area: :no1 }
  moved    | Charger { power: 6, area: :no2 }
}

// The clocks go back on the second of these.
const dates: [Str] = ["2026-10-24", "2026-10-25", "2026-10-26", "2026-10-27"]

// `last` is the last of those days that the session has a minute of.
table Ending | to: Str            | last: Int {
  same_day   | "2026-10-25 00:00" | 0
  one_minute | "2026-10-25 00:01" | 1
  long_day   | "2026-10-26 00:00" | 1
  third_day  | "2026-10-26 00:01" | 2
}

type Plugs = List<Plug> where it.size == 4

test "the mark names just the chargers of the session's days that differ from its first's" (
  plugs: Plugs,
  ending: Ending,
) with scenarios {
  set_time_limit(5m)
  play(() => {
    office = Office()
    id = hand_in_new(office.ann, entry_for("2026-10-24 20:00", ending.to))
    var in_use = ("2026-01-01", Plug.usual), by_day = List<(Str, Plug)>()
    for i, plug in plugs {
      set_charger(office.ann_id, plug.charger, from: dates[i])
      if plug is not :absent { in_use = (dates[i], plug) }
      by_day.push(in_use)
    }

    others = Set.of(by_day[..ending.last + 1].filter(it => it.1 != by_day[0].1)).keys()
    named = row_seen_by(office.kari, id).marks.filter_map(mark => {
      :two_chargers(list) = mark else return none
      list.map(it => (it.first_day, some(it.value)))
    })

    expect named
      == if others.is_empty() { [] } else { [others.map(it => (day(it.0), it.1.charger))] }
  })
}

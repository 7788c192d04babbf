import test_tabs { css }
import server/scenarios { TestClient }
import ../share/range { Range }
import ../share/units { Power }
import ./account { signed_in }
import ./claims { entry_for }
import ./main { play }
import ./office { december_night, priced_office }
import ./people { invited }
import ./review { row_seen_by }
import ./roles { Role }
import ./claims
import ./claim_page

// Returns someone who has a charger in Oslo's price area, and their id.
pub fn driver(name: Str, power: Power = 6, role: Role = :employee) -> (TestClient, Text) {
  (client, id) = invited(name, role)
  change = Edit<Charger?>.of(none, Charger { power, area: :no1 })
  _ = signed_in("admin").send(Server.chargers.set(id, change))
  (client, id)
}

// The admin replaces whatever charger the employee has. There's no way to say from which day.
pub fn set_charger(employee_id: Str, charger: Charger?, from: Str = "2026-01-01") {
  _ = from
  admin = signed_in("admin")
  was = admin.send(Server.chargers.list()).first_where(it => it.id == employee_id)?.charger
  _ = admin.send(Server.chargers.set(employee_id, Edit<Charger?>.of(was, charger)))
}

test "a clerk enters a charger, and is told of a power that can't be right"
    with scenarios, test_tabs {
  play(() => {
    _ = invited("ann")
    tab = invited("kari", :clerk).0.open_tab("/chargers")
    tab.click("Add ann's charger")
    tab.type("Top power (kW)", "74")
    tab.type(css("dialog select"), "NO5 Bergen")
    tab.click("Save")
    expect tab.is_visible("Enter a power from 1 to 43 kW.")
    tab.type("Top power (kW)", "7.4")
    tab.click("Save")
    expect tab.texts(css("tbody tr:nth-child(2) td"))
      == ["ann", "ann@example.com", "7.4 kW", "NO5 Bergen", "Change"]
  })
}

test "an employee can't see the chargers, or make their own faster" with scenarios {
  play(() => {
    (ann, id) = driver("ann", 6)
    change = Edit<Charger?>.of(Charger { power: 6, area: :no1 }, Charger { power: 22, area: :no1 })
    expect ann.send(Server.chargers.set(id, change)) fails e and e.kind is :forbidden
    expect ann.send(Server.chargers.list()) fails e and e.kind is :forbidden
  })
}

test "a clerk doesn't overwrite a charger that another has just entered" with scenarios {
  play(() => {
    (_, id) = driver("ann", 6)
    late = Edit<Charger?>.of(none, Charger { power: 11, area: :no2 })
    expect signed_in("admin").send(Server.chargers.set(id, late)) fails e
      and e.code == "changed_elsewhere"
  })
}

test "a clerk can tell which of two namesakes a charger is for" with scenarios, test_tabs {
  play(() => {
    admin = signed_in("admin")
    for email in ["ola@example.com", "ola.h@example.com"] {
      admin.send(Server.people.invite("Ola Hansen", email, :employee))
    }

    tab = admin.open_tab("/chargers")
    expect tab.has_text(css("tbody tr:nth-child(3)"), "ola.h@example.com")
    tab.click(css("tbody tr:nth-child(3) button"))
    expect tab.has_text(css("dialog"), "ola.h@example.com")
  })
}

test "a night from before a move keeps its own area's prices when it's corrected" with scenarios {
  play(() => {
    office = priced_office()
    id = office.ann.send(Server.claims.hand_in(december_night(6)))
    set_charger(office.ann_id, Charger { power: 6, area: :no2 }, from: "2026-12-02")
    was_marked = row_seen_by(office.kari, id).has_old_charger

    _ = office.ann.send(Server.claims.correct(id, Edit.of(december_night(6), december_night(18))))
    row = row_seen_by(office.kari, id)
    expect row.range == Range { lowest: 5.40, highest: 8.40 } and row.standing == :above
    expect not was_marked and not row.has_old_charger
  })
}

table FirstDay | date: Str {
  october      | "2026-10-25"
  first        | "2026-12-01"
  second       | "2026-12-02"
  future       | "2099-12-31"
}

// `latest` is the last of those days to have begun when the car is plugged in.
table Plugging | from: Str          | to: Str            | latest: Int {
  too_early    | "2026-10-24 23:59" | "2026-10-25 06:00" | -1
  that_day     | "2026-10-25 06:00" | "2026-10-25 07:00" | 0
  on_the_eve   | "2026-11-30 23:59" | "2026-12-01 01:00" | 0
  in_the_day   | "2026-12-01 01:00" | "2026-12-02 00:00" | 1
  at_midnight  | "2026-12-02 00:00" | "2026-12-02 01:00" | 2
  much_later   | "2027-02-01 20:00" | "2027-02-02 06:00" | 2
}

type Entered = List<(FirstDay, Charger?)> where it.size <= 8

test "a session goes by its own day's charger, in whatever order chargers are entered and removed" (
  entered: Entered,
) with scenarios {
  set_time_limit(5m)
  play(() => {
    (ann, ann_id) = invited("ann")
    var model = List<Charger?>.filled(FirstDay.all.size, none)
    for (first_day, charger) in entered {
      set_charger(ann_id, charger, from: first_day.date)
      model[Int(first_day)] = charger
    }

    for plugging in Plugging.all {
      reply = ann.post_call(Server.claims.hand_in(entry_for(plugging.from, plugging.to, 1)))
      expected = model[..plugging.latest + 1].filter_map(it => it).last()
      expect reply.status() == if expected is none { 400 } else { 200 }
      if expected is none { continue }
      expect ann.send(Server.claim_page.open(reply.text_at(""))).charger == expected
    }
  })
}

import test_tabs { css }
import server/scenarios { stored_rows }
import ../share/oslo { day }
import ../share/range { Range }
import ./account
import ./claims
import ./main { play }
import ./office {
  Office, chargers_seen, decide_on, driver, hand_in_again, hand_in_new, invited, marks_seen_by,
  page_seen_by, row_seen_by, set_charger, signed_in,
}
import ./people
import ./samples { entry_for, night }

test "a clerk enters a charger, and is told of a power that can't be right"
    with scenarios, test_tabs {
  play(() => {
    _ = invited("ann")
    tab = invited("kari", :clerk).0.open_tab("/chargers")
    tab.click("Add ann's charger")
    tab.type("First day", "2027-04-01")
    tab.type("Top power (kW)", "74")
    tab.type(css("dialog select"), "NO5 Bergen")
    tab.click("Save")
    expect tab.is_visible("Enter a power from 1 to 43 kW.")
    tab.type("Top power (kW)", "7.4")
    tab.click("Save")
    expect tab.texts(css("tbody tr:nth-child(2) td"))
      == ["ann", "ann@example.com", "7.4 kW, NO5 Bergen, from 1 April 2027", "Change"]
  })
}

test "an employee can't see everyone's chargers, or make their own faster" with scenarios {
  play(() => {
    (ann, id) = driver("ann", 6)
    (seen, faster) = (chargers_seen(id), Charger { power: 22, area: :no1 })
    expect ann.send(Server.chargers.enter(id, seen, day("2026-01-01"), faster)) fails e
      and e.kind is :forbidden
    expect ann.send(Server.chargers.list()) fails e and e.kind is :forbidden
  })
}

test "a clerk can't add, replace or remove a charger of her own" with scenarios {
  play(() => {
    (kari, id) = driver("kari", role: :clerk)
    (seen, faster) = (chargers_seen(id), Charger { power: 22, area: :no1 })
    changing = each(
      Server.chargers.enter(id, seen, day("2027-01-01"), faster),
      Server.chargers.enter(id, seen, day("2026-01-01"), faster),
      Server.chargers.remove(id, seen, day("2026-01-01")),
    )
    expect kari.send(changing) fails e and e.kind is :forbidden
    expect chargers_seen(id).value == seen.value
  })
}

test "an admin is refused a charger of their own too, and a clerk enters it"
    with scenarios, test_tabs {
  play(() => {
    ((kari, _), admin) = (invited("kari", :clerk), signed_in("admin"))
    (id, charger) = (admin.send(Server.account.me()).id, Charger { power: 6, area: :no1 })
    entering = Server.chargers.enter(id, chargers_seen(id), day("2026-01-01"), charger)
    expect admin.send(entering) fails e and e.kind is :forbidden
    tab = admin.open_tab("/chargers")
    expect tab.is_visible("Add kari's charger") and not tab.is_visible("Add Admin's charger")

    kari.send(entering)
    expect chargers_seen(id).value.map(it => it.value) == [charger]
  })
}

test "a clerk doesn't overwrite or remove a charger that another has just entered" with scenarios {
  play(() => {
    (_, id) = invited("ann")
    (seen, first_day) = (chargers_seen(id), day("2026-01-01"))
    set_charger(id, Charger { power: 6, area: :no1 })
    late = each(
      Server.chargers.enter(id, seen, first_day, Charger { power: 11, area: :no2 }),
      Server.chargers.remove(id, seen, first_day),
    )
    expect signed_in("admin").send(late) fails e and e.code == "changed_elsewhere"
  })
}

test "a clerk can tell which of two namesakes a charger is for" with scenarios, test_tabs {
  play(() => {
    admin = signed_in("admin")
    for email in ["ola@example.com", "ola.h@example.com"] {
      admin.send(Server.people.invite("Ola Hansen", email, :employee))
    }

    tab = admin.open_tab("/chargers")
    expect tab.has_text(css("tbody tr:nth-child(3)"), "ola.h@example.com")
    tab.click(css("tbody tr:nth-child(3) button"))
    expect tab.has_text(css("dialog"), "ola.h@example.com")
  })
}

test "a night from before a move keeps its own area's prices when it's corrected" with scenarios {
  play(() => {
    office = Office()
    id = hand_in_new(office.ann, night(6))
    set_charger(office.ann_id, Charger { power: 6, area: :no2 }, from: "2026-12-02")
    expect marks_seen_by(office.kari, id).is_empty()

    hand_in_again(office.ann, id, night(18))
    row = row_seen_by(office.kari, id)
    expect row.range == Range { lowest: 5.40, highest: 8.40 } and row.standing == :above
    expect row.marks.is_empty()

    areas = [
      ("2026-12-01 23:00", "2026-12-02 01:00"), ("2026-12-02 01:00", "2026-12-02 03:00"),
    ].map(((from, to)) => {
      later = hand_in_new(office.ann, entry_for(from, to))
      page_seen_by(office.ann, later).charger.area
    })

    expect areas == [:no1, :no2]
    too_early = entry_for("2025-12-31 23:00", "2026-01-01 06:00")
    expect hand_in_new(office.ann, too_early) fails e
      and e.message
        == "A clerk has to enter your charger for Wed 31 Dec 2025 before you can claim for it."
  })
}

test "a clerk adds, replaces and removes chargers, and the employee sees the whole list"
    with scenarios, test_tabs {
  play(() => {
    office = Office()
    tab = office.kari.open_tab("/chargers")
    for (first_day, power) in [("2027-06-01", "11"), ("2025-03-01", "3.7"), ("2026-01-01", "2")] {
      tab.click("Change ann's charger")
      tab.type("First day", first_day)
      tab.type("Top power (kW)", power)
      tab.type(css("dialog select"), "NO2 Kristiansand")
      tab.click("Save")
    }

    [first, second, third] = [
      "3.7 kW, NO2 Kristiansand, from 1 March 2025",
      "2 kW, NO2 Kristiansand, from 1 January 2026",
      "11 kW, NO2 Kristiansand, from 1 June 2027",
    ]
    expect tab.texts(css("tbody tr:nth-child(2) li")) == [first, second, third]

    tab.click("Change ann's charger")
    tab.click("Remove {second}")
    tab.click("Remove it")
    expect tab.texts(css("dialog li > div")) == [first, third]
    expect office.ann.open_tab("/claims").texts(css(".chargers li")) == [first, third]
    expect office.bo.open_tab("/claims").texts(css(".chargers li"))
      == ["6 kW, NO1 Oslo, from 1 January 2026"]
  })
}

test "an open claim is marked just when its own day's charger is different or gone" with scenarios {
  play(() => {
    office = Office()
    id = hand_in_new(office.ann, night())
    if each(false, true) { decide_on(office.kari, id, :send_back, "Check it") }
    (same, other) = (Charger { power: 6, area: :no1 }, Charger { power: 6, area: :no2 })
    steps: List<(Str, Charger?, Bool)> = [
      ("2026-12-01", other, true),
      ("2026-12-01", same, false),
      ("2026-01-01", none, false),
      ("2026-12-01", none, true),
      ("2026-12-02", same, true),
      ("2026-11-30", Charger { ..same, power: 6.01 }, true),
    ]
    for (from, charger, is_marked) in steps {
      set_charger(office.ann_id, charger, from: from)
      expect marks_seen_by(office.kari, id).has("Charger changed") == is_marked
    }
  })
}

test "withdrawing an invitation removes all of that person's chargers, and no others"
    with scenarios {
  play(() => {
    (admin, _) = (signed_in("admin"), driver("ann"))
    admin.send(Server.people.invite("bo", "bo@example.com", :employee))
    id = admin.send(Server.chargers.list()).first_where(it => it.name == "bo")?.id else ""
    for from in ["2026-01-01", "2027-01-01"] {
      set_charger(id, Charger { power: 6, area: :no1 }, from: from)
    }

    admin.send(Server.people.withdraw(id))
    expect stored_rows("chargers").size == 1
  })
}

table FirstDay | date: Str {
  october      | "2026-10-25"
  first        | "2026-12-01"
  second       | "2026-12-02"
  future       | "2099-12-31"
}

// `latest` is the last of those days to have begun when the car is plugged in.
table Plugging | from: Str          | to: Str            | latest: Int {
  too_early    | "2026-10-24 23:59" | "2026-10-25 06:00" | -1
  that_day     | "2026-10-25 06:00" | "2026-10-25 07:00" | 0
  on_the_eve   | "2026-11-30 23:59" | "2026-12-01 01:00" | 0
  in_the_day   | "2026-12-01 01:00" | "2026-12-02 00:00" | 1
  at_midnight  | "2026-12-02 00:00" | "2026-12-02 01:00" | 2
  much_later   | "2027-02-01 20:00" | "2027-02-02 06:00" | 2
}

type Entered = List<(FirstDay, Charger?)> where it.size <= 8

test "a session goes by its own day's charger, in whatever order chargers are entered and removed" (
  entered: Entered,
) with scenarios {
  set_time_limit(5m)
  play(() => {
    (ann, ann_id) = invited("ann")
    var model = List<Charger?>.filled(FirstDay.all.size, none)
    for (first_day, charger) in entered {
      set_charger(ann_id, charger, from: first_day.date)
      model[Int(first_day)] = charger
    }

    for plugging in Plugging.all {
      reply = ann.post_call(Server.claims.hand_in(entry_for(plugging.from, plugging.to, 1)))
      expected = model[..plugging.latest + 1].filter_map(it => it).last()
      expect reply.status() == if expected is none { 400 } else { 200 }
      if expected is none { continue }
      expect page_seen_by(ann, reply.text_at("")).charger == expected
    }
  })
}

// The form for a claim, through the page.
import calls { Edit }
import random
import test_tabs { BrowserTab, css, open_blank_tab, open_tab }
import server/scenarios { TestClient, wait }
import ./claim_lists
import ./main { play }
import ./office { Office, driver, hand_in_again, hand_in_new, page_seen_by }
import ./page_steps { sign_in_by_form, type_claim }
import ./people
import ./samples { entry_for, late_night }

test "a clerk sees their own range as they type, even from abroad, and hands in"
    with scenarios, test_tabs {
  play(() => {
    Office().price_late_night()
    tab = open_blank_tab()
    tab.set_time_zone("America/Los_Angeles")
    tab.set_language("nb-NO")
    tab.visit("/claims")
    sign_in_by_form(tab, "kari", "a-password")
    tab.click("New claim")
    expect tab.value("Plugged in on") == "2027-02-28" and tab.value("Unplugged on") == "2027-03-01"

    // Choosing the evening's date also sets the morning's.
    type_claim(tab, from: "2027-02-27 22:30", to: "01:15", energy: "10", cost: "2,95")
    expect tab.texts(css(".range-summary dd")) == ["3.20 kr", "6.50 kr"]
    expect tab.is_visible("2.95 kr is 0.25 kr less than it can have cost.")
    tab.click("Hand in")
    expect tab.address() == "/claims" and tab.is_visible("22:30 – 01:15")
  })
}

test "energy that can't fit is refused, and what was typed stays" with scenarios, test_tabs {
  play(() => {
    tab = driver("ann").0.open_tab("/claims/new")
    type_claim(tab, energy: "19")
    reason = "At most 18.00 kWh fits in 3 h at 6 kW."
    expect tab.texts(css(".preview .alert")) == [reason]
    tab.click("Hand in")
    expect tab.texts(css(".field-error")) == [reason] and tab.value("Energy (kWh)") == "19"
  })
}

test "an employee says which 02:30 they mean, when the clocks go back" with scenarios, test_tabs {
  play(() => {
    tab = driver("ann").0.open_tab("/claims/new")
    tab.type("Plugged in on", "2026-10-24")
    tab.type("Plugged in at", "23:30")
    tab.type("Unplugged at", "02:30")
    tab.type("Energy (kWh)", "99")  // The check doesn't wait for a cost.
    expect tab.is_visible("At most 18.00 kWh fits in 3 h at 6 kW.")
    tab.click("Unplugged after the clocks went back")
    expect tab.is_visible("At most 24.00 kWh fits in 4 h at 6 kW.")
  })
}

test "a claim is handed in once, whatever the network does" with scenarios, test_tabs {
  play(() => {
    (ann, _) = driver("ann")
    tab = ann.open_tab("/claims/new")
    type_claim(tab)
    tab.set_network(each(:lost_request(1), :lost_reply(1), :repeat(5s)), only: "hand_in")
    tab.click("Hand in")
    wait(45s)
    expect tab.address() == "/claims"
    expect ann.send(Server.claim_lists.ledger(none)).rows.size == 1
  })
}

test "a correction keeps what the claim said before in its history" with scenarios, test_tabs {
  play(() => {
    (ann, _) = driver("ann")
    tab = ann.open_tab("/claims/{hand_in_new(ann, late_night(50))}")
    tab.click("Correct")
    expect tab.value("Unplugged at") == "01:15" and tab.count(css(".preview .danger")) == 0
    tab.type("Cost (kr)", "5")
    tab.type("Reply (optional)", "A slip of the finger")
    tab.click("Hand in again")
    expect tab.is_visible("ann claims 5.00 kr") and tab.is_visible("A slip of the finger")
    expect tab.texts(css(".said")) == [
      "5.00 kr for 10.00 kWh, Sat 27 Feb 2027, 22:30 – 01:15",
      "50.00 kr for 10.00 kWh, Sat 27 Feb 2027, 22:30 – 01:15",
    ]
  })
}

test "a time that can't be right is refused beside its field" with scenarios, test_tabs {
  play(() => {
    tab = driver("ann").0.open_tab("/claims/new")
    type_claim(tab, from: "2027-02-27 22:30", to: "01:15")
    tab.type("Unplugged on", "2027-02-27")
    tab.click("Hand in")
    expect tab.texts(css(".field-error")) == ["This has to be after you plugged in."]
    expect tab.attribute("Unplugged at", "aria-invalid") == "true"
  })
}

test "mending the first date leaves alone a last date that the employee typed"
    with scenarios, test_tabs {
  play(() => {
    tab = driver("ann").0.open_tab("/claims/new")
    tab.type("Plugged in on", "2027-02-18")
    tab.type("Unplugged on", "2027-02-22")
    tab.type("Plugged in on", "2027-02-19")
    expect tab.value("Unplugged on") == "2027-02-22"
  })
}

test "a claim is for what was typed, in whatever order the fields were filled in" (seed: u64)
    with scenarios, test_tabs {
  set_time_limit(3m)
  var fields: List<(Text, Text)> = [
    ("Plugged in on", "2027-02-19"), ("Plugged in at", "16:10"), ("Unplugged on", "2027-02-22"),
    ("Unplugged at", "07:45"), ("Energy (kWh)", "41.5"), ("Cost (kr)", "38.2"),
  ]

  var rng = random.new(seed)
  rng.shuffle(edit fields)
  reload_before = rng.below(fields.size + 1)
  play(() => {
    (ann, _) = driver("ann")
    tab = ann.open_tab("/claims/new")
    for i, field in fields {
      if i == reload_before { tab.reload() }
      tab.type(field.0, field.1)
    }

    tab.click("Hand in")
    id = ann.send(Server.claim_lists.ledger(none)).rows[0].id
    expect page_seen_by(ann, id).entry
      == entry_for("2027-02-19 16:10", "2027-02-22 07:45", 41.5, 38.2)
  })
}

test "both dates of a night come back with the rest, after a reload or Back"
    with scenarios, test_tabs {
  play(() => {
    tab = driver("ann").0.open_tab("/claims/new")
    type_claim(tab, from: "2027-02-27 22:30", to: "01:15")
    if each(true, false) {
      tab.reload()
    } else {
      tab.click("Your account")
      tab.back()
    }

    expect ["Plugged in on", "Unplugged on", "Energy (kWh)"].map(label => tab.value(label))
      == ["2027-02-27", "2027-02-28", "9"]
  })
}

test "the check is above Hand in on a phone, and beside the fields on a wide screen"
    with scenarios, test_tabs {
  play(() => {
    (ann, _) = driver("ann")
    id = hand_in_new(ann, entry_for("2027-02-01 20:00", "2027-02-02 06:00"))
    (address, button) = each(("/claims/new", "Hand in"), ("/claims/{id}/correct", "Hand in again"))
    tab = ann.open_tab(address)
    tab.resize(390, 800)
    type_claim(tab, energy: "19")
    (check, cost) = (tab.bounding_box(css(".preview")), tab.bounding_box("Cost (kr)"))
    expect cost.y < check.y and check.y + check.height <= tab.bounding_box(button).y

    tab.resize(1280, 800)
    (beside, wide_cost) = (tab.bounding_box(css(".preview")), tab.bounding_box("Cost (kr)"))
    expect beside.x > wide_cost.x + wide_cost.width and beside.y < wide_cost.y
  })
}

// ## A form that's finished the next day

const labels: List<Text> = [
  "Plugged in on", "Plugged in at", "Unplugged on", "Unplugged at", "Energy (kWh)", "Cost (kr)",
]

const blank_on_tuesday: List<Text> = ["2027-03-01", "", "2027-03-02", "", "", ""]

fn fields_of(tab: BrowserTab) -> List<Text> { labels.map(label => tab.value(label)) }

// Ann opens New claim at 21:00 on Monday 1 March.
fn monday_evening() -> (TestClient, BrowserTab) {
  (ann, _) = driver("ann")
  wait(11h)
  (ann, ann.open_tab("/claims/new"))
}

test "a claim that's finished the next day is for the night that it was begun for"
    with scenarios, test_tabs {
  set_time_limit(2m)
  play(() => {
    (ann, tab) = monday_evening()
    (first, last) = each(("2027-02-28", "2027-03-01"), ("2027-02-19", "2027-02-22"))
    if first == "2027-02-19" or each(false, true) {
      tab.type("Plugged in on", first)
      tab.type("Unplugged on", last)
    }

    type_claim(tab, from: "20:17", to: "06:17")
    wait(11h)
    if each(true, false) {
      tab.reload()
    } else {
      tab.click("Your account")
      tab.back()
    }

    expect fields_of(tab) == [first, "20:17", last, "06:17", "9", "6"]
    tab.click("Hand in")
    id = ann.send(Server.claim_lists.ledger(none)).rows[0].id
    expect page_seen_by(ann, id).entry == entry_for("{first} 20:17", "{last} 06:17", 9, 6)
    tab.click("New claim")
    expect fields_of(tab) == blank_on_tuesday
  })
}

test "a tab that was closed the day before comes back whole, or not at all"
    with scenarios, test_tabs {
  play(() => {
    (ann, tab) = monday_evening()
    if each(false, true) {
      tab.type("Plugged in on", "2027-02-19")
      tab.type("Unplugged on", "2027-02-22")
    }

    type_claim(tab, from: "20:17", to: "06:17")
    left = fields_of(tab)
    tab.close()
    wait(11h)
    shown = fields_of(ann.open_tab("/claims/new"))
    expect shown == left or shown == blank_on_tuesday
  })
}

// The dates include those that the form suggests, on the day that it's opened and on the next.
table Typing | field: Int | text: Str {
  friday     | 0          | "2027-02-26"
  sunday     | 0          | "2027-02-28"
  monday     | 0          | "2027-03-01"
  to_sunday  | 2          | "2027-02-28"
  to_monday  | 2          | "2027-03-01"
  to_tuesday | 2          | "2027-03-02"
  evening    | 1          | "20:17"
  morning    | 3          | "06:17"
  energy     | 4          | "9"
  cost       | 5          | "9"
}

table Break | keeps_typing: Bool {
  reload    | true
  back      | true
  link_back | false
  address   | false
  new_tab   | false
}

table Pause | length: Duration {
  brief     | 1s
  overnight | 11h
  days      | 49h
}

type Sittings = List<(List<Typing>, Pause, Break)>
  where it.size <= 3 and it.all(sitting => sitting.0.size <= 5)

fn come_back(ann: TestClient, edit tab: BrowserTab, pause: Pause, how: Break) {
  match how {
    :back | :link_back => tab.click(css("nav a", text: "My claims"))
    :new_tab => {
      wait(2s)  // Chromium takes a moment to copy the typing to the device.
      tab.close()
    }
    :reload | :address => {}
  }

  wait(pause.length)
  match how {
    :reload => tab.reload()
    :back => tab.back()
    :link_back => tab.click("New claim")
    :address => tab.visit("/claims/new")
    :new_tab => tab = ann.open_tab("/claims/new")
  }
}

fn blank_today() -> List<Text> {
  today = oslo.date_of(Clock.now())
  ["{today.plus_days(-1) else today}", "", "{today}", "", "", ""]
}

test "figures only come back under the dates that they were left with" (sittings: Sittings)
    with scenarios, test_tabs {
  set_time_limit(10m)
  play(() => {
    (ann, first_tab) = monday_evening()
    var tab = copy first_tab, begun_at = Clock.now()
    for (typings, pause, how) in sittings {
      for typing in typings { tab.type(labels[typing.field], typing.text) }
      tab.type("Energy (kWh)", "41")
      left = fields_of(tab)
      come_back(ann, edit tab, pause, how)

      // The browser keeps what's typed in each field for a day, and puts back all of it or none.
      shown = fields_of(tab)
      if shown != blank_today() or (how.keeps_typing and Clock.now() - begun_at < 24h) {
        expect shown == left
      } else {
        begun_at = Clock.now()
      }
    }
  })
}

test "a last date that was typed comes back and stays, even if it's the one that was suggested"
    with scenarios, test_tabs {
  set_time_limit(2m)
  play(() => {
    (ann, first_tab) = monday_evening()
    var tab = copy first_tab
    tab.type("Unplugged on", "2027-02-28")
    tab.type("Unplugged on", "2027-03-01")
    tab.type("Plugged in on", "2027-02-26")
    type_claim(tab, from: "20:17", to: "06:17")
    for pause in [Pause.brief, :overnight] {
      come_back(ann, edit tab, pause, each(:reload, :back, :new_tab))
      expect fields_of(tab) == ["2027-02-26", "20:17", "2027-03-01", "06:17", "9", "6"]
    }

    tab.type("Plugged in on", "2027-02-25")
    expect tab.value("Unplugged on") == "2027-03-01"
  })
}

test "two tabs each keep their own night" with scenarios, test_tabs {
  play(() => {
    (ann, monday_tab) = monday_evening()
    type_claim(monday_tab, from: "20:17", to: "06:17")
    wait(11h)
    tuesday_tab = ann.open_tab("/claims/new")
    expect fields_of(tuesday_tab) == blank_on_tuesday
    tuesday_tab.type("Comment (optional)", "At the cabin")

    for tab in [monday_tab, tuesday_tab] { tab.reload() }
    expect fields_of(monday_tab) == ["2027-02-28", "20:17", "2027-03-01", "06:17", "9", "6"]
    expect fields_of(tuesday_tab) == blank_on_tuesday
    expect tuesday_tab.value("Comment (optional)") == "At the cabin"
  })
}

test "a form that was never touched moves on to the next night" with scenarios, test_tabs {
  play(() => {
    (ann, first_tab) = monday_evening()
    var tab = copy first_tab
    come_back(ann, edit tab, :overnight, each(Break.all))
    expect fields_of(tab) == blank_on_tuesday
  })
}

test "the next person at the browser gets nothing of an unfinished claim"
    with scenarios, test_tabs {
  play(() => {
    (office, tab) = (Office(), open_tab("/claims/new"))
    sign_in_by_form(tab, "ann", "a-password")
    tab.type("Plugged in on", "2027-02-19")
    tab.type("Unplugged on", "2027-02-22")
    tab.type("Plugged in at", "20:17")
    tab.type("Energy (kWh)", "9")
    if each(true, false) {
      tab.click("Your account")
      tab.click("Sign out")
    } else {
      office.kari.send(Server.people.set_disabled(office.ann_id, true))
      tab.reload()
    }

    sign_in_by_form(tab, "bo", "a-password")
    tab.visit("/claims/new")
    expect fields_of(tab) == ["2027-02-28", "", "2027-03-01", "", "", ""]
    tab.type("Cost (kr)", "7")
    tab.reload()
    expect fields_of(tab) == ["2027-02-28", "", "2027-03-01", "", "", "7"]
    expect not tab.screen().contains("2027-02-19") and not tab.screen().contains("20:17")
  })
}

test "a correction's figures don't come back under dates that were corrected elsewhere"
    with scenarios, test_tabs {
  play(() => {
    (ann, _) = driver("ann")
    id = hand_in_new(ann, late_night())
    tab = ann.open_tab("/claims/{id}/correct")
    tab.type("Cost (kr)", "7")
    (is_moved, is_reload) = (each(false, true), each(false, true))
    if not is_reload { tab.click("Your account") }
    if is_moved {
      moved = entry_for("2027-02-20 22:30", "2027-02-21 01:15")
      hand_in_again(ann, id, moved)
    }

    if is_reload { tab.reload() } else { tab.back() }
    expect (tab.value("Plugged in on"), tab.value("Cost (kr)"))
      == if is_moved { ("2027-02-20", "5.00") } else { ("2027-02-27", "7") }
  })
}

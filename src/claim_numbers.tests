import calls { Edit, Seen }
import tasks
import test_tabs { BrowserTab, css }
import server/private_rows { Private }
import server/saved_state
import server/scenarios { kill, start }
import ../share/oslo
import ../share/units { Charger }
import ./claim_lists
import ./claims
import ./main { play }
import ./office { Office, decide_on, hand_in_again, hand_in_new, row_seen_by, withdraw_claim }
import ./samples { entry_for, night, three_hours, with_drivers }
import ./saved_claim { Claim, Statement }
import ./session { Session, Span }

// Hands in an evening in February, and returns its number.
fn hand_in(edit db: State, name: Str, day: Int) -> Int {
  var tx = saved_state.fake_tx(name, oslo.start_of(oslo.day("2027-03-01")) + 1m * day, 0)
  date = "2027-02-{day.zero_pad(2)}"
  id = claims.hand_in(edit db, edit tx, entry_for("{date} 20:00", "{date} 23:00"))
  db.numbers.get((name, id)) else panic("it has no number")
}

test "an employee's numbers rise in their own series, whatever a colleague hands in" {
  var db = with_drivers(["ann", "bo"])
  if each(true, false) { expect hand_in(edit db, "ann", 1) == 100_001 }
  expect hand_in(edit db, "bo", 9) == 200_001
  if each(true, false) { _ = hand_in(edit db, "ann", 2) }
  add_series(edit db, "bo")
  expect hand_in(edit db, "bo", 3) == 200_002
}

test "a series that's used up doesn't run into the next one" {
  var db = with_drivers(["ann", "bo"])
  for number in 100_001..199_999 { db.numbers.insert(("ann", "{number}"), ClaimNumber(number)) }
  expect hand_in(edit db, "ann", 1) == 199_999
  expect hand_in(edit db, "ann", 2) fails calls.CallError(e)
    and e.message == "There are no claim numbers left for your account."
  expect hand_in(edit db, "bo", 3) == 200_001
}

test "no number has more than nine digits" {
  var db = State {}
  for i in 1..=10_000 { add_series(edit db, "{i}") }
  expect next_for(db, "9999") == 999_900_001
  expect next_for(db, "10000") is none
}

fn add_old_claim(edit db: State, id: Str, owner_id: Str) {
  charger = Charger { power: 6, area: :no1 }
  session = Session { span: Span { start: 0, end: 60 }, energy: 1, charger }
  db.claims.insert(id, Private(owner_id, Claim { statement: Statement { session, cost: 1 } }))
}

test "old claims get the same numbers whatever a colleague has, even if a start is cut short" {
  var db = State {}
  for id in ["ann", "bo"] { db.names.insert(id, "Someone") }
  for id in ["2", "4", "5"] { add_old_claim(edit db, id, "bo") }
  if each(true, false) {
    for id in ["1", "3"] { add_old_claim(edit db, id, "ann") }
  }

  for id in without_series(db) { add_series(edit db, id) }
  for id in without_number(db)[..each(0..=3)] { number_old_claim(edit db, id) }
  expect without_series(db).is_empty()
  for id in without_number(db) { number_old_claim(edit db, id) }

  expect db.numbers.size() == db.claims.size()
  expect ["2", "4", "5"].filter_map(id => db.numbers.get(("bo", id))) == [200_001, 200_002, 200_003]
}

// ## On the screens

// Each row's number, after the time that its car was plugged in.
fn numbers_listed(tab: BrowserTab) -> List<Text> {
  numbers = tab.texts(css("tbody .session-cell + td"))
  times = tab.texts(css("tbody .session-cell small"))
  List.filled_by(times.size, i => "{times[i][..5]} {numbers[i]}")
}

test "each list has the number that's on the claim's page, and can be sorted by it"
    with scenarios, test_tabs {
  play(() => {
    office = Office()
    for i, id in office.hand_in_three_hours() {
      expect office.ann.open_tab("/claims/{id}").texts(css(".facts dd"))[0] == "30000{i + 1}"
    }

    newest_first: List<Text> = ["22:00 300001", "21:00 300003", "20:00 300002"]
    for (client, address, at_first) in [
      (office.ann, "/claims", newest_first),
      (office.kari, "/chargers/{office.ann_id}", newest_first),
      (office.kari, "/review", newest_first.reversed()),
    ] {
      tab = client.open_tab(address)
      expect numbers_listed(tab) == at_first
      tab.click("Number")
      expect numbers_listed(tab) == ["22:00 300001", "20:00 300002", "21:00 300003"]
      tab.reload()
      expect numbers_listed(tab) == at_first
    }
  })
}

test "a claim keeps its number through a return, a correction, an acceptance and a restart"
    with scenarios {
  play(() => {
    office = Office()
    id = hand_in_new(office.ann, night())
    expect row_seen_by(office.ann, id).number == 300_001
    decide_on(office.kari, id, :send_back, "Check it")
    expect row_seen_by(office.ann, id).number == 300_001
    later = entry_for("2026-12-01 20:30", "2026-12-01 23:00", 9, 6.50)
    hand_in_again(office.ann, id, later)
    expect row_seen_by(office.ann, id).number == 300_001
    decide_on(office.kari, id, :accept)
    expect row_seen_by(office.ann, id).number == 300_001
    kill()
    start([])
    expect row_seen_by(office.ann, id).number == 300_001
  })
}

test "claims that are handed in at the same time each get a number of their own" with scenarios {
  play(() => {
    office = Office()
    clients = [office.ann, office.bo]
    _ = tasks.map_index(6, i => hand_in_new(clients[i % 2], three_hours()[i / 2]))
    expect clients.map(it => it.send(Server.claim_lists.ledger(none)).rows.map(row => row.number))
      == [[300_001, 300_002, 300_003], [400_001, 400_002, 400_003]]
  })
}

// Returns the address that the box leads to, or else what it says.
fn look_for(tab: BrowserTab, address: Str, typed: Str) -> Text {
  tab.visit(address)
  tab.type("Find by number", typed)
  tab.click("Find")
  if tab.address() != address { return tab.address() }
  expect tab.attribute("Find by number", "aria-invalid") == "true"
  tab.texts(css(".find-box input + *")).join("")
}

test "a withdrawn claim's number isn't used again, and still opens it" with scenarios, test_tabs {
  play(() => {
    office = Office()
    first = hand_in_new(office.ann, night())
    withdraw_claim(office.ann, first)
    second = hand_in_new(office.ann, night())
    expect [first, second].map(id => row_seen_by(office.ann, id).number) == [300_001, 300_002]

    for (client, address) in [(office.ann, "/claims"), (office.kari, "/review")] {
      tab = client.open_tab(address)
      expect look_for(tab, address, "300001") == "/claims/{first}"
      expect look_for(tab, address, "3 00001") == "/claims/{first}"
      expect look_for(tab, address, "300002") == "/claims/{second}"
      nothings: [Text] = ["0", "abc", "9".repeat(20), "", "300003"]
      for typed in nothings {
        expect look_for(tab, address, typed) == "There's no such claim."
      }
    }
  })
}

test "a clerk finds a claim though none is waiting, and a colleague is told that there's none"
    with scenarios, test_tabs {
  play(() => {
    office = Office()
    id = hand_in_new(office.ann, night())
    decide_on(office.kari, id, each(:accept, :send_back), "As agreed")
    for address in ["/review", "/claims"] {
      expect look_for(office.kari.open_tab("/"), address, "300001") == "/claims/{id}"
    }

    expect look_for(office.bo.open_tab("/"), "/claims", "300001") == "There's no such claim."
  })
}

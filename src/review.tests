import calls { Edit }
import tasks
import test_tabs { BrowserTab, css, role }
import server/scenarios { becomes_true, kill, start, stored_rows, wait }
import ../share/range { Range }
import ../share/units { Charger, Cost }
import ./claims
import ./main { play }
import ./office {
  Office, accept_at_once, decide_on, decide_on_row, driver, hand_in_again, hand_in_new, invited,
  marks_seen_by, page_seen_by, row_seen_by, set_charger, set_prices, signed_in,
}
import ./payroll
import ./people
import ./samples { entry_for, late_night, night }

test "an accepted claim outlasts a corrected price and a restart, and can't be changed"
    with scenarios {
  play(() => {
    office = Office()
    id = hand_in_new(office.ann, night())
    decide_on(office.kari, id, :accept)
    set_prices(office.kari, "2026-12-01", 20, [1, 2])
    kill()
    start([])

    page = page_seen_by(office.ann, id)
    expect page.row.stage is :accepted and page.row.range == Range { lowest: 5.40, highest: 8.40 }
    expect page.appraisal.map(it => it.hours[0].price == 100) == true
    expect office.ann.send(Server.claims.correct(id, Edit.of(night(), night(7)))) fails e
      and e.message == "This claim has been accepted, so it can't be changed."
    expect office.ann.send(Server.claims.withdraw(id, Seen.of(night()))) fails e
      and e.kind is :forbidden
    expect decide_on(office.kari, id, :send_back, "Oops") fails e
      and e.message == "This claim has already been accepted."
  })
}

test "returning needs a reason, and so does accepting above the range" with scenarios {
  play(() => {
    office = Office()
    id = hand_in_new(office.ann, night(8.41))
    expect decide_on(office.kari, id, :send_back, " ") fails e
      and e.message == "Say what needs correcting."
    expect decide_on(office.kari, id, :accept) fails e
      and e.message.contains("say why you accept it")
    expect accept_at_once(office.kari, [row_seen_by(office.kari, id)]) fails e
      and e.message.contains("needs a closer look")
    decide_on(office.kari, id, :accept, "It includes grid rent.")
    expect row_seen_by(office.ann, id).stage is :accepted
  })
}

test "a claim isn't accepted while an hour has no price" with scenarios {
  play(() => {
    office = Office()
    set_prices(office.admin, "2027-02-27", 22, [90, 20])
    set_prices(office.admin, "2027-02-28", 0, [50])
    id = hand_in_new(office.ann, late_night())
    expect decide_on(office.admin, id, :accept, "Trust me") fails e
      and e.message == "Enter each hour's price before you accept this claim."
  })
}

test "nobody decides on their own claim, and no employee decides at all" with scenarios {
  play(() => {
    office = Office()
    id = hand_in_new(office.ann, night())
    expect decide_on(office.ann, id, :accept) fails e and e.kind is :forbidden
    expect office.ann.send(Server.review.queue()) fails e and e.kind is :forbidden

    office.admin.send(Server.people.set_role(office.ann_id, :admin))
    expect decide_on(office.ann, id, each(:accept, :send_back), "Mine") fails e
      and e.message == "Another clerk has to decide on your own claim."
    expect office.ann.send(Server.review.queue()).rows.is_empty()
    expect office.kari.send(Server.review.queue()).rows.size == 1
  })
}

test "nothing is decided if the claim or its range has changed since it was seen" with scenarios {
  play(() => {
    office = Office()
    id = hand_in_new(office.ann, night())
    seen: List<ClaimRow> = [row_seen_by(office.kari, id)]
    match each("cost", "comment", "price") {
      "cost" => hand_in_again(office.ann, id, night(7))
      "comment" => hand_in_again(office.ann, id, night(), "Wait")
      else => set_prices(office.admin, "2026-12-01", 20, [90])
    }

    expect decide_on_row(office.kari, seen[0], :accept) fails e and e.code == "changed_elsewhere"
    expect accept_at_once(office.kari, seen) fails e and e.code == "changed_elsewhere"
    expect row_seen_by(office.ann, id).stage is :waiting
  })
}

// With a second change, the screen has already warned of the first, and named that charger.
test "nothing is decided if the charger has changed since the claim was seen" with scenarios {
  play(() => {
    office = Office()
    id = hand_in_new(office.ann, night())
    if each(false, true) { set_charger(office.ann_id, Charger { power: 7, area: :no1 }) }
    seen = row_seen_by(office.kari, id)
    changed: Charger? =
      each(some(Charger { power: 2, area: :no1 }), some(Charger { power: 6, area: :no2 }), none)
    set_charger(office.ann_id, changed)

    expect decide_on_row(office.kari, seen, each(:accept, :send_back), "Seen") fails e
      and e.code == "changed_elsewhere"
    expect accept_at_once(office.kari, [seen]) fails e and e.code == "changed_elsewhere"
    expect row_seen_by(office.ann, id).stage is :waiting

    // Only the charger that has moved can still give the 9 kWh.
    verdict: Verdict = if changed?.area == :no2 { :accept } else { :send_back }
    decide_on(office.kari, id, verdict, "Seen")
    expect row_seen_by(office.ann, id).stage
      == if verdict is :accept { :accepted } else { :returned }
  })
}

test "a claim isn't accepted if it can't fit the charger as that's been put right" with scenarios {
  play(() => {
    office = Office()
    id = hand_in_new(office.bo, night())
    set_charger(office.bo_id, Charger { power: 2, area: :no1 })
    expect office.bo.send(Server.claim_lists.ledger(none)).chargers.size == 1
    expect marks_seen_by(office.kari, id) == ["Charger changed"]
    expect decide_on(office.kari, id, :accept, each("", "He says so")) fails e
      and e.message.contains("At most 6.00 kWh fits in 3 h at 2 kW")

    set_charger(office.bo_id, Charger { power: 4, area: :no1 })
    expect marks_seen_by(office.kari, id) == ["Charger changed"]
    expect decide_on(office.kari, id, :accept) fails e
      and e.message.contains("say why you accept it")

    hand_in_again(office.bo, id, night())
    row = row_seen_by(office.kari, id)
    expect row.marks.is_empty() and row.standing == :below
    expect row.range == Range { lowest: 6.20, highest: 7.70 }
  })
}

test "a claim whose day has lost its charger can be returned, but not accepted" with scenarios {
  play(() => {
    office = Office()
    id = hand_in_new(office.bo, night())
    set_charger(office.bo_id, Charger { power: 6, area: :no1 }, from: "2026-12-02")
    set_charger(office.bo_id, none)
    expect decide_on(office.kari, id, :accept, "He had one") fails e
      and e.message == "This can't be accepted, since its day has no charger any more."
    decide_on(office.kari, id, :send_back, "You had no charger then")
  })
}

// The claim that's at fault comes last, so the others have been dealt with by the time it's found.
test "accepting several at once saves none if one of them can't be accepted" with scenarios {
  play(() => {
    office = Office()
    first = hand_in_new(office.ann, night())
    second = also_claims("cy", 7)
    var third = hand_in_new(office.bo, night())
    fault = each("stale", "returned", "own", "twice", "above", "made up")
    match fault {
      "own" => third = hand_in_new(office.kari, night())
      "twice" => third = copy first
      "above" | "made up" => third = also_claims("di", 8.41)
      else => {}
    }

    var seen = [copy first, copy second, copy third].map(id => row_seen_by(office.kari, id))
    match fault {
      "stale" => hand_in_again(office.bo, third, night(7))
      "returned" => decide_on(office.admin, third, :send_back, "Check it")
      "made up" => seen[2] = ClaimRow { ..seen[2], standing: :within }
      else => {}
    }

    saved = stored_rows("claims")
    expect accept_at_once(office.kari, seen) fails e and match fault {
      "stale" | "made up" => e.code == "changed_elsewhere"
      "returned" => e.message == "This claim has already been returned."
      "own" => e.message == "Another clerk has to decide on your own claim."
      "twice" => e.message == "This claim has already been accepted."
      else => e.message.contains("needs a closer look")
    }

    expect saved.size >= 3 and stored_rows("claims") == saved

    seen.truncate(2)
    accept_at_once(office.kari, seen)
    expect [first, second].all(id => row_seen_by(office.kari, id).stage is :accepted)
  })
}

// A scene that's smaller than an `Office` gets to be run in more orders.
test "when two clerks and the employee act at once, just one of them succeeds" with scenarios {
  play(() => {
    ((kari, _), (ann, _), admin) = (invited("kari", :clerk), driver("ann"), signed_in("admin"))
    set_prices(admin, "2026-12-01", 20, [100, 50, 80])
    id = hand_in_new(ann, night())
    seen = Seen.of(row_seen_by(kari, id))
    simulate(only: [], () => {
      replies = tasks.map_index(3, i => match i {
        0 => kari.post_call(Server.review.decide(seen, :accept, ""))
        1 => admin.post_call(Server.review.accept_routine(Seen.of([seen.value])))
        else => ann.post_call(Server.claims.withdraw(id, Seen.of(night())))
      })

      expect replies.map(reply => reply.status()).sorted() == [200, 403, 403]
      expect page_seen_by(ann, id).history.size == 2
    })
  })
}

test "a claim is accepted once, even if the server crashes or its disk fails" with scenarios {
  play(() => {
    office = Office()
    id = hand_in_new(office.ann, night())
    accepting = Server.review.decide(Seen.of(row_seen_by(office.kari, id)), :accept, "")
    same_call = office.kari.with_header("idempotency-key", "first-try")
    _ = simulate(() => same_call.post_call(accepting))
    same_call.send(accepting)
    expect page_seen_by(office.ann, id).history.map(it => it.stage) == [:waiting, :accepted]
  })
}

// ## Through the page

// Has a new employee claim for the same night as Ann, and returns the claim's id.
fn also_claims(name: Str, cost: Cost) -> Text { hand_in_new(driver(name).0, night(cost)) }

test "a clerk returns a claim, the employee corrects it, and the clerk accepts it"
    with scenarios, test_tabs {
  play(() => {
    office = Office()
    _ = hand_in_new(office.ann, night(50))
    karis_tab = office.kari.open_tab("/")
    karis_tab.click("Tue 1 Dec 2026")
    expect karis_tab.is_visible("50.00 kr is 41.60 kr more than it can have cost.")
    karis_tab.click("Return")
    expect karis_tab.texts(css(".field-error")) == ["Say what needs correcting."]
    karis_tab.type("Note to ann", "Is the point in the wrong place?")
    karis_tab.click("Return")
    expect karis_tab.is_visible("No claims are waiting for you.")
    expect karis_tab.count(css("nav .badge")) == 0

    anns_tab = office.ann.open_tab("/")
    expect anns_tab.texts(css("nav .badge")) == ["1"]
    anns_tab.click("Tue 1 Dec 2026, 20:00 – 23:00")
    expect not anns_tab.is_visible("Accept")
    anns_tab.click("Correct")
    expect anns_tab.is_visible("kari returned it: Is the point in the wrong place?")
    anns_tab.type("Cost (kr)", "6")
    anns_tab.click("Hand in again")

    expect becomes_true(15s, () => karis_tab.is_visible("Within range"))
    karis_tab.click("Tue 1 Dec 2026")
    karis_tab.click("Accept")
    expect karis_tab.is_visible("You accepted ann's claim.")
    expect becomes_true(15s, () => anns_tab.is_visible("kari accepted it"))
    expect not anns_tab.is_visible("Correct") and anns_tab.count(css("nav .badge")) == 0
  })
}

test "a marked claim that just fits is accepted with a reason, and keeps its own charger"
    with scenarios, test_tabs {
  play(() => {
    office = Office()
    id = hand_in_new(office.bo, night())
    set_charger(office.bo_id, Charger { power: 3, area: :no2 })
    tab = office.kari.open_tab("/claims/{id}")
    expect tab.is_visible("Charger changed")
      and tab.has_text(css("form"), "give a reason either way")
    tab.click("Accept")
    expect tab.texts(css(".field-error")) == ["The charger has changed, so say why you accept it."]
    tab.type("Note to bo", "He moved later that week")
    tab.click("Accept")

    tab.visit("/claims/{id}")
    expect tab.texts(css(".facts dd"))
      == ["400001", "Accepted", "9.00 kWh", "3 h", "6 kW, NO1 Oslo"]
    expect tab.texts(css(".range-summary dd")) == ["5.40 kr", "8.40 kr"]
    expect not tab.is_visible("Charger changed")
  })
}

test "a clerk accepts all that are within range, and the rest stay" with scenarios, test_tabs {
  play(() => {
    office = Office()
    _ = hand_in_new(office.ann, night(5.40))
    _ = (hand_in_new(office.bo, night(8.40)), also_claims("cy", 8.41), also_claims("di", 5.39))
    ed_id = row_seen_by(office.kari, also_claims("ed", 6)).employee_id
    set_charger(ed_id, Charger { power: 3, area: :no1 })

    tab = office.kari.open_tab("/review")
    expect tab.is_visible("5 claims for 33.60 kr in all")
    expect tab.texts(css("nav .badge")) == ["5"]
    tab.click("Accept 2 within range")
    expect tab.is_visible("Accept 2 claims for 13.80 kr?")
    tab.click("Accept")
    expect tab.texts(css("tbody td:first-child")) == ["cy", "di", "ed"]
    expect tab.texts(css("tbody .badge")) == ["Above range", "Below range", "Charger changed"]
  })
}

test "a changed charger takes the place of the check's badge, but not in its filter"
    with scenarios, test_tabs {
  play(() => {
    office = Office()
    _ = (hand_in_new(office.ann, night()), hand_in_new(office.bo, night(9)))
    set_charger(office.ann_id, Charger { power: 7, area: :no1 })
    tab = office.kari.open_tab("/review")
    expect tab.texts(css("tbody .badge")) == ["Charger changed", "Above range"]

    tab.click("Filter by Check")
    tab.click(role(:checkbox, "Within range"))
    tab.press("escape")
    expect tab.texts(css("tbody td:first-child")) == ["ann"]
    expect tab.count(css("main > header button")) == 0
  })
}

test "only the claims that are in view are offered for accepting" with scenarios, test_tabs {
  play(() => {
    office = Office()
    _ = hand_in_new(office.bo, night())
    for minute in 10..36 {
      (from, to) = ("2026-12-01 20:{minute}", "2026-12-01 20:{minute + 1}")
      _ = hand_in_new(office.ann, entry_for(from, to, 0.1, 0.1))
    }

    tab = office.kari.open_tab("/review")
    expect tab.is_visible("27 claims for 8.60 kr in all")
    expect tab.is_visible("Accept 25 within range")
  })
}

test "a clerk is shown which days need prices, once each" with scenarios, test_tabs {
  play(() => {
    office = Office()
    for employee in [office.ann, office.bo] { _ = hand_in_new(employee, late_night()) }
    tab = office.admin.open_tab("/review")
    expect tab.texts(css(".gaps a")) == ["Sat 27 Feb 2027 in NO1", "Sun 28 Feb 2027 in NO1"]
    set_prices(office.admin, "2027-02-27", 22, [90, 20])
    set_prices(office.admin, "2027-02-28", 0, [50])
    tab.click("Sun 28 Feb 2027 in NO1")
    tab.type("01:00", "70")
    tab.click("Save prices")
    tab.visit("/review")
    expect tab.count(css(".gaps")) == 0 and tab.is_visible("Accept 2 within range")
  })
}

test "a long session without prices doesn't bury the queue in links" with scenarios, test_tabs {
  play(() => {
    _ = hand_in_new(driver("ann").0, entry_for("2027-02-01 20:00", "2027-02-20 06:00"))
    tab = signed_in("admin").open_tab("/review")
    expect tab.count(css(".gaps a")) == 6 and tab.has_text(css(".gaps"), "and 14 more")
  })
}

test "Accept is stopped once if the cost changed while the clerk was looking"
    with scenarios, test_tabs {
  play(() => {
    office = Office()
    id = hand_in_new(office.ann, night())
    tab = office.kari.open_tab("/claims/{id}")
    hand_in_again(office.ann, id, night(8))
    expect becomes_true(15s, () => tab.is_visible("ann claims 8.00 kr"))
    tab.click("Accept")
    expect tab.has_text(css("body"), "has changed since")
    expect row_seen_by(office.ann, id).stage is :waiting
    tab.click("Accept")
    expect row_seen_by(office.ann, id).stage is :accepted
  })
}

test "a claim that arrives while the question is open isn't accepted unseen"
    with scenarios, test_tabs {
  play(() => {
    office = Office()
    _ = hand_in_new(office.ann, night())
    tab = office.kari.open_tab("/review")
    tab.click("Accept 1 within range")
    late = hand_in_new(office.bo, night(7))
    expect becomes_true(15s, () => tab.has_text(css("main"), "2 claims"))
    tab.click("Accept")
    expect row_seen_by(office.kari, late).stage is :waiting
  })
}

test "a decision is stopped once if the claim was returned and corrected while it was open"
    with scenarios, test_tabs {
  play(() => {
    office = Office()
    id = hand_in_new(office.ann, night(6))
    tab = office.kari.open_tab("/claims/{id}")
    decide_on(office.admin, id, :send_back, "Check it")
    wait(1m)
    hand_in_again(office.ann, id, night(8))
    expect becomes_true(15s, () => tab.is_visible("ann claims 8.00 kr"))

    button = each("Accept", "Return")
    if button == "Return" { tab.type("Note to ann", "Check it again") }
    tab.click(button)
    expect tab.has_text(css("body"), "has changed since")
    expect row_seen_by(office.ann, id).stage is :waiting
    tab.click(button)
    row = row_seen_by(office.ann, id)
    expect row.cost == 8 and row.stage == if button == "Accept" { :accepted } else { :returned }
  })
}

// What a claim can go through while a clerk has it on her screen.
type Happening = returned | handed_in(Sum) | tab_hidden | tab_shown | an_hour
type Happenings = List<Happening> where it.size <= 5

table Sum | cost: Cost {
  same    | 6
  higher  | 8
  above   | 9
}

// The claim is waiting again afterward, and the tab shows it as it is.
fn go_through(office: Office, id: Str, tab: BrowserTab, happenings: [Happening]) {
  for happening in happenings {
    match happening {
      :returned => if row_seen_by(office.ann, id).stage is :waiting {
        decide_on(office.admin, id, :send_back, "Check it")
      }
      :handed_in(sum) => hand_in_again(office.ann, id, night(sum.cost))
      :tab_hidden => tab.hide()
      :tab_shown => tab.show()
      :an_hour => wait(1h)
    }

    wait(15s)
  }

  if row_seen_by(office.ann, id).stage is :returned { hand_in_again(office.ann, id, night(7)) }

  tab.show()
  wait(15s)
}

test "a first press decides just when the claim is as the clerk opened it" (
  opens_returned: Bool,
  happenings: Happenings,
  accepts: Bool,
) with scenarios, test_tabs {
  set_time_limit(5m)
  play(() => {
    office = Office()
    id = hand_in_new(office.ann, night(6))
    if opens_returned { decide_on(office.admin, id, :send_back, "Check it") }
    (tab, opened) = (office.kari.open_tab("/claims/{id}"), row_seen_by(office.kari, id))
    go_through(office, id, tab, happenings)

    has_changed = row_seen_by(office.kari, id) != opened
    button = if accepts { "Accept" } else { "Return" }
    tab.type("Note to ann", "I've looked at it")
    tab.click(button)
    if has_changed {
      expect tab.has_text(css("body"), "has changed since")
      expect row_seen_by(office.ann, id).stage is :waiting
      tab.click(button)
    }

    expect row_seen_by(office.ann, id).stage == if accepts { :accepted } else { :returned }
  })
}

test "the queue's question only accepts the claim as it was when that was asked" (
  happenings: Happenings,
  bo_claims: Bool,
) with scenarios, test_tabs {
  set_time_limit(5m)
  play(() => {
    office = Office()
    id = hand_in_new(office.ann, night(6))
    (tab, opened) = (office.kari.open_tab("/review"), row_seen_by(office.kari, id))
    tab.click("Accept 1 within range")
    go_through(office, id, tab, happenings)
    if bo_claims { _ = hand_in_new(office.bo, night(6)) }
    wait(15s)

    has_changed = bo_claims or row_seen_by(office.kari, id) != opened

    // The question goes if its button does.
    if tab.count(css("dialog")) > 0 { tab.click("Accept") }
    expect office.kari.send(Server.payroll.in_month(none)).lines.sum(line => line.amount)
      == if has_changed { 0 } else { 6 }
  })
}

import tasks
import server/saved_state
import server/scenarios { TestClient, anonymous, kill, start }
import ../share/oslo
import ../share/range { Range }
import ./main { play }
import ./office {
  Office, decide_on, driver, hand_in_again, hand_in_new, invited, set_prices, withdraw_claim,
}
import ./samples { entry_for, late_night, night, with_drivers }

fn previewed(clerk: TestClient, typed: Entry) -> Appraisal {
  asking = Server.claims.preview("", typed.plugged_in, typed.unplugged, typed.energy)
  :possible(found) = clerk.send(asking) else panic("it was refused")
  found
}

fn refusal_of(employee: TestClient, typed: Entry) -> Text {
  _ = hand_in_new(employee, typed) catch e { return e.message }
  "none"
}

test "the range goes by the hours' prices in the employee's own area" with scenarios {
  play(() => {
    office = Office()
    set_prices(office.admin, "2027-02-27", 22, [1, 1], area: :no2)
    set_prices(office.admin, "2027-02-28", 0, [1, 1], area: :no2)
    expect previewed(office.kari, late_night()).range is none

    office.price_late_night()
    expect previewed(office.kari, late_night()).range == Range { lowest: 3.20, highest: 6.50 }
  })
}

test "a session that can't have happened is refused, with the reason" with scenarios {
  play(() => {
    (ann, _) = driver("ann")
    expect refusal_of(ann, late_night(energy: 16.51))
      == "At most 16.50 kWh fits in 2 h 45 min at 6 kW."
    expect refusal_of(ann, entry_for("2027-02-27 22:30", "2027-02-27 22:30"))
      == "This has to be after you plugged in."
    expect refusal_of(ann, entry_for("2027-03-01 01:00", "2027-03-01 10:30"))
      == "That time hasn't come yet in Norway."
    expect refusal_of(ann, entry_for("2027-01-01 01:00", "2027-02-01 01:01"))
      == "A session can last up to 31 days."
    expect refusal_of(ann, entry_for("2026-03-29 02:30", "2026-03-29 07:00"))
      == "The clocks skipped from 02:00 to 03:00 that night."
    expect refusal_of(invited("bo").0, late_night())
      .starts_with("A clerk has to enter your charger")
    expect anonymous().send(Server.claims.hand_in(late_night())) fails e and e.kind is :signed_out
    expect refusal_of(ann, late_night(energy: 16.5)) == "none"
  })
}

test "a night when the clocks change is an hour shorter or longer" with scenarios {
  play(() => {
    (ann, _) = driver("ann")
    expect refusal_of(ann, entry_for("2026-03-29 00:00", "2026-03-29 06:00", 99))
      == "At most 30.00 kWh fits in 5 h at 6 kW."
    expect refusal_of(ann, entry_for("2026-10-25 00:00", "2026-10-25 06:00", 99))
      == "At most 42.00 kWh fits in 7 h at 6 kW."
  })
}

test "no minute is claimed twice, until the first claim is withdrawn" with scenarios {
  play(() => {
    ((ann, _), (bo, _)) = (driver("ann"), driver("bo"))
    id = hand_in_new(ann, late_night())
    overlapping = entry_for("2027-02-27 19:00", "2027-02-27 22:31")
    expect refusal_of(ann, overlapping)
      == "You've already claimed for Sat 27 Feb 2027, 22:30 – 01:15, which overlaps this."
    expect refusal_of(ann, entry_for("2027-02-28 01:15", "2027-02-28 06:00")) == "none"
    expect refusal_of(bo, late_night()) == "none"

    hand_in_again(ann, id, late_night(energy: 12))
    expect ann.send(Server.claims.withdraw(id, Seen.of(late_night()))) fails e
      and e.code == "changed_elsewhere"
    withdraw_claim(ann, id)
    expect refusal_of(ann, overlapping) == "none"
    expect ann.send(
      Server.claims.correct(id, Edit.of(late_night(energy: 12), late_night()))
    ) fails e and e.message == "This claim has been withdrawn, so it can't be changed."
  })
}

test "a returned or accepted claim keeps its minutes" with scenarios {
  play(() => {
    office = Office()
    id = hand_in_new(office.ann, night())
    decide_on(office.kari, id, each(:send_back, :accept), "Seen")
    expect refusal_of(office.ann, entry_for("2026-12-01 22:59", "2026-12-02 06:00"))
      == "You've already claimed for Tue 1 Dec 2026, 20:00 – 23:00, which overlaps this."
  })
}

test "a correction can't move onto another claim's minutes, and frees those that it leaves"
    with scenarios {
  play(() => {
    (ann, _) = driver("ann")
    _ = hand_in_new(ann, late_night())
    morning = entry_for("2027-02-28 02:00", "2027-02-28 08:00")
    id = hand_in_new(ann, morning)

    overlapping = each(
      entry_for("2027-02-28 01:14", "2027-02-28 08:00"),
      entry_for("2027-02-27 23:00", "2027-02-28 01:00"),
      entry_for("2027-02-27 20:00", "2027-02-28 08:00"),
    )
    expect ann.send(Server.claims.correct(id, Edit.of(morning, overlapping))) fails e
      and e.message.starts_with("You've already claimed for Sat 27 Feb 2027")

    earlier = entry_for("2027-02-28 01:15", "2027-02-28 04:00")
    expect ann.send(Server.claims.correct(id, Edit.of(morning, earlier))) == earlier
    expect refusal_of(ann, entry_for("2027-02-28 03:59", "2027-02-28 08:00")) != "none"
    expect refusal_of(ann, entry_for("2027-02-28 04:00", "2027-02-28 08:00")) == "none"
  })
}

test "of the same night sent from four devices at once, just one is saved" with scenarios {
  play(() => {
    (ann, _) = driver("ann")
    simulate(only: [], () => {
      replies = tasks.map_index(4, _ => ann.post_call(Server.claims.hand_in(night())))
      expect replies.count(reply => reply.status() == 200) == 1
      expect replies.count(reply => reply.contains("You've already claimed")) == 3
    })
  })
}

test "a claim that's sent again after a crash is the same claim" with scenarios {
  play(() => {
    same_call = driver("ann").0.with_header("idempotency-key", "first-night")
    id = hand_in_new(same_call, night())
    kill()
    start([])
    expect hand_in_new(same_call, night()) == id
  })
}

test "only its owner can correct or withdraw a claim" with scenarios {
  play(() => {
    office = Office()
    id = hand_in_new(office.ann, night())
    correcting = Server.claims.correct(id, Edit.of(night(), night(1)))
    withdrawing = Server.claims.withdraw(id, Seen.of(night()))
    expect office.bo.send(correcting) fails e and e.kind is :not_found
    expect office.bo.send(withdrawing) fails e and e.kind is :not_found
    expect office.admin.send(correcting) fails e and e.kind is :forbidden
    expect office.admin.send(withdrawing) fails e and e.kind is :forbidden
  })
}

test "a claim can be corrected twenty times, and can still be withdrawn after that" with scenarios {
  play(() => {
    (ann, _) = driver("ann")
    id = hand_in_new(ann, night())
    correcting = Server.claims.correct(id, Edit.of(night(), night()))
    for _ in 0..20 { _ = ann.send(correcting) }
    expect ann.send(correcting) fails e and e.message.contains("corrected too many times")
    withdraw_claim(ann, id)
  })
}

test "the yearly limit is each employee's own, and starts over at midnight in Norway" {
  var db = with_drivers(["ann", "bo"])
  new_year = oslo.start_of(oslo.day("2028-01-01"))
  var tx = saved_state.fake_tx("ann", new_year - 1ms, 0)
  var withdrawn = Claim { statement: read_statement(db, access.writer(tx), tx.now, none, night()) }

  withdrawn.move_to(:withdrawn, "ann", tx.now, "")
  for i in 0..1999 { access.add(edit db, "{i}", "ann", withdrawn) }

  _ = hand_in(edit db, edit tx, night())
  another = entry_for("2027-02-01 20:00", "2027-02-02 06:00")
  expect hand_in(edit db, edit tx, another) fails calls.CallError(e)
    and e.message == "You've handed in 2 000 claims this year, which is the most that you can."

  tx = each(saved_state.fake_tx("bo", new_year - 1h, 0), saved_state.fake_tx("ann", new_year, 0))
  _ = hand_in(edit db, edit tx, another)
}

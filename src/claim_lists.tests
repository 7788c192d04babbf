import test_tabs { css }
import server/scenarios { TestClient, becomes_true }
import ./main { play }
import ./office {
  Office, decide_on, driver, hand_in_again, hand_in_new, invited, signed_in, withdraw_claim,
}
import ./samples { entry_for, late_night, night }

test "an employee sees their own claims, newest first, and what's waiting"
    with scenarios, test_tabs {
  play(() => {
    office = Office()
    office.price_late_night()
    mistake = entry_for("2027-02-01 20:00", "2027-02-02 06:00", 30, 20)
    _ = hand_in_new(office.ann, late_night(4.30))
    withdraw_claim(office.ann, hand_in_new(office.ann, mistake))
    _ = hand_in_new(office.ann, entry_for("2027-02-28 22:00", "2027-03-01 06:00", 2.5, 1))
    _ = hand_in_new(office.bo, late_night(7, energy: 7))

    tab = office.ann.open_tab("/claims")
    expect tab.texts(css("tbody a")) == ["Sun 28 Feb 2027", "Sat 27 Feb 2027", "Mon 1 Feb 2027"]
    expect tab.texts(css("tbody .status")) == ["Waiting", "Waiting", "Withdrawn"]
    expect tab.texts(css("tbody tr:nth-child(2) td"))[1..5]
      == ["300001", "10.00 kWh", "4.30 kr", "Shown once accepted"]
    expect tab.texts(css(".stats dd"))[..2] == ["5.30 kr", "2 claims, 12.50 kWh"]

    admins_tab = office.admin.open_tab("/chargers/{office.ann_id}")
    expect admins_tab.texts(css("tbody td:nth-child(5)"))
      == ["Not known yet", "3.20 – 6.50 kr", "Not known yet"]
    expect admins_tab.attribute(css(".marker"), "style") == "left: 40%;"
  })
}

test "an open claim's possible cost is shown once it's accepted, and a withdrawn one has a dash"
    with scenarios, test_tabs {
  play(() => {
    office = Office()
    ids = office.hand_in_three_hours()
    decide_on(office.kari, ids[0], :accept)
    decide_on(office.kari, ids[1], :send_back, "Check it")
    (tab, costs) = (office.ann.open_tab("/claims"), css("tbody td:nth-child(5)"))
    tab.click("Number")
    expect tab.texts(costs) == ["2.40 – 2.40 kr", "Shown once accepted", "Shown once accepted"]

    withdraw_claim(office.ann, ids[2])
    expect becomes_true(
      10s,
      () => tab.texts(costs) == ["2.40 – 2.40 kr", "Shown once accepted", "–"],
    )
  })
}

test "a clerk can open an employee's claims, and a colleague can't" with scenarios, test_tabs {
  play(() => {
    ((ann, ann_id), (bo, _)) = (driver("ann"), invited("bo"))
    _ = hand_in_new(ann, night())
    admins_tab = signed_in("admin").open_tab("/chargers")
    admins_tab.click("ann")
    expect admins_tab.is_visible("ann's claims") and admins_tab.is_visible("20:00 – 23:00")

    expect bo.send(Server.claim_lists.ledger(ann_id)) fails e and e.kind is :not_found
    bos_tab = bo.open_tab("/claims")
    expect bos_tab.is_visible("There are no claims yet.")
    expect bos_tab.is_visible("A clerk has to enter your charger before you can hand in a claim.")
  })
}

test "the menu's counts have only what each person has to do" with scenarios {
  play(() => {
    office = Office()
    first = hand_in_new(office.ann, night())
    _ = (hand_in_new(office.bo, night()), hand_in_new(office.kari, night()))
    everyone = [office.ann, office.bo, office.kari, office.admin]
    expect everyone.map(counts_of) == [(0, 0), (0, 0), (2, 0), (3, 0)]

    decide_on(office.kari, first, :send_back, "Check it")
    expect everyone.map(counts_of) == [(0, 1), (0, 0), (1, 0), (2, 0)]

    hand_in_again(office.ann, first, night())
    expect everyone.map(counts_of) == [(0, 0), (0, 0), (2, 0), (3, 0)]
  })
}

fn counts_of(client: TestClient) -> (Int, Int) {
  ToDo { to_review, to_correct } = client.send(Server.claim_lists.to_do())
  (to_review, to_correct)
}

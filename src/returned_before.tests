// A claim that a clerk has objected to needs another look, however it comes back.
import test_tabs { css }
import server/scenarios { stored_rows }
import ../share/units { Cost }
import ./main { play }
import ./office {
  Office, accept_at_once, decide_on, hand_in_again, hand_in_new, marks_seen_by, page_seen_by,
  row_seen_by, withdraw_claim,
}
import ./samples { entry_for, night }

test "a returned claim that's handed in again isn't accepted with the routine ones" with scenarios {
  play(() => {
    office = Office()
    var ids = [office.ann, office.bo].map(it => hand_in_new(it, night()))
    decide_on(office.kari, ids[0], :send_back, "That was your own car")
    cost: Cost = each(6, 6.01)
    if each(true, false) {
      hand_in_again(office.ann, ids[0], night(cost))
    } else {
      withdraw_claim(office.ann, ids[0])
      ids[0] = hand_in_new(office.ann, night(cost))
    }

    (rows, saved) = (ids.map(id => row_seen_by(office.kari, id)), stored_rows("claims"))
    expect rows.all(row => row.standing == :within)
    expect accept_at_once(office.kari, rows) fails e and e.message.contains("needs a closer look")
    expect stored_rows("claims") == saved
  })
}

test "it's marked for clerks alone, and is accepted on its page with no reason"
    with scenarios, test_tabs {
  play(() => {
    office = Office()
    ids = [office.ann, office.bo].map(it => hand_in_new(it, night()))
    decide_on(office.kari, ids[0], :send_back, "That was your own car")
    expect marks_seen_by(office.kari, ids[0]).is_empty()
    hand_in_again(office.ann, ids[0], night(each(6, 6.01)))
    expect not office.ann.open_tab("/claims/{ids[0]}").is_visible("Returned before")

    tab = office.kari.open_tab("/review")
    expect tab.texts(css("tbody td:first-child")) == ["ann", "bo"]
    expect tab.texts(css("tbody .badge")) == ["Within range", "Returned before", "Within range"]
    tab.click("Accept 1 within range")
    tab.click("Accept")
    expect ids.map(id => row_seen_by(office.kari, id).stage) == [:waiting, :accepted]

    tab.click("Tue 1 Dec 2026")
    expect tab.texts(css(".card .alert")) == ["Returned before: the history says why."]
    tab.click("Accept")
    row = row_seen_by(office.kari, ids[0])
    expect row.stage is :accepted and row.marks.is_empty()
  })
}

test "a claim for any minute of one that was returned and withdrawn is marked, and names it"
    with scenarios, test_tabs {
  play(() => {
    office = Office()
    first = hand_in_new(office.ann, night())
    decide_on(office.kari, first, :send_back, "That was your own car")
    if each(false, true) { hand_in_again(office.ann, first, night()) }
    withdraw_claim(office.ann, first)

    ids = [("20:00", "21:00"), ("23:00", "23:30"), ("19:00", "20:00"), ("22:59", "23:00")].map(
      ((from, to)) => {
        typed = entry_for("2026-12-01 {from}", "2026-12-01 {to}", 0.1, 0.1)
        hand_in_new(office.ann, typed)
      }
    )

    expect ids.map(id => marks_seen_by(office.kari, id).has("Returned before"))
      == [true, false, false, true]
    expect office.kari.open_tab("/claims/{ids[0]}").texts(css(".card .alert")) == [
      "Returned before: this shares minutes with claim 300001, which ann withdrew after a return.",
    ]
    own_page = page_seen_by(office.ann, ids[0])
    expect own_page.row.marks.is_empty() and own_page.withdrawn_after_return.is_empty()

    // A colleague's return doesn't count, and nor does a correction or a withdrawal without one.
    bos = hand_in_new(office.bo, night())
    hand_in_again(office.bo, bos, night(7))
    expect marks_seen_by(office.kari, bos).is_empty()
    withdraw_claim(office.bo, bos)
    again = hand_in_new(office.bo, night())
    accept_at_once(office.kari, [row_seen_by(office.kari, again)])
  })
}

test "the page gives the number of each withdrawn claim that brings the mark" with scenarios {
  play(() => {
    office = Office()
    for id in office.hand_in_three_hours() {
      if row_seen_by(office.kari, id).number != 300_002 {
        decide_on(office.kari, id, :send_back, "Make it one claim")
      }

      withdraw_claim(office.ann, id)
    }

    id = hand_in_new(office.ann, night())
    expect page_seen_by(office.kari, id).withdrawn_after_return == [300_001, 300_003]
  })
}

test "the mark goes by the minutes that a claim had when it was withdrawn"
    with scenarios, test_tabs {
  play(() => {
    (office, third) = (Office(), entry_for("2026-12-03 20:00", "2026-12-03 23:00", 9, 6))
    first = hand_in_new(office.ann, night())
    decide_on(office.kari, first, :send_back, "That was your own car")
    hand_in_again(office.ann, first, third)
    withdraw_claim(office.ann, first)
    _ = hand_in_new(office.ann, night())
    tab = office.kari.open_tab("/review")
    expect tab.texts(css("tbody .badge")) == ["Within range"]
    expect tab.is_visible("Accept 1 within range")

    _ = hand_in_new(office.ann, third)
    tab.reload()
    expect tab.texts(css("tbody .badge")) == ["Within range", "Needs prices", "Returned before"]
    expect tab.count(css("main > header button")) == 0
    tab.click("Thu 3 Dec 2026")
    expect tab.has_text(css("main"), "this shares minutes with claim 300001,")
  })
}

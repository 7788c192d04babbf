// A session goes by its first day's charger, so one that runs into another's days needs a look.
import calls { Seen }
import server/scenarios { TestClient }
import ../share/range { Range }
import ../share/units { Area, Charger, Price }
import ./chargers { set_charger }
import ./claims { entry_for }
import ./main { play }
import ./office { Office, december_night, priced_office }
import ./people { invited }
import ./prices { set_prices }
import ./review { decide_on, row_seen_by }

const old_charger = Charger { power: 22, area: :no2 }

// Cy moves on 1 November, and claims for a session that began a minute before. Returns his client,
// his id and the claim's.
fn claim_across_move(office: Office) -> (TestClient, Text, Text) {
  (cy, cy_id) = invited("cy")
  set_charger(cy_id, old_charger)
  set_charger(cy_id, Charger { power: 2.3, area: :no4 }, from: "2026-11-01")
  for date in ["2026-10-31", "2026-11-01"] {
    set_prices(office.admin, date, 0, List.filled(24, Price(100)), area: :no2)
    set_prices(office.admin, date, 0, List.filled(24, Price(10)), area: :no4)
  }

  id = cy.send(Server.claims.hand_in(entry_for("2026-10-31 23:59", "2026-11-01 10:00", 200, 200)))
  (cy, cy_id, id)
}

test "one minute on an old charger doesn't get a whole session accepted as routine" with scenarios {
  play(() => {
    office = priced_office()
    ids = [office.bo.send(Server.claims.hand_in(december_night())), claim_across_move(office).2]
    rows = ids.map(id => row_seen_by(office.kari, id))
    expect rows[1].range == Range { lowest: 200, highest: 200 }

    expect office.kari.send(Server.review.accept_routine(Seen.of(rows))) fails e
      and e.message.contains("needs a closer look")
    expect decide_on(office.kari, ids[1], :accept, " ") fails e
      and e.message.contains("say why you accept it")
    expect ids.all(id => row_seen_by(office.kari, id).stage is :waiting)
  })
}

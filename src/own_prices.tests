// A clerk may enter the prices for a night of their own, but another has to look at that claim.
import calls { Seen }
import server/scenarios
import ./claims
import ./main { play }
import ./office { december_night, priced_office }
import ./prices { set_prices }
import ./review { row_seen_by }

test "a clerk's claim on prices that she raised isn't accepted with the routine ones"
    with scenarios {
  play(() => {
    office = priced_office()
    set_prices(office.kari, "2026-12-01", 20, [9000, 9000, 9000])
    ids = [office.ann, office.kari].map(it => it.send(Server.claims.hand_in(december_night(810))))
    rows = ids.map(id => row_seen_by(office.admin, id))
    expect rows.all(row => row.standing == :within)

    expect office.admin.send(Server.review.accept_routine(Seen.of(rows))) fails e
      and e.message.contains("needs a closer look")
    expect ids.all(id => row_seen_by(office.admin, id).stage is :waiting)
  })
}

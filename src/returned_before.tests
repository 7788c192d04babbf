// A claim that a clerk has objected to needs another look, however it comes back.
import calls { Seen }
import server/scenarios { stored_rows }
import ../share/units { Cost }
import ./claims
import ./main { play }
import ./office { december_night, priced_office }
import ./review { decide_on, hand_in_again, row_seen_by }

test "a returned claim that's handed in again isn't accepted with the routine ones" with scenarios {
  play(() => {
    office = priced_office()
    var ids = [office.ann, office.bo].map(it => it.send(Server.claims.hand_in(december_night())))
    decide_on(office.kari, ids[0], :send_back, "That was your own car")
    cost: Cost = each(6, 6.01)
    if each(true, false) {
      hand_in_again(office.ann, ids[0], december_night(cost))
    } else {
      office.ann.send(Server.claims.withdraw(ids[0], Seen.of(december_night())))
      ids[0] = office.ann.send(Server.claims.hand_in(december_night(cost)))
    }

    (rows, saved) = (ids.map(id => row_seen_by(office.kari, id)), stored_rows("claims"))
    expect rows.all(row => row.standing == :within)
    expect office.kari.send(Server.review.accept_routine(Seen.of(rows))) fails e
      and e.message.contains("needs a closer look")
    expect stored_rows("claims") == saved
  })
}

// If just the claims that have prices were accepted together, an employee could tell from their own
// list which hours a clerk had entered for a colleague.
import calls { Seen }
import server/scenarios { stored_rows }
import ./claims { entry_for }
import ./main { play }
import ./office { Office, december_night, priced_office }
import ./review { row_seen_by }

// Returns the ids of Bo's night, and of Ann's hours at 19:00, which has no price, and at 21:00.
fn hand_in_all(office: Office) -> (Text, Text, Text) {
  (
    office.bo.send(Server.claims.hand_in(december_night())),
    office.ann.send(
      Server.claims.hand_in(entry_for("2026-12-01 19:00", "2026-12-01 20:00", 3, 1.50))
    ),
    office.ann.send(
      Server.claims.hand_in(entry_for("2026-12-01 21:00", "2026-12-01 22:00", 3, 1.50))
    ),
  )
}

test "accepting several doesn't show an employee which of her hours a colleague claimed for"
    with scenarios {
  play(() => {
    office = priced_office()
    (bos, _, priced) = hand_in_all(office)
    (rows, saved) = ([bos, priced].map(id => row_seen_by(office.kari, id)), stored_rows("claims"))
    expect office.kari.send(Server.review.accept_routine(Seen.of(rows[each(0, 1)..]))) fails e
      and e.message.contains("held back")
    expect stored_rows("claims") == saved
  })
}

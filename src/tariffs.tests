import tasks
import server/scenarios { TestClient, kill, start, stored_rows }
import ../share/oslo { day }
import ./account { signed_in }
import ./claim_lists
import ./home_price { fixed_tariff, market_tariff }
import ./main { play }
import ./office { unpriced_office }
import ./people

pub fn tariffs_seen(employee_id: Str) -> Seen<List<DatedTariff>> {
  everyone = signed_in("admin").send(Server.tariffs.list())
  Seen.of((everyone.first_where(it => it.id == employee_id) else panic("not listed")).tariffs)
}

// The clerk enters, replaces or removes the employee's tariff that has this first day.
pub fn set_tariff(clerk: TestClient, employee_id: Str, tariff: Tariff?, from: Str = "2026-01-01") {
  seen = tariffs_seen(employee_id)
  clerk.send(
    if tariff is some(entered) {
      Server.tariffs.enter(employee_id, seen, day(from), entered)
    } else {
      Server.tariffs.remove(employee_id, seen, day(from))
    }
  )
}

test "a clerk adds, replaces and removes tariffs, which leaves the chargers alone" with scenarios {
  play(() => {
    office = unpriced_office()
    chargers = stored_rows("chargers")
    for from in ["2027-06-01", "2025-03-01", "2026-01-01"] {
      set_tariff(office.kari, office.ann_id, market_tariff(), from: from)
    }

    set_tariff(office.kari, office.ann_id, fixed_tariff, from: "2027-06-01")
    set_tariff(office.kari, office.ann_id, none)
    kill()
    start([])
    expect office.ann.send(Server.claim_lists.ledger(none)).tariffs == [
      DatedTariff { first_day: day("2025-03-01"), tariff: market_tariff() },
      DatedTariff { first_day: day("2027-06-01"), tariff: fixed_tariff },
    ]
    expect office.bo.send(Server.claim_lists.ledger(none)).tariffs.is_empty()
    expect stored_rows("chargers") == chargers
  })
}

test "nobody adds, replaces or removes a tariff of their own" with scenarios {
  play(() => {
    office = unpriced_office()
    client = each(office.kari, office.admin, office.ann)
    id = client.send(Server.account.me()).id
    set_tariff(if id == office.kari_id { office.admin } else { office.kari }, id, market_tariff())
    saved = stored_rows("tariffs")
    changes: List<(Tariff?, Str)> = [
      (fixed_tariff, "2027-01-01"),
      (fixed_tariff, "2026-01-01"),
      (none, "2026-01-01"),
    ]
    for (tariff, from) in changes {
      expect set_tariff(client, id, tariff, from: from) fails e and e.kind is :forbidden
    }

    expect saved.size == 1 and stored_rows("tariffs") == saved
  })
}

test "an employee can't enter or see a colleague's tariff" with scenarios {
  play(() => {
    office = unpriced_office()
    set_tariff(office.kari, office.bo_id, fixed_tariff)
    expect set_tariff(office.ann, office.bo_id, each(some(market_tariff()), none)) fails e
      and e.kind is :forbidden
    expect office.ann.send(Server.tariffs.list()) fails e and e.kind is :forbidden
    expect office.ann.send(Server.claim_lists.ledger(office.bo_id)) fails e and e.kind is :not_found
  })
}

test "of two clerks who change the same list at once, one is told of the other" with scenarios {
  play(() => {
    office = unpriced_office()
    set_tariff(office.kari, office.ann_id, market_tariff())
    (id, seen, first_day) = (office.ann_id, tariffs_seen(office.ann_id), day("2026-01-01"))
    simulate(only: [], () => {
      replies = tasks.map_index(2, i => match i {
        0 => office.kari.post_call(Server.tariffs.enter(id, seen, first_day, fixed_tariff))
        else => office.admin.post_call(Server.tariffs.remove(id, seen, first_day))
      })

      expect replies.count(reply => reply.contains("changed_elsewhere")) == 1
      expect tariffs_seen(id).value.map(it => it.tariff)
        == if replies[0].status() == 200 { [fixed_tariff] } else { [] }
    })
  })
}

test "withdrawing an invitation removes all of that person's tariffs, and no others"
    with scenarios {
  play(() => {
    office = unpriced_office()
    set_tariff(office.kari, office.ann_id, fixed_tariff)
    office.admin.send(Server.people.invite("cy", "cy@example.com", :employee))
    id = office.kari.send(Server.tariffs.list()).first_where(it => it.name == "cy")?.id else ""
    for from in ["2026-01-01", "2027-01-01"] {
      set_tariff(office.kari, id, fixed_tariff, from: from)
    }

    office.kari.send(Server.people.withdraw(id))
    expect stored_rows("tariffs").size == 1 and tariffs_seen(office.ann_id).value.size == 1
    late = Server.tariffs.enter(id, Seen<List<DatedTariff>>.of([]), day("2026-01-01"), fixed_tariff)
    expect office.kari.send(late) fails e and e.kind is :not_found
  })
}

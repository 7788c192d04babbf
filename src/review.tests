import calls { Edit }
import tasks
import server/scenarios { TestClient, kill, start }
import ../share/range { Range }
import ../share/units { Cost }
import ./account { signed_in }
import ./chargers { driver }
import ./claim_page
import ./claims { night, price_the_night }
import ./main { play }
import ./people { invited }
import ./prices { set_prices }

pub fn row_seen_by(client: TestClient, id: Str) -> ClaimRow {
  client.send(Server.claim_page.open(id)).row
}

pub fn decide_on(clerk: TestClient, id: Str, verdict: Verdict, remark: Str = "") {
  clerk.send(Server.review.decide(Seen.of(row_seen_by(clerk, id)), verdict, remark))
}

// Returns a clerk, an employee, and their claim for a night whose range is 3.20 to 6.50 kr.
pub fn waiting_claim(cost: Cost = 5) -> (TestClient, TestClient, Text) {
  ((kari, _), (ann, _)) = (invited("kari", :clerk), driver("ann"))
  price_the_night(kari)
  id = ann.send(Server.claims.hand_in(night(10, cost)))
  (kari, ann, id)
}

test "an accepted claim outlasts a corrected price and a restart, and can't be changed"
    with scenarios {
  play(() => {
    (kari, ann, id) = waiting_claim()
    decide_on(kari, id, :accept)
    set_prices(kari, "2027-02-27", 22, [1, 2])
    kill()
    start([])

    page = ann.send(Server.claim_page.open(id))
    expect page.row.stage is :accepted and page.row.range == Range { lowest: 3.20, highest: 6.50 }
    expect page.appraisal.hours[0].price == 90
    expect ann.send(Server.claims.correct(id, Edit.of(night(), night(cost: 6)))) fails e
      and e.message == "This claim has been accepted, so it can't be changed."
    expect ann.send(Server.claims.withdraw(id, Seen.of(night()))) fails e and e.kind is :forbidden
    expect decide_on(kari, id, :send_back, "Oops") fails e
      and e.message == "This claim has already been accepted."
  })
}

test "returning needs a reason, and so does accepting above the range" with scenarios {
  play(() => {
    (kari, ann, id) = waiting_claim(6.51)
    expect decide_on(kari, id, :send_back, " ") fails e
      and e.message == "Say what needs correcting."
    expect decide_on(kari, id, :accept) fails e and e.message.contains("say why you accept it")
    expect kari.send(Server.review.accept_routine(Seen.of([row_seen_by(kari, id)]))) fails e
      and e.message.contains("needs a closer look")
    decide_on(kari, id, :accept, "It includes grid rent.")
    expect row_seen_by(ann, id).stage is :accepted
  })
}

test "a claim isn't accepted while an hour has no price" with scenarios {
  play(() => {
    ((ann, _), admin) = (driver("ann"), signed_in("admin"))
    set_prices(admin, "2027-02-27", 22, [90, 20])
    set_prices(admin, "2027-02-28", 0, [50])
    id = ann.send(Server.claims.hand_in(night()))
    expect decide_on(admin, id, :accept, "Trust me") fails e
      and e.message == "Enter each hour's price before you accept this claim."
  })
}

test "nobody decides on their own claim, and no employee decides at all" with scenarios {
  play(() => {
    (kari, ann, id) = waiting_claim()
    expect decide_on(ann, id, :accept) fails e and e.kind is :forbidden
    expect ann.send(Server.review.queue()) fails e and e.kind is :forbidden

    ann_id = row_seen_by(ann, id).employee_id
    signed_in("admin").send(Server.people.set_role(ann_id, :admin))
    expect decide_on(ann, id, each(:accept, :send_back), "Mine") fails e
      and e.message == "Another clerk has to decide on your own claim."
    expect ann.send(Server.review.queue()).rows.is_empty()
    expect kari.send(Server.review.queue()).rows.size == 1
  })
}

test "nothing is decided if the claim or its range has changed since it was seen" with scenarios {
  play(() => {
    (kari, ann, id) = waiting_claim()
    seen: List<ClaimRow> = [row_seen_by(kari, id)]
    match each("cost", "comment", "price") {
      "cost" => _ = ann.send(Server.claims.correct(id, Edit.of(night(), night(cost: 6))))
      "comment" => _ = ann.send(Server.claims.correct(id, Edit.of(night(), night()), "Wait"))
      else => set_prices(signed_in("admin"), "2027-02-27", 22, [80])
    }

    expect kari.send(Server.review.decide(Seen.of(seen[0]), :accept, "")) fails e
      and e.code == "changed_elsewhere"
    expect kari.send(Server.review.accept_routine(Seen.of(seen))) fails e
      and e.code == "changed_elsewhere"
    expect row_seen_by(ann, id).stage is :waiting
  })
}

test "when two clerks and the employee act at once, just one of them succeeds" with scenarios {
  play(() => {
    ((kari, ann, id), admin) = (waiting_claim(), signed_in("admin"))
    seen = Seen.of(row_seen_by(kari, id))
    simulate(only: [], () => {
      replies = tasks.map_index(3, i => match i {
        0 => kari.post_call(Server.review.decide(seen, :accept, ""))
        1 => admin.post_call(Server.review.accept_routine(Seen.of([seen.value])))
        else => ann.post_call(Server.claims.withdraw(id, Seen.of(night())))
      })

      expect replies.map(reply => reply.status()).sorted() == [200, 403, 403]
      expect ann.send(Server.claim_page.open(id)).history.size == 2
    })
  })
}

test "a claim is accepted once, even if the server crashes or its disk fails" with scenarios {
  play(() => {
    (kari, ann, id) = waiting_claim()
    accepting = Server.review.decide(Seen.of(row_seen_by(kari, id)), :accept, "")
    same_call = kari.with_header("idempotency-key", "first-try")
    _ = simulate(() => same_call.post_call(accepting))
    same_call.send(accepting)
    expect ann.send(Server.claim_page.open(id)).history.map(it => it.stage) == [:waiting, :accepted]
  })
}

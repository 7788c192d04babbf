import calls { Edit, Seen }
import server/access_test { Customer }
import server/scenarios { TestClient, anonymous, served_routes }
import server/two_worlds
import ../share/claim_row { ClaimRow }
import ../share/dated { Dated }
import ../share/oslo { day }
import ../share/tariff { Tariff }
import ../share/units { Charger }
import ./chargers
import ./claim_lists
import ./claim_page
import ./claims
import ./main { play }
import ./office {
  driver, hand_in_again, hand_in_new, invited, page_seen_by, row_seen_by, set_tariff, signed_in,
  withdraw_claim,
}
import ./people
import ./prices { HourPrice }
import ./review
import ./samples { entry_for, fixed_tariff, market_tariff, night }
import ./tariffs

// This fails if an employee can see or change what's another's, or use what's only for clerks. It
// finds each export by itself. It reports `to_do` as not tested, since it looks for names and that
// reply is two numbers, which privacy.stet and the tests of two worlds cover. It only gets to enter
// a charger in NO1, and chargers.tests enters the others.
test "each route keeps users apart" with scenarios {
  set_time_limit(5m)
  access_test.run(play, set_up_users, [:shared("/_calls/reset/*")])
}

// The test above would pass a new export that's open to anyone, such as one for signing up.
test "a visitor can only sign in, or set a password by a mailed link" with scenarios {
  play(() => {
    calls = served_routes().filter(((method, _)) => method == "POST").map(route => route.1)
    expect calls.has("/_calls/claims/hand_in")
    expect calls.filter(path => anonymous().post(path, "\{}").status() != 401) == [
      "/_calls/account/sign_in",
      "/_calls/reset/send_link",
      "/_calls/reset/set_password",
      "/_calls/live",  // This runs a page's queries again, as whoever is calling.
    ]
  })
}

// two_worlds tries each number that a secret's owner is sent in each input of a write. A clerk is
// sent a month's hours, and trying those in a tariff is more than stet can record. So in those
// scenes, only `pry` sends that call.
const too_many_inputs: [Str] = ["POST /_calls/tariffs/enter"]

// This plays a scene twice, changing only a secret, and fails if any route then sends an outsider
// something different.
test "only clerks can tell what an employee's email address is" with scenarios {
  set_time_limit(5m)
  two_worlds.run(play, worlds => {
    (admin, (bo, _)) = (signed_in("admin"), driver("bo"))
    _ = worlds.secretly_either(
      owner: admin,
      outsiders: [bo, anonymous()],
      () => admin.post_call(Server.people.invite("Ann", "ann@example.com", :employee)),
      () => admin.post_call(Server.people.invite("Ann", "amy@example.com", :employee)),
    )

    ann_id = admin.send(Server.people.list()).first_where(it => it.name == "Ann")?.id
    pry([bo, anonymous()], ann_id else panic("she was invited"), "")
  }, except: too_many_inputs)
}

// src/privacy.stet proves these of the exports. The tests also cover what's around them, such as
// sign-in, headers and ids, and any export that's added later.
test "an employee can't tell when a colleague was plugged in" with scenarios {
  set_time_limit(10m)
  two_worlds.run(play, worlds => {
    ((ann, ann_id), (bo, _)) = (driver("ann"), driver("bo"))
    paste_prices()
    _ = worlds.secretly_either(
      owner: ann,
      outsiders: [bo, anonymous()],
      () => ann.post_call(Server.claims.hand_in(night())),
      () => ann.post_call(Server.claims.hand_in(entry_for("2027-02-10 18:00", "2027-02-11 07:00"))),
    )

    pry([bo, anonymous()], ann_id, ann.send(Server.claim_lists.ledger(none)).rows[0].id)
  })
}

test "an employee can't tell whether a colleague has any claims" with scenarios {
  set_time_limit(10m)
  two_worlds.run(play, worlds => {
    ((ann, ann_id), (bo, _)) = (driver("ann"), driver("bo"))
    paste_prices()
    reply = worlds.secretly(
      owner: ann,
      outsiders: [bo, anonymous()],
      () => ann.post_call(Server.claims.hand_in(night())),
    )

    pry([bo, anonymous()], ann_id, reply.text_at(""))
  })
}

test "an employee can't tell how much a colleague claimed" with scenarios {
  set_time_limit(10m)
  two_worlds.run(play, worlds => {
    ((ann, ann_id), (bo, _)) = (driver("ann"), driver("bo"))
    paste_prices()
    id = hand_in_new(ann, night())
    _ = worlds.secretly_either(
      owner: ann,
      outsiders: [bo, anonymous()],
      () => ann.post_call(Server.claims.correct(id, Edit.of(night(), night()), "As I said")),
      () => ann.post_call(
        Server.claims.correct(id, Edit.of(night(), night(90, energy: 16)), "More")
      ),
    )

    pry([bo, anonymous()], ann_id, id)
  })
}

test "an employee can't tell whether a colleague's claim was returned or accepted" with scenarios {
  set_time_limit(10m)
  two_worlds.run(play, worlds => {
    ((ann, ann_id), (bo, _)) = (driver("ann"), driver("bo"))
    paste_prices()
    id = hand_in_new(ann, night())
    admin = signed_in("admin")
    seen = Seen.of(row_seen_by(admin, id))
    _ = worlds.secretly_either(
      owner: ann,
      outsiders: [bo, anonymous()],
      () => admin.post_call(Server.review.decide(seen, :send_back, "Check it")),
      () => admin.post_call(Server.review.decide(seen, :accept, "")),
    )

    pry([bo, anonymous()], ann_id, id)
  })
}

test "an employee can't tell whether a night has prices, even by claiming for it" with scenarios {
  set_time_limit(10m)
  two_worlds.run(play, worlds => {
    (admin, (bo, bo_id)) = (signed_in("admin"), driver("bo"))
    _ = worlds.secretly(
      owner: admin,
      outsiders: [bo, anonymous()],
      () => admin.post_call(Server.prices.paste(:no1, flat_prices)),
    )

    id = hand_in_new(bo, night())
    pry([bo, anonymous()], bo_id, id)
  }, except: too_many_inputs)
}

test "an employee can't tell what tariff a colleague has" with scenarios {
  set_time_limit(10m)
  two_worlds.run(play, worlds => {
    (admin, (ann, ann_id), (bo, _)) = (signed_in("admin"), driver("ann"), driver("bo"))
    (seen, date) = (Seen<List<Dated<Tariff>>>.of([]), day("2026-01-01"))
    _ = worlds.secretly_either(
      owner: ann,
      outsiders: [bo, anonymous()],
      () => admin.post_call(Server.tariffs.enter(ann_id, seen, date, market_tariff())),
      () => admin.post_call(Server.tariffs.enter(ann_id, seen, date, fixed_tariff)),
    )

    pry([bo, anonymous()], ann_id, hand_in_new(bo, night()))
  })
}

test "an employee on a fixed price can't tell of prices or a colleague's tariff, even once accepted"
    with scenarios {
  set_time_limit(10m)
  two_worlds.run(play, worlds => {
    (admin, (_, ann_id), (bo, bo_id)) = (signed_in("admin"), driver("ann"), driver("bo"))
    set_tariff(admin, bo_id, fixed_tariff)
    (seen, date) = (Seen<List<Dated<Tariff>>>.of([]), day("2026-01-01"))
    _ = worlds.secretly_either(
      owner: admin,
      outsiders: [bo, anonymous()],
      () => admin.post_call(Server.prices.paste(:no1, flat_prices)),
      () => admin.post_call(Server.tariffs.enter(ann_id, seen, date, market_tariff())),
    )

    id = hand_in_new(bo, night(7.50))
    _ = (page_seen_by(bo, id), bo.send(Server.claim_lists.ledger(none)))
    deciding = Server.review.decide(Seen.of(row_seen_by(admin, id)), :accept, "")
    for outsider in [bo, anonymous()] { _ = outsider.post_call(deciding) }
    admin.send(deciding)
    pry([bo, anonymous()], ann_id, id)
  }, except: too_many_inputs)
}

// two_worlds tries each value in the scene as an input, and an `Office` has too many.
const flat_prices = "2026-12-01{" 40".repeat(22)} 80 80"

fn paste_prices() {
  _ = signed_in("admin").send(Server.prices.paste(:no1, flat_prices))
}

// Sends the calls that two_worlds can't make up. The outsiders claim for the same night as Ann, so
// a check for overlaps that looked at her claims would tell them, as would a shared counter for
// their numbers. They also look for her first claim's number, and for their own.
fn pry(outsiders: [TestClient], ann_id: Str, id: Str) {
  (typed, date) = (night(), day("2026-12-01"))
  (no_chargers, charger) = (Seen<List<Dated<Charger>>>.of([]), Charger { power: 6, area: :no1 })
  no_tariffs = Seen<List<Dated<Tariff>>>.of([])
  for outsider in outsiders {
    _ = outsider.post_call(Server.claim_page.open(id))
    _ = outsider.post_call(Server.claim_lists.ledger(ann_id))
    for claim_id in [id, ""] {
      asking = Server.claims.preview(claim_id, typed.plugged_in, typed.unplugged, typed.energy)
      _ = outsider.post_call(asking)
    }

    _ = outsider.post_call(Server.claims.correct(id, Edit.of(typed, typed)))
    _ = outsider.post_call(Server.claims.withdraw(id, Seen.of(typed)))
    _ = outsider.post_call(Server.claims.hand_in(typed))
    for number in ["200001", "300001"] { _ = outsider.post_call(Server.claim_page.find(number)) }
    _ = outsider.post_call(Server.claim_lists.ledger(none))
    _ = outsider.post_call(Server.claim_lists.to_do())
    _ = outsider.post_call(Server.review.accept_routine(Seen<List<ClaimRow>>.of([])))
    _ = outsider.post_call(Server.prices.in_month(:no1, date.year_month()))
    _ = outsider.post_call(Server.prices.on_day(:no1, date))
    _ = outsider.post_call(Server.prices.set_day(:no1, date, Edit<List<HourPrice>>.of([], [])))
    _ = outsider.post_call(Server.prices.paste(:no1, "2026-12-01{" 10".repeat(24)}"))
    _ = outsider.post_call(Server.chargers.enter(ann_id, no_chargers, date, charger))
    _ = outsider.post_call(Server.chargers.remove(ann_id, no_chargers, date))
    _ = outsider.post_call(Server.tariffs.enter(ann_id, no_tariffs, date, fixed_tariff))
    _ = outsider.post_call(Server.tariffs.remove(ann_id, no_tariffs, date))
  }
}

// List what a lower role may use after `except`, so that a route that's added later is refused too.
const only_for_admins = """
  /_calls/people/* except /_calls/people/list /_calls/people/withdraw /_calls/people/set_disabled
  """

// This is called for each of two users, on one server. If the test can't make an export work, it
// prints a line to add here, and a release waits for that.
fn set_up_users(name: Str) -> Customer {
  (user, signed_out, admin) = (driver(name).0, invited("old-{name}").0, signed_in("admin"))
  expect signed_out.post("/_calls/sign_out", "").status() == 204
  ((clerk, _), (leaver, leaver_id)) =
    (invited("clerk-{name}", :clerk), invited("left-{name}", :clerk))
  make_claims(user, name)
  Customer {
    people: [user],
    staff: [copy admin, copy clerk],  // They may see every user's data.
    staff_only: [
      "/_calls/people/*", "/_calls/chargers/*", "/_calls/prices/*", "/_calls/review/*",
      "/_calls/payroll/*", "/_calls/tariffs/*",
    ],
    refused: [(signed_out, "/_calls/account/me"), (clerk, only_for_admins)],
    leavers: [(leaver, admin.new_call(Server.people.set_disabled(leaver_id, true)))],
  }
}

// The test can't make up a time of day or a claim's number, so this sends each call that needs one.
fn make_claims(employee: TestClient, name: Str) {
  typed = night()
  _ = employee.send(Server.claims.preview("", typed.plugged_in, typed.unplugged, typed.energy))
  id = hand_in_new(employee, typed, "From {name}")
  _ = employee.send(Server.claim_page.find("{row_seen_by(employee, id).number}"))
  hand_in_again(employee, id, typed, "Again from {name}")

  mistake = entry_for("2027-02-01 20:00", "2027-02-02 06:00")
  mistake_id = hand_in_new(employee, mistake, "A mistake of {name}'s")
  withdraw_claim(employee, mistake_id)
}

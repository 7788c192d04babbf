// A new test starts here. This file has the people, and the calls that they make. samples.tests has
// the sessions and tariffs, and page_steps.tests what's done on a page. A scene goes like this:
//
//     test "a clerk accepts a claim" with scenarios {
//       play(() => {
//         office = Office()
//         id = hand_in_new(office.ann, night())
//         decide_on(office.kari, id, :accept)
//         expect row_seen_by(office.ann, id).stage is :accepted
//       })
//     }
//
// `driver` and `invited` add someone, and suit a scene that has to be small.
import calls { Edit, Seen }
import server/scenarios {
  Checkpoint, TestClient, anonymous, as_user, becomes_true, checkpoint, last_as_reply,
}
import ../share/claim_row { ClaimRow }
import ../share/dated { Dated }
import ../share/oslo { day }
import ../share/tariff { Tariff }
import ../share/units { Area, Charger, Power, Price }
import ./account
import ./chargers
import ./claim_page { ClaimPage }
import ./claims
import ./entry { Entry }
import ./people
import ./prices { HourPrice }
import ./reset
import ./review { Verdict }
import ./roles { Role }
import ./samples { three_hours }
import ./tariffs

// Kari is a clerk, and Ann and Bo are employees.
pub data Office {
  admin: TestClient,
  kari: TestClient,
  ann: TestClient,
  bo: TestClient,
  kari_id: Text,
  ann_id: Text,
  bo_id: Text,
}

// The admin invites Kari, Ann and Bo, in that order, and gives each 6 kW in NO1 from 1 January
// 2026. `prices` are what the admin enters there for the hours of `night()`, which then costs 5.40
// to 8.40 kr. In NO2 those hours have 200 øre.
pub fn Office.new(prices: [Price] = [100, 50, 80]) -> Office {
  ((kari, kari_id), (ann, ann_id), (bo, bo_id)) =
    (driver("kari", role: :clerk), driver("ann"), driver("bo"))
  admin = signed_in("admin")
  if not prices.is_empty() {
    set_prices(admin, "2026-12-01", 20, prices)
    set_prices(admin, "2026-12-01", 20, [200, 200, 200], area: :no2)
  }

  Office { admin, kari, ann, bo, kari_id, ann_id, bo_id }
}

// Returns their ids.
pub fn Office.hand_in_three_hours(self) -> List<Text> {
  three_hours().map(typed => hand_in_new(@ann, typed))
}

// With these, `late_night()` costs from 6 × 20 + 4 × 50 = 320 øre to 3 × 90 + 1.5 × 70 + 5.5 × 50 =
// 650. The hours on either side would change both.
pub fn Office.price_late_night(self) {
  set_prices(@kari, "2027-02-27", 21, [500, 90, 20])
  set_prices(@kari, "2027-02-28", 0, [50, 70, 1])
}

// ## Accounts

// The settings in `play` add an admin, who is `signed_in("admin")`.
pub fn signed_in(name: Str) -> TestClient {
  signing_in = Server.account.sign_in("{name}@example.com", "a-password")
  as_user(name).with_login(anonymous().post_call(signing_in))
}

// Returns someone whom the admin has invited, and their account's id.
pub fn invited(name: Str, role: Role = :employee) -> (TestClient, Text) {
  (admin, since) = (signed_in("admin"), checkpoint())
  admin.send(Server.people.invite(name, "{name}@example.com", role))
  anonymous().send(Server.reset.set_password(mailed_code(name, since), "a-password"))
  (signed_in(name), id_of(admin, name))
}

// Returns someone who has a charger in Oslo's price area, and their id.
pub fn driver(name: Str, power: Power = 6, role: Role = :employee) -> (TestClient, Text) {
  (client, id) = invited(name, role)
  set_charger(id, Charger { power, area: :no1 })
  (client, id)
}

pub fn id_of(staff: TestClient, name: Str) -> Text {
  everyone = staff.send(Server.people.list())
  copy (everyone.first_where(it => it.email == "{name}@example.com") else panic("not listed")).id
}

// Returns the code in the newest mail to them, which starts with a link that ends in it.
pub fn mailed_code(name: Str, since: Checkpoint) -> Text {
  to_them: Text = "MAIL {name.lower_ascii()}@example.com"
  expect becomes_true(20s, () => not since.outgoing_calls(to_them).is_empty())
  line = copy last_as_reply(since.outgoing_calls(to_them)).body.lines()[0]
  Text(line.cut('#').1 else line)
}

// ## Chargers, tariffs and prices

pub fn chargers_seen(employee_id: Str) -> Seen<List<Dated<Charger>>> {
  everyone = signed_in("admin").send(Server.chargers.list())
  Seen.of((everyone.first_where(it => it.id == employee_id) else panic("not listed")).list)
}

// The admin enters, replaces or removes the employee's charger that has this first day.
pub fn set_charger(employee_id: Str, charger: Charger?, from: Str = "2026-01-01") {
  seen = chargers_seen(employee_id)
  signed_in("admin").send(
    if charger is some(entered) {
      Server.chargers.enter(employee_id, seen, day(from), entered)
    } else {
      Server.chargers.remove(employee_id, seen, day(from))
    }
  )
}

pub fn tariffs_seen(employee_id: Str) -> Seen<List<Dated<Tariff>>> {
  everyone = signed_in("admin").send(Server.tariffs.list())
  Seen.of((everyone.first_where(it => it.id == employee_id) else panic("not listed")).list)
}

// The clerk enters, replaces or removes the employee's tariff that has this first day.
pub fn set_tariff(clerk: TestClient, employee_id: Str, tariff: Tariff?, from: Str = "2026-01-01") {
  seen = tariffs_seen(employee_id)
  clerk.send(
    if tariff is some(entered) {
      Server.tariffs.enter(employee_id, seen, day(from), entered)
    } else {
      Server.tariffs.remove(employee_id, seen, day(from))
    }
  )
}

// Sets some of a day's hours, which are counted from midnight, and leaves the rest alone.
pub fn set_prices(clerk: TestClient, date: Str, from: Int, ore: [Price], area: Area = :no1) {
  saved = clerk.send(Server.prices.on_day(area, day(date)))
  var hours = copy saved
  for i, price in ore { hours[from + i].price = price }
  _ = clerk.send(Server.prices.set_day(area, day(date), Edit.of(saved, hours)))
}

pub fn clear_prices(clerk: TestClient, date: Str) {
  saved = clerk.send(Server.prices.on_day(:no1, day(date)))
  blank = saved.map(it => HourPrice { hour: it.hour, price: none })
  _ = clerk.send(Server.prices.set_day(:no1, day(date), Edit.of(saved, blank)))
}

// ## Claims

// Returns the claim's id.
pub fn hand_in_new(employee: TestClient, typed: Entry, remark: Str = "") -> Text {
  employee.send(Server.claims.hand_in(typed, remark))
}

pub fn hand_in_again(employee: TestClient, id: Str, typed: Entry, remark: Str = "") {
  _ = employee.send(
    Server.claims.correct(id, Edit.of(page_seen_by(employee, id).entry, typed), remark)
  )
}

pub fn withdraw_claim(employee: TestClient, id: Str) {
  employee.send(Server.claims.withdraw(id, Seen.of(page_seen_by(employee, id).entry)))
}

pub fn page_seen_by(client: TestClient, id: Str) -> ClaimPage {
  client.send(Server.claim_page.open(id))
}

pub fn row_seen_by(client: TestClient, id: Str) -> ClaimRow { page_seen_by(client, id).row }

// Returns their labels, such as "Own prices".
pub fn marks_seen_by(client: TestClient, id: Str) -> List<Text> {
  row_seen_by(client, id).marks.map(mark => Text(mark.label()))
}

pub fn decide_on(clerk: TestClient, id: Str, verdict: Verdict, remark: Str = "") {
  decide_on_row(clerk, row_seen_by(clerk, id), verdict, remark)
}

// The row is what the clerk saw, which may be out of date.
pub fn decide_on_row(clerk: TestClient, row: ClaimRow, verdict: Verdict, remark: Str = "") {
  clerk.send(Server.review.decide(Seen.of(row.for_deciding()), verdict, remark))
}

pub fn accept_at_once(clerk: TestClient, rows: List<ClaimRow>) {
  clerk.send(Server.review.accept_routine(Seen.of(rows.map(row => row.for_deciding()))))
}

// Runs generated actions on the server and on a plain list of claims. The proved rules would all
// hold of a server that refused everything, so this also says just when a call has to succeed.
import calls { Edit, Seen }
import server/scenarios { TestClient, kill, start }
import ../share/stage { Stage }
import ../share/tariff { Tariff }
import ../share/units { Charger, Cost, Kroner, Power }
import ./account
import ./claim_lists
import ./claim_page
import ./claims
import ./entry { Entry }
import ./main { play }
import ./office { Office, page_seen_by, row_seen_by, set_charger, set_tariff, signed_in }
import ./payroll
import ./review
import ./samples { entry_for, fixed_tariff, market_tariff }

table Person | is_clerk: Bool {
  ann        | false
  bo         | false
  kari       | true
}

// Each is for 1 kWh, so the most that it can cost is its dearest hour's home price. `first` and
// `last` number its hours.
table Evening | first: Int | last: Int | from: Str          | to: Str {
  early       | 0          | 0         | "2027-02-27 22:00" | "2027-02-27 23:00"
  long        | 0          | 1         | "2027-02-27 22:00" | "2027-02-28 00:00"
  late        | 1          | 2         | "2027-02-27 23:00" | "2027-02-28 01:00"
  night       | 3          | 3         | "2027-02-28 01:00" | "2027-02-28 02:00"
  unpriced    | 4          | 4         | "2027-02-28 03:00" | "2027-02-28 04:00"
}

// What 1 kWh costs in each of those hours by `price_late_night`, worked out by hand and rounded up.
table Deal | costs: [Kroner?] {
  absent   | [0.90, 0.20, 0.50, 0.70, none]
  market   | [1.26, 0.55, 0.93, 1.18, none]
  fixed    | [0.75, 0.75, 0.75, 0.75, 0.75]
}

table Amount | cost: Cost {
  low        | 0.50
  high       | 0.90
}

// Of the evenings, only `night` and `unpriced` begin on the second of these days.
table FirstDay | date: Str {
  eve          | "2026-01-01"
  morning      | "2027-02-28"
}

// Both chargers can give 1 kWh in an hour, so they give the same range.
table Plug | power: Power? {
  strong   | 6
  weak     | 1
  gone     | none
}

// Everyone begins with a strong charger from `eve`, and no tariff.
data Home {
  eve: Plug = :strong,
  morning: Plug = :gone,
  eve_deal: Deal = :absent,
  morning_deal: Deal = :absent,
}

fn Home.during(self, evening: Evening) -> Plug {
  if evening.first >= 2 and @morning is not :gone { @morning } else { @eve }
}

// From hour 2 on, it's after midnight.
fn Home.deal_in(self, hour: Int) -> Deal {
  if hour >= 2 and @morning_deal is not :absent { @morning_deal } else { @eve_deal }
}

fn Evening.hours(self) -> List<Int> { List.filled_by(@last - @first + 1, i => @first + i) }

// A number picks one of the claims so far.
type Action =
  | hand_in(Person, Evening, Amount)
  | correct(Caller, u8, Evening, Amount)
  | withdraw(Caller, u8)
  | accept(Caller, u8)
  | send_back(Caller, u8)
  | accept_together(u8)  // Its bits pick among the waiting claims that Kari may decide on.
  | set_plug(Person, FirstDay, Plug)
  | set_deal(Person, FirstDay, Deal)
  | crash

// Most calls would be refused if anyone at all made them.
type Caller = the_usual | someone(Person)
type Actions = List<Action> where it.size <= 24

data ModelClaim {
  id: Text,
  number: Int,
  owner: Person,
  evening: Evening,
  cost: Cost,
  plug: Plug,
  history: List<(Text, Stage)>,
  accepted_highest: Kroner? = none,
}

fn ModelClaim.stage(self) -> Stage { @history[@history.size - 1].1 }

fn ModelClaim.has_changed_charger(self, homes: [Home]) -> Bool {
  @stage() is :waiting | :returned and homes[Int(@owner)].during(@evening) != @plug
}

// Only `late` has minutes on both days.
fn ModelClaim.has_two_chargers(self, homes: [Home]) -> Bool {
  home = homes[Int(@owner)]
  @stage() is :waiting and @evening is :late and home.during(:night) != home.during(:late)
}

fn ModelClaim.was_returned(self) -> Bool { @history.any(step => step.1 is :returned) }

fn ModelClaim.withdrawn_after_return(self, model: [ModelClaim]) -> List<Int> {
  if @stage() is not :waiting { return [] }
  model
    .filter(it => it.owner == @owner and it.stage() is :withdrawn and it.was_returned())
    .filter(it => it.evening.hours().any(hour => @evening.hours().has(hour)))
    .map(it => it.number)
}

fn ModelClaim.is_returned_before(self, model: [ModelClaim]) -> Bool {
  @stage() is :waiting and (@was_returned() or not @withdrawn_after_return(model).is_empty())
}

// Kari entered all the prices.
fn ModelClaim.is_on_own_prices(self, homes: [Home]) -> Bool {
  uses_them = @evening is not :unpriced
    and @evening.hours().any(it => homes[Int(@owner)].deal_in(it) is not :fixed)
  @owner is :kari and @stage() is :waiting and uses_them
}

fn ModelClaim.marks(self, model: [ModelClaim], homes: [Home], for_clerk: Bool) -> List<Text> {
  marks: List<(Text, Bool)> = [
    ("Own prices", for_clerk and @is_on_own_prices(homes)),
    ("Returned before", for_clerk and @is_returned_before(model)),
    ("Two chargers", for_clerk and @has_two_chargers(homes)),
    ("Charger changed", @has_changed_charger(homes)),
  ]
  marks.filter(it => it.1).map(it => it.0)
}

// It's empty if an hour has no price.
fn ModelClaim.costs(self, homes: [Home]) -> List<Kroner> {
  @evening.hours().filter_map(hour => homes[Int(@owner)].deal_in(hour).costs[hour])
}

fn ModelClaim.highest(self, homes: [Home]) -> Kroner? {
  if @stage() is :accepted { @accepted_highest } else { @costs(homes).max() }
}

// Kari doesn't decide on her own claims, so none of those that she does is on own prices.
fn ModelClaim.may_go_with_others(self, model: [ModelClaim], homes: [Home]) -> Bool {
  costs = @costs(homes)
  costs.any(it => it <= @cost)
    and costs.any(it => it >= @cost)
    and not (@has_changed_charger(homes) or @has_two_chargers(homes) or @is_returned_before(model))
    and model.all(
      it => it.owner != @owner or it.stage() != :waiting or it.highest(homes) is not none
    )
}

fn ModelClaim.highest_shown_to(self, person: Person, homes: [Home]) -> Kroner? {
  if person.is_clerk or @stage() is :accepted { @highest(homes) } else { none }
}

fn typed(evening: Evening, cost: Cost) -> Entry { entry_for(evening.from, evening.to, 1, cost) }

fn is_taken(model: [ModelClaim], owner: Person, evening: Evening, except_id: Str) -> Bool {
  model.any(
    it => it.owner == owner
      and it.id != except_id
      and it.stage() != :withdrawn
      and it.evening.first <= evening.last
      and evening.first <= it.evening.last
  )
}

test "the server agrees with a plain list of claims" (actions: Actions) with scenarios {
  set_time_limit(5m)
  play(() => {
    office = Office(prices: [])
    office.price_late_night()
    clients = [office.ann, office.bo, office.kari]
    var model = List<ModelClaim>(), homes = List.filled(3, Home {})
    for action in [Action.hand_in(:ann, :long, :high), :hand_in(:kari, :late, :low)] + actions {
      take_step(clients, edit model, edit homes, action)
      compare(clients, model, homes)
    }
  })
}

fn take_step(
  clients: [TestClient],
  edit model: List<ModelClaim>,
  edit homes: List<Home>,
  action: Action,
) {
  match action {
    :hand_in(owner, evening, amount) => {
      reply = clients[Int(owner)].post_call(Server.claims.hand_in(typed(evening, amount.cost)))
      plug = homes[Int(owner)].during(evening)
      expect reply.status()
        == if plug is :gone or is_taken(model, owner, evening, "") { 400 } else { 200 }
      if reply.status() != 200 { return }
      number = row_seen_by(clients[Int(owner)], reply.text_at("")).number
      expect model.all(it => if it.owner == owner {
        it.number < number
      } else {
        it.number != number
      })

      history: List<(Text, Stage)> = [(owner.name, :waiting)]
      model.push(ModelClaim {
        id: reply.text_at(""),
        number,
        owner,
        evening,
        cost: amount.cost,
        plug,
        history,
      })
    }
    :correct(caller, n, evening, amount) => {
      was = copy model[Int(n) % model.size]
      person = if caller is :someone(it) { it } else { was.owner }
      change = Edit.of(typed(was.evening, was.cost), typed(evening, amount.cost))
      status = clients[Int(person)].post_call(Server.claims.correct(was.id, change)).status()
      plug = homes[Int(person)].during(evening)
      is_refused = plug is :gone or is_taken(model, person, evening, was.id)
      expect status == (refusal_to_change(was, person) else if is_refused { 400 } else { 200 })
      if status != 200 { return }
      edit changed = model[Int(n) % model.size]
      (changed.evening, changed.cost, changed.plug) = (evening, amount.cost, plug)
      changed.history.push((person.name, :waiting))
    }
    :withdraw(caller, n) => {
      edit picked = model[Int(n) % model.size]
      person = if caller is :someone(it) { it } else { picked.owner }
      withdrawing = Server.claims.withdraw(picked.id, Seen.of(typed(picked.evening, picked.cost)))
      status = clients[Int(person)].post_call(withdrawing).status()
      expect status == (refusal_to_change(picked, person) else 200)
      if status == 200 { picked.history.push((person.name, :withdrawn)) }
    }
    :accept(caller, n) =>
      decide_on(clients, edit model[Int(n) % model.size], homes, caller, :accepted)
    :send_back(caller, n) =>
      decide_on(clients, edit model[Int(n) % model.size], homes, caller, :returned)
    :accept_together(bits) => accept_together(clients[Int(Person.kari)], edit model, homes, bits)
    :set_plug(person, first_day, plug) => {
      charger = plug.power.map(power => Charger { power, area: :no1 })
      set_charger(clients[Int(person)].send(Server.account.me()).id, charger, from: first_day.date)
      if first_day is :eve {
        homes[Int(person)].eve = plug
      } else {
        homes[Int(person)].morning = plug
      }
    }
    :set_deal(person, first_day, deal) => {
      tariff: Tariff? = match deal {
        :absent => none
        :market => market_tariff()
        :fixed => fixed_tariff
      }

      id = clients[Int(person)].send(Server.account.me()).id
      set_tariff(signed_in("admin"), id, tariff, from: first_day.date)
      edit home = homes[Int(person)]
      if first_day is :eve { home.eve_deal = deal } else { home.morning_deal = deal }
    }
    :crash => {
      kill()
      start([])
    }
  }
}

fn refusal_to_change(picked: ModelClaim, person: Person) -> Int? {
  if person != picked.owner {
    return if person.is_clerk { 403 } else { 404 }
  }

  if picked.stage() is :accepted | :withdrawn { 403 } else { none }
}

// A return has a reason, and an acceptance has none.
fn decide_on(
  clients: [TestClient],
  edit picked: ModelClaim,
  homes: [Home],
  caller: Caller,
  stage: Stage,
) {
  person = if caller is :someone(it) { it } else { Person.kari }
  seen = Seen.of(row_seen_by(clients[Int(Person.kari)], picked.id))
  deciding = if stage is :accepted {
    Server.review.decide(seen, :accept, "")
  } else {
    Server.review.decide(seen, :send_back, "Check it")
  }

  status = clients[Int(person)].post_call(deciding).status()
  may_decide = person.is_clerk and person != picked.owner and picked.stage() is :waiting
  is_plain = picked.highest(homes) is some(highest)
    and picked.cost <= highest
    and not (picked.has_changed_charger(homes) or picked.has_two_chargers(homes))
  expect status
    == if not may_decide { 403 } else if stage is :accepted and not is_plain { 400 } else { 200 }
  if status != 200 { return }
  if stage is :accepted { picked.accepted_highest = picked.highest(homes) }
  picked.history.push((person.name, stage))
}

fn accept_together(kari: TestClient, edit model: List<ModelClaim>, homes: [Home], bits: u8) {
  var picked = List<ModelClaim>()
  for i, it in model.filter(it => it.stage() is :waiting and it.owner != :kari) {
    if ((Int(bits) >> (i % 8)) & 1) == 1 { picked.push(it) }
  }

  seen = Seen.of(picked.map(it => row_seen_by(kari, it.id)))
  status = kari.post_call(Server.review.accept_routine(seen)).status()
  expect status == if picked.all(it => it.may_go_with_others(model, homes)) { 200 } else { 400 }
  if status != 200 { return }
  for edit it in model {
    if not picked.any(other => other.id == it.id) { continue }
    it.accepted_highest = it.highest(homes)
    it.history.push(("kari", :accepted))
  }
}

fn compare(clients: [TestClient], model: [ModelClaim], homes: [Home]) {
  kari = clients[Int(Person.kari)]
  for_kari = model.filter(it => it.stage() is :waiting and it.owner != :kari).map(it => it.id)
  expect kari.send(Server.review.queue()).rows.map(row => row.id) == for_kari
  lines = kari.send(Server.payroll.in_month(none)).lines
  for person in Person.all {
    (client, own) = (clients[Int(person)], model.filter(it => it.owner == person))
    rows = client.send(Server.claim_lists.ledger(none)).rows
    expect rows.map(it => (it.id, it.stage, it.cost, it.range?.highest))
      == own.map(it => (it.id, it.stage(), Kroner(it.cost), it.highest_shown_to(person, homes)))
    expect rows.map(it => Int(it.number)) == own.map(it => it.number)
    expect own.map(it => row_seen_by(kari, it.id).range?.highest)
      == own.map(it => it.highest(homes))

    counts = client.send(Server.claim_lists.to_do())
    expect counts.to_correct == own.count(it => it.stage() is :returned)
    expect counts.to_review == if person.is_clerk { for_kari.size } else { 0 }
    expect lines.filter(line => line.name == person.name).sum(line => line.amount)
      == own.filter(it => it.stage() is :accepted).sum(it => Kroner(it.cost))
    expect lines
        .filter(line => line.name == person.name)
        .flat_map(line => line.numbers)
        .map(it => Int(it))
      == own.filter(it => it.stage() is :accepted).map(it => it.number)
    for wanted in model {
      reply = client.post_call(Server.claim_page.find("{wanted.number}"))
      if person.is_clerk or wanted.owner == person {
        expect reply.text_at("") == wanted.id
      } else {
        expect reply.status() == 400
      }
    }

    for expected in own {
      page = page_seen_by(client, expected.id)
      expect page.entry == typed(expected.evening, expected.cost)

      for_clerk = page_seen_by(kari, expected.id)
      for (shown, is_clerk) in [(page, person.is_clerk), (for_clerk, true)] {
        expect shown.row.marks.map(it => Text(it.label())) == expected.marks(model, homes, is_clerk)
        expect shown.withdrawn_after_return.map(it => Int(it))
          == if is_clerk { expected.withdrawn_after_return(model) } else { [] }
      }

      expect page.history.map(step => (step.by_name, step.stage)) == expected.history
    }
  }
}

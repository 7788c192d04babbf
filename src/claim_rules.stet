// What any change to a claim has to obey. state_rules.stet has each of these proved of every
// change. It also checks each method of Change as the server runs, but a `spec fn` is only proved.
// The mutations test the same things first, in their own way, so that they can say what's wrong.
import ../share/oslo
import ../share/range { Range }
import ./access { Found, Viewer, claim_at }
import ./claim_numbers { has_only_numbers_below }
import ./home_price
import ./homes { charger_on, has_fixed_price, has_two_chargers, other_chargers, tariff_on }
import ./overlaps
import ./saved_claim { Claim, Statement, max_claims_a_year }
import ./session { Session, Span }
import ./session_prices { are_prices_of, has_own_price, lacks_price, price_in }
import ./state { State }

// `was` is none for a new claim.
pub data Change { id: Text, owner_id: Text, was: Claim?, now: Claim }

// Tests each claim that has changed. It's also false if one has been erased or given to someone
// else, or if the writer may not see it.
pub fn all_changes(before: State, after: State, writer: Viewer, rule: fn(Change) -> Bool) -> Bool {
  after.claims.all_changes(before.claims, (id, old_row, new_row) => {
    row = new_row else return false
    now = writer.read(row) else return false
    earlier = old_row else return rule(Change { id, owner_id: row.owner, was: none, now })
    earlier.owner == row.owner
      and rule(Change { id, owner_id: row.owner, was: writer.read(earlier), now })
  })
}

pub fn Change.leaves_closed_claims(self) -> Bool {
  @was is not some(was) or was.status is :waiting | :returned
}

pub fn Change.keeps_history(self) -> Bool {
  was = @was else return true
  @now.history.size > was.history.size and @now.history[..was.history.size] == was.history
}

// Each change adds one step, which says who made it and when, and what the claim then was. So a new
// claim has just the step that handed it in.
pub fn Change.is_truly_recorded(self, writer: Viewer, now: Moment) -> Bool {
  step = @now.history.last() else return false
  @now.history.size == (@was?.history.size else 0) + 1
    and step.by_id == writer.id
    and step.at == now
    and step.stage == @now.status.stage()
    and step.statement == @now.statement
}

// An employee hands in and withdraws. A clerk who isn't that employee decides on a waiting claim,
// and leaves what it says alone.
pub fn Change.is_by_right_person(self, writer: Viewer) -> Bool {
  match @now.status {
    :waiting => writer.id == @owner_id
    :withdrawn => writer.id == @owner_id and @was?.statement == @now.statement
    :returned | :accepted(_) => writer.is_clerk
      and writer.id != @owner_id
      and @was is some(was)
      and was.status is :waiting
      and was.statement == @now.statement
  }
}

pub fn Change.uses_entered_charger(self, db: State) -> Bool {
  @now.status is not :waiting
    or charger_on(db, @owner_id, @now.span().first_day()) == @now.statement.session.charger
}

// A claim keeps the charger that it was handed in with, but a clerk may have put that right since.
pub fn Change.is_accepted_only_if_it_fits(self, db: State) -> Bool {
  claim result
    == (@now.status is not :accepted(_)
      or (charger_on(db, @owner_id, @now.span().first_day()) is some(it)
        and @now.statement.session.would_fit(it)))

  Session { span, energy, .. } = @now.statement.session
  @now.status is not :accepted(_)
    or (charger_on(db, @owner_id, span.first_day()) is some(charger)
      and energy.units * 60 <= charger.power.units * (span.end - span.start))
}

pub fn Change.has_ended(self, now: Moment) -> Bool {
  @now.status is not :waiting or @now.span().end <= oslo.minute_of(now)
}

// Only handing in can give a claim new minutes. This doesn't use `overlaps.clash`, as the mutations
// do, so that it would notice a mistake there.
pub fn Change.claims_no_minute_twice(self, after: State, writer: Viewer) -> Bool {
  claim if @now.status is not :waiting { result }
  claim if @now.status is :waiting and writer.id == @owner_id {
    result == overlaps.is_free(after, @owner_id, @now.span(), @id)
  }

  if @now.status is not :waiting { return true }
  Span { start, end } = @now.span()
  after.claims.all_with_key(it => it.owner, @owner_id).keys().all(id => {
    stored = after.claims.get(id) else return false
    other = writer.read(stored) else return false
    id == @id
      or other.status is :withdrawn
      or other.span().end <= start
      or end <= other.span().start
  })
}

// The harm that the rule above is there to prevent, said of all the claims at once.
pub spec fn no_minute_is_claimed_twice(db: State) -> Bool {
  every first_id: Text {
    every second_id: Text {
      if first_id != second_id
          and claim_at(db, first_id) is some(first)
          and claim_at(db, second_id) is some(second)
          and first.owner_id == second.owner_id {
        first.saved.status is :withdrawn
          or second.saved.status is :withdrawn
          or first.saved.span().end <= second.saved.span().start
          or second.saved.span().end <= first.saved.span().start
      }
    }
  }
}

pub proof fn a_new_server_has_no_minute_twice() { claim no_minute_is_claimed_twice(State {}) }

// Only a new claim counts, so an employee at the limit can still correct and withdraw.
pub fn Change.is_within_yearly_limit(self, after: State, now: Moment) -> Bool {
  key = (@owner_id, oslo.date_of(now).year)
  @was is not none or after.claims.count_by(it => it.owner_and_year, key) <= max_claims_a_year
}

// This looks the prices up itself, so that it would notice a mistake in `prices_for`.
pub fn Change.is_accepted_on_true_range(self, db: State, now: Moment) -> Bool {
  claim result
    == (@now.status is not :accepted(it)
      or (it.at == now
        and are_prices_of(db, @owner_id, @now.statement.session, it.prices)
        and it.range == @now.statement.session.range(it.prices)))

  :accepted(acceptance) = @now.status else return true
  session = @now.statement.session
  (first_hour, last_hour) = (session.span.start / 60, (session.span.end - 1) / 60)
  area = session.charger.area.name
  if acceptance.prices.size != last_hour - first_hour + 1 { return false }

  var day = session.span.first_day()
  var tariff = tariff_on(db, @owner_id, day)
  for i, price in acceptance.prices {
    invariant tariff == tariff_on(db, @owner_id, day)
    invariant every done in 0..i {
      price_in(db, @owner_id, session, done) == acceptance.prices[done]
    }

    clock = oslo.clock_at((first_hour + i) * 60)
    if clock.date != day {
      (day, tariff) = (clock.date, tariff_on(db, @owner_id, clock.date))
    }

    entered = db.prices.get((area, first_hour + i))?.price
    if home_price.of_hour(tariff, entered, clock) != price { return false }
  }

  acceptance.at == now and acceptance.range == session.range(acceptance.prices)
}

// This too looks the prices up itself.
pub fn Change.is_accepted_alone_if_on_own_prices(self, before: State, after: State) -> Bool {
  claim if not has_own_price(after, @owner_id, @now.statement.session) { result }
  claim if identical(after, State { ..before, claims: after.claims })
      and not has_own_price(before, @owner_id, @now.statement.session) {
    result
  }

  if @now.status is not :accepted(_) { return true }
  Session { span, charger, .. } = @now.statement.session
  has_none = span.hours().all(hour => {
    after.prices.get((charger.area.name, hour))?.changed_by != @owner_id
      or has_fixed_price(after, @owner_id, oslo.date_at(hour * 60))
  })

  has_none or after.claims.all_changes(before.claims, (id, _, _) => id == @id)
}

// Nobody opens the claims that are accepted together, so each of them has to be routine.
pub spec fn accepts_only_routine_together(before: State, after: State) -> Bool {
  every id: Text {
    every other_id: Text {
      if id != other_id
          and is_newly_accepted(before, after, id)
          and is_newly_accepted(before, after, other_id) {
        claim_at(before, id) is some(found)
          and claim_at(after, id)?.saved.status is some(:accepted(acceptance))
          and is_routine(before, found, acceptance.range)
      }
    }
  }
}

// It's within its range and has no mark, and its employee isn't held back. This doesn't use
// share/mark.stet, as the mutation and the page do, so that it would notice a mistake there.
pub spec fn is_routine(db: State, found: Found, range: Range) -> Bool {
  Statement { session, cost } = found.saved.statement
  range.lowest <= cost <= range.highest
    and not has_own_price(db, found.owner_id, session)
    and not overlaps.is_returned_before(db, found)
    and not has_two_chargers(db, found.owner_id, session.span)
    and charger_on(db, found.owner_id, session.span.first_day()) == session.charger
    and not is_held_back(db, found.owner_id)
}

// Whether any hour of any of the employee's waiting claims lacks a price.
pub spec fn is_held_back(db: State, owner_id: Text) -> Bool {
  opaque
  any id: Text {
    claim_at(db, id) is some(found)
      and found.owner_id == owner_id
      and found.saved.status is :waiting
      and lacks_price(db, owner_id, found.saved.statement.session)
  }
}

spec fn is_newly_accepted(before: State, after: State, id: Text) -> Bool {
  claim_at(after, id)?.saved.status is some(:accepted(_))
    and claim_at(before, id)?.saved.status is not some(:accepted(_))
}

pub fn Change.has_needed_reason(self, db: State) -> Bool {
  needs_one = match @now.status {
    :returned => true
    :accepted(acceptance) => @now.statement.cost > acceptance.range.highest
      or charger_on(db, @owner_id, @now.span().first_day()) != @now.statement.session.charger
      or not other_chargers(db, @owner_id, @now.span()).is_empty()
    :waiting | :withdrawn => false
  }

  not needs_one or (@now.history.last() is some(event) and not event.remark.is_blank())
}

pub fn Change.has_highest_number(self, before: State, after: State) -> Bool {
  claim if @was is not none { result }
  claim if @was is none {
    result
      == (after.numbers.row((@owner_id, @id)) is some(number)
        and has_only_numbers_below(before, @owner_id, number))
  }

  if @was is not none { return true }
  number = after.numbers.get((@owner_id, @id)) else return false
  before.numbers.all().under(@owner_id).values().all(earlier => earlier < number)
}

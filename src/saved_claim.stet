// A claim as it's saved. Its owner is the employee, and is kept beside it in `State.claims`.
import server/store
import ../share/oslo
import ../share/range { Range }
import ../share/stage { Remark, Stage }
import ../share/units { Cost, Price }
import ./home_price { HomePrice }
import ./session { Session, Span }

// What the employee says happened. The session has its day's charger as that was entered when
// they said so.
pub data Statement { session: Session, cost: Cost }

// The prices and the range are kept as they were then, since prices and tariffs can change later.
pub data Acceptance { at: Moment, prices: List<HomePrice>, range: Range }

pub Acceptance is store.Row {
  version = 2

  // Before there were tariffs, each hour cost its entered price.
  fn upgrade(take old: AcceptanceV1) -> Acceptance {
    Acceptance {
      at: old.at,
      prices: old.prices.map(total => HomePrice { total }),
      range: old.range,
    }
  }
}

data AcceptanceV1 { at: Moment, prices: List<Price>, range: Range }

pub AcceptanceV1 is store.Row

pub type Status = waiting | returned | accepted(Acceptance) | withdrawn

pub table Status.stage(self) -> Stage {
  :waiting     => :waiting
  :returned    => :returned
  :accepted(_) => :accepted
  :withdrawn   => :withdrawn
}

// The mutations and the rules both call `stage`, so only this would notice a mistake in it.
claim every status: Status {
  (status.stage() is :waiting) == (status is :waiting)
    and (status.stage() is :returned) == (status is :returned)
    and (status.stage() is :accepted) == (status is :accepted(_))
}

// One step of a claim's history, with the statement as it stood afterward.
pub data Event { at: Moment, by_id: Text, stage: Stage, statement: Statement, remark: Remark }

pub data Claim { statement: Statement, status: Status = :waiting, history: List<Event> = [] }

pub fn Claim.span(self) -> Span { @statement.session.span }

// No claim is ever erased, so without a limit one employee could fill the server. This is over five
// sessions a day.
pub const max_claims_a_year = 2000

// The year in which it was first handed in.
pub fn Claim.year(self) -> Int? { oslo.date_of((try @history.first()).at).year }

pub fn Claim.was_ever_returned(self) -> Bool { @history.any(event => event.stage is :returned) }

// A new claim for any of its minutes counts as returned before.
pub fn Claim.is_withdrawn_after_return(self) -> Bool {
  @status is :withdrawn and @was_ever_returned()
}

// A withdrawn claim frees its minutes, so that they can be claimed again.
pub fn Claim.holds_any_of(self, span: Span) -> Bool {
  claim result
    == (@status is :waiting | :returned | :accepted(_)
      and any minute in span.start..span.end { @span().start <= minute < @span().end })

  @status is not :withdrawn and @span().overlaps(span)
}

pub spec fn Claim.is_accepted_between(self, from: Moment, until: Moment) -> Bool {
  @status is :accepted(acceptance) and from <= acceptance.at < until
}

pub fn Claim.move_to(edit self, take status: Status, by_id: Str, at: Moment, remark: Remark) {
  @history.push(Event { at, by_id, stage: status.stage(), statement: @statement, remark })
  @status = status
}

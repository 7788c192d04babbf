// Finds a claim's marks, which share/mark.stet lists.
import ../share/mark { Mark }
import ./access { Found, Viewer }
import ./homes { charger_on, has_two_chargers, other_chargers }
import ./overlaps
import ./session_prices { has_own_price, uses_own_price }
import ./state { State }

pub fn marks_of(db: State, viewer: Viewer, found: Found) -> List<Mark> {
  claim if viewer.is_clerk { are_true(db, found, result) }
  claim result.has(:own_prices) == (viewer.is_clerk and is_on_own_prices(db, found))

  Found { owner_id, saved, .. } = found
  (session, stage) = (saved.statement.session, saved.status.stage())
  var marks = List<Mark>()
  if viewer.may_see_marks(stage) {
    if uses_own_price(db, owner_id, session) { marks.push(:own_prices) }
    if saved.was_ever_returned()
        or not overlaps.withdrawn_after_return(db, viewer, found).is_empty() {
      marks.push(:returned_before)
    }

    others = other_chargers(db, owner_id, session.span)
    if not others.is_empty() { marks.push(:two_chargers(others)) }
  }

  if stage.is_open() {
    charger = charger_on(db, owner_id, session.span.first_day())
    if charger != session.charger { marks.push(:charger_changed(charger)) }
  }

  marks
}

// ## What those claims mean

// The claim has each mark that stops a decision just when that applies.
pub spec fn are_true(db: State, found: Found, marks: [Mark]) -> Bool {
  Found { owner_id, saved, .. } = found
  is_waiting = saved.status is :waiting
  charger = charger_on(db, owner_id, saved.span().first_day())
  has_changed = saved.status is :waiting | :returned and charger != saved.statement.session.charger
  marks.has(:returned_before) == (is_waiting and overlaps.is_returned_before(db, found))
    and marks.any(mark => mark is :two_chargers(_))
      == (is_waiting and has_two_chargers(db, owner_id, saved.span()))
    and marks.any(mark => mark is :charger_changed(_)) == has_changed
    and every mark in marks { mark is not :charger_changed(shown) or shown == charger }
}

pub spec fn is_on_own_prices(db: State, found: Found) -> Bool {
  found.saved.status is :waiting
    and has_own_price(db, found.owner_id, found.saved.statement.session)
}

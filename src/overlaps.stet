// Finds an employee's other claims for the same minutes. One that still holds them stops a new
// claim, and one that was withdrawn after a return marks it as "Returned before".
import ./access { Found, Viewer, claim_at }
import ./session { Span }
import ./state { State }

// Finds a claim of the employee's own that already holds some of these minutes.
pub fn clash(db: State, employee: Viewer, span: Span, except_id: Str?) -> Found? {
  claim if result is some(found) {
    claim_at(db, found.id) == found
      and found.owner_id == employee.id
      and found.id != except_id
      and found.saved.holds_any_of(span)
  } else {
    is_free(db, employee.id, span, except_id)
  }

  employee.claims_of(db, employee.id)
    .first_where(it => it.id != except_id and it.saved.holds_any_of(span))
}

// Finds the claims that share a minute with this one and were withdrawn after a return, with the
// oldest first.
pub fn withdrawn_after_return(db: State, viewer: Viewer, found: Found) -> List<Found> {
  claim every other in result {
    claim_at(db, other.id) == other and brings_returned_before(other, found)
  }

  claim if viewer.is_clerk {
    is_returned_before(db, found) == (found.saved.was_ever_returned() or not result.is_empty())
  }

  viewer.claims_withdrawn_after_return(db, found.owner_id)
    .filter(other => other.saved.span().overlaps(found.saved.span()))
}

// ## What those claims mean

// None of the employee's other claims has any of these minutes, unless it's withdrawn.
pub spec fn is_free(db: State, owner_id: Text, span: Span, except_id: Str?) -> Bool {
  every id: Text {
    if id != except_id and claim_at(db, id) is some(other) and other.owner_id == owner_id {
      other.saved.status is :withdrawn
        or other.saved.span().end <= span.start
        or span.end <= other.saved.span().start
    }
  }
}

// A clerk has returned this claim, or one of its employee's that had some of the same minutes and
// has been withdrawn.
pub spec fn is_returned_before(db: State, found: Found) -> Bool {
  opaque
  found.saved.was_ever_returned() or any id: Text {
    claim_at(db, id) is some(other) and brings_returned_before(other, found)
  }
}

spec fn brings_returned_before(other: Found, found: Found) -> Bool {
  other.owner_id == found.owner_id
    and other.saved.status is :withdrawn
    and other.saved.was_ever_returned()
    and other.saved.span().start < found.saved.span().end
    and found.saved.span().start < other.saved.span().end
}

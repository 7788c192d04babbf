// Where a claim has got to. `event` says how it got there.
pub table Stage | label: Str  | event: Str {
  waiting       | "Waiting"   | "handed it in"
  returned      | "Returned"  | "returned it"
  accepted      | "Accepted"  | "accepted it"
  withdrawn     | "Withdrawn" | "withdrew it"
}

// Whether the employee can still correct or withdraw the claim.
pub fn Stage.is_open(self) -> Bool { self is :waiting | :returned }

pub type Remark = Text where it.char_count() <= 500, "Keep it to 500 characters."

// The marks that tell a clerk to look closer at a claim, and what may be accepted at once.
// src/marks.stet finds a claim's marks, and site/src/mark_views.stet shows them.
import ./dated { Dated }
import ./range { Standing }
import ./units { Charger }

pub type Mark =
  // Its employee was the last to change an entered price that it uses.
  | own_prices
  // A clerk has returned it, or a claim for some of its minutes that was then withdrawn.
  | returned_before
  // These begin during the session, with another power or area than its first day's charger.
  | two_chargers(List<Dated<Charger>>)
  // Its day now has this charger, or none, and not the one that it was handed in with.
  | charger_changed(Charger?)

pub table Mark.label(self) -> Str {
  :own_prices         => "Own prices"
  :returned_before    => "Returned before"
  :two_chargers(_)    => "Two chargers"
  :charger_changed(_) => "Charger changed"
}

// A clerk is told if a mark has come, gone or changed since they opened the claim. But a corrected
// price that leaves the range alone mustn't stop them.
pub fn Mark.stops_a_decision(self) -> Bool { self is not :own_prices }

pub type Handling = at_once | closer_look | held_back

// Says whether a waiting claim may be accepted with others, which nobody opens. An employee is held
// back while any waiting claim of theirs lacks a price. Otherwise they could tell, from which of
// theirs were accepted, which hours a clerk had entered for a colleague.
pub fn handling_of(standing: Standing?, marks: [Mark], is_held_back: Bool) -> Handling {
  if standing != :within or not marks.is_empty() { return :closer_look }
  if is_held_back { :held_back } else { :at_once }
}

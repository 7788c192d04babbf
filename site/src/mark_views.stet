// Shows a claim's marks, in the queue and on its page.
import ../../share/claim_row { ClaimRow }
import ../../share/mark { Mark }
import ../../src/claim_page { ClaimPage }
import ./charger_list { dated_label }
import ./range_bar { StandingBadge }

// The range goes by the claim's own charger. So once that has changed, its mark takes the place of
// how the cost compares.
pub view CheckBadges(row: ClaimRow) {
  if row.marks.first_where(mark => mark is :charger_changed(_)) is some(mark) {
    <MarkBadge mark={mark}/>
  } else if row.standing is some(standing) {
    <StandingBadge standing={standing}/>
  }
  for mark in row.marks if mark is not :charger_changed(_) key mark.label() {
    " "<MarkBadge mark={mark}/>
  }
}

view MarkBadge(mark: Mark) { <span class="badge warning">{mark.label()}</span> }

pub view MarkAlerts(page: ClaimPage) {
  for mark in page.row.marks key mark.label() {
    <p class="alert warning"><span><b>{mark.label()}</b>{explanation(mark, page)}</span></p>
  }
}

// This goes on from the mark's label.
fn explanation(mark: Mark, page: ClaimPage) -> Text {
  employee = page.row.employee
  match mark {
    :own_prices => ": {employee} was the last to change the price of at least one of these hours."
    :returned_before if page.withdrawn_after_return.is_empty() => ": the history says why."
    :returned_before => {
      numbers = page.withdrawn_after_return.map(number => "claim {number}").join(" and ")
      ": this shares minutes with {numbers}, which {employee} withdrew after a return."
    }
    :two_chargers(others) => {
      labels = others.map(dated_label).join(", and ")
      ": the range goes by the first day's, but the session also has {labels}."
    }
    :charger_changed(some(charger)) =>
      " to {charger.label()} for this day. The claim follows once it's handed in again."
    :charger_changed(none) => " to none for this day, so the claim can't be accepted."
  }
}

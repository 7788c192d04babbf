// Where a clerk accepts or returns the claim that's on the screen.
import calls
import router
import widgets/toasts
import ../../share/claim_row { ClaimRow }
import ../../share/stage { Remark }
import ../../src/review { Verdict }

// This stays, hidden, while there's nothing to decide. Drawn anew, it would forget what the clerk
// opened, and take a claim that came back changed for one that they had seen.
pub view DecisionForm(row: ClaimRow, may_decide: Bool) {
  live decision = calls.deciding_on(row.for_deciding())
  live why_reason = why_it_needs_a_reason(row)

  fn decide(verdict: Verdict, remark: Remark) {
    outcome = if verdict is :accept { "accepted" } else { "returned" }
    message = "You {outcome} {row.employee}'s claim."
    await Server.review.decide(@decision.seen, verdict, remark)
    toasts.show(message, kind: :success)
    router.push("/review")
  }

  <form class="card" hidden={not may_decide} on.submit={await decide(form)}>
    <label>"Note to {row.employee}" <textarea name="remark"></textarea></label>
    <small class="muted">
      if @why_reason is some(why) {
        "{why}, so give a reason either way."
      } else {
        "Give a reason if you return it."
      }
      " Accepting is final."
    </small>
    <div class="pair">
      <button name="verdict" value="send_back">"Return"</button>
      <button
        name="verdict"
        value="accept"
        class.primary={@why_reason is none}
        disabled={row.range is none}
      >
        "Accept"
      </button>
    </div>
  </form>
}

// Returns none if it can be accepted without one.
fn why_it_needs_a_reason(row: ClaimRow) -> Text? {
  if row.marks.any(it => it is :charger_changed(_)) { return "This claim's charger has changed" }
  if row.marks.any(it => it is :two_chargers(_)) { return "This claim has two chargers" }
  if row.standing == :above { "This claim is above its range" } else { none }
}

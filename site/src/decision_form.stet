// Where a clerk accepts or returns the claim that's on the screen.
import calls
import router
import widgets/toasts
import ../../share/stage { Remark }
import ../../src/claim_lists { ClaimRow }
import ../../src/review { Verdict }

// This stays, hidden, while there's nothing to decide. Drawn anew, it would forget what the clerk
// opened, and take a claim that came back changed for one that they had seen.
pub view DecisionForm(row: ClaimRow, may_decide: Bool) {
  live decision = calls.deciding_on(row)
  live has_two_chargers = not row.other_chargers.is_empty()
  live needs_reason = row.standing == :above or row.has_old_charger or @has_two_chargers

  fn decide(verdict: Verdict, remark: Remark) {
    outcome = if verdict is :accept { "accepted" } else { "returned" }
    message = "You {outcome} {row.employee}'s claim."
    await Server.review.decide(@decision.seen, verdict, remark)
    toasts.show(message, kind: :success)
    router.push("/review")
  }

  <form class="card" hidden={not may_decide} on.submit={await decide(form)}>
    <label>"Note to {row.employee}" <textarea name="remark"></textarea></label>
    <small class="muted">
      if row.has_old_charger {
        "This claim's charger has changed, so give a reason either way."
      } else if @has_two_chargers {
        "This claim has two chargers, so give a reason either way."
      } else if @needs_reason {
        "This claim is above its range, so give a reason either way."
      } else {
        "Give a reason if you return it."
      }
      " Accepting is final."
    </small>
    <div class="pair">
      <button name="verdict" value="send_back">"Return"</button>
      <button
        name="verdict"
        value="accept"
        class.primary={not @needs_reason}
        disabled={row.range is none}
      >
        "Accept"
      </button>
    </div>
  </form>
}

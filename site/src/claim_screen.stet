// One claim: its range, the hours behind that, and its history.
import calls
import widgets/dialog
import ../../share/oslo
import ../../share/units { duration_text, kroner_text }
import ../../src/claim_page { ClaimPage, Step }
import ../../src/claims
import ./appraisal_views { HourTable, NightChart, RangeSummary }
import ./claim_cells { StageBadge }
import ./decision_form { DecisionForm }
import ./layout { BackLink, Shell }
import ./mark_views { MarkAlerts }

view ClaimScreen(id: Text) at "/claims/{id}" in Shell {
  live page = await Server.claim_page.open(id)
  live row = @page.row
  live day = oslo.day_text(oslo.date_at(@row.start))

  <title>"Claim for {@day}"</title>
  if @page.is_own {
    <BackLink href="/claims">"My claims"</BackLink>
  } else if @page.may_decide {
    <BackLink href="/review">"To review"</BackLink>
  } else {
    <BackLink href="/chargers/{@row.employee_id}">"{@row.employee}'s claims"</BackLink>
  }
  <header>
    <hgroup>
      <h1>"{@row.employee} claims {kroner_text(@row.cost)}"</h1>
      <p>{oslo.span_text(@row.start, @row.end)}</p>
    </hgroup>
    if @page.refusal_to_change is none { <OwnerButtons page={@page}/> }
  </header>
  <div class="with-aside">
    if @page.appraisal is some(appraisal) {
      <div class="card stack">
        if @row.range is some(range) {
          <RangeSummary range={range} cost={@row.cost}/>
        } else {
          <p class="alert warning">
            "The range isn't known until a clerk has entered each hour's price."
          </p>
        }
        <NightChart hours={appraisal.hours}/>
        <HourTable hours={appraisal.hours}/>
      </div>
    }
    <div class="stack">
      <Facts page={@page}/>
      <History steps={@page.history}/>
      if not @page.is_own { <DecisionForm row={@row} may_decide={@page.may_decide}/> }
    </div>
  </div>
}

view OwnerButtons(page: ClaimPage) {
  live decision = calls.deciding_on(page.entry)

  <button
    on.click={
      detail = "It won't be paid. You can hand in a new claim for the same hours."
      if await dialog.confirm(
        "Withdraw this claim?",
        detail,
        accept: "Withdraw it",
        is_destructive: true,
      ) {
        await Server.claims.withdraw(page.row.id, @decision.seen)
      }
    }
  >
    "Withdraw"
  </button>
  <a
    class="button"
    class.primary={page.row.stage is :returned}
    href="/claims/{page.row.id}/correct"
  >
    "Correct"
  </a>
}

view Facts(page: ClaimPage) {
  live row = page.row

  <div class="card stack">
    <dl class="facts">
      <dt>"Number"</dt><dd>"{@row.number}"</dd>
      <dt>"Status"</dt><dd><StageBadge stage={@row.stage}/></dd>
      <dt>"Energy"</dt><dd>"{@row.energy} kWh"</dd>
      <dt>"Plugged in for"</dt><dd>{duration_text(@row.end - @row.start)}</dd>
      <dt>"Charger"</dt><dd>{page.charger.label()}</dd>
    </dl>
    <MarkAlerts page={page}/>
  </div>
}

view History(steps: List<Step>) {
  <ol class="history" aria-label="History">
    for i, step in reverse steps key i {
      <li class="step-{step.stage.name}">
        <p><b>{step.by_name}</b>" {step.stage.event}"</p>
        <small class="muted">{oslo.format("%-d %b %Y, %H:%M", oslo.minute_of(step.at))}</small>
        if step.stage is :waiting and steps.count(it => it.stage is :waiting) > 1 {
          <small class="muted said">
            "{kroner_text(step.cost)} for {step.energy} kWh, {oslo.span_text(step.start, step.end)}"
          </small>
        }
        if not step.remark.is_blank() { <blockquote>{step.remark}</blockquote> }
      </li>
    }
  </ol>
}

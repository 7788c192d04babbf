// One employee's claims, as they see them and as a clerk does.
import icons { Icon }
import extra/data_table
import ../../share/claim_row { ClaimRow }
import ../../share/oslo
import ../../share/units { kroner_text }
import ../../src/claim_lists { Ledger }
import ./charger_list { ChargerList }
import ./claim_cells { ClaimCell, session_columns }
import ./find_box { FindBox }
import ./layout { BackLink, Shell }
import ./tariff_list { TariffList }

view MyClaims() at "/claims" in Shell {
  live ledger = await Server.claim_lists.ledger(none)

  <title>"My claims"</title>
  <header>
    <h1>"My claims"</h1>
    if not @ledger.chargers.is_empty() {
      <a class="button primary" href="/claims/new"><Icon name={icons.plus}/>"New claim"</a>
    }
  </header>
  if @ledger.chargers.is_empty() {
    <p class="alert">"A clerk has to enter your charger before you can hand in a claim."</p>
  }
  for row in @ledger.rows if row.stage is :returned {
    <p class="alert warning">
      <span>
        "Your claim for "
        <a href="/claims/{row.id}">{oslo.span_text(row.start, row.end)}</a>
        " was returned. Correct it or withdraw it."
      </span>
    </p>
  }
  <FindBox/>
  <LedgerBody ledger={@ledger}/>
}

view TheirClaims(id: Text) at "/chargers/{id}" in Shell {
  live ledger = await Server.claim_lists.ledger(id)

  <title>"{@ledger.name}'s claims"</title>
  <BackLink href="/chargers">"All chargers"</BackLink>
  <header><h1>"{@ledger.name}'s claims"</h1></header>
  <LedgerBody ledger={@ledger}/>
}

view LedgerBody(ledger: Ledger) {
  live columns = session_columns + [data_table.column("stage", "Status")]
  live table = data_table.table(ledger.rows, row => row.id, @columns, default_sort: "-plugged_in")
  live month = ledger.today.year_month()

  if not ledger.chargers.is_empty() {
    <div class="row own-list muted">
      if ledger.chargers.size == 1 { "Charger:" } else { "Chargers:" }
      <ChargerList chargers={ledger.chargers}/>
    </div>
  }
  if not ledger.tariffs.is_empty() {
    <div class="row own-list muted">
      if ledger.tariffs.size == 1 { "Tariff:" } else { "Tariffs:" }
      <TariffList tariffs={ledger.tariffs}/>
    </div>
  }
  if ledger.rows.is_empty() {
    <div class="empty"><Icon name={icons.battery_charging}/><p>"There are no claims yet."</p></div>
  } else {
    <dl class="stats">
      <Total label="Waiting for a clerk" rows={ledger.rows.filter(row => row.stage is :waiting)}/>
      <Total
        label="Accepted in {oslo.month_text(@month)}"
        rows={ledger.rows.filter(row => row.accepted_on?.year_month() == @month)}
      />
      <Total
        label="Accepted in {@month.year}"
        rows={ledger.rows.filter(row => row.accepted_on?.year == @month.year)}
      />
    </dl>
    <data_table.Table table={@table} label="Claims" cell={ClaimCell}/>
    <data_table.Footer table={@table}/>
  }
}

view Total(label: Str, rows: List<ClaimRow>) {
  <div>
    <dt>{label}</dt>
    <dd>{kroner_text(rows.sum(row => row.cost))}</dd>
    <dd>"{rows.size.with_noun("claim", "claims")}, {rows.sum(row => row.energy)} kWh"</dd>
  </div>
}

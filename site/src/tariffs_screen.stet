// Where a clerk enters each employee's tariffs.
import calls
import editing { Draft }
import fields
import extra/data_table
import widgets/dialog
import ../../share/dated { Dated }
import ../../share/tariff { Tariff }
import ../../src/homes { Home }
import ../../src/tariffs
import ./layout { Field, Shell }
import ./tariff_fields { TariffFields }
import ./tariff_list { TariffList, TariffTerms }

data Row { id: Text, name: Text, email: Text }

Row is fields.Fields

const columns: List<data_table.Column> = [
  data_table.column("name", "Employee"),
  data_table.column("email", "Email"),
  data_table.column("tariffs", "Tariffs", cell_class: "wrap", has_data: false),
  data_table.actions_column("Change", width: 140),
]

view TariffsScreen() at "/tariffs" in Shell {
  live homes = await Server.tariffs.list()
  live rows = @homes.map(it => Row { id: it.id, name: it.name, email: it.email })
  live table = data_table.table(@rows, it => it.id, columns, default_sort: "name")
  var open_id: Text? = none

  <title>"Tariffs"</title>
  <header>
    <hgroup>
      <h1>"Tariffs"</h1>
      <p>"An hour with no tariff costs its entered price. Another clerk enters your own."</p>
    </hgroup>
    <div class="search"><data_table.Search table={@table}/></div>
  </header>
  <data_table.Table table={@table} label="Tariffs">
    view cell(row, field) {
      home = @homes.first_where(it => it.id == row.id) else return
      match field {
        "name" => <a href="/chargers/{home.id}">{home.name}</a>
        "email" => "{home.email}"
        "actions" => {
          if home.may_change {
            <ChangeButton home={home} on.click={@open_id = home.id}/>
          }
        }
        _ if home.list.is_empty() => <span class="muted">"–"</span>
        else => <TariffList tariffs={home.list}/>
      }
    }
  </data_table.Table>
  if @table.page_count > 1 { <data_table.Footer table={@table}/> }
  if @homes.first_where(it => it.id == @open_id) is some(home) {
    <TariffDialog home={home} on.close={@open_id = none}/>
  }
}

view ChangeButton(home: Home<Tariff>, ...button) {
  live verb = if home.list.is_empty() { "Add" } else { "Change" }

  <button class="small" aria-label="{@verb} {home.name}'s tariff" ...>{@verb}</button>
}

view TariffDialog(home: Home<Tariff>, on.close) {
  live decision = calls.deciding_on(home.list)
  var draft = Draft<Tariff>.blank()
    .preset((edit new) => if home.list.last() is some(latest) { new.set(latest.value) })

  fn remove(dated: Dated<Tariff>) {
    question = "Remove the tariff from {dated.first_day_text()}?"
    detail = "That can change the range of claims that haven't been accepted."
    if await dialog.confirm(question, detail, accept: "Remove it", is_destructive: true) {
      await Server.tariffs.remove(home.id, @decision.seen, dated.first_day)
    }
  }

  <dialog.Dialog aria-label="{home.name}'s tariffs" on.close={on.close()}>
    <hgroup><h2>"{home.name}'s tariffs"</h2><p class="muted">{home.email}</p></hgroup>
    if not home.list.is_empty() {
      <ul class="list">
        for dated in home.list {
          <li>
            <TariffTerms dated={dated}/>
            <button
              class="small"
              aria-label="Remove the tariff from {dated.first_day_text()}"
              on.click={await remove(dated)}
            >
              "Remove"
            </button>
          </li>
        }
      </ul>
    }
    <form
      edits={edit @draft}
      key={home.id}
      on.submit={
        await Server.tariffs.enter(home.id, @decision.seen, form)
        on.close()
      }
    >
      <p class="muted">
        "Amounts are in øre per kWh without VAT. A tariff applies from its first day until the next one begins. To put one right, enter the same first day again."
      </p>
      <Field label="First day" name="first_day" type="date" required autofocus/>
      <TariffFields draft={edit @draft}/>
      <footer>
        <button type="button" on.click={on.close()}>"Cancel"</button>
        <button class="primary">"Save"</button>
      </footer>
    </form>
  </dialog.Dialog>
}

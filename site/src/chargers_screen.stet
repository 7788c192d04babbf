// Where a clerk enters each employee's chargers.
import calls
import fields
import extra/data_table
import widgets/dialog
import ../../share/dated { Dated }
import ../../share/units { Area, Charger }
import ../../src/chargers
import ../../src/homes { Home }
import ./charger_list { ChargerList, dated_label }
import ./layout { Field, Shell }

// The table searches and sorts an employee's chargers as one text.
data Row { id: Text, name: Text, email: Text, chargers: Text }

Row is fields.Fields

fn row_of(employee: Home<Charger>) -> Row {
  Home { id, name, email, list, .. } = employee
  Row { id, name, email, chargers: list.map(dated_label).join("; ") }
}

const columns: List<data_table.Column> = [
  data_table.column("name", "Employee"),
  data_table.column("email", "Email"),
  data_table.column("chargers", "Top power and price area"),
  data_table.actions_column("Change", width: 140),
]

view ChargersScreen() at "/chargers" in Shell {
  live employees = await Server.chargers.list()
  live table = data_table.table(@employees.map(row_of), it => it.id, columns, default_sort: "name")
  var open_id: Text? = none

  <title>"Chargers"</title>
  <header>
    <hgroup>
      <h1>"Chargers"</h1>
      <p>
        "An employee can claim for a day once their charger for it is here. Another clerk enters your own."
      </p>
    </hgroup>
    <div class="search"><data_table.Search table={@table}/></div>
  </header>
  <data_table.Table table={@table} label="Chargers">
    view cell(row, field) {
      employee = @employees.first_where(it => it.id == row.id) else return
      match field {
        "name" => <a href="/chargers/{employee.id}">{employee.name}</a>
        "email" => "{employee.email}"
        "actions" => {
          if employee.may_change {
            <ChangeButton employee={employee} on.click={@open_id = employee.id}/>
          }
        }
        _ if employee.list.is_empty() => <span class="muted">"–"</span>
        else => <ChargerList chargers={employee.list}/>
      }
    }
  </data_table.Table>
  if @table.page_count > 1 { <data_table.Footer table={@table}/> }
  if @employees.first_where(it => it.id == @open_id) is some(employee) {
    <ChargerDialog employee={employee} on.close={@open_id = none}/>
  }
}

view ChangeButton(employee: Home<Charger>, ...button) {
  live verb = if employee.list.is_empty() { "Add" } else { "Change" }

  <button class="small" aria-label="{@verb} {employee.name}'s charger" ...>{@verb}</button>
}

view ChargerDialog(employee: Home<Charger>, on.close) {
  live decision = calls.deciding_on(employee.list)

  fn remove(dated: Dated<Charger>) {
    question = "Remove this charger?"
    if await dialog.confirm(
      question,
      dated_label(dated),
      accept: "Remove it",
      is_destructive: true,
    ) {
      await Server.chargers.remove(employee.id, @decision.seen, dated.first_day)
    }
  }

  <dialog.Dialog aria-label="{employee.name}'s chargers" on.close={on.close()}>
    <hgroup><h2>"{employee.name}'s chargers"</h2><p class="muted">{employee.email}</p></hgroup>
    if not employee.list.is_empty() {
      <ul class="list">
        for dated in employee.list {
          <li>
            <div>{dated_label(dated)}</div>
            <button
              class="small"
              aria-label="Remove {dated_label(dated)}"
              on.click={await remove(dated)}
            >
              "Remove"
            </button>
          </li>
        }
      </ul>
    }
    <form
      key={employee.id}
      on.submit={
        await Server.chargers.enter(employee.id, @decision.seen, form)
        on.close()
      }
    >
      <Field label="First day" name="first_day" type="date" required autofocus/>
      <Field label="Top power (kW)" name="power" inputmode="decimal" required/>
      <label>
        "Price area"
        <select name="area" required>
          <option value="">"Choose an area"</option>
          for area in Area.all key area { <option value={area.name}>{area.label()}</option> }
        </select>
      </label>
      <p class="muted">
        "A charger applies from its first day until the next one begins. To put one right, enter the same first day again."
      </p>
      <footer>
        <button type="button" on.click={on.close()}>"Cancel"</button>
        <button class="primary">"Save"</button>
      </footer>
    </form>
  </dialog.Dialog>
}

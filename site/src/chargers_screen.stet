// Where a clerk enters each employee's chargers.
import calls
import fields
import extra/data_table
import widgets/dialog
import ../../share/units { Area, DatedCharger }
import ../../src/chargers { Employee }
import ./charger_list { ChargerList }
import ./layout { Field, Shell }

// The table searches and sorts an employee's chargers as one text.
data Row { id: Text, name: Text, email: Text, chargers: Text }

Row is fields.Fields

fn row_of(employee: Employee) -> Row {
  Employee { id, name, email, chargers: list, .. } = employee
  Row { id, name, email, chargers: list.map(it => it.label()).join("; ") }
}

const columns: List<data_table.Column> = [
  data_table.column("name", "Employee"),
  data_table.column("email", "Email"),
  data_table.column("chargers", "Top power and price area"),
  data_table.actions_column("Change", width: 140),
]

view ChargersScreen() at "/chargers" in Shell {
  live employees = await Server.chargers.list()
  live table = data_table.table(@employees.map(row_of), it => it.id, columns, default_sort: "name")
  var open_id: Text? = none

  <title>"Chargers"</title>
  <header>
    <hgroup>
      <h1>"Chargers"</h1>
      <p>
        "An employee can claim for a day once their charger for it is here. Another clerk enters your own."
      </p>
    </hgroup>
    <div class="search"><data_table.Search table={@table}/></div>
  </header>
  <data_table.Table table={@table} label="Chargers">
    view cell(row, field) {
      employee = @employees.first_where(it => it.id == row.id) else return
      match field {
        "name" => <a href="/chargers/{employee.id}">{employee.name}</a>
        "email" => "{employee.email}"
        "actions" => {
          if employee.may_change {
            <ChangeButton employee={employee} on.click={@open_id = employee.id}/>
          }
        }
        _ if employee.chargers.is_empty() => <span class="muted">"–"</span>
        else => <ChargerList chargers={employee.chargers}/>
      }
    }
  </data_table.Table>
  if @table.page_count > 1 { <data_table.Footer table={@table}/> }
  if @employees.first_where(it => it.id == @open_id) is some(employee) {
    <ChargerDialog employee={employee} on.close={@open_id = none}/>
  }
}

view ChangeButton(employee: Employee, ...button) {
  live verb = if employee.chargers.is_empty() { "Add" } else { "Change" }

  <button class="small" aria-label="{@verb} {employee.name}'s charger" ...>{@verb}</button>
}

view ChargerDialog(employee: Employee, on.close) {
  live decision = calls.deciding_on(employee.chargers)

  fn remove(dated: DatedCharger) {
    question = "Remove this charger?"
    if await dialog.confirm(question, dated.label(), accept: "Remove it", is_destructive: true) {
      await Server.chargers.remove(employee.id, @decision.seen, dated.first_day)
    }
  }

  <dialog.Dialog aria-label="{employee.name}'s chargers" on.close={on.close()}>
    <hgroup><h2>"{employee.name}'s chargers"</h2><p class="muted">{employee.email}</p></hgroup>
    if not employee.chargers.is_empty() {
      <ul class="list">
        for dated in employee.chargers {
          <li>
            <div>{dated.label()}</div>
            <button
              class="small"
              aria-label="Remove {dated.label()}"
              on.click={await remove(dated)}
            >
              "Remove"
            </button>
          </li>
        }
      </ul>
    }
    <form
      key={employee.id}
      on.submit={
        await Server.chargers.enter(employee.id, @decision.seen, form)
        on.close()
      }
    >
      <Field label="First day" name="first_day" type="date" required autofocus/>
      <Field label="Top power (kW)" name="power" inputmode="decimal" required/>
      <label>
        "Price area"
        <select name="area" required>
          <option value="">"Choose an area"</option>
          for area in Area.all key area { <option value={area.name}>{area.label()}</option> }
        </select>
      </label>
      <p class="muted">
        "A charger applies from its first day until the next one begins. To put one right, enter the same first day again."
      </p>
      <footer>
        <button type="button" on.click={on.close()}>"Cancel"</button>
        <button class="primary">"Save"</button>
      </footer>
    </form>
  </dialog.Dialog>
}

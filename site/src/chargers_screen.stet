// Where a clerk enters each employee's charger.
import editing { Draft }
import extra/data_table
import widgets/dialog
import ../../share/units { Area, power_text }
import ../../src/chargers { Employee }
import ./layout { Field, Shell }

const columns: List<data_table.Column> = [
  data_table.column("name", "Employee"),
  data_table.column("email", "Email"),
  data_table.column("charger.power", "Top power"),
  data_table.column("charger.area", "Price area"),
  data_table.actions_column("Change", width: 140),
]

view ChargersScreen() at "/chargers" in Shell {
  live employees = await Server.chargers.list()
  live table = data_table.table(@employees, it => it.id, columns, default_sort: "name")
  var open_id: Text? = none

  <title>"Chargers"</title>
  <header>
    <hgroup>
      <h1>"Chargers"</h1>
      <p>"An employee can hand in claims once their charger is here."</p>
    </hgroup>
    <div class="search"><data_table.Search table={@table}/></div>
  </header>
  <data_table.Table table={@table} label="Chargers">
    view cell(employee, field) {
      match (field, employee.charger) {
        ("name", _) => <a href="/chargers/{employee.id}">{employee.name}</a>
        ("email", _) => "{employee.email}"
        ("actions", _) => <ChangeButton employee={employee} on.click={@open_id = employee.id}/>
        ("charger.power", some(charger)) => "{power_text(charger.power)}"
        ("charger.area", some(charger)) => "{charger.area.label()}"
        else => <span class="muted">"–"</span>
      }
    }
  </data_table.Table>
  if @table.page_count > 1 { <data_table.Footer table={@table}/> }
  if @employees.first_where(it => it.id == @open_id) is some(employee) {
    <ChargerDialog employee={employee} on.close={@open_id = none}/>
  }
}

view ChangeButton(employee: Employee, ...button) {
  live verb = if employee.charger is none { "Add" } else { "Change" }

  <button class="small" aria-label="{@verb} {employee.name}'s charger" ...>{@verb}</button>
}

view ChargerDialog(employee: Employee, on.close) {
  var draft = Draft.of(employee.charger)

  <dialog.Dialog aria-label="{employee.name}'s charger" on.close={on.close()}>
    <hgroup><h2>"{employee.name}'s charger"</h2><p class="muted">{employee.email}</p></hgroup>
    <form
      edits={edit @draft}
      key={employee.id}
      on.submit={
        await Server.chargers.set(employee.id, form)
        on.close()
      }
    >
      <Field label="Top power (kW)" inputmode="decimal" value={edit @draft.power} required/>
      <label>
        "Price area"
        <select value={edit @draft.area} required>
          <option value="">"Choose an area"</option>
          for area in Area.all key area { <option value={area.name}>{area.label()}</option> }
        </select>
      </label>
      <p class="muted">"A change applies to claims that are handed in from now on."</p>
      <footer>
        <button type="button" on.click={on.close()}>"Cancel"</button>
        <button class="primary">"Save"</button>
      </footer>
    </form>
  </dialog.Dialog>
}

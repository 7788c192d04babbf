// Where a clerk enters each employee's chargers.
import calls
import extra/data_table
import widgets/dialog
import ../../share/dated { Dated }
import ../../share/units { Area, Charger }
import ../../src/chargers
import ../../src/homes { Home }
import ./charger_list { dated_label }
import ./home_views { HomeDialog, HomeTable, SaveOrCancel }
import ./layout { Field, Shell }

view ChargersScreen() at "/chargers" in Shell {
  live everyone = await Server.chargers.list()
  var open_id: Text? = none

  <HomeTable
    homes={@everyone}
    title="Chargers"
    noun="charger"
    column={data_table.column("list", "Top power and price area")}
    listing={list => :chargers(list)}
    on.open={@open_id = value}
  >
    "An employee can claim for a day once their charger for it is here. Another clerk enters your own."
  </HomeTable>
  if @everyone.first_where(it => it.id == @open_id) is some(home) {
    <ChargerDialog home={home} on.close={@open_id = none}/>
  }
}

view ChargerDialog(home: Home<Charger>, on.close) {
  live decision = calls.deciding_on(home.list)

  fn remove(dated: Dated<Charger>) {
    question = "Remove this charger?"
    if await dialog.confirm(
      question,
      dated_label(dated),
      accept: "Remove it",
      is_destructive: true,
    ) {
      await Server.chargers.remove(home.id, @decision.seen, dated.first_day)
    }
  }

  <HomeDialog
    home={home}
    noun="charger"
    name_of={dated_label}
    on.remove={await remove(value)}
    on.close={on.close()}
  >
    view item(dated) { <div>{dated_label(dated)}</div> }
    <form
      key={home.id}
      on.submit={
        await Server.chargers.enter(home.id, @decision.seen, form)
        on.close()
      }
    >
      <Field label="First day" name="first_day" type="date" required autofocus/>
      <Field label="Top power (kW)" name="power" inputmode="decimal" required/>
      <label>
        "Price area"
        <select name="area" required>
          <option value="">"Choose an area"</option>
          for area in Area.all key area { <option value={area.name}>{area.label()}</option> }
        </select>
      </label>
      <p class="muted">
        "A charger applies from its first day until the next one begins. To put one right, enter the same first day again."
      </p>
      <SaveOrCancel on.cancel={on.close()}/>
    </form>
  </HomeDialog>
}

// Where a clerk enters each employee's tariffs.
import calls
import editing { Draft }
import extra/data_table
import widgets/dialog
import ../../share/dated { Dated }
import ../../share/tariff { Tariff }
import ../../src/homes { Home }
import ../../src/tariffs
import ./home_views { HomeDialog, HomeTable, SaveOrCancel }
import ./layout { Field, Shell }
import ./tariff_fields { TariffFields }
import ./tariff_list { TariffTerms }

view TariffsScreen() at "/tariffs" in Shell {
  live everyone = await Server.tariffs.list()
  var open_id: Text? = none

  <HomeTable
    homes={@everyone}
    title="Tariffs"
    noun="tariff"
    column={data_table.column("list", "Tariffs", cell_class: "wrap", has_data: false)}
    listing={list => :tariffs(list)}
    on.open={@open_id = value}
  >
    "An hour with no tariff costs its entered price. Another clerk enters your own."
  </HomeTable>
  if @everyone.first_where(it => it.id == @open_id) is some(home) {
    <TariffDialog home={home} on.close={@open_id = none}/>
  }
}

fn name_of(dated: Dated<Tariff>) -> Text { "the tariff from {dated.first_day_text()}" }

view TariffDialog(home: Home<Tariff>, on.close) {
  live decision = calls.deciding_on(home.list)
  var draft = Draft<Tariff>.blank()
    .preset((edit new) => if home.list.last() is some(latest) { new.set(latest.value) })

  fn remove(dated: Dated<Tariff>) {
    question = "Remove {name_of(dated)}?"
    detail = "That can change the range of claims that haven't been accepted."
    if await dialog.confirm(question, detail, accept: "Remove it", is_destructive: true) {
      await Server.tariffs.remove(home.id, @decision.seen, dated.first_day)
    }
  }

  <HomeDialog
    home={home}
    noun="tariff"
    name_of={name_of}
    on.remove={await remove(value)}
    on.close={on.close()}
  >
    view item(dated) { <TariffTerms dated={dated}/> }
    <form
      edits={edit @draft}
      key={home.id}
      on.submit={
        await Server.tariffs.enter(home.id, @decision.seen, form)
        on.close()
      }
    >
      <p class="muted">
        "Amounts are in øre per kWh without VAT. A tariff applies from its first day until the next one begins. To put one right, enter the same first day again."
      </p>
      <Field label="First day" name="first_day" type="date" required autofocus/>
      <TariffFields draft={edit @draft}/>
      <SaveOrCancel on.cancel={on.close()}/>
    </form>
  </HomeDialog>
}

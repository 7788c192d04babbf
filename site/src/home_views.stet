// What the screens for chargers and tariffs share. `noun` is "charger" or "tariff".
import fields
import extra/data_table { Column }
import widgets/dialog
import ../../share/dated { Dated }
import ../../share/tariff { Tariff }
import ../../share/units { Charger }
import ../../src/homes { Home }
import ./charger_list { ChargerList, dated_label }
import ./tariff_list { TariffList }

// A data table's cell can't draw markup that its view was given, so this says which list to draw.
pub type Listing = chargers(List<Dated<Charger>>) | tariffs(List<Dated<Tariff>>)

// The table searches and sorts an employee's chargers as one text, and leaves their tariffs out.
fn Listing.search_text(self) -> Text {
  if self is :chargers(list) { list.map(dated_label).join("; ") } else { "" }
}

data Row { id: Text, name: Text, email: Text, list: Text }

Row is fields.Fields

// A heading, a search and a table of everyone. `column` is for the field "list".
pub view HomeTable<T: Copy + Owned + Equal>(
  homes: List<Home<T>>,
  title: Str,
  noun: Str,
  column: Column,
  listing: readonly fn(List<Dated<T>>) -> Listing,
  children: view(),
  on.open: Text,
) {
  live rows = homes.map(it => Row {
    id: it.id,
    name: it.name,
    email: it.email,
    list: listing(it.list).search_text(),
  })

  live columns = [
    data_table.column("name", "Employee"),
    data_table.column("email", "Email"),
    column,
    data_table.actions_column("Change", width: 140),
  ]

  live table = data_table.table(@rows, it => it.id, @columns, default_sort: "name")

  <title>{title}</title>
  <header>
    <hgroup><h1>{title}</h1><p>children()</p></hgroup>
    <div class="search"><data_table.Search table={@table}/></div>
  </header>
  <data_table.Table table={@table} label={title}>
    view cell(row, field) {
      home = homes.first_where(it => it.id == row.id) else return
      match field {
        "name" => <a href="/chargers/{home.id}">{home.name}</a>
        "email" => "{home.email}"
        "actions" => {
          verb = if home.list.is_empty() { "Add" } else { "Change" }
          if home.may_change {
            <button
              class="small"
              aria-label="{verb} {home.name}'s {noun}"
              on.click={on.open(home.id)}
            >
              {verb}
            </button>
          }
        }
        _ if home.list.is_empty() => <span class="muted">"–"</span>
        else => match listing(home.list) {
          :chargers(list) => <ChargerList chargers={list}/>
          :tariffs(list) => <TariffList tariffs={list}/>
        }
      }
    }
  </data_table.Table>
  if @table.page_count > 1 { <data_table.Footer table={@table}/> }
}

// One employee's list, with a Remove button for each, above the form for entering another.
pub view HomeDialog<T: Copy + Owned + Equal>(
  home: Home<T>,
  noun: Str,
  name_of: fn(Dated<T>) -> Text,
  item: view(Dated<T>),
  children: view(),
  on.remove: Dated<T>,
  on.close,
) {
  <dialog.Dialog aria-label="{home.name}'s {noun}s" on.close={on.close()}>
    <hgroup><h2>"{home.name}'s {noun}s"</h2><p class="muted">{home.email}</p></hgroup>
    if not home.list.is_empty() {
      <ul class="list">
        for dated in home.list {
          <li>
            item(dated)
            <button
              class="small"
              aria-label="Remove {name_of(dated)}"
              on.click={await on.remove(dated)}
            >
              "Remove"
            </button>
          </li>
        }
      </ul>
    }
    children()
  </dialog.Dialog>
}

pub view SaveOrCancel(on.cancel) {
  <footer>
    <button type="button" on.click={on.cancel()}>"Cancel"</button>
    <button class="primary">"Save"</button>
  </footer>
}

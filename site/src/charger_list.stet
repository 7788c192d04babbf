// All of one employee's chargers.
import ../../share/dated { Dated }
import ../../share/units { Charger }

pub view ChargerList(chargers: List<Dated<Charger>>) {
  <ul class="chargers" aria-label="Chargers">
    for dated in chargers { <li>{dated_label(dated)}</li> }
  </ul>
}

pub fn dated_label(dated: Dated<Charger>) -> Text {
  "{dated.value.label()}, from {dated.first_day_text()}"
}

// All of one employee's chargers.
import ../../share/units { DatedCharger }

pub view ChargerList(chargers: List<DatedCharger>) {
  <ul class="chargers" aria-label="Chargers">
    for dated in chargers { <li>{dated.label()}</li> }
  </ul>
}

// An employee's tariffs, in words.
import ../../share/dated { Dated }
import ../../share/tariff { GridRent, Supply, Tariff }

pub view TariffList(tariffs: List<Dated<Tariff>>) {
  <ul class="tariffs" aria-label="Tariffs">
    for dated in tariffs { <li><TariffTerms dated={dated}/></li> }
  </ul>
}

pub view TariffTerms(dated: Dated<Tariff>) {
  <div class="tariff">
    <b>"From {dated.first_day_text()}"</b>
    <span>{supply_text(dated.value.supply)}</span>
    <span>"{rent_text(dated.value.grid_rent)} {dated.value.vat}% VAT on top."</span>
  </div>
}

fn supply_text(supply: Supply) -> Text {
  match supply {
    :fixed(price) => "Fixed price of {price} øre per kWh."
    :market(terms) => {
      support = "support of {terms.share}% above {terms.threshold} øre"
      "Market price plus {terms.markup} øre per kWh, with {support}."
    }
  }
}

fn rent_text(rent: GridRent) -> Text {
  daytime = rent.daytime
  hours = "from {daytime.from.zero_pad(2)} to {daytime.until.zero_pad(2)} {daytime.days.label}"
  "Grid rent of {rent.day_rate} øre {hours}, otherwise {rent.night_rate} øre."
}

// An employee's tariffs, in words.
import zone
import ../../share/tariff { DatedTariff, GridRent, Supply }

pub view TariffList(tariffs: List<DatedTariff>) {
  <ul class="tariffs" aria-label="Tariffs">
    for dated in tariffs { <li><TariffTerms dated={dated}/></li> }
  </ul>
}

pub view TariffTerms(dated: DatedTariff) {
  <div class="tariff">
    <b>"From {first_day_text(dated)}"</b>
    <span>{supply_text(dated.tariff.supply)}</span>
    <span>"{rent_text(dated.tariff.grid_rent)} {dated.tariff.vat}% VAT on top."</span>
  </div>
}

pub fn first_day_text(dated: DatedTariff) -> Text {
  zone.format("%-d %B %Y", dated.first_day.start_of_day())
}

fn supply_text(supply: Supply) -> Text {
  match supply {
    :fixed(price) => "Fixed price of {price} øre per kWh."
    :market(terms) => {
      support = "support of {terms.share}% above {terms.threshold} øre"
      "Market price plus {terms.markup} øre per kWh, with {support}."
    }
  }
}

fn rent_text(rent: GridRent) -> Text {
  daytime = rent.daytime
  hours = "from {daytime.from.zero_pad(2)} to {daytime.until.zero_pad(2)} {daytime.days.label}"
  "Grid rent of {rent.day_rate} øre {hours}, otherwise {rent.night_rate} øre."
}

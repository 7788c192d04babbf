// The fields of a tariff.
import editing { Draft }
import ../../share/tariff { ClockHour, Daytime, Percent, Rate, RateDays, Tariff }
import ./layout { Field }
import ./thousands

pub view TariffFields(edit draft: Draft<Tariff>) {
  <label>
    "Power"
    <select value={edit @draft.supply} required>
      <option value="">"Choose how it's priced"</option>
      <option value="market">"Market price"</option>
      <option value="fixed">"Fixed price"</option>
    </select>
  </label>
  if @draft.supply.fixed.is_on() {
    <RateField label="Fixed price (øre)" rate={edit @draft.supply.fixed}/>
  } else if @draft.supply.market.is_on() {
    <RateField label="Markup (øre)" rate={edit @draft.supply.market.markup}/>
    <div class="pair">
      <PercentField label="State support (%)" percent={edit @draft.supply.market.share}/>
      <RateField label="Threshold (øre)" rate={edit @draft.supply.market.threshold}/>
    </div>
  }
  <fieldset>
    <legend>"Grid rent"</legend>
    <div class="pair">
      <RateField label="Day rate (øre)" rate={edit @draft.grid_rent.day_rate}/>
      <RateField label="Night rate (øre)" rate={edit @draft.grid_rent.night_rate}/>
    </div>
    <DaytimeFields daytime={edit @draft.grid_rent.daytime}/>
  </fieldset>
  <PercentField label="VAT (%)" percent={edit @draft.vat}/>
}

view DaytimeFields(edit daytime: Draft<Daytime>) {
  <div class="pair">
    <HourField label="Day rate from (hour)" hour={edit @daytime.from}/>
    <HourField label="Day rate to (hour)" hour={edit @daytime.until}/>
  </div>
  <label>
    "Days with a day rate"
    <select value={edit @daytime.days} required>
      <option value="">"Choose the days"</option>
      for days in RateDays.all key days { <option value={days.name}>{days.label}</option> }
    </select>
  </label>
}

view RateField(label: Str, edit rate: Draft<Rate>) {
  <Field
    label={label}
    inputmode="decimal"
    value={edit @rate}
    form-problem={thousands.problem(@rate.text())}
    required
  />
}

view PercentField(label: Str, edit percent: Draft<Percent>) {
  <Field
    label={label}
    inputmode="numeric"
    value={edit @percent}
    form-problem={thousands.problem(@percent.text())}
    required
  />
}

view HourField(label: Str, edit hour: Draft<ClockHour>) {
  <Field
    label={label}
    inputmode="numeric"
    value={edit @hour}
    form-problem={thousands.problem(@hour.text())}
    required
  />
}

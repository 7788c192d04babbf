// Where a clerk enters and corrects one day's prices in one area.
import editing { Draft }
import widgets/toasts
import ../../share/oslo { Day }
import ../../share/units { Area }
import ../../src/prices { HourPrice }
import ./layout { BackLink, Field, Shell }
import ./paste_dialog { PasteButton }
import ./price_bars { Bar, HourAxis, PriceBars, scale_for }
import ./prices_screen { market_price_note }
import ./thousands

view DayPricesScreen(area: Area, day: Day) at "/prices/{area}/{day}" in Shell {
  live hours = await Server.prices.on_day(area, day)
  live bars = @hours.map(it => Bar { hour: it.hour, price: it.price })
  live known = @hours.filter_map(it => it.price)

  <title>"Prices for {oslo.day_text(day)}"</title>
  <BackLink href="/prices?area={area.name}&month={day.year_month()}">"All prices"</BackLink>
  <header>
    <hgroup>
      <h1>{oslo.day_text(day)}</h1>
      <p>"{area.label()}, in øre per kWh"</p>
      <p>{market_price_note}</p>
    </hgroup>
    if @known.size < @hours.size { <PasteButton area={area} start="{day}\n"/> }
  </header>
  if @hours.size != 24 {
    <p class="alert">"The clocks change on this day, so it has {@hours.size} hours."</p>
  }
  if not @known.is_empty() {
    <figure class="card">
      <PriceBars bars={@bars} scale={scale_for(@known)} has_figures={true}/>
      <HourAxis bars={@bars}/>
    </figure>
  }
  <DayForm area={area} day={day} hours={@hours}/>
}

view DayForm(area: Area, day: Day, hours: List<HourPrice>) {
  var draft = Draft.of(hours)

  <form
    class="day-form"
    edits={edit @draft}
    key={day}
    on.submit={
      await Server.prices.set_day(area, day, form)
      toasts.show("The prices are saved.", kind: :success)
    }
  >
    <div class="hour-grid">
      for i, it in hours {
        <Field
          label={oslo.clock_text(it.hour * 60)}
          value={edit @draft[i].price}
          form-problem={thousands.problem(@draft[i].price.text())}
        />
      }
    </div>
    <footer>
      <p class="muted">
        "A correction changes the range of waiting claims, but not of accepted ones."
      </p>
      <button class="primary">"Save prices"</button>
    </footer>
  </form>
}

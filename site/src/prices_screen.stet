// A month of prices in one area, as a calendar.
import time { Date, YearMonth }
import widgets/tabs
import ../../share/oslo
import ../../share/units { Area }
import ../../src/prices { DayPrices, MonthPrices }
import ./layout { Shell }
import ./month_picker { MonthPicker }
import ./paste_dialog { PasteButton }
import ./price_bars { Bar, PriceBars, Scale, scale_for }

pub const market_price_note =
  "For anyone who has a tariff, entered prices should be market prices without VAT."

const weekdays: List<Text> = ["Mon", "Tue", "Wed", "Thu", "Fri", "Sat", "Sun"]

view PricesScreen(edit area: Area? = none, edit month: YearMonth? = none) at "/prices" in Shell {
  live shown = await Server.prices.in_month(@area, @month)

  <title>"Prices"</title>
  <header>
    <hgroup>
      <h1>"Prices"</h1>
      <p>"Each day's hours and their average, in øre per kWh."</p>
      <p>{market_price_note}</p>
    </hgroup>
    <MonthPicker month={@shown.month} on.pick={@month = value}/>
    <PasteButton area={@shown.area}/>
  </header>
  <tabs.Tabs
    id="areas"
    aria-label="Price area"
    items={Area.all}
    selected={@shown.area}
    on.select={@area = value}
  >
    view label(tab) {
      <span>{tab.code} <span class="wide-only">" {tab.region}"</span></span>
    }
  </tabs.Tabs>
  <tabs.Panel id="areas"><Calendar shown={@shown}/></tabs.Panel>
}

view Calendar(shown: MonthPrices) {
  // The days share a scale, so that a dear one stands out.
  live scale = scale_for(shown.days.flat_map(day => day.hours.filter_map(it => it.price)))

  <div class="calendar">
    for name in weekdays { <small class="muted" aria-hidden="true">{name}</small> }
    for _ in 1..shown.month.first_day().weekday() { <span></span> }
    for day in shown.days {
      <DayTile area={shown.area} prices={day} scale={@scale} today={shown.today}/>
    }
  </div>
}

view DayTile(area: Area, prices: DayPrices, scale: Scale, today: Date) {
  live known = prices.hours.filter_map(it => it.price)
  live missing = prices.hours.size - @known.size

  <a
    class="day"
    class.blank={@known.is_empty()}
    href="/prices/{area.name}/{prices.day}"
    aria-label={oslo.day_text(prices.day)}
    aria-current={if prices.day == today { "date" }}
  >
    <b>"{prices.day.day}"</b>
    if @missing == 0 {
      <small>"{@known.sum().div(@known.size, :half_up)}"</small>
    } else if not @known.is_empty() {
      <small class="warning">"{@missing} missing"</small>
    }
    if not @known.is_empty() {
      <PriceBars
        class="day-bars"
        bars={prices.hours.map(it => Bar { hour: it.hour, price: it.price })}
        scale={scale}
      />
    }
  </a>
}

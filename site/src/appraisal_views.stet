// Shows a session's range, and how each end of it comes about.
import fields
import extra/data_table
import ../../share/oslo
import ../../share/range { Range, standing_of }
import ../../share/units { Kroner, Kwh, OrePerKwh, kroner_text }
import ../../src/appraisal { HourLine }
import ./price_bars { Bar, HourAxis, PriceBars, scale_for }
import ./range_bar { RangeBar, StandingBadge }

pub view RangeSummary(range: Range, cost: Kroner?) {
  <div class="range-summary">
    <dl>
      <div><dt>"Lowest possible"</dt><dd>{kroner_text(range.lowest)}</dd></div>
      <div><dt>"Highest possible"</dt><dd>{kroner_text(range.highest)}</dd></div>
    </dl>
    <RangeBar range={range} cost={cost}/>
    if cost is some(claimed) {
      <p class="verdict">
        <StandingBadge standing={standing_of(claimed, range)}/>
        <span>{verdict(claimed, range)}</span>
      </p>
    }
  </div>
}

fn verdict(cost: Kroner, range: Range) -> Text {
  comparison = match standing_of(cost, range) {
    :above => "{kroner_text(cost - range.highest)} more than it can have cost"
    :below => "{kroner_text(range.lowest - cost)} less than it can have cost"
    else => "a possible cost for this session"
  }

  "{kroner_text(cost)} is {comparison}."
}

pub view NightChart(hours: List<HourLine>) {
  live bars = hours.map(it => Bar { hour: it.hour, price: it.price, minutes: it.minutes })

  <figure class="night" class.crowded={hours.size > 48}>
    <small class="muted">"Home price, in øre per kWh"</small>
    <PriceBars bars={@bars} scale={scale_for(hours.filter_map(it => it.price))} has_figures={true}/>
    <HourAxis bars={@bars}/>
    if hours.all(it => it.price is not none) {
      <small class="muted">"The cheapest way to charge, in kWh"</small>
      <div class="way cheapest" aria-hidden="true">
        for line in hours { <Fill line={line} amount={line.cheapest else 0}/> }
      </div>
      <small class="muted">"The dearest way to charge, in kWh"</small>
      <div class="way dearest" aria-hidden="true">
        for line in hours { <Fill line={line} amount={line.dearest else 0}/> }
      </div>
    }
  </figure>
}

// An hour, filled as far as the amount fills its room.
view Fill(line: HourLine, amount: Kwh) {
  <div style.flex-grow="{line.minutes}">
    if amount > 0 {
      <div class="fill" style.width="{(100.0 * F64(amount) / F64(line.room)).round()}%"></div>
      <span>{F64(amount).to_fixed(1)}</span>
    }
  </div>
}

data HourRow {
  id: Text,
  hour: Text,
  minutes: Int,
  price: Text,
  room: Kwh,
  cheapest: Kwh?,
  dearest: Kwh?,
}

HourRow is fields.Fields

const hour_columns: List<data_table.Column> = [
  data_table.column("hour", "Hour", sortable: false),
  data_table.column("minutes", "Minutes", sortable: false),
  data_table.column("price", "Home price (øre)", sortable: false, numeric: true),
  data_table.column("room", "Room (kWh)", sortable: false),
  data_table.column("cheapest", "Cheapest (kWh)", sortable: false),
  data_table.column("dearest", "Dearest (kWh)", sortable: false),
]

fn hour_row(line: HourLine) -> HourRow {
  HourLine { hour, minutes, room, cheapest, dearest, .. } = line
  name = "{oslo.format("%a", hour * 60)} {oslo.clock_text(hour * 60)}"
  price = line.price.map(it => "{it}") else "Missing"
  HourRow { id: "{hour}", hour: name, minutes, price, room, cheapest, dearest }
}

data PartsRow {
  id: Text,
  hour: Text,
  market: OrePerKwh?,
  fixed: OrePerKwh?,
  markup: OrePerKwh?,
  support: OrePerKwh?,
  grid_rent: OrePerKwh?,
  vat: OrePerKwh?,
  price: Text,
}

PartsRow is fields.Fields

const parts_columns: List<data_table.Column> = [
  data_table.column("hour", "Hour", sortable: false),
  data_table.column("market", "Market price", sortable: false),
  data_table.column("fixed", "Fixed price", sortable: false),
  data_table.column("markup", "Markup", sortable: false),
  data_table.column("support", "Support", sortable: false),
  data_table.column("grid_rent", "Grid rent", sortable: false),
  data_table.column("vat", "VAT", sortable: false),
  data_table.column("price", "Home price", sortable: false, numeric: true),
]

fn parts_row(line: HourLine) -> PartsRow {
  HourRow { id, hour, price, .. } = hour_row(line)
  parts = line.parts
  is_fixed = parts?.is_fixed == true
  PartsRow {
    id,
    hour,
    market: if is_fixed { none } else { parts?.power },
    fixed: if is_fixed { parts?.power } else { none },
    markup: parts?.markup,
    support: parts?.support,
    grid_rent: parts?.grid_rent,
    vat: parts?.vat,
    price,
  }
}

// The chart's figures in full, for checking by hand and for screen readers.
pub view HourTable(hours: List<HourLine>) {
  live table = data_table.table(hours.map(hour_row), row => row.id, hour_columns)

  <details>
    <summary>"Hour by hour"</summary>
    <data_table.Table table={@table} label="Hour by hour" cards={false}/>
    if @table.page_count > 1 { <data_table.Footer table={@table}/> }
    if hours.any(it => it.parts is not none) { <PartsTable hours={hours}/> }
  </details>
}

// These don't fit beside the other columns.
view PartsTable(hours: List<HourLine>) {
  live rows = hours.map(parts_row)
  live columns = parts_columns.filter(column => match column.field {
    "market" => @rows.any(row => row.market is not none)
    "fixed" => @rows.any(row => row.fixed is not none)
    else => true
  })

  live table = data_table.table(@rows, row => row.id, @columns)

  <div class="parts">
    <p class="muted">
      "The parts of each home price, in øre per kWh. Support is taken off. It and VAT are rounded here, but not in the sum."
    </p>
    <data_table.Table table={@table} label="Parts of each home price" cards={false}/>
    if @table.page_count > 1 { <data_table.Footer table={@table}/> }
  </div>
}

// The cells that every table of claims has.
import extra/data_table { Column }
import ../../share/claim_row { ClaimRow }
import ../../share/oslo
import ../../share/stage { Stage }
import ../../share/units { kroner_text }
import ./mark_views { CheckBadges }
import ./range_bar { RangeBar }

pub const session_columns: List<Column> = [
  data_table.column("plugged_in", "Plugged in", cell_class: "session-cell", searchable: false),
  data_table.column("number", "Number"),
  data_table.column("energy", "Energy"),
  data_table.column("cost", "Claimed"),
  data_table.column("range", "Possible cost", has_data: false),
]

pub view ClaimCell(row: ClaimRow, field: Text) {
  match field {
    "employee" => <b>{row.employee}</b>
    "plugged_in" => {
      <a class="row-link" href="/claims/{row.id}">{oslo.day_text(oslo.date_at(row.start))}</a>
      <small class="muted">{oslo.clocks_text(row.start, row.end)}</small>
    }
    "number" => <span class="muted">"{row.number}"</span>
    "energy" => "{row.energy} kWh"
    "cost" => <b>{kroner_text(row.cost)}</b>
    "range" => <RangeCell row={row}/>
    "standing" => <CheckBadges row={row}/>
    else => <StageBadge stage={row.stage}/>
  }
}

view RangeCell(row: ClaimRow) {
  if row.range is some(range) {
    <div class="range-cell">
      <small class="muted">"{range.lowest} – {kroner_text(range.highest)}"</small>
      <RangeBar range={range} cost={row.cost}/>
    </div>
  } else if row.standing is some(:unpriced) {
    <small class="muted">"Not known yet"</small>
  } else if row.stage.is_open() {
    <small class="muted">"Shown once accepted"</small>
  } else {
    <span class="muted">"–"</span>
  }
}

pub view StageBadge(stage: Stage) {
  <span
    class="status"
    class.success={stage is :accepted}
    class.warning={stage is :returned}
    class.primary={stage is :waiting}
  >
    {stage.label}
  </span>
}

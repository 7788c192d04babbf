// Draws a claimed cost against its range.
import ../../share/range { Range, Standing, standing_of }
import ../../share/units { Kroner }

// The range always runs from 20% to 80% of the bar, so that the bars in a list line up. A cost
// that's far outside it stops at the bar's end.
fn position_of(cost: Kroner, range: Range) -> F64 {
  width = F64(range.highest - range.lowest)
  match standing_of(cost, range) {
    :within if width == 0.0 => 50.0
    :within => 20.0 + 60.0 * F64(cost - range.lowest) / width
    :above => min(98.0, 83.0 + 60.0 * F64(cost - range.highest) / max(width, 0.01))
    else => max(2.0, 17.0 - 60.0 * F64(range.lowest - cost) / max(width, 0.01))
  }
}

test "a cost that's an øre outside is drawn clearly outside, however wide the range is" {
  range = Range { lowest: 100, highest: each(100, 900) }
  expect position_of(99.99, range) <= 17.0 and position_of(range.highest + 0.01, range) >= 83.0
}

pub view RangeBar(range: Range, cost: Kroner?) {
  <div class="range-bar" aria-hidden="true">
    <div class="band"></div>
    if cost is some(claimed) {
      <div
        class="marker {standing_of(claimed, range).name}"
        style.left="{position_of(claimed, range).round_to(1)}%"
      ></div>
    }
  </div>
}

pub view StandingBadge(standing: Standing) {
  <span class="badge {standing.tone}">{standing.label}</span>
}

// A bar for each hour's price.
import ../../share/oslo
import ../../share/units { OrePerKwh }

// A bar's width follows `minutes`, so part of an hour is drawn in proportion.
pub data Bar { key hour: Int, price: OrePerKwh?, minutes: Int = 60 }

// The prices at the bottom and the top of a chart. Zero is always in view.
pub data Scale { bottom: OrePerKwh, top: OrePerKwh }

pub fn scale_for(prices: [OrePerKwh]) -> Scale {
  Scale { bottom: min(prices.min() else 0, 0), top: max(prices.max() else 0, 1) }
}

// Gives the share of the chart's height that a difference in price takes, in percent.
fn Scale.height_of(self, difference: OrePerKwh) -> F64 {
  (100.0 * F64(difference) / F64(@top - @bottom)).round_to(1)
}

pub view PriceBars(bars: List<Bar>, scale: Scale, has_figures: Bool = false, ...div) {
  <div class="price-bars" aria-hidden="true" ...>
    for bar in bars {
      <div style.flex-grow="{bar.minutes}" class.unpriced={bar.price is none}>
        if bar.price is some(price) {
          <div
            class="bar"
            style.bottom="{scale.height_of(min(price, 0) - scale.bottom)}%"
            style.height="{scale.height_of(price.abs())}%"
          >
            if has_figures { <span>"{price.to_int(:half_up)}"</span> }
          </div>
        }
      </div>
    }
  </div>
}

// Names the hours under a chart, or some of the days if there are too many hours for that.
pub view HourAxis(bars: List<Bar>) {
  live day_step = bars.size.ceil_div(24 * 5)

  <div class="hour-axis" aria-hidden="true">
    for i, bar in bars {
      clock = oslo.format("%H", bar.hour * 60)
      <div style.flex-grow="{bar.minutes}">
        if bars.size <= 30 {
          if bar.minutes >= 15 { <span>{clock}</span> }
        } else if clock == "00" and (i / 24) % @day_step == 0 and i < bars.size * 9 / 10 {
          <span class="date">{oslo.format("%a %-d", bar.hour * 60)}</span>
        }
      </div>
    }
  </div>
}

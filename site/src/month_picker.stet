// Steps from one month to the next.
import icons { Icon }
import time { YearMonth }
import ../../share/oslo

pub view MonthPicker(month: YearMonth, on.pick: YearMonth) {
  fn step(months: Int) {
    if month.plus_months(months) is some(next) { on.pick(next) }
  }

  <div class="row month-picker">
    <button class="icon" aria-label="Previous month" on.click={step(-1)}>
      <Icon name={icons.chevron_left}/>
    </button>
    <b role="status">{oslo.month_text(month)}</b>
    <button class="icon" aria-label="Next month" on.click={step(1)}>
      <Icon name={icons.chevron_right}/>
    </button>
  </div>
}

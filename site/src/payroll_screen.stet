// What to repay each employee for a month, on the screen and as a file.
import browser
import csv
import icons { Icon }
import time { YearMonth }
import extra/data_table
import ../../share/oslo
import ../../share/units { kroner_text }
import ../../src/payroll { PayLine }
import ./layout { Shell }
import ./month_picker { MonthPicker }

const columns: List<data_table.Column> = [
  data_table.column("name", "Employee"),
  data_table.column("email", "Email"),
  data_table.column("claims", "Claims"),
  data_table.column("energy", "Energy"),
  data_table.column("amount", "To repay"),
]

view PayrollScreen(edit month: YearMonth? = none) at "/payroll" in Shell {
  live shown = await Server.payroll.in_month(@month)
  live lines = @shown.lines
  live table = data_table.table(@lines, line => line.employee_id, columns, default_sort: "name")

  fn download() {
    name = "home-charging-{@shown.month}{if @shown.is_final { "" } else { "-so-far" }}.csv"
    Files.download(File([sheet_of(@table.matching_rows())], name))
  }

  <title>"Payroll"</title>
  <header>
    <hgroup><h1>"Payroll"</h1><p>"Claims go by the month in which they were accepted."</p></hgroup>
    <MonthPicker month={@shown.month} on.pick={@month = value}/>
    <button class="primary" disabled={@lines.is_empty()} on.click={download()}>
      <Icon name={icons.download}/>"Download CSV"
    </button>
  </header>
  <dl class="stats">
    <div><dt>"To repay"</dt><dd>{kroner_text(@lines.sum(line => line.amount))}</dd></div>
    <div><dt>"Energy"</dt><dd>"{@lines.sum(line => line.energy)} kWh"</dd></div>
    <div><dt>"Claims"</dt><dd>"{@lines.sum(line => line.claims)}"</dd></div>
  </dl>
  if not @shown.is_final {
    <p class="alert">"This list can still grow. It's final three hours after the month ends."</p>
  }
  <data_table.Table
    table={@table}
    label="Payroll"
    empty="No claims were accepted in {oslo.month_text(@shown.month)}."
    cell={PayCell}
  />
  if @table.page_count > 1 { <data_table.Footer table={@table}/> }
}

view PayCell(line: PayLine, field: Text) {
  match field {
    "name" => <a href="/chargers/{line.employee_id}">{line.name}</a>
    "email" => "{line.email}"
    "claims" => "{line.claims}"
    "energy" => "{line.energy} kWh"
    else => <b>{kroner_text(line.amount)}</b>
  }
}

// A Norwegian spreadsheet expects semicolons and decimal commas. Excel needs the mark at the start
// to show æ, ø and å.
fn sheet_of(lines: [PayLine]) -> Text {
  var sheet = csv.Writer.for_people(';', [:words, :words])
  sheet.write_row(["Employee", "Email", "Claims", "Energy (kWh)", "To repay (kr)", "Claim numbers"])
  for line in lines {
    (energy, amount) = ("{line.energy}".replace(".", ","), "{line.amount}".replace(".", ","))
    numbers = line.numbers.map(number => "{number}").join(", ")
    sheet.write_row([line.name, line.email, "{line.claims}", energy, amount, numbers])
  }

  "\u{feff}{sheet.take_text()}"
}

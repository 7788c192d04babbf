// The claims that are waiting for a clerk.
import calls
import icons { Icon }
import extra/data_table
import widgets/dialog
import widgets/toasts
import ../../share/claim_row { ClaimRow }
import ../../share/mark
import ../../share/oslo
import ../../share/range { Standing }
import ../../share/units { kroner_text }
import ../../src/review { Gap }
import ./claim_cells { ClaimCell, session_columns }
import ./find_box { FindBox }
import ./layout { Shell }

const standings =
  Standing.all.map(it => data_table.FilterOption { value: it.name, label: it.label })

const columns = [data_table.column("employee", "Employee", filter: true, cell_class: "name-cell")]
  + session_columns
  + [data_table.column("standing", "Check", options: standings, cell_class: "check-cell")]

view ReviewScreen() at "/review" in Shell {
  live queue = await Server.review.queue()
  live table = data_table.table(@queue.rows, row => row.id, columns, default_sort: "plugged_in")
  live routine = @table.rows_at(@table.positions).filter(row => {
    mark.handling_of(row.standing, row.marks, @queue.held_back.has(row.employee_id)) is :at_once
  })

  live total = @queue.rows.sum(row => row.cost)

  <title>"To review"</title>
  <header>
    <hgroup>
      <h1>"To review"</h1>
      if not @queue.rows.is_empty() {
        <p>"{@queue.rows.size.with_noun("claim", "claims")} for {kroner_text(@total)} in all"</p>
      }
    </hgroup>
    <AcceptRoutine rows={@routine}/>
  </header>
  if not @queue.gaps.is_empty() { <MissingPrices gaps={@queue.gaps}/> }
  if not @queue.held_back.is_empty() { <HeldBack names={@queue.held_back.values().sorted()}/> }
  <FindBox/>
  if @queue.rows.is_empty() {
    <div class="empty"><Icon name={icons.check_check}/><p>"No claims are waiting for you."</p></div>
  } else {
    // The usual toolbar would let a clerk hide the range.
    <div class="row">
      <data_table.Filter table={@table} field="employee"/>
      <data_table.Filter table={@table} field="standing"/>
    </div>
    <data_table.Table table={@table} label="Waiting claims" class="queue" cell={ClaimCell}/>
    <data_table.Footer table={@table}/>
  }
}

// This is only given the rows on the table's current page, so each range is in view.
view AcceptRoutine(rows: List<ClaimRow>) {
  live decision = calls.deciding_on(rows)

  action accept() {
    skip if running

    count = rows.size.with_noun("claim", "claims")
    question = "Accept {count} for {kroner_text(rows.sum(row => row.cost))}?"
    detail = "They go on this month's payroll list, and that can't be undone."
    if await dialog.confirm(question, detail, accept: "Accept") {
      await Server.review.accept_routine(@decision.seen)
      toasts.show("Accepted {count}.", kind: :success)
    }
  }

  if not rows.is_empty() {
    <button class="primary" on.click={accept()}>"Accept {rows.size} within range"</button>
  }
}

const max_links = 6

view MissingPrices(gaps: List<Gap>) {
  <p class="alert warning row gaps">
    <b>"Prices are missing for"</b>
    for i, gap in gaps[..min(gaps.size, max_links)] key i {
      <a href="/prices/{gap.area.name}/{gap.day}">"{oslo.day_text(gap.day)} in {gap.area.code}"</a>
    }
    if gaps.size > max_links { "and {gaps.size - max_links} more" }
  </p>
}

view HeldBack(names: List<Text>) {
  <p class="alert held-back">
    <span>
      <b>"Held back for missing prices:"</b>
      " {names.map(name => "{name}'s").join(", ")} claims."
      " Until all of an employee's waiting claims have prices, each has to be accepted on its own page."
    </span>
  </p>
}

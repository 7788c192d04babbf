// Where an employee hands in a claim, or corrects one.
import editing { Draft }
import router
import widgets/toasts
import ../../share/oslo { Day }
import ../../src/claim_page { ClaimPage }
import ../../src/claims
import ../../src/entry { Entry }
import ./claim_form { EntryFields, EntryPreview }
import ./form_dates { FormDates }
import ./layout { BackLink, Shell }

// Most sessions run through one night.
fn suggest_night(edit draft: Draft<Entry>, now: Moment) {
  evening = oslo.date_of(now).plus_days(-1)
  if evening is some(date) and Day.of(date) is some(first) { draft.plugged_in.day.set(first) }
  suggest_morning(edit draft)
}

fn suggest_morning(edit draft: Draft<Entry>) {
  if draft.plugged_in.day.value()?.plus_days(1) is some(next) and Day.of(next) is some(last) {
    draft.unplugged.day.set(last)
  }
}

view NewClaim() at "/claims/new" in Shell {
  var unfinished = form_dates.load()
  var opened_at = @unfinished?.opened_at else Clock.now()
  var draft = Draft<Entry>.blank().preset((edit new) => suggest_night(edit new, @opened_at))
  var has_typing = false
  var has_chosen_last_day = false
  live dates = FormDates {
    opened_at: @opened_at,
    first: @draft.plugged_in.day.text(),
    last: @draft.unplugged.day.text(),
    has_chosen_last_day: @has_chosen_last_day,
  }

  live first_day = @draft.plugged_in.day.value()

  // If the field's own handler did this, its date wouldn't come back after a reload or Back.
  task follow_first_day {
    restart on @first_day

    if not @has_chosen_last_day { suggest_morning(edit @draft) }
  }

  task keep_dates {
    run while @has_typing
    restart on @dates

    form_dates.save(@dates)
  }

  // The page puts any typing back as soon as the form is drawn. If there's none, it starts afresh.
  task put_dates_back {
    left = @unfinished else return
    await sleep(0s)
    if @has_typing {
      editing.enter(edit @draft.plugged_in.day, left.first)
      editing.enter(edit @draft.unplugged.day, left.last)
      @has_chosen_last_day = left.has_chosen_last_day
    } else {
      @opened_at = Clock.now()
    }
  }

  <title>"New claim"</title>
  <BackLink href="/claims">"My claims"</BackLink>
  <header>
    <hgroup>
      <h1>"New claim"</h1><p>"Use the figures from your charger's app, in Norwegian time."</p>
    </hgroup>
  </header>
  <form
    class="with-form"
    edits={edit @draft}
    key={@opened_at}
    on.input={@has_typing = true}
    on.submit={
      _ = await Server.claims.hand_in(form)
      @has_typing = false
      form_dates.save(none)
      form.reset()
      toasts.show("Your claim has been handed in.", kind: :success)
      router.push("/claims")
    }
  >
    <EntryFields
      draft={edit @draft}
      remark_label="Comment (optional)"
      on.change_last_day={@has_chosen_last_day = true}
    />
    <EntryPreview id="" draft={@draft}/>
    <footer><button class="primary">"Hand in"</button></footer>
  </form>
}

view CorrectClaim(id: Text) at "/claims/{id}/correct" in Shell {
  live page = await Server.claim_page.open(id)

  <title>"Correct a claim"</title>
  <BackLink href="/claims/{id}">"The claim"</BackLink>
  <h1>"Correct a claim"</h1>
  if @page.refusal_to_change is some(reason) {
    <p class="alert warning">{reason}</p>
  } else {
    if @page.history.last() is some(step) and step.stage is :returned {
      <p class="alert warning">"{step.by_name} returned it: {step.remark}"</p>
    }
    <Correction page={@page}/>
  }
}

view Correction(page: ClaimPage) {
  live id = page.row.id
  var draft = Draft.of(page.entry)

  // These are in the form's key, so that its typing isn't put back under other dates.
  var opened_for = (page.entry.plugged_in.day, page.entry.unplugged.day)

  <form
    class="with-form"
    edits={edit @draft}
    key={(@id, @opened_for)}
    on.submit={
      await Server.claims.correct(@id, form)
      toasts.show("Your claim has been handed in again.", kind: :success)
      router.push("/claims/{@id}")
    }
  >
    <EntryFields draft={edit @draft} remark_label="Reply (optional)" on.change_last_day={}/>
    <EntryPreview id={@id} draft={@draft}/>
    <footer>
      <button type="button" on.click={router.push("/claims/{@id}")}>"Cancel"</button>
      <button class="primary">"Hand in again"</button>
    </footer>
  </form>
}

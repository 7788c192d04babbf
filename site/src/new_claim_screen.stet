// Where an employee hands in a claim.
//
// After a reload or Back, the page puts back what was typed by itself. It doesn't put back a date
// that the form suggested, nor one that was typed and came out the same. So the form keeps its own
// dates in the browser, or the figures would come back under another night.
import editing { Draft }
import json { Json }
import page
import router
import time { Date }
import widgets/toasts
import ../../share/oslo { Day }
import ../../src/claims
import ../../src/entry { Entry }
import ./claim_form { EntryFields, EntryPreview }
import ./layout { BackLink, Shell }

// One new claim's form, which can be opened again just as it first was, as the page needs to put
// typing back. Each has a key of its own, so that no other's typing comes back beside its dates.
// It has `dates` once something has been typed in it.
data Sheet { key: Text, suggested: Date, dates: Dates? = none }

// What the two fields read.
data Dates { first: Text, last: Text, has_chosen_last_day: Bool }

// Most sessions run through one night, and are handed in the day after.
fn Sheet.afresh() -> Sheet {
  today = oslo.date_of(Clock.now())
  Sheet { key: page.uuid(), suggested: today.plus_days(-1) else today }
}

view NewClaim() at "/claims/new" in Shell {
  var sheet = load_unfinished() else Sheet.afresh()

  <title>"New claim"</title>
  <BackLink href="/claims">"My claims"</BackLink>
  <header>
    <hgroup>
      <h1>"New claim"</h1><p>"Use the figures from your charger's app, in Norwegian time."</p>
    </hgroup>
  </header>
  <NewClaimForm key={@sheet.key} sheet={@sheet} on.nothing_came_back={@sheet = Sheet.afresh()}/>
}

view NewClaimForm(sheet: Sheet, on.nothing_came_back) {
  var draft = Draft<Entry>.blank().preset((edit new) => suggest_night(edit new, sheet.suggested))
  var to_put_back = sheet.dates
  var has_typing = false
  var has_chosen_last_day = false
  live dates = Dates {
    first: @draft.plugged_in.day.text(),
    last: @draft.unplugged.day.text(),
    has_chosen_last_day: @has_chosen_last_day,
  }

  // All that happens to the dates, in order. It's a task, since a date that a field's own handler
  // had changed wouldn't come back after a reload or Back.
  task mind_dates {
    restart on (@dates, @has_typing)

    if @to_put_back is some(kept) {
      if not @has_typing {
        // Typing that comes back meanwhile restarts the task.
        await give_typing_time_to_come_back()
        on.nothing_came_back()
        return
      }

      editing.enter(edit @draft.plugged_in.day, kept.first)
      editing.enter(edit @draft.unplugged.day, kept.last)
      @has_chosen_last_day = kept.has_chosen_last_day
      @to_put_back = none
    }

    if not @has_chosen_last_day { suggest_morning(edit @draft) }
    if @has_typing { keep_unfinished(Sheet { ..sheet, dates: @dates }) }
  }

  <form
    class="with-form"
    edits={edit @draft}
    key={sheet.key}
    on.input={@has_typing = true}
    on.submit={
      _ = await Server.claims.hand_in(form)
      @has_typing = false
      keep_unfinished(none)
      form.reset()
      toasts.show("Your claim has been handed in.", kind: :success)
      router.push("/claims")
    }
  >
    <EntryFields
      draft={edit @draft}
      remark_label="Comment (optional)"
      on.change_last_day={@has_chosen_last_day = true}
    />
    <EntryPreview id="" draft={@draft}/>
    <footer><button class="primary">"Hand in"</button></footer>
  </form>
}

// The page doesn't say when it has no typing to put back. It takes a few milliseconds to find out,
// and on a slow device a few turns however long they last, so one sleep wouldn't do.
fn give_typing_time_to_come_back() {
  for _ in 0..10 { await sleep(5ms) }
}

fn suggest_night(edit draft: Draft<Entry>, evening: Date) {
  if Day.of(evening) is some(first) { draft.plugged_in.day.set(first) }
  suggest_morning(edit draft)
}

fn suggest_morning(edit draft: Draft<Entry>) {
  if draft.plugged_in.day.value()?.plus_days(1) is some(next) and Day.of(next) is some(last) {
    draft.unplugged.day.set(last)
  }
}

Sheet is Json
Dates is Json

// Nothing here clears it at sign-out. Stet keeps each account's storage apart, and erases it then.
const storage_key = "new claim's dates"

// Each tab has its own, and a new tab takes over the latest, since that one's may have been closed.
fn load_unfinished() -> Sheet? {
  text = Storage.get(:session, storage_key) else try Storage.get(:local, storage_key)
  json.try_decode<Sheet>(text)
}

// If the browser refuses, the form gets a new key next time, so its typing is only quoted.
fn keep_unfinished(sheet: Sheet?) {
  text = sheet.map(it => json.encode(it))
  _ = Storage.set(:session, storage_key, text)
  _ = Storage.set(:local, storage_key, text)
}

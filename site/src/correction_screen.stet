// Where an employee corrects a claim that was returned.
import editing { Draft }
import router
import widgets/toasts
import ../../src/claim_page { ClaimPage }
import ../../src/claims
import ./claim_form { EntryFields, EntryPreview }
import ./layout { BackLink, Shell }

view CorrectClaim(id: Text) at "/claims/{id}/correct" in Shell {
  live page = await Server.claim_page.open(id)

  <title>"Correct a claim"</title>
  <BackLink href="/claims/{id}">"The claim"</BackLink>
  <h1>"Correct a claim"</h1>
  if @page.refusal_to_change is some(reason) {
    <p class="alert warning">{reason}</p>
  } else {
    if @page.history.last() is some(step) and step.stage is :returned {
      <p class="alert warning">"{step.by_name} returned it: {step.remark}"</p>
    }
    <Correction page={@page}/>
  }
}

view Correction(page: ClaimPage) {
  live id = page.row.id
  var draft = Draft.of(page.entry)

  // These are in the form's key, so that its typing isn't put back under other dates.
  var opened_for = (page.entry.plugged_in.day, page.entry.unplugged.day)

  <form
    class="with-form"
    edits={edit @draft}
    key={(@id, @opened_for)}
    on.submit={
      await Server.claims.correct(@id, form)
      toasts.show("Your claim has been handed in again.", kind: :success)
      router.push("/claims/{@id}")
    }
  >
    <EntryFields draft={edit @draft} remark_label="Reply (optional)"/>
    <EntryPreview id={@id} draft={@draft}/>
    <footer>
      <button type="button" on.click={router.push("/claims/{@id}")}>"Cancel"</button>
      <button class="primary">"Hand in again"</button>
    </footer>
  </form>
}

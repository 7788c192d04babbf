// Where a clerk pastes whole days of prices.
import icons { Icon }
import widgets/dialog
import widgets/toasts
import ../../share/units { Area }
import ../../src/prices

// `start` is what the field begins with.
pub view PasteButton(area: Area, start: Str = "") {
  var is_open = false

  <button on.click={@is_open = true}><Icon name={icons.clipboard_paste}/>"Paste prices"</button>
  if @is_open {
    <PasteDialog area={area} start={start} on.close={@is_open = false}/>
  }
}

view PasteDialog(area: Area, start: Str, on.close) {
  <dialog.Dialog aria-label="Paste prices for {area.label()}" on.close={on.close()}>
    <h2>"Paste prices for {area.label()}"</h2>
    // allow(unchecked-edit): it only suggests a date, and pasting never replaces a price.
    <form
      on.submit={
        days = await Server.prices.paste(area, form)
        toasts.show("Saved the prices for {days.with_noun("day", "days")}.", kind: :success)
        on.close()
      }
    >
      <p class="muted">
        "Give a date, and then each hour's price from midnight on, in øre per kWh. They can run across or down, for as many days as you like."
      </p>
      <label>
        "Dates and prices"
        <textarea
          name="text"
          class="pasted"
          placeholder="01.03.2027  81,25  78,10  74,96  …"
          value={start}
          required
        ></textarea>
      </label>
      <footer>
        <button type="button" on.click={on.close()}>"Cancel"</button>
        <button class="primary">"Add prices"</button>
      </footer>
    </form>
  </dialog.Dialog>
}

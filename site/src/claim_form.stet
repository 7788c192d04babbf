// The fields of a claim, and what they come to as they're filled in.
import calls
import editing { Draft }
import icons { Icon }
import ../../share/oslo { WallTime }
import ../../share/units { Energy, Kroner }
import ../../src/claims
import ../../src/entry { Entry }
import ./appraisal_views { NightChart, RangeSummary }
import ./layout { Field }
import ./thousands

pub view EntryFields(edit draft: Draft<Entry>, remark_label: Str, on.change_last_day) {
  <div class="card stack">
    <WallTimeFields label="Plugged in" wall={edit @draft.plugged_in}/>
    <WallTimeFields
      label="Unplugged"
      wall={edit @draft.unplugged}
      on.change_day={on.change_last_day()}
    />
    <div class="pair">
      <Field
        label="Energy (kWh)"
        inputmode="decimal"
        value={edit @draft.energy}
        form-problem={thousands.problem(@draft.energy.text())}
        required
      />
      <Field
        label="Cost (kr)"
        inputmode="decimal"
        value={edit @draft.cost}
        form-problem={thousands.problem(@draft.cost.text())}
        required
      />
    </div>
    <label>{remark_label} <textarea name="remark"></textarea></label>
  </div>
}

// The day is heard by on.input. With on.change, a reload just after would empty the form.
view WallTimeFields(label: Str, edit wall: Draft<WallTime>, on.change_day) {
  <div class="pair">
    <Field
      label="{label} on"
      type="date"
      value={edit @wall.day}
      required
      on.input={on.change_day()}
    />
    <Field label="{label} at" type="time" value={edit @wall.time} required/>
  </div>
  if @wall.value() is some(typed) and typed.happened_twice() {
    <label>
      <input type="checkbox" checked={edit @wall.is_repeat}/>
      "{label} after the clocks went back"
    </label>
  }
}

// `id` is the claim that's being corrected, or "" for a new one.
pub view EntryPreview(id: Text, draft: Draft<Entry>) {
  <div class="card stack preview">
    if draft.plugged_in.value() is some(plugged_in)
        and draft.unplugged.value() is some(unplugged)
        and draft.energy.value() is some(energy)
        and thousands.problem(draft.energy.text()) is none {
      <Answer
        id={id}
        plugged_in={plugged_in}
        unplugged={unplugged}
        energy={energy}
        cost={if thousands.problem(draft.cost.text()) is none { draft.cost.value() } else { none }}
      />
    } else {
      <div class="empty">
        <Icon name={icons.moon_star}/>
        <p>"Fill in the times and the energy to have the session checked."</p>
      </div>
    }
  </div>
}

view Answer(id: Text, plugged_in: WallTime, unplugged: WallTime, energy: Energy, cost: Kroner?) {
  live latest = Server.claims.preview(id, plugged_in, unplugged, energy)
  live preview = calls.keep_previous(@latest)

  <div class="stack" aria-busy={@preview.is_stale}>
    match @preview.value {
      none => <div class="skeleton"></div>
      some(:refused(reason)) => <p class="alert danger" role="status">{reason}</p>
      some(:fits) => <p class="alert success" role="status">
        "The energy fits, and the times overlap no other claim of yours."
      </p>
      some(:possible(found)) => {
        if found.range is some(range) {
          <RangeSummary range={range} cost={cost}/>
        } else {
          <p class="alert">
            "Some of these hours have no price yet. You can hand the claim in now, and a clerk will enter them."
          </p>
        }
        <NightChart hours={found.hours}/>
      }
    }
  </div>
}

// The dialog in which a volunteer copies a tariff from a bill.
import calls
import editing { Draft }
import icons { Icon }
import widgets/dialog { AlertDialog }
import ../desk
import ../edits
import ../rules/tariff { Problem, delhi }
import ../rules/tariff_entry { BandRow, StepRow, TariffEntry }
import ../words
import ./leave_guard { LeaveGuard }

pub view TariffDialog(on.close) {
  <AlertDialog class="wide" aria-labelledby="tariff-form-title" on.close={on.close()}>
    <h2 id="tariff-form-title">"Edit the tariff"</h2>
    <TariffForm saved={TariffEntry.of(desk.tariff)} on.close={on.close()}/>
  </AlertDialog>
}

view TariffForm(saved: TariffEntry, on.close) {
  var draft = Draft.of(saved)
  var problem: Problem? = none

  fn save(change: calls.Edit<TariffEntry>) {
    edits.set_tariff(change) catch Problem(refusal) {
      @problem = refusal
      return
    }

    on.close()
  }

  <LeaveGuard form_id="tariff-form"/>
  <form
    id="tariff-form"
    edits={edit @draft}
    key="tariff"
    on.input={@problem = none}
    on.submit={save(form)}
  >
    <fieldset>
      <legend>"Price steps"</legend>
      <p class="note">"Each price is only for the units within its step."</p>
      <StepFields steps={edit @draft.steps}/>
    </fieldset>
    <div class="charges">
      <label>
        "Price after the last step, ₹" <input inputmode="decimal" value={edit @draft.top_rate}/>
      </label>
      <label>
        "Surcharges and tax, %" <input inputmode="decimal" value={edit @draft.surcharge}/>
      </label>
      <label>
        "Fixed charges a month, ₹" <input inputmode="decimal" value={edit @draft.fixed}/>
      </label>
    </div>
    <p class="note">
      "Surcharges and tax are added to the energy charges. Count any that are on the fixed charges as part of those."
    </p>
    <fieldset>
      <legend>"Subsidy"</legend>
      <p class="note">
        "One unit past a cutoff, and the whole bill gets the next band's subsidy, or none."
      </p>
      <BandFields bands={edit @draft.bands}/>
    </fieldset>
    <footer>
      if @problem is some(refusal) {
        <p class="alert danger" role="alert">{explain(refusal)}</p>
      }
      <button
        type="button"
        class="ghost"
        on.click={
          @draft.set(TariffEntry.of(delhi()))
          @problem = none
        }
      >
        "Fill in the Delhi example"
      </button>
      <button type="button" class="end" on.click={on.close()}>"Cancel"</button>
      <button class="primary">"Save"</button>
    </footer>
  </form>
}

fn explain(problem: Problem) -> Text {
  match problem {
    :step_out_of_order(units) => "Two price steps end at {words.units(units)}."
    :cutoff_out_of_order(units) => "Two subsidy bands end at {words.units(units)}."
    :subsidy_grows(units) => "The band up to {words.units(units)} is more generous than the one below it. Its percentage and its limit can't be higher, and it can't be the first to waive fixed charges."
  }
}

// A row's key only has to differ from the others in the form.
fn new_row_id() -> Int { Random.below(1 << 50) }

view StepFields(edit steps: Draft<List<StepRow>>) {
  <div class="rows" tabindex="-1">
    for at, row in @steps {
      <div class="step">
        <label>
          <span>"Up to, in units"</span>
          <input
            inputmode="numeric"
            aria-label="Step {at + 1}: up to, in units"
            value={edit @steps[at].step.up_to}
          />
        </label>
        <label>
          <span>"₹ a unit"</span>
          <input
            inputmode="decimal"
            aria-label="Step {at + 1}: ₹ a unit"
            value={edit @steps[at].step.rate}
          />
        </label>
        <RemoveButton label="Remove step {at + 1}" on.press={_ = @steps.remove(at)}/>
      </div>
    }
  </div>
  <button type="button" class="small" on.click={@steps.add().id.set(new_row_id())}>
    <Icon name={icons.plus}/> "Add a step"
  </button>
}

view BandFields(edit bands: Draft<List<BandRow>>) {
  <div class="rows" tabindex="-1">
    for at, row in @bands {
      <div class="band">
        <label>
          "Cutoff, units"
          <input
            inputmode="numeric"
            aria-label="Band {at + 1}: cutoff, units"
            value={edit @bands[at].band.cutoff}
          />
        </label>
        <label>
          "% off"
          <input
            inputmode="decimal"
            aria-label="Band {at + 1}: % off"
            value={edit @bands[at].band.percent}
          />
        </label>
        <label>
          "At most, ₹"
          <input
            inputmode="decimal"
            placeholder="No limit"
            aria-label="Band {at + 1}: at most, ₹"
            value={edit @bands[at].band.cap}
          />
        </label>
        <RemoveButton label="Remove band {at + 1}" on.press={_ = @bands.remove(at)}/>
        <label class="waiver">
          <input
            type="checkbox"
            aria-label="Band {at + 1}: waives the fixed charges too"
            checked={edit @bands[at].band.waives_fixed}
          />
          "Waives the fixed charges too"
        </label>
      </div>
    }
  </div>
  <button type="button" class="small" on.click={@bands.add().id.set(new_row_id())}>
    <Icon name={icons.plus}/> "Add a band"
  </button>
}

view RemoveButton(label: Str, on.press) {
  <button type="button" class="ghost icon" aria-label={label} on.click={on.press()}>
    <Icon name={icons.x}/>
  </button>
}

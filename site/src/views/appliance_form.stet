// The dialogs that add an appliance and change one.
import calls
import editing { Draft }
import form_state
import widgets/dialog { AlertDialog }
import ../desk
import ../edits
import ../rules/household { Appliance, unused_name }
import ../rules/kinds { Kind }
import ../words
import ./kind_icon { KindIcon }
import ./leave_guard { LeaveGuard }

pub view AddDialog(on.close) {
  var started: Appliance? = none
  var has_no_room = false

  fn start(kind: Kind) {
    name = unused_name(kind.label, desk.home.appliances.map(other => other.name))
    @started = Appliance { ..kind.typical(0), name }
  }

  fn add(appliance: Appliance) {
    if edits.add_appliance(appliance) { on.close() } else { @has_no_room = true }
  }

  <AlertDialog aria-labelledby="add-title" on.close={on.close()}>
    <h2 id="add-title">"Add an appliance"</h2>
    if @started is some(appliance) {
      <ApplianceForm
        appliance={appliance}
        on.save={add(form_state.typed(value).trimmed())}
        on.cancel={on.close()}
      >
        <button type="button" class="ghost" on.click={@started = none}>"Back"</button>
      </ApplianceForm>
      if @has_no_room {
        <p class="alert danger" role="alert">"This home's list is full."</p>
      }
    } else {
      <div class="kinds">
        for kind in Kind.all {
          <button class="plain" class.cooling={kind.is_cooling} on.click={start(kind)}>
            <span class="tile"><KindIcon kind={kind}/></span>
            {kind.label}
          </button>
        }
      </div>
      <footer><button on.click={on.close()}>"Cancel"</button></footer>
    }
  </AlertDialog>
}

pub view EditDialog(appliance: Appliance, on.close) {
  <AlertDialog aria-labelledby="edit-title" on.close={on.close()}>
    <h2 id="edit-title">"Edit {appliance.name}"</h2>
    <ApplianceForm
      appliance={appliance}
      on.save={
        edits.edit_appliance(appliance.id, value)
        on.close()
      }
      on.cancel={on.close()}
    >
      <button
        type="button"
        class="ghost danger"
        on.click={
          edits.remove_appliance(appliance.id)
          on.close()
        }
      >
        "Remove"
      </button>
    </ApplianceForm>
  </AlertDialog>
}

// The children are extra buttons, for the start of the footer.
view ApplianceForm(
  appliance: Appliance,
  children: view(),
  on.save: calls.Edit<Appliance>,
  on.cancel,
) {
  var draft = Draft.of(appliance)

  <LeaveGuard form_id="appliance-form"/>
  <form id="appliance-form" edits={edit @draft} key={appliance.id} on.submit={on.save(form)}>
    <label>"Name" <input autofocus maxlength="40" value={edit @draft.name}/></label>
    <div class="figures">
      <label>"Watts each" <input inputmode="numeric" value={edit @draft.watts}/></label>
      <label>"How many" <input inputmode="numeric" value={edit @draft.count}/></label>
      <label>"Hours a day" <input inputmode="decimal" value={edit @draft.hours}/></label>
    </div>
    <p class="note">
      "Give the average watts while it's on. A fridge or an air conditioner rests between bursts, so that's less than its label says."
    </p>
    <label>
      <input type="checkbox" checked={edit @draft.is_cooling}/> "Plan its hours as cooling"
    </label>
    if @draft.value() is some(entered) {
      <output>
        "That's {words.in_units(Appliance { ..entered, is_on: true }.energy(desk.home.days))} units a month."
      </output>
    }
    <footer>
      children()
      <button type="button" class="end" on.click={on.cancel()}>"Cancel"</button>
      <button class="primary">"Save"</button>
    </footer>
  </form>
}

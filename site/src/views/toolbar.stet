// The bar that chooses a household, and keeps its bill in sight while the page scrolls.
import calls
import editing { Draft }
import form_state
import icons { Icon }
import widgets/dialog { Dialog }
import widgets/menus { Menu, MenuItem }
import ../desk
import ../edits
import ../history
import ../store
import ../rules/curve { tone_at }
import ../rules/household { Name, unused_name }
import ../words
import ./leave_guard { LeaveGuard }
import ./tariff_form { TariffDialog }

type Naming = new | copy_of_this | rename

pub view Toolbar() {
  var naming: Naming? = none
  var is_editing_tariff = false

  // A copy or a new name is for the open household, and goes if that does.
  task close_orphaned_form {
    restart on desk.who

    if @naming != some(:new) { @naming = none }
  }

  <div id="toolbar">
    <select aria-label="Household" value={desk.home.id} on.change={desk.open_household(value)}>
      for home in desk.households { <option value={home.id}>{home.name}</option> }
    </select>
    <button class="primary wide-only" on.click={@naming = :new}>
      <Icon name={icons.plus}/> "New household"
    </button>
    <button class="wide-only" on.click={@is_editing_tariff = true}>
      <Icon name={icons.receipt_indian_rupee}/> "Tariff"
    </button>
    <Menu aria-label="More for this household" class="ghost icon">
      view label() { <Icon name={icons.ellipsis}/> }
      <MenuItem on.click={@naming = :new}>"Start a new one"</MenuItem>
      <MenuItem on.click={@naming = :copy_of_this}>"Make a copy"</MenuItem>
      <MenuItem on.click={@naming = :rename}>"Rename"</MenuItem>
      <MenuItem on.click={print_handout()}>"Print a handout"</MenuItem>
      <MenuItem class="danger" on.click={ask_to_remove()}>"Remove this household"</MenuItem>
    </Menu>
    <button
      class="ghost icon"
      aria-label="Undo"
      data-tip="Undo"
      disabled={not history.can_undo}
      on.click={history.undo_step()}
    >
      <Icon name={icons.undo_2}/>
    </button>
    <button
      class="ghost icon"
      aria-label="Redo"
      data-tip="Redo"
      disabled={not history.can_redo}
      on.click={history.redo_step()}
    >
      <Icon name={icons.redo_2}/>
    </button>
    <output class="glance" data-tone={tone_at(desk.tariff, desk.bill.units).name}>
      <b>{words.rupees(desk.bill.total())}</b> " " <small>{words.units(desk.bill.units)}</small>
    </output>
    if @is_editing_tariff { <TariffDialog on.close={@is_editing_tariff = false}/> }
    if @naming is some(purpose) {
      <NameDialog purpose={purpose} on.close={@naming = none}/>
    }
  </div>
}

// The menu has to have closed before the browser takes its picture of the page.
action print_handout() {
  skip if running

  await next_draw()
  Window.print()
}

action ask_to_remove() {
  skip if running

  shown = desk.who
  store.catch_up()
  if desk.who != shown { return }
  named = desk.home
  kept = named.months.kept.size
  is_agreed = (named.appliances.is_empty() and kept == 0)
    or await dialog.confirm(
      "Remove “{named.name}”?",
      detail: if kept == 0 {
        "Its appliances and their hours will go with it."
      } else {
        "Its {kept.with_noun("kept month", "kept months")} will go with it, and so will any appliances."
      },
      accept: "Remove",
      is_destructive: true,
    )
  if is_agreed { edits.remove_household(named) }
}

// Another tab has removed, replaced or renamed the household.
task drop_orphaned_question {
  restart on desk.who, desk.home.name

  ask_to_remove.stop()
}

data NameEntry { name: Name }

fn offered_name(purpose: Naming) -> Name {
  taken = desk.households.map(home => home.name)
  match purpose {
    :new => unused_name("New household", taken)
    :copy_of_this => unused_name(desk.home.name, taken)
    :rename => desk.home.name
  }
}

view NameDialog(purpose: Naming, on.close) {
  var draft = Draft.of(NameEntry { name: offered_name(purpose) })

  fn save(change: calls.Edit<NameEntry>) {
    name = form_state.typed(change).name.trim()
    match purpose {
      :new => edits.add_household(name)
      :copy_of_this => edits.copy_household(name)
      :rename => edits.rename_household(name)
    }

    on.close()
  }

  <Dialog aria-labelledby="name-title" on.close={on.close()}>
    <h2 id="name-title">"Name the household"</h2>
    <LeaveGuard form_id="name-form"/>
    <form id="name-form" edits={edit @draft} key="name" on.submit={save(form)}>
      <label>
        "Name"
        <input autofocus maxlength="60" value={edit @draft.name}/>
      </label>
      <p class="note">"A flat number will do. It stays in this browser."</p>
      <footer>
        <button type="button" on.click={on.close()}>"Cancel"</button>
        <button class="primary">"Save"</button>
      </footer>
    </form>
  </Dialog>
}

// The page's state. The workbook is saved in the browser, and every figure is derived from it.
import storage
import extra/undo
import ./rules/cooling { Machines, with_hours }
import ./rules/household { Appliance, Days, Hours, Household, Name }
import ./rules/sharing { Statement }
import ./rules/tariff { Tariff }
import ./rules/workbook { Workbook }

// Undoing a change also opens the household that was showing when it was made.
data Snapshot { book: Workbook, open_id: Int }

var history = undo.History<Snapshot>.new(100)

// The machines whose slider is being dragged. A whole drag is one step to undo.
var sliding: Machines? = none

// Undo would erase what another tab has saved, so that ends the history.
live store = storage.slot("workbook", workbook.example(), on.outside_change: forget_history())

// Each tab has its own household open, so that two can be compared.
live open_id = storage.slot("open-household", 1, area: :tab)

pub live households = @store.value.households
pub live tariff = @store.value.tariff
pub live home = @store.value.household(@open_id.value)
pub live statement = Statement(@tariff, @home)
pub live bill = @statement.bill
pub live is_unreadable = @store.is_unreadable
pub live can_undo = @history.can_undo()
pub live can_redo = @history.can_redo()

fn snapshot() -> Snapshot { Snapshot { book: @store.value, open_id: @home.id } }

fn begin_step() {
  @history.record(snapshot())
  @sliding = none
}

fn forget_history() {
  @history.clear()
  @sliding = none
}

fn restore(state: Snapshot) {
  @store.set(state.book)
  open_household(state.open_id)
  @sliding = none
}

pub fn undo_step() {
  var state = snapshot()
  if @history.undo(edit state) { restore(state) }
}

pub fn redo_step() {
  var state = snapshot()
  if @history.redo(edit state) { restore(state) }
}

fn save_home(changed: Household) {
  if changed == @home { return }
  begin_step()
  @store.change(book => book.put_household(changed))
}

pub fn set_tariff(entered: Tariff) {
  if entered == @tariff { return }
  begin_step()
  @store.change(book => book.tariff = entered)
}

pub fn open_household(id: Int) {
  @open_id.set(id)
  @sliding = none
}

// Adds a household like this one, and opens it. Its id comes from the newest saved workbook, since
// another tab may have just added one too.
pub fn add_household(like: Household) {
  begin_step()
  open_household(@store.change(book => book.add_household(like)))
}

pub fn remove_household() {
  id = @home.id
  begin_step()
  @store.change(book => book.remove_household(id))
  open_household(@households[0].id)
}

pub fn rename_household(name: Name) { save_home(@home.with_name(name)) }

pub fn set_days(days: Days) { save_home(@home.with_days(days)) }

pub fn set_hours(machines: Machines, hours: Hours) { save_home(with_hours(@home, machines, hours)) }

pub fn slide_hours(machines: Machines, hours: Hours) {
  if @sliding != some(machines) { begin_step() }
  @sliding = machines
  changed = with_hours(@home, machines, hours)
  @store.change(book => book.put_household(changed))
}

pub fn end_slide() { @sliding = none }

pub fn change_appliance(appliance: Appliance) { save_home(@home.with_changed(appliance)) }

// Returns false if the home has no room for it.
pub fn add_appliance(appliance: Appliance) -> Bool {
  save_home(@home.with_added(appliance) else return false)
  true
}

pub fn remove_appliance(id: Int) { save_home(@home.with_removed(id)) }

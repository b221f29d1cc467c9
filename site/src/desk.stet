// The page's state. Every figure is derived from the workbook in store.stet.
import calls
import form_state
import storage
import extra/undo
import ./store
import ./rules/cooling { Machines, with_hours, with_most_hours }
import ./rules/household { Appliance, Days, Hours, Household, Identity, Name, Reading }
import ./rules/meter { missing_load, units_left_out }
import ./rules/sharing { Statement }
import ./rules/tariff { Units }
import ./rules/tariff_entry { TariffEntry }
import ./rules/timer { TimerStep }
import ./rules/workbook { Workbook }

// Undo and Redo open the household that they change. If there's none, as with the tariff, they open
// the one that was showing when the snapshot was taken.
data Snapshot { book: Workbook, open_id: Int }

type Run = hours(Machines) | reading
type NoRoom {}

var history = undo.History<Snapshot>.new(100)

// What's being slid or typed. A whole drag is one step to undo, and so is a whole run of keys,
// which would otherwise push every earlier step out of the history.
var running: Run? = none

var is_dragging = false

// The open reading, while a drag that hasn't been let go has the list at or above it. That can't be
// saved, so it's held here, and saved again if the drag comes back below it.
var passed_reading: (Identity, Reading)? = none

// Bringing a month back also empties a closed reading, which only the meter's field holds.
pub var times_brought_back = 0

// Each tab has its own household open, so that two can be compared.
live open_id = storage.slot("open-household", 1, area: :tab, shows_notice: false)

pub live households = store.book.households
pub live tariff = store.book.tariff
live saved_home = store.book.household(@open_id.value)

// Whatever is begun for the open household has to be keyed by this, and not by its id.
pub live who = @saved_home.identity()

live held_reading: Reading? = if @passed_reading is some((owner, units)) and owner == @who {
  units
} else {
  none
}

pub live home = @saved_home.or_reading(@held_reading)
pub live statement = Statement(@tariff, @home)
pub live bill = @statement.bill
pub live left_out = units_left_out(@home)
pub live can_undo = @history.can_undo()
pub live can_redo = @history.can_redo()

// A removed household's id can be given to a later one, so this tab mustn't go on holding it.
task settle_on_household {
  run while @open_id.value != @home.id

  open_household(@home.id)
}

fn snapshot() -> Snapshot { Snapshot { book: store.book, open_id: @home.id } }

fn begin_step() {
  @history.record(snapshot())
  end_run()
}

fn end_run() {
  @running = none
  @passed_reading = none
}

pub fn forget_history() {
  @history.clear()
  @running = none
}

// This does nothing if another tab has saved, even one that hasn't been heard yet.
fn restore(state: Snapshot) {
  seen = store.book
  is_restored = store.change(book => {
    if book != seen { return false }
    book = state.book
    true
  })

  if is_restored { open_household(state.book.id_to_show(seen, state.open_id)) }
  end_run()
}

pub fn undo_step() {
  var state = snapshot()
  if @history.undo(edit state) { restore(state) }
}

pub fn redo_step() {
  var state = snapshot()
  if @history.redo(edit state) { restore(state) }
}

fn change_home<E>(change: pure fn(Household) -> Household fails E) fails E {
  if change(@home) == @home { return }
  begin_step()
  store.change_home(@who, (it, _) => change(it))
}

fn continue_run(run: Run) {
  if @running != some(run) { begin_step() }
  @running = run
}

// Like `edit_appliance`, this fails if the form didn't show what's saved, and the form stays open.
pub fn set_tariff(form: calls.Edit<TariffEntry>) {
  if form_state.typed(form).finish() == @tariff { return }
  begin_step()
  store.change(book => book.tariff = form.over(TariffEntry.of(book.tariff)).finish())
}

pub fn open_backup(backup: Workbook) {
  book = store.book.replaced_by(backup, Clock.now().ms())
  if book != store.book { begin_step() }
  store.overwrite(book)
}

pub fn open_household(id: Int) {
  @open_id.set(id)
  end_run()
}

pub fn add_household(name: Name) {
  begin_step()
  open_household(store.change(book => book.add_household(Household(0, name))))
}

pub fn copy_household(name: Name) {
  shown = @home
  begin_step()
  open_household(
    store.change(
      book => book.add_household((book.find_same(shown.identity()) else shown).with_name(name))
    )
  )
}

// This does nothing unless the household still has the name by which it was asked about.
pub fn remove_household(named: Household) {
  begin_step()
  is_removed = store.change(book => {
    if book.find_same(named.identity())?.name != named.name { return false }
    book.remove_household(named.id)
    true
  })

  if is_removed { open_household(@households[0].id) }
}

pub fn rename_household(name: Name) { change_home(it => it.with_name(name)) }

pub fn set_days(days: Days) { change_home(it => it.with_days(days)) }

pub fn set_timer_step(step: TimerStep) { change_home(it => it.with_timer_step(step)) }

// The hours are worked out afresh, since the home may have changed since its card was drawn.
pub fn use_hours_for(machines: Machines, limit: Units) {
  change_home(it => with_most_hours(it, machines, limit))
}

pub fn slide_hours(machines: Machines, hours: Hours) {
  if with_hours(@home, machines, hours) == @home { return }
  (shown, passed) = (@who, @held_reading)
  continue_run(:hours(machines))
  slid = store.change_home(shown, (it, _) => with_hours(it.or_reading(passed), machines, hours))
  @passed_reading = if slid is some(now) and now.has_reached_reading() {
    now.reading.map(units => (shown, units))
  } else {
    none
  }
}

pub fn begin_drag() {
  end_run()
  @is_dragging = true
}

// The hours are where they'll stay, so a reading that they've passed is closed. A run of keys
// finishes an edit at each press, though it's all one step.
pub fn finish_slide() {
  @is_dragging = false
  @passed_reading = none
}

// A control only loses the focus to a slider once the drag's first move has been made.
pub fn leave_control() {
  if not @is_dragging { end_run() }
}

pub fn type_reading(reading: Reading?) {
  if @home.with_reading(reading).settled() == @home { return }
  continue_run(:reading)
  store.change_home(@who, (it, _) => it.with_reading(reading))
}

pub fn switch_appliance(id: Int, is_on: Bool) {
  change_home(it => it.with_changed(Appliance { ..it.find(id) else return it, is_on }))
}

pub fn edit_appliance(id: Int, form: calls.Edit<Appliance>) {
  change_home(it => it.with_changed(form.over(it.find(id) else return it).trimmed()))
}

// Returns false if the home has no room for it.
pub fn add_appliance(appliance: Appliance) -> Bool {
  change_home(it => it.with_added(appliance) else fail NoRoom {}) catch NoRoom(_) { return false }
  true
}

pub fn add_missing_load(name: Name) {
  change_home(it => it.with_added(missing_load(it, name) else return it) else it)
}

pub fn remove_appliance(id: Int) { change_home(it => it.with_removed(id)) }

// This fails with a `months.Refusal`, which may come from what another tab has only just saved.
pub fn keep_month(name: Name, may_replace: Bool) {
  _ = @home.with_kept(name, @tariff, may_replace)
  begin_step()
  store.change_home(@who, (it, newest_tariff) => it.with_kept(name, newest_tariff, may_replace))
}

pub fn remove_month(name: Name) { change_home(it => it.with_month_removed(name)) }

pub fn bring_back(name: Name) {
  change_home(it => it.with_brought_back(name))
  @times_brought_back += 1
}

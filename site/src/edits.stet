// Every change that a volunteer can make. Each looks at what the desk shows to decide whether it's
// a step to undo. What it saves is worked out afresh inside the store, from the newest workbook.
import calls
import form_state
import ./desk
import ./gesture
import ./history
import ./store
import ./rules/cooling { Machines, with_hours, with_most_hours }
import ./rules/household { Appliance, Days, Hours, Household, Name, Reading }
import ./rules/meter { missing_load }
import ./rules/tariff { Units }
import ./rules/tariff_entry { TariffEntry }
import ./rules/timer { TimerStep }
import ./rules/workbook { Workbook }

type NoRoom {}

fn change_home<E>(change: pure fn(Household) -> Household fails E) fails E {
  if change(desk.home) == desk.home { return }
  history.begin_step()
  store.change_household(desk.who, (it, _) => change(it))
}

// Like `edit_appliance`, this fails if the form didn't show what's saved, and the form stays open.
pub fn set_tariff(form: calls.Edit<TariffEntry>) {
  if form_state.typed(form).finish() == desk.tariff { return }
  history.begin_step()
  store.change(book => book.tariff = form.over(TariffEntry.of(book.tariff)).finish())
}

pub fn open_backup(backup: Workbook) {
  book = store.book.replaced_by(backup, Clock.now().ms())
  if book != store.book { history.begin_step() }
  store.overwrite(book)
}

pub fn add_household(name: Name) {
  history.begin_step()
  desk.open_household(store.change(book => book.add_household(Household(0, name))))
}

pub fn copy_household(name: Name) {
  shown = desk.home
  history.begin_step()
  desk.open_household(
    store.change(
      book => book.add_household((book.find_same(shown.identity()) else shown).with_name(name))
    )
  )
}

// This does nothing unless the household still has the name by which it was asked about.
pub fn remove_household(named: Household) {
  history.begin_step()
  is_removed = store.change(book => {
    if book.find_same(named.identity())?.name != named.name { return false }
    book.remove_household(named.id)
    true
  })

  if is_removed { desk.open_household(desk.households[0].id) }
}

pub fn rename_household(name: Name) { change_home(it => it.with_name(name)) }

pub fn set_days(days: Days) { change_home(it => it.with_days(days)) }

pub fn set_timer_step(step: TimerStep) { change_home(it => it.with_timer_step(step)) }

// The hours are worked out afresh, since the home may have changed since its card was drawn.
pub fn use_hours_for(machines: Machines, limit: Units) {
  change_home(it => with_most_hours(it, machines, limit))
}

// The edit isn't finished until the slider calls `gesture.finish_edit`.
pub fn slide_hours(machines: Machines, hours: Hours) {
  if with_hours(desk.home, machines, hours) == desk.home { return }
  gesture.hold_any_passed_reading(save_hours(machines, hours))
}

pub fn enter_hours(id: Int, hours: Hours) {
  if with_hours(desk.home, :only(id), hours) != desk.home { _ = save_hours(:only(id), hours) }
  gesture.finish_edit()
}

fn save_hours(machines: Machines, hours: Hours) -> Household? {
  held = gesture.held_reading(desk.who)
  history.continue_run(:hours(machines))
  store.change_household(desk.who, (it, _) => with_hours(it.or_reading(held), machines, hours))
}

pub fn type_reading(reading: Reading?) {
  if desk.home.with_reading(reading).settled() == desk.home { return }
  history.continue_run(:reading)
  store.change_household(desk.who, (it, _) => it.with_reading(reading))
}

pub fn switch_appliance(id: Int, is_on: Bool) {
  change_home(it => it.with_changed(Appliance { ..it.find(id) else return it, is_on }))
}

pub fn edit_appliance(id: Int, form: calls.Edit<Appliance>) {
  change_home(it => it.with_changed(form.over(it.find(id) else return it).trimmed()))
}

// Returns false if the home has no room for it.
pub fn add_appliance(appliance: Appliance) -> Bool {
  change_home(it => it.with_added(appliance) else fail NoRoom {}) catch NoRoom(_) { return false }
  true
}

pub fn add_missing_load(name: Name) {
  change_home(it => it.with_added(missing_load(it, name) else return it) else it)
}

pub fn remove_appliance(id: Int) { change_home(it => it.with_removed(id)) }

// This fails with a `months.Refusal`, which may come from what another tab has only just saved.
pub fn keep_month(name: Name, may_replace: Bool) {
  _ = desk.home.with_kept(name, desk.tariff, may_replace)
  history.begin_step()
  store.change_household(
    desk.who,
    (it, newest_tariff) => it.with_kept(name, newest_tariff, may_replace),
  )
}

pub fn remove_month(name: Name) { change_home(it => it.with_month_removed(name)) }

pub fn bring_back(name: Name) { change_home(it => it.with_brought_back(name)) }

// The page's state. The workbook is saved in the browser, and every figure is derived from it.
import storage
import ./rules/cooling { Machines, with_hours }
import ./rules/household { Appliance, Days, Hours, Household, Name }
import ./rules/sharing { Statement }
import ./rules/tariff { Tariff }
import ./rules/workbook { Workbook }

live store = storage.slot("workbook", workbook.example())

// Each tab has its own household open, so that two can be compared.
live open_id = storage.slot("open-household", 1, area: :tab)

pub live households = @store.value.households
pub live tariff = @store.value.tariff
pub live home = @store.value.household(@open_id.value)
pub live statement = Statement(@tariff, @home)
pub live bill = @statement.bill

fn save_home(changed: Household) { @store.change(book => book.put_household(changed)) }

pub fn set_tariff(entered: Tariff) { @store.change(book => book.tariff = entered) }

pub fn open_household(id: Int) { @open_id.set(id) }

// Adds a household like this one, under an id of its own, and opens it.
pub fn add_household(like: Household) {
  id = @store.value.unused_id()
  save_home(Household { ..like, id })
  open_household(id)
}

pub fn remove_household() {
  id = @home.id
  @store.change(book => book.remove_household(id))
  open_household(@households[0].id)
}

pub fn rename_household(name: Name) { save_home(Household { ..@home, name }) }

pub fn set_days(days: Days) { save_home(Household { ..@home, days }) }

pub fn set_hours(appliance: Appliance, hours: Hours) {
  change_appliance(Appliance { ..appliance, hours, is_on: true })
}

pub fn switch(appliance: Appliance, is_on: Bool) {
  change_appliance(Appliance { ..appliance, is_on })
}

pub fn change_appliance(appliance: Appliance) { save_home(@home.with_changed(appliance)) }

// Returns false if the home has no room for it.
pub fn add_appliance(appliance: Appliance) -> Bool {
  save_home(@home.with_added(appliance) else return false)
  true
}

pub fn remove_appliance(id: Int) { save_home(@home.with_removed(id)) }

pub fn set_cooling(machines: Machines, hours: Hours) {
  save_home(with_hours(@home, machines, hours))
}

// The page's state. The workbook is saved in the browser, and every figure is derived from it.
import storage
import ./rules/cooling { Machines, with_hours }
import ./rules/household { Appliance, Hours, Household }
import ./rules/sharing { Statement }
import ./rules/tariff { Tariff }
import ./rules/workbook { Workbook }

live store = storage.slot("workbook", workbook.example())

pub live tariff = @store.value.tariff
pub live home = @store.value.household(1)
pub live statement = Statement(@tariff, @home)
pub live bill = @statement.bill

fn save_home(changed: Household) { @store.change(book => book.put_household(changed)) }

pub fn set_tariff(entered: Tariff) { @store.change(book => book.tariff = entered) }

pub fn set_hours(appliance: Appliance, hours: Hours) {
  change_appliance(Appliance { ..appliance, hours, is_on: true })
}

pub fn switch(appliance: Appliance, is_on: Bool) {
  change_appliance(Appliance { ..appliance, is_on })
}

pub fn change_appliance(appliance: Appliance) { save_home(@home.with_changed(appliance)) }

// Returns false if the home has no room for it.
pub fn add_appliance(appliance: Appliance) -> Bool {
  save_home(@home.with_added(appliance) else return false)
  true
}

pub fn remove_appliance(id: Int) { save_home(@home.with_removed(id)) }

pub fn set_cooling(machines: Machines, hours: Hours) {
  save_home(with_hours(@home, machines, hours))
}

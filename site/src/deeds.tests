// The steps of each kind of edit, for tests that try them all.
import test_tabs { BrowserTab, css }
import ./steps { enter_hours, pick, start_adding }

// Every way in which the page saves.
pub type Deed =
  | switch_off
  | type_hours
  | slide_hours
  | slide_cooling
  | set_days
  | set_timer_step
  | type_reading
  | add_missing
  | add_appliance
  | edit_appliance
  | remove_appliance
  | add_household
  | copy_household
  | rename_household
  | remove_household
  | edit_tariff
  | keep_month
  | remove_month
  | bring_back
  | undo
  | redo

// Does all of the deed but its last press.
pub fn begin(tab: BrowserTab, deed: Deed) {
  match deed {
    :add_appliance => start_adding(tab, "Geyser")
    :edit_appliance | :remove_appliance => {
      tab.click("Edit Iron")
      tab.type("How many", "2")
    }
    :add_household => {
      pick(tab, "Start a new one")
      tab.type("Name", "Flat 9")
    }
    :copy_household => {
      pick(tab, "Make a copy")
      tab.type("Name", "Flat 9")
    }
    :rename_household => {
      pick(tab, "Rename")
      tab.type("Name", "Flat 9")
    }
    :remove_household => pick(tab, "Remove this household")
    :edit_tariff => {
      tab.click("Edit the tariff")
      tab.type("Surcharges and tax, %", "10")
    }
    :keep_month => {
      tab.click("Keep this month")
      tab.type("Name", "June")
    }
    :add_missing => tab.type("Units on the printed bill", "2000")
    :redo => tab.click("Undo")
    else => {}
  }
}

pub fn finish(tab: BrowserTab, deed: Deed) {
  match deed {
    :switch_off => tab.click("Iron is on")
    :type_hours => enter_hours(tab, "Iron", "2")
    :slide_hours => tab.type("Slide the hours of Iron", "2")
    :slide_cooling => tab.type("Hours of cooling", "2")
    :set_days => tab.type("Days in the month", "28")
    :set_timer_step => tab.type("Timer steps", "1 hour")
    :type_reading => tab.type("Units on the printed bill", "2000")
    :add_missing => tab.click("Add them as “Everything else”")
    :remove_appliance | :remove_household => tab.click("Remove")
    :remove_month => tab.click("Remove Last month")
    :bring_back => tab.click("Bring back Last month")
    :undo => if tab.is_enabled("Undo") { tab.click("Undo") }
    :redo => if tab.is_enabled("Redo") { tab.click("Redo") }
    // A form may stop a press to point out what has changed.
    else => for _ in 0..3 {
      if tab.count(css("dialog")) > 0 { tab.click("Save") }
    }
  }
}

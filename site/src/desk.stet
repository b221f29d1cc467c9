// The household that this tab has open, and its figures. They're all derived from the workbook in
// store.stet, which edits.stet changes.
import storage
import ./gesture
import ./store
import ./rules/meter { units_left_out }
import ./rules/sharing { Statement }

// Each tab has its own household open, so that two can be compared.
live open_id = storage.slot("open-household", 1, area: :tab, shows_notice: false)

pub live households = store.book.households
pub live tariff = store.book.tariff
live saved_home = store.book.household(@open_id.value)

// Whatever is begun for the open household has to be keyed by this, and not by its id.
pub live who = @saved_home.identity()

live held_reading = gesture.held_reading(@who)
pub live home = @saved_home.or_reading(@held_reading)
pub live statement = Statement(@tariff, @home)
pub live bill = @statement.bill
pub live left_out = units_left_out(@home)

// A removed household's id can be given to a later one, so this tab mustn't go on holding it.
task settle_on_household {
  run while @open_id.value != @home.id

  open_household(@home.id)
}

pub fn open_household(id: Int) {
  @open_id.set(id)
  gesture.end_run()
}

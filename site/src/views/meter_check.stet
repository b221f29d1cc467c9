// Compares the appliances with the units on a printed bill.
import editing { Draft }
import ../desk
import ../edits
import ../gesture
import ../rules/household { Reading, max_reading, unused_name }
import ../rules/meter { missing_load }
import ../words

fn draft_of(reading: Reading?) -> Draft<Reading> {
  if reading is some(units) { Draft.of(units) } else { Draft<Reading>.blank() }
}

pub view MeterCheck() {
  // Only an open reading is saved, so the field may hold a number that the household doesn't.
  var typed = draft_of(desk.home.reading)

  // The open reading as the field last knew it, and as it was before this entry began.
  var known = desk.home.reading
  var earlier = desk.home.reading

  // Each key is saved, so text that turns out not to be a reading takes back the keys before it.
  fn save() {
    is_mistyped = @typed.value() is none and not @typed.text().is_blank()
    edits.type_reading(if is_mistyped { @earlier } else { @typed.value() })
    @known = desk.home.reading
  }

  fn end_entry() {
    gesture.leave_control()
    @earlier = desk.home.reading
  }

  // Undo, another tab or an edit has changed the reading. One that was reached stays in the field.
  task follow_reading {
    run while desk.home.reading != @known

    is_reached = desk.home.reading is none and @known is some(units) and units <= desk.bill.units
    if not is_reached { @typed = draft_of(desk.home.reading) }
    @known = desk.home.reading
    @earlier = desk.home.reading
  }

  <section class="card" id="meter" aria-labelledby="meter-title">
    <hgroup>
      <h2 id="meter-title">"Check against the meter"</h2>
      <p>"The suggested hours are only as good as the list of appliances."</p>
    </hgroup>
    <label>
      "Units on the printed bill"
      <input
        id="reading"
        inputmode="numeric"
        value={edit @typed}
        on.input={save()}
        on.change={end_entry()}
        on.blur={end_entry()}
      />
    </label>
    if @typed.value() is some(reading) {
      <Verdict reading={reading}/>
    } else if not @typed.text().is_blank() {
      <p class="danger" role="alert">"Enter whole units, up to {words.grouped(max_reading)}."</p>
    }
  </section>
}

// Stands in for the hours while a reading is open.
pub view MeterLink() {
  <button
    class="link screen-only"
    on.click={
      Window.scroll_into_view("meter")
      Window.focus("reading")
    }
  >
    "Go to the meter check"
  </button>
}

view Verdict(reading: Reading) {
  live name = unused_name("Everything else", desk.home.appliances.map(appliance => appliance.name))

  listed = desk.bill.units

  <p class="verdict" role="status">
    "This tariff charges {words.rupees(desk.tariff.bill(reading).total())} for that. "
    if reading == listed {
      <b class="success">"The appliances match it."</b>
    } else if reading > listed and desk.home.reading is none {
      "The appliances have changed since it was checked, and come to {words.units(reading - listed)} less."
    } else if reading > listed {
      <b class="warning">"The appliances leave out {words.units(reading - listed)}."</b>
    } else {
      <b class="warning">"The appliances come to {words.units(listed - reading)} more."</b>
      " Some hours or watts may be too high."
    }
  </p>
  if missing_load(desk.home, @name) is not none {
    if desk.home.is_full() {
      <p class="note">"The list is full, so raise an appliance's hours or watts."</p>
    } else {
      <button on.click={edits.add_missing_load(@name)}>"Add them as “{@name}”"</button>
    }
  }
}

// Compares the appliances with the units on a printed bill.
import editing { Draft }
import ../desk
import ../edits
import ../gesture
import ../rules/household { Reading, max_reading, unused_name }
import ../rules/meter { missing_load }
import ../words

pub type ReadingField {
  // Only an open reading is saved, so this may be a number that the household doesn't have.
  typed: Draft<Reading>,
  // The open reading as the field last knew it, and as it was before this entry began.
  known: Reading?,
  earlier: Reading?,
}

pub fn ReadingField.new(open: Reading?) -> ReadingField {
  typed = if open is some(units) { Draft.of(units) } else { Draft<Reading>.blank() }
  ReadingField { typed, known: open, earlier: open }
}

pub view MeterCheck(edit field: ReadingField) {
  // Each key is saved, so text that turns out not to be a reading takes back the keys before it.
  fn save() {
    is_mistyped = @field.typed.value() is none and not @field.typed.text().is_blank()
    edits.type_reading(if is_mistyped { @field.earlier } else { @field.typed.value() })
    @field.known = desk.home.reading
  }

  fn end_entry() {
    gesture.leave_control()
    @field.earlier = desk.home.reading
  }

  // Undo, another tab or an edit has changed the reading. One that was reached stays in the field.
  task follow_reading {
    run while desk.home.reading != @field.known

    open = desk.home.reading
    is_reached = open is none and @field.known is some(units) and units <= desk.bill.units
    @field = if is_reached {
      ReadingField { ..ReadingField(open), typed: @field.typed }
    } else {
      ReadingField(open)
    }
  }

  <section class="card" id="meter" aria-labelledby="meter-title">
    <hgroup>
      <h2 id="meter-title">"Check against the meter"</h2>
      <p>"The suggested hours are only as good as the list of appliances."</p>
    </hgroup>
    <label>
      "Units on the printed bill"
      <input
        id="reading"
        inputmode="numeric"
        value={edit @field.typed}
        on.input={save()}
        on.change={end_entry()}
        on.blur={end_entry()}
      />
    </label>
    if @field.typed.value() is some(reading) {
      <Verdict reading={reading}/>
    } else if not @field.typed.text().is_blank() {
      <p class="danger" role="alert">"Enter whole units, up to {words.grouped(max_reading)}."</p>
    }
  </section>
}

// Stands in for the hours while a reading is open.
pub view MeterLink() {
  <button
    class="link screen-only"
    on.click={
      Window.scroll_into_view("meter")
      Window.focus("reading")
    }
  >
    "Go to the meter check"
  </button>
}

// Stands in for figures that an open reading holds back. `effect` follows "so".
pub view LeftOutAlert(units: Int, effect: Str, ...p) {
  <p class="alert warning" ...>
    <span>
      <b>"The list leaves out {words.units(units)}"</b>
      " that the printed bill shows, so {effect} until that's put right. "
      <MeterLink/>
    </span>
  </p>
}

view Verdict(reading: Reading) {
  live name = unused_name("Everything else", desk.home.appliances.map(appliance => appliance.name))

  listed = desk.bill.units

  <p class="verdict" role="status">
    "This tariff charges {words.rupees(desk.tariff.bill(reading).total())} for that. "
    if reading == listed {
      <b class="success">"The appliances match it."</b>
    } else if reading > listed and desk.home.reading is none {
      "The appliances have changed since it was checked, and come to {words.units(reading - listed)} less."
    } else if reading > listed {
      <b class="warning">"The appliances leave out {words.units(reading - listed)}."</b>
    } else {
      <b class="warning">"The appliances come to {words.units(listed - reading)} more."</b>
      " Some hours or watts may be too high."
    }
  </p>
  if missing_load(desk.home, @name) is not none {
    if desk.home.is_full() {
      <p class="note">"The list is full, so raise an appliance's hours or watts."</p>
    } else {
      <button on.click={edits.add_missing_load(@name)}>"Add them as “{@name}”"</button>
    }
  }
}

// Compares the appliances with the units on a printed bill.
import editing { Draft }
import ../desk
import ../rules/household { unused_name }
import ../rules/meter { Reading, missing_load }
import ../words

pub view MeterCheck() {
  var typed = Draft<Reading>.blank()

  <section class="card" id="meter" aria-labelledby="meter-title">
    <hgroup>
      <h2 id="meter-title">"Check against the meter"</h2>
      <p>"The suggested hours are only as good as the list of appliances."</p>
    </hgroup>
    <label>"Units on the printed bill" <input inputmode="numeric" value={edit @typed}/></label>
    if @typed.value() is some(reading) {
      <Verdict reading={reading}/>
    } else if not @typed.text().is_blank() {
      <p class="danger" role="alert">
        "Enter whole units, up to {words.grouped(meter.max_reading)}."
      </p>
    }
  </section>
}

view Verdict(reading: Reading) {
  live name = unused_name("Everything else", desk.home.appliances.map(appliance => appliance.name))

  listed = desk.bill.units

  <p class="verdict" role="status">
    "This tariff charges {words.rupees(desk.tariff.bill(reading).total())} for that. "
    if reading == listed {
      <b class="success">"The appliances match it."</b>
    } else if reading > listed {
      <b class="warning">"The appliances leave out {words.units(reading - listed)}."</b>
    } else {
      <b class="warning">"The appliances come to {words.units(listed - reading)} more."</b>
      " Some hours or watts may be too high."
    }
  </p>
  if missing_load(desk.home, reading, @name) is some(load) {
    if desk.home.is_full() {
      <p class="note">"The list is full, so raise an appliance's hours or watts."</p>
    } else {
      <button on.click={_ = desk.add_appliance(load)}>"Add them as “{@name}”"</button>
    }
  }
}

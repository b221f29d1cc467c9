// The household's appliances, each with a switch and its daily hours.
import icons { Icon }
import ../desk
import ../edits
import ../gesture
import ../rules/household { Appliance, max_appliances }
import ../words
import ./appliance_form { AddDialog, EditDialog }
import ./hours_slider { HoursSlider }
import ./kind_icon { KindIcon }

type OpenForm = neither | adding | editing(id: Int)

pub view Appliances() {
  var form_open = OpenForm.neither

  // Another tab has removed the appliance, and may give its id to the next.
  task close_orphaned_form {
    run while @form_open is :editing(id) and desk.home.find(id) is none

    @form_open = :neither
  }

  <section class="card" id="appliances" aria-labelledby="appliances-title">
    <hgroup>
      <h2 id="appliances-title">"Appliances"</h2>
      <p class="screen-only">"Set the hours that each runs in a day."</p>
    </hgroup>
    <ul tabindex="-1">
      for appliance in desk.home.appliances {
        <ApplianceRow appliance={appliance} on.open={@form_open = :editing(appliance.id)}/>
      }
    </ul>
    if desk.home.appliances.is_empty() {
      <p class="empty">"Nothing here yet. Start with the cooling, the fridge and the fans."</p>
    }
    <label class="days">
      "Days in the month"
      <select value={desk.home.days} on.change={edits.set_days(value)}>
        for days in 28..=31 { <option value={days}>{days}</option> }
      </select>
    </label>
    <button disabled={desk.home.is_full()} on.click={@form_open = :adding}>
      <Icon name={icons.plus}/> "Add an appliance"
    </button>
    if desk.home.is_full() {
      <p class="note">
        "A bill can be shared among {max_appliances} appliances. Put the small ones together as one."
      </p>
    }
    match @form_open {
      :neither => {}
      :adding => <AddDialog on.close={@form_open = :neither}/>
      :editing(id) => if desk.home.find(id) is some(appliance) {
        <EditDialog appliance={appliance} on.close={@form_open = :neither}/>
      }
    }
  </section>
}

view ApplianceRow(appliance: Appliance, on.open) {
  <li class="appliance" class.cooling={appliance.is_cooling} class.off={not appliance.is_on}>
    <span class="tile"><KindIcon kind={appliance.kind}/></span>
    <button class="plain name" aria-label="Edit {appliance.name}" on.click={on.open()}>
      <b>{appliance.name}</b><small>{words.rating(appliance)}</small><Icon name={icons.pencil}/>
    </button>
    <input
      type="checkbox"
      role="switch"
      aria-label="{appliance.name} is on"
      checked={appliance.is_on}
      on.change={edits.switch_appliance(appliance.id, checked)}
    />
    <HoursSlider
      label="Slide the hours of {appliance.name}"
      machines={:only(appliance.id)}
      hours={appliance.hours}
    />
    <span class="print-only daily">
      if appliance.is_on { {words.duration(appliance.hours)} } else { "Off" }
    </span>
    <label class="hours">
      <input
        type="number"
        min="0"
        max="24"
        step="0.01"
        inputmode="decimal"
        aria-label="Hours a day of {appliance.name}"
        value={appliance.hours}
        on.change={edits.enter_hours(appliance.id, value)}
        on.blur={gesture.leave_control()}
      />
      "h"
    </label>
  </li>
}

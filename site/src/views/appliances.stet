// The household's appliances, each with a switch and its daily hours.
import ../desk
import ../rules/household { Appliance }
import ../words
import ./kind_icon { KindIcon }

pub view Appliances() {
  <section class="card" id="appliances" aria-labelledby="appliances-title">
    <h2 id="appliances-title">"Appliances and their hours"</h2>
    <ul tabindex="-1">
      for appliance in desk.home.appliances { <ApplianceRow appliance={appliance}/> }
    </ul>
  </section>
}

view ApplianceRow(appliance: Appliance) {
  live rating = if appliance.count == 1 {
    "{words.grouped(appliance.watts)} W"
  } else {
    "{appliance.count} × {words.grouped(appliance.watts)} W"
  }

  <li class="appliance" class.cooling={appliance.is_cooling} class.off={not appliance.is_on}>
    <span class="tile"><KindIcon kind={appliance.kind}/></span>
    <span class="name"><b>{appliance.name}</b><small>{@rating}</small></span>
    <input
      type="checkbox"
      role="switch"
      aria-label="{appliance.name} is on"
      checked={appliance.is_on}
      on.change={desk.switch(appliance, checked)}
    />
    <input
      type="range"
      min="0"
      max="24"
      step="0.25"
      aria-label="Slide the hours of {appliance.name}"
      aria-valuetext="{words.duration(appliance.hours)} a day"
      value={appliance.hours}
      on.input={desk.set_hours(appliance, value)}
    />
    <label class="hours">
      <input
        inputmode="decimal"
        aria-label="Hours a day of {appliance.name}"
        value={appliance.hours}
        on.change={desk.set_hours(appliance, value)}
      />
      "h"
    </label>
  </li>
}

// The short answer to the page's title, for all of a home's cooling together.
import ../desk
import ../rules/headline { headline_for }
import ../words
import ./meter_check { MeterLink }

pub view Answer() {
  live figures = headline_for(desk.tariff, desk.home, desk.statement)

  if @figures is none and desk.left_out is none { return }

  <dl class="answer">
    if @figures is some(shown) {
      <div><dt>"Cooling's fair share"</dt><dd>{words.rupees(shown.share)}</dd></div>
      <div><dt>"Saved with no cooling"</dt><dd>{words.rupees(shown.saving)}</dd></div>
    }
    if desk.left_out is some(units) {
      <div>
        <dt>"No hours yet"</dt>
        <dd>{words.units(units)} " " <small>"left out of the list"</small></dd>
        <dd class="notes"><MeterLink/></dd>
      </div>
    }
    if @figures is some(shown) and shown.target is some(target) {
      <div>
        <dt>"To be within {words.units(target.cutoff)}"</dt>
        <dd>
          if target.hours is some(hours) {
            {words.duration(hours)} <small>
              if shown.machine_count > 1 { " a day each" } else { " a day" }
            </small>
          } else {
            <small>"Cut more than cooling"</small>
          }
        </dd>
        <dd class="notes">
          <p class="month">{words.in_month(desk.home.days)}</p>
          match target.long_month {
            :same => {}
            :fewer(hours) => <p class="long-month">
              <b>{words.duration(hours)}</b> " {words.in_month(31)}"
            </p>
            :out_of_reach => <p class="long-month"><b>"Out of reach"</b> " {words.in_month(31)}"</p>
          }
        </dd>
      </div>
    }
  </dl>
}

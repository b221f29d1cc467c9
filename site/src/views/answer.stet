// The short answer to the page's title, for all of a home's cooling together.
import ../desk
import ../rules/headline { headline_for }
import ../words

pub view Answer() {
  live figures = headline_for(desk.tariff, desk.home, desk.statement)

  shown = @figures else return

  <dl class="answer">
    <div><dt>"Cooling's fair share"</dt><dd>{words.rupees(shown.share)}</dd></div>
    <div><dt>"Saved with no cooling"</dt><dd>{words.rupees(shown.saving)}</dd></div>
    if shown.target is some(target) {
      <div>
        <dt>"To be within {words.units(target.cutoff)}"</dt>
        <dd>
          if target.hours is some(hours) {
            {words.duration(hours)} <small>
              if shown.machine_count > 1 { " a day each" } else { " a day" }
            </small>
          } else {
            <small>"Cut more than cooling"</small>
          }
        </dd>
      </div>
    }
  </dl>
}

// The short answer to the page's title, for all of a home's cooling together.
import ../desk
import ../rules/advice { next_cutoff, passed_cutoff }
import ../rules/cooling { most_hours, units_at }
import ../words

pub view Answer() {
  live lines = desk.statement.lines.filter(line => line.appliance.is_cooling)
  live machine_count = @lines.sum(line => line.appliance.count)
  live without = desk.tariff.bill(units_at(desk.home, :all_cooling, 0))

  // A home that has no jump ahead of it is shown the way back under the last one.
  live cutoff = if next_cutoff(desk.tariff, desk.bill.units) is some(next) {
    some(next)
  } else {
    passed_cutoff(desk.tariff, desk.bill.units)
  }

  if @lines.is_empty() { return }

  <dl class="answer">
    <div>
      <dt>"Cooling's fair share"</dt><dd>{words.rupees(@lines.sum(line => line.share))}</dd>
    </div>
    <div>
      <dt>"Saved with no cooling"</dt>
      <dd>{words.rupees(desk.bill.total() - @without.total())}</dd>
    </div>
    if @cutoff is some(limit) {
      <div>
        <dt>"To be within {words.units(limit)}"</dt>
        <dd>
          if most_hours(desk.home, :all_cooling, limit) is some(hours) {
            {words.duration(hours)} <small>
              if @machine_count > 1 { " a day each" } else { " a day" }
            </small>
          } else {
            <small>"Cut more than cooling"</small>
          }
        </dd>
      </div>
    }
  </dl>
}

// Compares two months, and says what made the difference between their bills.
import ../comparing
import ../desk
import ../rules/comparison { Comparison, percent_change }
import ../rules/months { Month }
import ../rules/pairing { Side }
import ../words
import ./change_lines { ChangeLines }
import ./meter_check { LeftOutAlert }
import ./two_bills { TwoBills }

pub view WhyChanged() {
  <section
    class="card"
    class.screen-only={comparing.pair is none}
    id="why-changed"
    aria-labelledby="why-changed-title"
  >
    <h2 id="why-changed-title">"Why did the bill change?"</h2>
    if comparing.pair is some(pair) and comparing.from is some(from) and comparing.to is some(to) {
      names = (words.side(pair.from), words.side(pair.to))
      <div class="sides screen-only">
        <Picker label="From" chosen={pair.from} on.pick={comparing.pick(pair.with_from(value))}/>
        <Picker label="To" chosen={pair.to} on.pick={comparing.pick(pair.with_to(value))}/>
      </div>
      if pair.has_now() and desk.left_out is some(units) {
        <LeftOutAlert units={units} effect="{names.0} and {names.1} can't be compared"/>
      } else {
        <Figures from={from} to={to} names={names}/>
      }
    } else {
      <p class="note">
        "To compare two bills, set the home up as it was for the first and press “Keep this month”. Then change whatever was different for the second."
      </p>
    }
  </section>
}

view Picker(label: Str, chosen: Side, on.pick: Side) {
  live sides = desk.home.months.kept.map(month => Side.kept(month.name)) + [Side.now]

  position = @sides.find(chosen) else return

  <label>
    {label}
    <select value={position} on.change={on.pick(@sides[value])}>
      for at, side in @sides key at { <option value={at}>{words.side(side)}</option> }
    </select>
  </label>
}

view Figures(from: Month, to: Month, names: (Text, Text)) {
  live compared = Comparison(from, to)

  (before, after) = (@compared.before, @compared.after)

  <p class="gist">
    "From " <b>{names.0}</b> " to " <b>{names.1}</b>
    ", the units {trend(before.units, after.units, "0")} and "
    <b>"the bill {trend(before.total(), after.total(), "₹0")}"</b> "."
  </p>
  <TwoBills before={before} after={after} names={names}/>
  <ChangeLines compared={@compared} from={from} to={to}/>
}

fn trend(before: Int, after: Int, zero: Str) -> Text {
  if before == after { return "didn't change" }
  percent = percent_change(before, after) else return "rose from {zero}"
  "{if after > before { "rose" } else { "fell" }} {words.grouped(percent)}%"
}

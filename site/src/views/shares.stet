// Each appliance's fair share of the bill, beside the saving from switching it off.
import fields
import extra/data_table { column }
import ../desk
import ../rules/kinds { Kind }
import ../rules/household { Days }
import ../rules/sharing { Line }
import ../rules/tariff { Paise }
import ../words
import ./kind_icon { KindIcon }

data Row {
  id: Int,
  name: Text,
  kind: Kind,
  is_cooling: Bool,
  energy: Int,
  share: Paise,
  saving: Paise,
}

Row is fields.Fields

fn row_for(line: Line, days: Days) -> Row {
  appliance = line.appliance
  Row {
    id: appliance.id,
    name: appliance.name,
    kind: appliance.kind,
    is_cooling: appliance.is_cooling,
    energy: appliance.energy(days),
    share: line.share,
    saving: line.saving,
  }
}

live rows = desk.statement.lines.map(line => row_for(line, desk.home.days))

pub view Shares() {
  live columns = [
    column("name", "Appliance", cell_class: "wrap"),
    column("energy", "Units"),
    column("share", "Fair share"),
    column("saving", "Saving"),
  ]
  live table = data_table.table(@rows, row => "{row.id}", @columns, default_sort: "-share")

  <section class="card" id="shares" aria-labelledby="shares-title">
    <hgroup>
      <h2 id="shares-title">"What each appliance costs"</h2>
      <p>
        "Its " <b class="share">"fair share"</b>
        " is what it adds to the bill, averaged over every order of adding the appliances. Its "
        <b class="saving">"saving"</b> " is how far the bill falls if it alone is switched off."
      </p>
    </hgroup>
    <Ribbon/>
    <data_table.Table
      table={@table}
      label="Shares and savings"
      cards={false}
      empty="Add an appliance to see its share."
    >
      view cell(row, field) { <Cell row={row} field={field}/> }
    </data_table.Table>
    <Reckoning/>
  </section>
}

// The whole bill as one bar, with the largest share first.
view Ribbon() {
  total = desk.bill.total()

  if total == 0 { return }

  <div class="ribbon" aria-hidden="true">
    for row in @rows.sorted_by(it => -it.share) key row.id {
      if row.share == 0 { continue }
      <div class.cooling={row.is_cooling} style.flex-grow={row.share} data-tip={row.name}>
        <span><KindIcon kind={row.kind}/><b>"{(row.share * 100 + total / 2) / total}%"</b></span>
      </div>
    }
    if desk.bill.fixed > 0 {
      <div class="fixed" style.flex-grow={desk.bill.fixed} data-tip="Fixed charges">
        <span>"Fixed"</span>
      </div>
    }
  </div>
}

view Cell(row: Row, field: Str) {
  match field {
    "name" => <span class="name" class.cooling={row.is_cooling}>
      <span class="tile"><KindIcon kind={row.kind}/></span>
      <span>{row.name}</span>
    </span>
    "energy" => <span class="energy">{words.in_units(row.energy)}</span>
    "share" => <span class="amount share"><Bar amount={row.share}/></span>
    else => <span class="amount saving"><Bar amount={row.saving}/></span>
  }
}

// Shares and savings are drawn to one scale, on which the whole bill fills the track.
view Bar(amount: Paise) {
  <span class="track">
    <i style.width="{100.0 * F64(amount) / F64(max(desk.bill.total(), 1))}%"></i>
  </span>
  <span class="figure">{words.exact_rupees(amount)}</span>
}

view Reckoning() {
  <dl class="reckoning">
    <div><dt>"All the shares"</dt><dd>{words.exact_rupees(@rows.sum(row => row.share))}</dd></div>
    <div><dt>"Fixed charges"</dt><dd>{words.exact_rupees(desk.bill.fixed)}</dd></div>
    <div><dt>"The bill"</dt><dd>{words.exact_rupees(desk.bill.total())}</dd></div>
  </dl>
  <p class="note">
    "Savings can't be added together. Each is a fresh bill, and two appliances may win back the same subsidy."
  </p>
}

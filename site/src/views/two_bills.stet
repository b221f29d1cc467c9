// Two bills side by side, with the difference in each line.
import fields
import extra/data_table { column }
import ../rules/tariff { Bill }
import ../words

data Row { line: Text, before: Text, after: Text, difference: Text }

Row is fields.Fields

fn row_for(line: Str, before: Int, after: Int, written: fn(Int) -> Text) -> Row {
  difference = if before == after {
    "same"
  } else {
    "{if after > before { "rose" } else { "fell" }} {written((after - before).abs())}"
  }

  Row { line, before: written(before), after: written(after), difference }
}

pub view TwoBills(before: Bill, after: Bill, names: (Text, Text)) {
  live rows: List<Row> = [
    row_for("Units", before.units, after.units, words.grouped),
    row_for("Energy", before.energy, after.energy, words.exact_rupees),
    row_for("Surcharges", before.surcharge, after.surcharge, words.exact_rupees),
    row_for("Less subsidy", before.subsidy, after.subsidy, words.exact_rupees),
    row_for("Fixed charges", before.fixed, after.fixed, words.exact_rupees),
    row_for("The bill", before.total(), after.total(), words.exact_rupees),
  ]
  live columns = [
    column("line", "Item", sortable: false, cell_class: "wrap"),
    column("before", names.0, sortable: false, numeric: true),
    column("after", names.1, sortable: false, numeric: true),
    column("difference", "Difference", sortable: false, numeric: true),
  ]
  live table = data_table.table(@rows, row => row.line, @columns)

  <div class="two-bills">
    <data_table.Table table={@table} label="The two bills" cards={false}/>
  </div>
}

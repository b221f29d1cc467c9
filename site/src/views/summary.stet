// The month's bill, and where it stands among the jumps.
import ../desk
import ../rules/advice { jump_after, next_jump, passed_jump }
import ../words
import ./chart { Chart }
import ./receipt { Receipt }

pub view Summary() {
  <section class="card" id="summary" aria-labelledby="summary-title">
    <header>
      <div>
        <h2 id="summary-title">"This month's bill"</h2>
        <p class="total">
          <strong>{words.rupees(desk.bill.total())}</strong>
          " for {words.units(desk.bill.units)}"
        </p>
        <Standing/>
      </div>
      <Receipt/>
    </header>
    <Chart/>
  </section>
}

view Standing() {
  units = desk.bill.units

  <p class="standing">
    if passed_jump(desk.tariff, units) is some(cutoff) {
      within = desk.tariff.bill(cutoff).total()
      "At the {words.grouped(cutoff)}-unit cutoff it would be {words.rupees(within)}. The "
      <b>
        "{words.units(units - cutoff)} past it added {words.rupees(desk.bill.total() - within)}"
      </b>
      ". "
    }
    // The units that an open reading leaves out may have used up whatever seems to be spare.
    if desk.left_out is none and next_jump(desk.tariff, units) is some(cutoff) {
      "The home has " <b>"{words.units(cutoff - units)} to spare"</b>
      ", and then unit {words.grouped(cutoff + 1)} alone costs {words.rupees(jump_after(desk.tariff, cutoff))}."
    }
  </p>
}

// The bill, line by line, to hold beside the printed one.
import ../desk
import ../rules/tariff { Paise }
import ../words

pub view Receipt() {
  live is_waived = desk.bill.fixed < desk.tariff.fixed.units

  <dl class="receipt" aria-label="The bill">
    <Entry label="Energy" amount={desk.bill.energy}/>
    <Entry label="Surcharges" amount={desk.bill.surcharge}/>
    <Entry label="Subsidy" amount={-desk.bill.subsidy}/>
    <Entry
      label={if @is_waived { "Fixed, waived" } else { "Fixed charges" }}
      amount={desk.bill.fixed}
    />
  </dl>
}

view Entry(label: Str, amount: Paise) {
  <div><dt>{label}</dt><dd class.success={amount < 0}>{words.exact_rupees(amount)}</dd></div>
}

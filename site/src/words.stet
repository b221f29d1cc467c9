// Money, units and hours as the page writes them.
import ./rules/household { Appliance, Days, Energy, Hours, energy_per_unit }
import ./rules/pairing { Side }
import ./rules/tariff { Band, Paise, Percent }

// Groups digits in the Indian way, as in 12,34,567.
pub fn grouped(number: Int) -> Text {
  require number >= 0

  if number < 1000 { return "{number}" }
  var head = number / 1000, tail = (number % 1000).zero_pad(3)
  while head >= 100 {
    tail = "{(head % 100).zero_pad(2)},{tail}"
    head /= 100
  }

  "{head},{tail}"
}

// For a column of figures, where the paise always show.
pub fn exact_rupees(amount: Paise) -> Text {
  sign = if amount < 0 { "−" } else { "" }
  "{sign}₹{grouped(amount.abs() / 100)}.{(amount.abs() % 100).zero_pad(2)}"
}

// For a sentence, where ".00" is left off.
pub fn rupees(amount: Paise) -> Text {
  exact = exact_rupees(amount)
  exact.strip_suffix(".00") else exact
}

pub fn units(count: Int) -> Text {
  if count == 1 { "1 unit" } else { "{grouped(count)} units" }
}

// An appliance's own use, to the nearest tenth of a unit.
pub fn in_units(energy: Energy) -> Text {
  tenths = (energy * 10 + energy_per_unit / 2) / energy_per_unit
  "{grouped(tenths / 10)}.{tenths % 10}"
}

pub fn rating(appliance: Appliance) -> Text {
  watts = "{grouped(appliance.watts)} W"
  if appliance.count == 1 { watts } else { "{appliance.count} × {watts}" }
}

// Minutes are rounded down, so a time is never shown as longer than it is.
pub fn duration(hours: Hours) -> Text {
  (whole, minutes) = (hours.units / 100, hours.units % 100 * 60 / 100)
  if minutes == 0 { return "{whole} h" }
  if whole == 0 { "{minutes} min" } else { "{whole} h {minutes} min" }
}

pub fn in_month(days: Days) -> Text { "in a {days}-day month" }

pub fn side(compared: Side) -> Text {
  match compared {
    :now => "Now"
    :kept(name) => if name.equals_no_case_ascii("Now") { "{name} (kept)" } else { name }
  }
}

// Writes a number that has two decimal places without its trailing zeros.
pub fn trimmed(hundredths: Int) -> Text {
  (whole, part) = (hundredths / 100, hundredths % 100)
  if part == 0 { return "{whole}" }
  if part % 10 == 0 { "{whole}.{part / 10}" } else { "{whole}.{part.zero_pad(2)}" }
}

pub fn percent(value: Percent) -> Text { "{trimmed(value.units)}%" }

pub fn band_terms(band: Band) -> Text {
  if band.percent == 100 and band.cap is none and band.waives_fixed { return "Free" }
  var terms = "{percent(band.percent)} off"
  if band.cap is some(cap) { terms.add(", at most {rupees(cap.units)}") }
  if band.waives_fixed { terms.add(", no fixed charges") }
  terms
}

expect grouped(999) == "999" and grouped(1000) == "1,000" and grouped(10_203_004) == "1,02,03,004"
expect exact_rupees(5) == "₹0.05" and exact_rupees(-80_000) == "−₹800.00"
expect rupees(130_000) == "₹1,300" and rupees(450) == "₹4.50"
expect in_units(5_040_000) == "50.4" and in_units(5000) == "0.1"
expect duration(0) == "0 h" and duration(0.5) == "30 min" and duration(7.25) == "7 h 15 min"
expect percent(30) == "30%" and percent(7.5) == "7.5%" and percent(0.05) == "0.05%"

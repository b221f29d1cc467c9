// Reads every figure off the page, for homes and tariffs of all shapes, and presses every
// suggestion. No claim says what a view draws, so this is what ties the page to the proofs.
import test_tabs { BrowserTab, css, open_blank_tab }
import ./plain { counted, in_paise, money, most_minutes, run_for, time, total_for, units_of }
import ./steps { open_with, saved_book }
import ./rules/comparison { Comparison }
import ./rules/months { Month }
import ./rules/household { Appliance, Count, Days, Hours, Household, Watts }
import ./rules/sharing { Statement }
import ./rules/tariff { Amount, Band, Boundary, Fraction, Rate, Step, Tariff, delhi }
import ./rules/timer { TimerStep }
import ./rules/cooling
import ./rules/examples

with test_tabs

fn shown(tab: BrowserTab, selector: Str) -> List<Text> {
  tab.texts(css(selector)).map(text => text.replace(",", ""))
}

fn bill_line(given: Tariff, units: Int) -> Text {
  "{money(total_for(given, units))} for {counted(units)}"
}

fn saving_from(given: Tariff, home: Household, ids: [Int]) -> Int {
  others = home.appliances.filter(it => not ids.has(it.id))
  total_for(given, units_of(home.appliances, home.days))
    - total_for(given, units_of(others, home.days))
}

fn cooling_ids(home: Household) -> List<Int> {
  home.appliances.filter(it => it.is_cooling).map(it => it.id)
}

// What's said of the home's own month, and of a 31-day one if that allows less.
fn months_for(home: Household, ids: [Int], limit: Int, out_of_reach: Str) -> List<Text> {
  var lines: List<Text> = ["in a {home.days}-day month"]
  own = most_minutes(home, home.days, ids, limit) else return lines
  match most_minutes(home, 31, ids, limit) {
    some(minutes) => if minutes < own { lines.push("{time(minutes)} in a 31-day month") }
    none => lines.push("{out_of_reach} in a 31-day month")
  }

  lines
}

fn check_bill(tab: BrowserTab, given: Tariff, home: Household) {
  units = units_of(home.appliances, home.days)
  expect shown(tab, ".total") == [bill_line(given, units)]
  expect shown(tab, ".receipt dd") == plain.receipt_for(given, units).map(in_paise)

  var sentences = List<Text>()
  cutoffs = plain.jumps_in(given)
  if cutoffs.filter(cutoff => cutoff < units).max() is some(cutoff) {
    within = total_for(given, cutoff)
    added = money(total_for(given, units) - within)
    sentences.push("At the {cutoff}-unit cutoff it would be {money(within)}.")
    sentences.push("The {counted(units - cutoff)} past it added {added}.")
  }

  if cutoffs.filter(cutoff => cutoff >= units).min() is some(cutoff) {
    jump = money(total_for(given, cutoff + 1) - total_for(given, cutoff))
    sentences.push("The home has {counted(cutoff - units)} to spare")
    sentences.push("and then unit {cutoff + 1} alone costs {jump}.")
  }

  expect shown(tab, ".standing").join("") == sentences.join(" ")
}

// The shares are the proved code's, run natively, since a plain version couldn't try twelve
// appliances' orders. That still checks the browser's arithmetic, which is JavaScript's.
fn check_shares(tab: BrowserTab, given: Tariff, home: Household, lines: [sharing.Line]) {
  (names, shares) = (shown(tab, "#shares .name"), shown(tab, ".share .figure"))
  savings = shown(tab, ".saving .figure")
  rows = List.filled_by(names.size, at => (names[at], shares[at], savings[at]))
  expect rows.sorted()
    == lines
      .map(
        line => (
          Text(line.appliance.name),
          in_paise(line.share),
          in_paise(saving_from(given, home, [line.appliance.id])),
        )
      )
      .sorted()

  receipt = plain.receipt_for(given, units_of(home.appliances, home.days))
  (shared, fixed) = (lines.sum(line => line.share), receipt[3])
  expect shared + fixed == receipt.sum()
  expect shown(tab, ".reckoning dd") == [shared, fixed, receipt.sum()].map(in_paise)
}

fn check_headline(tab: BrowserTab, given: Tariff, home: Household, lines: [sharing.Line]) {
  ids = cooling_ids(home)
  var expected = List<Text>()
  if not ids.is_empty() {
    share = lines.filter(line => ids.has(line.appliance.id)).sum(line => line.share)
    expected.extend(["Cooling's fair share", money(share)])
    expected.extend(["Saved with no cooling", money(saving_from(given, home, ids))])
    cutoffs = plain.jumps_in(given)
    ahead = cutoffs.filter(cutoff => cutoff >= units_of(home.appliances, home.days))
    if (if ahead.is_empty() { cutoffs.max() } else { ahead.min() }) is some(cutoff) {
      is_one = home.appliances.filter(it => it.is_cooling).sum(it => it.count) == 1
      expected.push("To be within {counted(cutoff)}")
      expected.push(match most_minutes(home, home.days, ids, cutoff) {
        some(minutes) => "{time(minutes)} a day{if is_one { "" } else { " each" }}"
        none => "Cut more than cooling"
      })

      expected.append(months_for(home, ids, cutoff, "Out of reach"))
    }
  }

  expect shown(tab, ".answer :is(dt, dd:not(.notes), p)") == expected
}

// Each limit that should have a card, with its label.
fn cards_for(given: Tariff, units: Int) -> List<(Int, Text)> {
  var cards = List<(Int, Text)>(), has_next = false
  for cutoff in plain.jumps_in(given) {
    label = if cutoff < units { "Passed" } else if has_next { "Later jump" } else { "Next jump" }

    cards.push((cutoff, label))
    has_next = cutoff >= units
  }

  if not has_next
      and given.steps.map(step => step.up_to).filter(end => end >= units).min() is some(end) {
    cards.push((end, "Next price step"))
  }

  cards
}

// Reads the cards of the plan that's showing, which is for the appliances with these ids.
fn check_plan(tab: BrowserTab, given: Tariff, home: Household, ids: [Int]) {
  now = units_of(home.appliances, home.days)
  cards = cards_for(given, now)
  expect shown(tab, ".choice h3")
    == cards.map(((limit, label)) => "Within {counted(limit)} {label}")

  (hours, outcomes) = (shown(tab, ".choice .hours"), shown(tab, ".choice .outcome"))
  expect shown(tab, ".choice :is(.month, .long-month)")
    == cards.flat_map(card => months_for(home, ids, card.0, "{counted(card.0)} is out of reach"))
  for at, card in cards {
    minutes = most_minutes(home, home.days, ids, card.0) else {
      rest = units_of(run_for(home.appliances, ids, 0), home.days)
      expect hours[at] == "Out of reach"
        and outcomes[at] == "The rest of the home uses {counted(rest)}."
      expect tab.count(css(".choice:nth-child({at + 1}) button")) == 0
      continue
    }

    promised = run_for(home.appliances, ids, minutes)
    units = units_of(promised, home.days)
    change = total_for(given, units) - total_for(given, now)
    compared = if change == 0 {
      ""
    } else {
      " {money(change.abs())} {if change < 0 { "less" } else { "more" }} than now"
    }

    expect hours[at] == "{time(minutes)} a day"
    expect outcomes[at] == "{bill_line(given, units)}{compared}"

    // The button sets the hours that are printed above it, on the planned machines and no others.
    tab.click(css(".choice:nth-child({at + 1}) button"))
    expect saved_book(tab).households[0].appliances == promised
    expect shown(tab, ".total") == [bill_line(given, units)] and units <= card.0
    if promised != home.appliances { tab.click("Undo") }
  }
}

fn check_page(given: Tariff, home: Household) {
  tab = open_with(given, home)
  expect tab.count(css(".alert")) == 0
  lines = Statement(given, home).lines
  check_bill(tab, given, home)
  check_shares(tab, given, home, lines)
  check_headline(tab, given, home, lines)

  coolers = home.appliances.filter(it => it.is_cooling)
  if coolers.is_empty() {
    expect tab.count(css(".choice")) == 0
  } else {
    check_plan(tab, given, home, cooling_ids(home))
  }

  if coolers.size > 1 {
    for cooler in coolers {
      tab.click("Only {cooler.name}")
      check_plan(tab, given, home, [cooler.id])
    }
  }
}

data Load { watts: Watts, count: Count, hours: Hours, is_cooling: Bool, is_on: Bool }

// Few cutoffs that are drawn from anywhere would be near a home's use, so the others are set at
// what it uses now, or with some quarters of an hour of cooling, and may be a unit short of that.
type Place =
  | anywhere(Boundary)
  | at_present_use(is_short: Bool)
  | at_cooling(cooling.Quarters, is_short: Bool)

data Terms { place: Place, percent: Fraction, cap: Amount?, waives_fixed: Bool }
type SomeTerms = List<Terms> where it.size <= 3
type SomeSteps = List<(Place, Rate)> where it.size <= 3

// An id is never an appliance's position, so that mixing the two up shows.
fn home_of(loads: [Load], days: Days) -> Household {
  Household(1, "Flat 1", days).with_appliances(List.filled_by(loads.size, at => {
    Load { watts, count, hours, is_cooling, is_on } = loads[at]
    Appliance { id: 50 - 3 * at, name: "Load {at}", watts, count, hours, is_cooling, is_on }
  }))
}

fn boundaries(places: [Place], home: Household) -> List<Boundary> {
  found = places.map(place => match place {
    :anywhere(units) => Int(units)
    :at_present_use(is_short) => units_of(home.appliances, home.days) - Int(is_short)
    :at_cooling(quarters, is_short) => units_of(
      run_for(home.appliances, cooling_ids(home), quarters * 15),
      home.days,
    ) - Int(is_short)
  })

  Set.of(found.map(units => units.clamp(1, 10_000))).keys().sorted().map(units => Boundary(units))
}

// Each term is sorted apart from the others, with the most generous first, as the form demands.
fn bands_of(terms: [Terms], home: Household) -> List<Band> {
  cutoffs = boundaries(terms.map(it => it.place), home)
  percents = terms.map(it => it.percent).sorted().reversed()
  caps = terms.map(it => it.cap).sorted_by(cap => cap?.units else Int.max_value()).reversed()
  waivers = terms.count(it => it.waives_fixed)
  List.filled_by(cutoffs.size, at => Band {
    cutoff: cutoffs[at],
    percent: percents[at],
    cap: caps[at],
    waives_fixed: at < waivers,
  })
}

test "every figure on the page is right, and every suggestion does what it says" (
  loads: [Load; 4],
  days: Days,
  priced: SomeSteps,
  charges: (Rate, Fraction, Amount),
  terms: SomeTerms,
  timer_step: TimerStep,
) {
  set_time_limit(20m)
  home = home_of(loads, days).with_timer_step(timer_step)
  ends = boundaries(priced.map(it => it.0), home)
  steps = List.filled_by(ends.size, at => Step { up_to: ends[at], rate: priced[at].1 })
  (top_rate, surcharge, fixed) = charges
  given = Tariff(steps, top_rate, surcharge, fixed, bands_of(terms, home))
  check_page(given, home)
}

test "the examples, and a home with nothing in it" {
  home = each(examples.households() + [Household(1, "Flat 1")])
  check_page(delhi(), home.with_timer_step(each(TimerStep.all)))
}

test "three bands, a short month, and cooling that's off or several to a row" {
  bands = [
    Band { cutoff: 150, percent: 100, cap: some(900), waives_fixed: true },
    Band { cutoff: 300, percent: 60, cap: some(700), waives_fixed: true },
    Band { cutoff: 450, percent: 25, cap: some(333.33), waives_fixed: false },
  ]
  steps = [Step { up_to: 100, rate: 2.75 }, Step { up_to: 500, rate: 5.15 }]
  loads = [
    Load { watts: 90, count: 1, hours: 24, is_cooling: false, is_on: true },
    Load { watts: 1450, count: 1, hours: 5, is_cooling: true, is_on: false },
    Load { watts: 2000, count: 1, hours: 1.5, is_cooling: false, is_on: false },
    Load { watts: 185, count: 3, hours: each(0.1, 9.37, 16, 24), is_cooling: true, is_on: true },
    Load { watts: 9, count: 14, hours: 6, is_cooling: false, is_on: true },
  ]
  home = home_of(loads, 28).with_timer_step(each(TimerStep.all))
  check_page(Tariff(steps, 7.9, 13.33, 99.99, bands), home)
}

// The sums over all the orders are near 2^63 here. Round figures might survive being held in a
// JavaScript number, so none of these is round.
test "a full home that's just under every limit is priced to the paisa" {
  set_time_limit(120s)
  loads = List.filled_by(household.max_appliances, at => Load {
    watts: 9999 - 7 * at,
    count: 20,
    hours: 23.99,
    is_cooling: at == 5,
    is_on: true,
  })

  band = Band { cutoff: 10_000, percent: 99.99, cap: some(99_999.99), waives_fixed: true }
  given = Tariff([Step { up_to: 9999, rate: 49.97 }], 49.99, 99.99, 99_999.99, [band])
  check_page(given, home_of(loads, 31).with_timer_step(each(TimerStep.all)))
}

// Opens the later home with the earlier one kept, and compares both bills with the plain ones.
fn open_comparing(earlier: Household, was: Tariff, later: Household, given: Tariff) -> BrowserTab {
  kept = earlier.with_kept("Earlier", was, false)
  tab = open_with(given, kept.with_appliances(later.appliances).with_days(later.days))
  for (column, home, priced) in [(2, earlier, was), (3, later, given)] {
    units = units_of(home.appliances, home.days)
    lines = plain.receipt_for(priced, units).map(it => it.abs()) + [total_for(priced, units)]
    expect shown(tab, ".two-bills td:nth-child({column})") == ["{units}"] + lines.map(in_paise)
  }

  tab
}

test "the parts on the page are a plain calculator's, and add up with the fixed charges" (
  loads: ([Load; 3], [Load; 2]),
  days: (Days, Days),
  charges: (Rate, Fraction, Amount),
  terms: SomeTerms,
) {
  set_time_limit(20m)
  (earlier, later) = (home_of(loads.0, days.0), home_of(loads.1, days.1))
  given = Tariff([], charges.0, charges.1, charges.2, bands_of(terms, later))
  tab = open_comparing(earlier, delhi(), later, given)
  due = plain.parts_between(Month("Earlier", earlier, delhi()), Month("Now", later, given))
  (names, parts) = (shown(tab, ".part .what b"), steps.parts(tab))
  expect names.sorted() == due.map(it => it.0).sorted()
  for (name, exact) in due {
    expect (F64(parts[names.find(name) else panic("{name} has no line")]) - exact).abs() < 1.0
  }

  expect parts.map(it => it.abs()) == parts.map(it => it.abs()).sorted().reversed()
  before = plain.receipt_for(delhi(), units_of(earlier.appliances, earlier.days))
  after = plain.receipt_for(given, units_of(later.appliances, later.days))
  expect parts.sum() + after[3] - before[3] == after.sum() - before.sum()
  expect shown(tab, ".fixed .sum, .altogether b").map(text => text.replace("+", ""))
    == [after[3] - before[3], after.sum() - before.sum()].map(in_paise)
}

// The sums over all the orders are past 2^53, so this too checks the browser's arithmetic.
test "ten changes between two homes near every limit are shared to the paisa" {
  set_time_limit(120s)
  earlier = home_of(
    List.filled_by(12, at => Load {
      watts: 9999 - 7 * at,
      count: 20,
      hours: 23.99,
      is_cooling: false,
      is_on: true,
    }),
    29,
  )
  later = earlier.with_days(31)
    .with_appliances(earlier.appliances.map(it => Appliance { ..it, id: it.id + 100, count: 19 }))
  (was, given) = (Tariff([], 49.97, 99.99, 0, []), Tariff([], 43.21, 87.65, 99_999.99, []))
  tab = open_comparing(earlier, was, later, given)
  due = Comparison(Month("Earlier", earlier, was), Month("Now", later, given)).largest_first()
  expect due.size == 10 and steps.parts(tab) == due.map(part => part.amount)
}

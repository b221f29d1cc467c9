// The daily hours of cooling that keep the home within each cutoff.
import browser
import ../desk
import ../edits
import ../rules/advice { Advice, Limit, LimitKind, Suggestion, advise, limits }
import ../rules/cooling { Machines, average_hours, in_hours, quarters_a_day, units_at, with_hours }
import ../rules/curve { tone_at }
import ../rules/household { Appliance }
import ../rules/tariff { Units }
import ../rules/timer { TimerStep }
import ../words
import ./hours_slider { HoursSlider }
import ./meter_check { LeftOutAlert }

pub view Planner() {
  var picked = Machines.all_cooling

  live coolers = desk.home.appliances.filter(appliance => appliance.is_cooling)
  live machines = @picked.or_all_cooling(desk.home)
  live watched = limits(desk.tariff, desk.bill.units)

  <section class="card cooling" id="cooling" aria-labelledby="cooling-title">
    <header>
      <h2 id="cooling-title">"How many hours of cooling?"</h2>
      <Timer/>
    </header>
    if desk.left_out is some(units) {
      <LeftOutAlert class="left-out" units={units} effect="no hours are suggested"/>
    }
    if @coolers.is_empty() {
      <p class="note">
        "Add an air conditioner or a cooler, and this will show how long it can run."
      </p>
    } else {
      if @coolers.size > 1 {
        <Picker coolers={@coolers} chosen={@machines} on.pick={@picked = value}/>
      }
      if desk.left_out is none {
        <p class="subject">{subject(@coolers.filter(it => @machines.include(it)))}</p>
        if @watched.is_empty() {
          <p class="note">"There's no jump or price step ahead."</p>
        }
        <ul>
          for limit in @watched key limit.units {
            advice = advise(desk.tariff, desk.home, @machines, limit) else continue
            <Choice advice={advice} machines={@machines}/>
          }
        </ul>
      }
      <Dial machines={@machines}/>
    }
  </section>
}

view Timer() {
  chosen = desk.home.timer_step

  <label class="timer">
    "Timer steps"
    <select value={chosen} on.change={edits.set_timer_step(value)}>
      for step in TimerStep.all { <option value={step.name}>{step.label}</option> }
    </select>
  </label>
  if chosen != :quarter_hour {
    <p class="print-only">"The timer moves in steps of {chosen.label}."</p>
  }
}

fn subject(chosen: [Appliance]) -> Text {
  machine_count = chosen.sum(appliance => appliance.count)

  if machine_count == 1 {
    "The longest that “{chosen[0].name}” can run, with everything else as it is."
  } else {
    "The longest that each of these {machine_count} machines can run, with everything else as it is."
  }
}

view Picker(coolers: [Appliance], chosen: Machines, on.pick: Machines) {
  <div class="segmented" role="group" aria-label="Which cooling to plan">
    <button aria-pressed={chosen == :all_cooling} on.click={on.pick(:all_cooling)}>
      "All together"
    </button>
    for cooler in coolers {
      <button aria-pressed={chosen == :only(cooler.id)} on.click={on.pick(:only(cooler.id))}>
        "Only {cooler.name}"
      </button>
    }
  </div>
}

table standing(kind: LimitKind) -> Str {
  :passed     => "Passed"
  :next_jump  => "Next jump"
  :later_jump => "Later jump"
  :price_step => "Next price step"
}

view Choice(advice: Advice, machines: Machines) {
  limit = advice.limit

  <li class="choice" data-tone={tone_at(desk.tariff, limit.units).name}>
    <h3>
      "Within {words.units(limit.units)} "
      <small>{standing(limit.kind)}</small>
    </h3>
    if advice.suggestion is some(suggestion) {
      <Suggested suggestion={suggestion} limit={limit} machines={machines}/>
    } else {
      <p class="hours"><strong class="muted">"Out of reach"</strong></p>
      <p class="month">{words.in_month(desk.home.days)}</p>
      <p class="outcome">
        "The rest of the home uses {words.units(units_at(desk.home, machines, 0))}."
      </p>
    }
    match advice.long_month {
      :same => {}
      :fewer(hours) => <p class="long-month">
        <b>{words.duration(hours)}</b> " " <span>{words.in_month(31)}</span>
      </p>
      :out_of_reach => <p class="long-month">
        "{words.units(limit.units)} is " <b>"out of reach"</b> " " <span>{words.in_month(31)}</span>
      </p>
    }
  </li>
}

view Suggested(suggestion: Suggestion, limit: Limit, machines: Machines) {
  live is_taken = with_hours(desk.home, machines, suggestion.hours) == desk.home

  <p class="hours"><strong>{words.duration(suggestion.hours)}</strong> " a day"</p>
  <p class="month">{words.in_month(desk.home.days)}</p>
  <p class="outcome">
    "{words.rupees(suggestion.bill.total())} for {words.units(suggestion.bill.units)}"
    if suggestion.change < 0 {
      ", " <b class="change success">"{words.rupees(-suggestion.change)} less than now"</b>
    }
    if suggestion.change > 0 {
      ", " <span class="change">"{words.rupees(suggestion.change)} more than now"</span>
    }
  </p>
  <button
    class="small"
    aria-label="Use the hours for {words.units(limit.units)}"
    aria-disabled={@is_taken}
    on.mousedown={event.prevent_default()}
    on.click={use_hours(machines, limit.units, event.handle)}
  >
    if @is_taken { "In use" } else { "Use these hours" }
  </button>
}

// Typed hours are entered when their field loses the focus, and that can move or remove a card. So
// a card's button doesn't take the focus until it has been clicked, and then lets them count first.
action use_hours(machines: Machines, limit: Units, click: EventHandle) {
  queue if running

  shown = desk.who
  if browser.event_of(click)?.target?.as<HTMLElement>() is some(button) {
    button.focus(prevent_scroll: true)
  }

  await next_draw()
  if desk.who == shown { edits.use_hours_for(machines, limit) }
}

// A slider, under a bar for the bill at each quarter of an hour.
view Dial(machines: Machines) {
  live now = average_hours(desk.home, machines)
  live bills = List.filled_by(
    quarters_a_day + 1,
    at => desk.tariff.bill(units_at(desk.home, machines, in_hours(at))),
  )
  live tallest = max(@bills[quarters_a_day].total(), 1)
  live is_even = desk.home.appliances.all(
    it => not machines.include(it) or (if it.is_on { it.hours } else { 0 }) == @now
  )

  <div class="dial screen-only">
    <p>
      <span class="note">
        if desk.left_out is none {
          "The bill at every setting. Slide to try one."
        } else {
          "Slide to set the hours that it really runs."
        }
      </span>
      <b class="now">
        "Now {words.duration(@now)} a day" if not @is_even { " on average" }
      </b>
    </p>
    // Where the bars change color would give the hours away.
    if desk.left_out is none {
      <div class="bars" aria-hidden="true">
        for at, bill in @bills key at {
          <i
            data-tone={tone_at(desk.tariff, bill.units).name}
            class.beyond={in_hours(at) > @now}
            style.height="{100.0 * F64(bill.total()) / F64(@tallest)}%"
          ></i>
        }
      </div>
    }
    <HoursSlider label="Hours of cooling" machines={machines} hours={@now}/>
    <div class="scale" aria-hidden="true">
      for hour in 0..=24 by 4 { <span>"{hour} h"</span> }
    </div>
  </div>
}

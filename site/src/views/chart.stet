// The bill drawn against consumption. The drawing is in units and paise and stretches to fit, so
// the labels are ordinary text laid over it, which stays readable at any width.
import ../comparing
import ../desk
import ../finger
import ../rules/curve { Curve, Zone, tone_at, units_axis }
import ../rules/pairing { Mark }
import ../rules/tariff { Units }
import ../words

live marks: List<Mark> = if comparing.pair is some(pair) {
  pair.marks(desk.home, desk.tariff)
} else {
  []
}

live farthest = max(desk.bill.units, @marks.map(mark => mark.bill.units).max() else 0)
live across = units_axis(desk.tariff, @farthest)
live drawn = Curve(desk.tariff, @across)

pub view Chart() {
  // The consumption that's being pointed at, if any.
  var probed: Units? = none

  live press = finger.watch(on.decide: probe_at(value))

  fn probe(units: Int) { @probed = units.clamp(0, @across.end) }

  fn probe_at(pointer: PointerEvent) {
    probe((pointer.x / pointer.width * F64(@across.end)).round().to_int_clamped(0, @across.end))
  }

  fn move_probe(units: Int) { probe((@probed else desk.bill.units) + units) }

  <figure>
    <div
      class="plot"
      tabindex="0"
      role="group"
      aria-label="The bill against units used. The arrow keys read along it."
      on.touchstart={@press.touch_start(event.handle)}
      on.pointerdown={@press.pointer_down(event)}
      on.pointermove={
        if @press.may_be_scrolling { @press.pointer_move(event) } else { probe_at(event) }
      }
      on.pointerup={@press.pointer_up(event)}
      on.pointercancel={@press.pointer_cancel()}
      on.pointerleave={if not event.touch { @probed = none }}
      on.blur={@probed = none}
      on.keydown.left.prevent={move_probe(-1)}
      on.keydown.right.prevent={move_probe(1)}
      on.keydown.down.prevent={move_probe(-10)}
      on.keydown.up.prevent={move_probe(10)}
    >
      for zone in @drawn.zones key zone.from { <Backdrop zone={zone}/> }
      <Axes/>
      <Lines/>
      <Marker units={desk.bill.units} is_home={true} is_labelled={@probed is none}/>
      for mark in @marks key mark.is_first {
        <div
          class="month-mark"
          class.second={not mark.is_first}
          style.left="{@across.percent(mark.bill.units)}%"
          style.bottom="{@drawn.up.percent(mark.bill.total())}%"
        ></div>
      }
      <div aria-live="polite">
        if @probed is some(units) {
          <Marker units={min(units, @across.end)} is_home={false} is_labelled={true}/>
        }
      </div>
    </div>
    <figcaption>
      <span class="key bill">"The bill"</span>
      if not desk.tariff.bands.is_empty() { <span class="key full">"With no subsidy"</span> }
      <span class="end">"Units a month"</span>
      for mark in @marks key mark.is_first {
        <span class="month-key" class.second={not mark.is_first}>
          <b>{words.side(:kept(mark.name))}</b>
          ", {words.rupees(mark.bill.total())} for {words.units(mark.bill.units)}"
        </span>
      }
    </figcaption>
  </figure>
}

view Backdrop(zone: Zone) {
  start = max(zone.from - 1, 0)

  <div
    class="zone"
    data-tone={zone.tone.name}
    style.left="{@across.percent(start)}%"
    style.width="{@across.percent(zone.to - start)}%"
  >
    if zone.band is some(band) {
      <b>"Up to {words.grouped(band.cutoff)}"</b>
      <span>{words.band_terms(band)}</span>
    } else if zone.from > 0 {
      <b>"Over {words.grouped(start)}"</b>
      <span>"No subsidy"</span>
    }
  </div>
}

view Axes() {
  <div aria-hidden="true">
    for amount in @drawn.up.ticks() {
      <div class="level" style.bottom="{@drawn.up.percent(amount)}%">
        <span>{words.rupees(amount)}</span>
      </div>
    }
    for units in @across.ticks() {
      <span class="tick" style.left="{@across.percent(units)}%">{words.grouped(units)}</span>
    }
  </div>
}

// The drawing's own y runs downward, so it's flipped. It's in rupees, since paise can be more than
// a browser's drawing can hold.
view Lines() {
  height = @drawn.up.end / 100

  <svg viewBox="0 -{height} {@across.end} {height}" preserveAspectRatio="none" aria-hidden="true">
    <g transform="scale(1 -1)">
      for at, zone in @drawn.zones key zone.from {
        billed = zone.points.map(point => place(point.units, point.total))
        full = zone.points.map(point => place(point.units, point.unsubsidised))
        <g data-tone={zone.tone.name}>
          if zone.band is not none {
            <polygon class="subsidy" points={(billed + full.reversed()).join(" ")}/>
            <polyline class="full" points={full.join(" ")}/>
          }
          if at > 0 and @drawn.zones[at - 1].points.last() is some(edge) {
            <polyline class="jump" points="{place(edge.units, edge.total)} {billed[0]}"/>
          }
          <polyline class="bill" points={billed.join(" ")}/>
        </g>
      }
    </g>
  </svg>
}

fn place(units: Units, amount: Int) -> Text { "{units},{words.trimmed(amount)}" }

view Marker(units: Units, is_home: Bool, is_labelled: Bool) {
  total = desk.tariff.bill(units).total()
  (left, bottom) = (@across.percent(units), @drawn.up.percent(total))

  <div
    class="marker"
    class.home={is_home}
    class.probe={not is_home}
    class.near-start={left < 30.0}
    data-tone={tone_at(desk.tariff, units).name}
    style.left="{left}%"
    style.bottom="{bottom}%"
  >
    if is_labelled {
      <span class="label">
        <small>
          if is_home { "This home, " } {words.units(units)}
        </small>
        " "
        <b>{words.rupees(total)}</b>
      </span>
    }
  </div>
}

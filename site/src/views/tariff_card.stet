// The tariff in brief, to check against a printed bill.
import ../desk
import ../rules/curve { tone_at }
import ../rules/tariff { delhi }
import ../words
import ./tariff_form { TariffDialog }

pub view TariffCard() {
  var is_editing = false

  tariff = desk.tariff

  <section class="card" id="tariff" aria-labelledby="tariff-title">
    <header class="row">
      <h2 id="tariff-title">"Tariff"</h2>
      <button class="end small" on.click={@is_editing = true}>"Edit the tariff"</button>
    </header>
    <dl>
      for at, step in tariff.steps key step.up_to {
        from = if at == 0 { 0 } else { tariff.steps[at - 1].up_to + 1 }
        <div>
          <dt>"{words.grouped(from)}–{words.units(step.up_to)}"</dt>
          <dd>"{words.exact_rupees(step.rate.units)} each"</dd>
        </div>
      }
      <div>
        <dt>
          if tariff.steps.last() is some(step) {
            "Over {words.units(step.up_to)}"
          } else {
            "All units"
          }
        </dt>
        <dd>"{words.exact_rupees(tariff.top_rate.units)} each"</dd>
      </div>
      <div class="apart">
        <dt>"Surcharges and tax"</dt><dd>{words.percent(tariff.surcharge)}</dd>
      </div>
      <div><dt>"Fixed charges"</dt><dd>"{words.rupees(tariff.fixed.units)} a month"</dd></div>
      for at, band in tariff.bands key band.cutoff {
        <div class="band" class.apart={at == 0} data-tone={tone_at(tariff, band.cutoff).name}>
          <dt>"Subsidy to {words.units(band.cutoff)}"</dt>
          <dd>{words.band_terms(band)}</dd>
        </div>
      }
    </dl>
    if tariff == delhi() {
      <p class="note">
        "This is an example in the shape of Delhi's tariff. Rates and surcharges change, so copy yours from a recent bill."
      </p>
    }
    if @is_editing { <TariffDialog on.close={@is_editing = false}/> }
  </section>
}

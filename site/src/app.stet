// A calculator that shares an electricity bill among a home's appliances.
import widgets/tooltips
import ./views/appliances { Appliances }
import ./views/planner { Planner }
import ./views/shares { Shares }
import ./views/summary { Summary }
import ./views/tariff_card { TariffCard }

view Page() {
  <main>
    <hgroup>
      <h1>"What the air conditioner costs"</h1>
      <p>
        "A little more use can double a Delhi electricity bill, because one unit past a cutoff takes the subsidy away. See which appliance did it, and how much cooling a home can afford."
      </p>
    </hgroup>
    <div class="inputs"><Appliances/><TariffCard/></div>
    <div class="results"><Summary/><Planner/><Shares/></div>
    <tooltips.Tooltips/>
  </main>
}

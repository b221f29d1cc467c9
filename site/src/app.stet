// A calculator that shares an electricity bill among a home's appliances.
import widgets/dialog
import widgets/tooltips
import ./desk
import ./unread
import ./views/answer { Answer }
import ./views/appliances { Appliances }
import ./views/backup_card { BackupCard }
import ./views/kept_months { KeptMonths }
import ./views/meter_check { MeterCheck, ReadingField }
import ./views/planner { Planner }
import ./views/shares { Shares }
import ./views/summary { Summary }
import ./views/tariff_card { TariffCard }
import ./views/toolbar { Toolbar }
import ./views/unread_text { UnreadableAlert }
import ./views/unsaved_alert { UnsavedAlert }
import ./views/why_changed { WhyChanged }
import ./views/why_fair { WhyFair }

// Text that couldn't be read is never discarded unasked.
claim before unread.discard(_) { dialog.confirm returned true }

view Page() {
  <main>
    <header>
      <hgroup>
        <h1>"What the air conditioner costs"</h1>
        <p class="print-only">"{desk.home.name} · a month of {desk.home.days} days"</p>
        <p class="screen-only">
          "A little more use can double a Delhi bill, because the subsidy vanishes at a cutoff. See what each appliance costs, and how long the cooling can run."
        </p>
      </hgroup>
      <Answer/>
    </header>
    <Toolbar/>
    <UnreadableAlert/>
    <div class="inputs">
      <HouseholdInputs key={desk.who}/>
      <TariffCard/>
      <BackupCard/>
    </div>
    <div class="results" key={desk.who}><Summary/><Planner/><WhyChanged/><Shares/></div>
    <WhyFair key={desk.who}/>
    <UnsavedAlert/>
    <dialog.ConfirmDialog/>
    <tooltips.Tooltips/>
  </main>
}

// Bringing a month back also empties a closed reading, which only the meter's field holds.
view HouseholdInputs() {
  var field = ReadingField(desk.home.reading)

  <Appliances/>
  <MeterCheck field={edit @field}/>
  <KeptMonths on.bring_back={@field = ReadingField(desk.home.reading)}/>
}

// The household's kept months, and the form that keeps another.
import editing { Draft }
import icons { Icon }
import widgets/dialog { Dialog }
import ../comparing
import ../desk
import ../edits
import ../rules/household { Name }
import ../rules/months { Month, Refusal, max_months }
import ../words
import ./leave_guard { LeaveGuard }
import ./meter_check { MeterLink }
import ./replace_dialog { ReplaceDialog }

const why_not_now =
  "A month can't be kept while the list leaves out units that the printed bill shows."

pub view KeptMonths(on.bring_back) {
  var is_naming = false

  <section class="card screen-only" id="months" aria-labelledby="months-title">
    <hgroup>
      <h2 id="months-title">"Kept months"</h2>
      <p>"Each has the appliances, days and tariff as they stood."</p>
    </hgroup>
    <ul class="list" tabindex="-1">
      for month in desk.home.months.kept {
        <MonthRow month={month} on.bring_back={on.bring_back()}/>
      }
    </ul>
    <button disabled={desk.left_out is not none} on.click={@is_naming = true}>
      <Icon name={icons.calendar_plus}/> "Keep this month"
    </button>
    if desk.left_out is not none {
      <p class="note">{why_not_now} " " <MeterLink/></p>
    }
    if @is_naming { <KeepDialog on.close={@is_naming = false}/> }
  </section>
}

view MonthRow(month: Month, on.bring_back) {
  bill = month.bill()

  <li class="kept">
    <div>
      <b>{month.name}</b>
      " "
      <small>"{words.rupees(bill.total())} for {words.units(bill.units)}"</small>
    </div>
    <button
      class="small"
      aria-label="Bring back {month.name}"
      on.click={
        edits.bring_back(month.name)
        on.bring_back()
      }
    >
      "Bring back"
    </button>
    <button
      class="ghost icon small"
      aria-label="Remove {month.name}"
      data-tip="Remove"
      on.click={edits.remove_month(month.name)}
    >
      <Icon name={icons.x}/>
    </button>
  </li>
}

data MonthEntry { name: Name }

view KeepDialog(on.close) {
  var draft = Draft<MonthEntry>.blank()
  var problem: Refusal? = none

  fn keep(entry: MonthEntry, may_replace: Bool) {
    edits.keep_month(entry.name.trim(), may_replace) catch Refusal(refusal) {
      @problem = refusal
      return
    }

    comparing.start_over()
    on.close()
  }

  <Dialog aria-labelledby="keep-title" on.close={on.close()}>
    <h2 id="keep-title">"Name the month"</h2>
    <LeaveGuard form_id="keep-form"/>
    <form
      id="keep-form"
      edits={edit @draft}
      key="month"
      on.input={@problem = none}
      on.submit={keep(form, false)}
    >
      <label>"Name" <input autofocus maxlength="40" value={edit @draft.name}/></label>
      if @problem is some(:open_reading) { <p class="alert danger" role="alert">{why_not_now}</p> }
      if @problem is some(:no_room) {
        <p class="alert danger" role="alert">
          "A household can keep {max_months} months. Remove one, or use its name to replace it."
        </p>
      }
      <footer>
        <button type="button" on.click={on.close()}>"Cancel"</button>
        <button class="primary">"Save"</button>
      </footer>
    </form>
  </Dialog>

  if @problem is some(:name_taken(taken)) and @draft.value() is some(entry) {
    <ReplaceDialog
      question="Replace “{taken}”?"
      detail="A month is already kept under that name."
      on.replace={keep(entry, true)}
      on.close={@problem = none}
    />
  }
}

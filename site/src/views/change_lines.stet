// A line and a bar for each change's part in the difference, and one for the fixed charges.
import icons { Icon }
import ../rules/changes { ApplianceChange, Change }
import ../rules/comparison { Comparison }
import ../rules/household { Appliance, Hours }
import ../rules/months { Month }
import ../rules/tariff { Paise, Tariff }
import ../words
import ./kind_icon { KindIcon }

// The bars are drawn to one scale, which reaches from the largest fall to the largest rise.
data Scale { low: Paise, high: Paise }

fn Scale.percent(self, amount: Paise) -> F64 { 100.0 * F64(amount) / F64(max(@high - @low, 1)) }

pub view ChangeLines(compared: Comparison, from: Month, to: Month) {
  if compared.parts.is_empty() {
    <p class="note unchanged">
      "There are no changes in the appliances' use, the days or the tariff."
    </p>
    return
  }

  (before, after) = (compared.before, compared.after)
  fixed = after.fixed - before.fixed
  scale = Scale {
    low: min(compared.parts.map(part => part.amount).min() else 0, min(fixed, 0)),
    high: max(compared.parts.map(part => part.amount).max() else 0, max(fixed, 0)),
  }

  <ul aria-label="Each change's part in the difference">
    for at, part in compared.largest_first() key at {
      (name, what) = describe(part.change, from, to)
      <li class="part" class.cooling={part.change is :appliance(it) and it.appliance().is_cooling}>
        <span class="tile"><ChangeIcon change={part.change}/></span>
        <Line name={name} what={what} amount={part.amount} scale={scale}/>
      </li>
    }
    <li class="fixed">
      <span class="tile"><Icon name={icons.plug_zap}/></span>
      <Line
        name="Fixed charges"
        what={
          if fixed == 0 {
            "The same"
          } else {
            "{words.rupees(before.fixed)} to {words.rupees(after.fixed)}"
          }
        }
        amount={fixed}
        scale={scale}
      />
    </li>
  </ul>
  <p class="altogether">"The difference " <b>{signed(after.total() - before.total())}</b></p>
  <p class="note">
    "A change's part is what it adds to the bill, averaged over every order of making the changes. What didn't change gets none."
  </p>
}

view Line(name: Str, what: Str, amount: Paise, scale: Scale) {
  <span class="what"><b>{name}</b> " " <small>{what}</small></span>
  <span class="lane" aria-hidden="true" style.--zero="{scale.percent(-scale.low)}%">
    <i
      class.fall={amount < 0}
      style.left="{scale.percent(min(amount, 0) - scale.low)}%"
      style.width="{scale.percent(amount.abs())}%"
    ></i>
  </span>
  <span class="sum">{signed(amount)}</span>
}

view ChangeIcon(change: Change) {
  match change {
    :appliance(it) => <KindIcon kind={it.appliance().kind}/>
    :others(_) => <Icon name={icons.ellipsis}/>
    :days => <Icon name={icons.calendar_days}/>
    :tariff => <Icon name={icons.receipt_indian_rupee}/>
  }
}

fn signed(amount: Paise) -> Text {
  "{if amount > 0 { "+" } else { "" }}{words.exact_rupees(amount)}"
}

// The change's name, and what it was.
fn describe(change: Change, from: Month, to: Month) -> (Text, Text) {
  match change {
    :appliance(it) => (it.appliance().name, in_appliance(it))
    :others(rest) => ("Other appliances", rest.map(it => it.appliance().name).join(", "))
    :days => ("The month's length", "{from.days} days to {to.days} days")
    :tariff => ("The tariff", in_tariff(from.tariff, to.tariff))
  }
}

fn in_appliance(change: ApplianceChange) -> Text {
  match change {
    :added(now) => "Added, {running(now)}"
    :removed(was) => "Removed, was {running(was)}"
    :edited(was, now) if not now.is_on => "Switched off, was {running(was)}"
    :edited(was, now) if not was.is_on => "Switched on, {running(now)}"
    :edited(was, now) => {
      var edits = List<Text>()
      if was.hours != now.hours { edits.push(in_hours(was.hours, now.hours)) }
      if (was.count, was.watts) != (now.count, now.watts) {
        edits.push("{words.rating(was)} to {words.rating(now)}")
      }

      edits.join(", ")
    }
  }
}

fn running(appliance: Appliance) -> Text {
  "{words.rating(appliance)} for {words.duration(appliance.hours)}"
}

// A hundredth of an hour is less than a minute, so minutes may not show the difference.
fn in_hours(was: Hours, now: Hours) -> Text {
  if words.duration(was) == words.duration(now) {
    "{words.trimmed(was.units)} h to {words.trimmed(now.units)} h"
  } else {
    "{words.duration(was)} to {words.duration(now)}"
  }
}

fn in_tariff(was: Tariff, now: Tariff) -> Text {
  var edits = List<Text>()
  if was.steps != now.steps or was.top_rate != now.top_rate { edits.push("Different prices") }
  if was.surcharge != now.surcharge {
    edits.push("Surcharges {words.percent(was.surcharge)} to {words.percent(now.surcharge)}")
  }

  if was.bands != now.bands { edits.push("Different subsidy") }
  if was.fixed != now.fixed { edits.push("Fixed charges, counted below") }
  edits.join(" · ")
}

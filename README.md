# What the Air Conditioner Costs

A page for a residents' association whose members' electricity bills doubled after a little more use. It draws the bill against consumption, gives each appliance's fair share and the saving from switching it off, and says how many daily hours of cooling keep a home within each subsidy cutoff. It keeps a household's months, and shares the difference between two bills among what changed.

It's written in Stet, whose pages are experimental, and it has only been tried in Chromium. There's no server, and what you enter stays in your browser.

## Using it

1. Press **Edit the tariff**, and copy the price steps, surcharges, fixed charges and subsidy from a recent bill. The tariff that's there at first is an example in the shape of Delhi's, and not an official one.
2. Start a new household, add its main appliances and set their hours. The watts that are offered are rough, so correct any that you know.
3. Type the printed bill's units under **Check against the meter**, and add whatever the list leaves out.
4. Choose the **Timer steps** that the remote has, and read the shares, the savings and the hours of cooling. The ⋯ menu prints a handout.
5. Press **Keep this month**, change what's different on the next bill, and read **Why did the bill change?**
6. Press **Download a backup** from time to time, since the only other copy is in this browser.

Removing a household asks first, by name, if it has any appliances or kept months. The question goes if another tab removes, replaces or renames the household. Escape drops a form without asking.

Every change is saved at once, or the page says that it couldn't be. Undo takes back the last 100, until the page is reloaded or another tab saves. A drag of a slider counts as one, and so does a run of keys on one control for hours. Undo and Redo show the household that they change.

Scrolling changes nothing, even if it starts on a slider or the chart. A finger works those by a sideways drag or a tap, and a touch that only stops the page gliding isn't a tap. The grips under **Why take an average?** are for dragging up and down, so they don't scroll.

With Node 22.15 or later:

    stet run --watch    # serves it at http://127.0.0.1:8080
    stet test           # runs the tests, some of them in Chromium
    stet prove          # proves the claims
    stet release        # writes the site to site/dist

## Use these hours

Hours that have been typed count first, even without Enter, and are their own step to undo. Then the cooling gets the hours for the limit that the pressed card named, which may differ from those that it showed. If that limit is now out of reach, nothing else changes.

## Longer months

The hours, bills and buttons are for the household's own month, whose length is named with them. Where a 31-day month allows fewer hours, the top figure and each card give those too, or say that the limit is then out of reach. Where it allows the same, they add nothing.

## Timer steps

- **Timer steps,** in the cooling section, is 15 minutes, 30 minutes or 1 hour. It belongs to the household, and covers all of its cooling. New households, the examples, and older workbooks and backups have 15 minutes.
- A suggestion is the longest time, from 0 to 24 hours, that the timer can be set to and that keeps the home within the limit. Hours are never rounded up, for a cutoff or a price step, even where the longer time is nearer.
- That goes for the top figure and each card, for all machines or one, and for the 31-day hours, which are added only where they still differ. A card's units, bill, difference from now and button are for the time that it shows. A limit that's out of reach stays so.
- The handout has the same hours, and names a step that's longer than 15 minutes.
- Choosing a step changes no appliance's hours, which can be typed or slid as finely as ever. So it never changes the bill, the shares or the savings.
- It's one step to undo, and stays through a reload, a copy and a backup. It isn't part of a kept month, so bringing one back leaves it as it is, and it's never a change in a comparison.

## A reading from the meter

- A reading above the list's units is *open*. It's saved with its household as it's typed, and stays through a reload, a copy or a visit to another household. Entering it is one step to undo, and a new one replaces it.
- While it's open, no hours are suggested. The top figure and the cooling section say how many units are left out, on the handout too. The bars over the cooling's slider go as well, since their colors would give the hours away. Nothing says that the home has units to spare, and the month can't be kept.
- It closes when the missing units are added, when the field is emptied, when a kept month is brought back, or when a finished edit leaves the list at or above it. A drag is finished when it's let go, so one that passes the reading and ends below doesn't close it. Each press of an arrow key is a finished edit, and so is a drag that a reload cuts short.
- A reading that's closed, or was never above the list, isn't saved. It stays in the field to compare with, but later cuts don't reopen it, and aren't offered as missing units.
- Text that isn't a reading leaves the open one as it was.
- A workbook that was saved before readings were kept opens with none.

## Kept months

- **Keep this month** asks for a name, and keeps the household's appliances, days and tariff as they stand. A kept month never changes unless it's replaced.
- A household can keep 12, which are listed in the order kept. A blank name or a thirteenth month is refused with a message.
- Using a name again, ignoring case and outer spaces, asks before replacing that month in its place. It takes the new spelling, and counts as the month last kept.
- **Bring back** puts a month's appliances and days in place of the present ones, and empties the reading, open or closed. The tariff stays.
- Keeping, removing and bringing back are each one step to undo.
- Kept months stay through a reload, a copy and a backup. Older workbooks and backups open with none.

## Why did the bill change?

- It compares any two of the kept months and Now. At first, after keeping a month, and if a compared month is removed, it goes from the month last kept to Now. Picking the month that's on the other side swaps the two.
- It shows both bills line by line, with each difference. The changes in units and in the bill are given to the nearest percent, with a half rounded away from zero, unless they're from zero.
- The changes are each appliance whose daily energy differs, the month's length and the tariff. An appliance that's absent or off uses none. It stays the same one when it's renamed, edited or brought back, and one that's added is never taken for one that was removed.
- If more than eight appliances changed, the seven whose daily energy changed most keep their lines, and the rest are one change, "Other appliances". Ties go by the second month's list, and then the first's.
- A change's part is what it adds to the bill, leaving out fixed charges, averaged over every order of making the changes. It may be negative, and the largest comes first, ignoring sign. So that they add up, a part may be a paisa from its nearest figure.
- Fixed charges have their own line. So a tariff that differs only in those is listed with a part of ₹0.
- A compared month is marked on the chart if its tariff is the present one, and the chart grows to show it.
- While a reading is open, a comparison with Now says how many units are left out, in place of its figures. Two kept months can still be compared.
- The handout prints the comparison that's showing, if any, at its end.

## When a change can't be saved

- If the browser's storage is full or blocked, a warning stays at the foot of the window, and leaving or reloading asks first. Both stop once a save succeeds. The warning can't be dismissed.
- The page goes on working meanwhile, and a backup has the unsaved changes.

## Backups

- **Download a backup** gives one file, with the tariff and every household.
- **Open a backup** asks first, saying how many households it will replace and how many it brings, and is one step to undo.
- A household in a backup counts as another one, unless it's the same throughout as the one whose place it takes. Whatever was begun for the old one goes, in every tab: a question, a form, typed hours, a drag, a closed reading, and the machine, months and order that were picked. Undo and Redo of a backup do the same.
- A file that isn't a workbook, or breaks a rule that saved data has to keep, is refused with a message.
- While the browser holds a workbook that couldn't be read, its text is offered as a download. That's in the warning at the top until the next save sets it aside, and under **Backup** from then on.
- If there's no room for both such a text and new work, the warning of unsaved changes says so, and offers to download the text, or to discard it and save. Discarding asks first, and can't be undone. Of several texts, the largest is offered first, and the others stay.

## The rules that it keeps

### Proved

These hold for every tariff and household that the forms allow, with two limits that they all share:

- **They're about the calculations, and not the page,** but for the one on discarding. That a control does what it says, that the right figure is shown, and that a change is saved are only tested.
- **They're about the appliances as listed.** If the real home uses more than its list, the suggested hours can take it over a cutoff.

#### The bill

- **An appliance uses its watts × count × hours × days,** or nothing if it's off.
- **The bill is what pricing one unit at a time would give,** and using less never costs more.
- **Each point of the chart is such a bill.** The curve covers the whole axis, and breaks at every cutoff.
- **A tariff is accepted just when** its steps and cutoffs rise, and no later band has a higher percentage, a higher limit or a new waiver of the fixed charges.
- **Every jump in the bill is listed, and nothing else is called one.** A jump is a unit that adds more than its full price, and its size is the difference between two whole bills.
- **Each limit is rightly named** as passed, the next jump, a later jump or a price step. No jump lies within the units that a home has to spare.

#### Shares and savings

- **The shares and the fixed charges add up to the bill,** to the paisa.
- **A share is the appliance's added cost, averaged over every order of adding the appliances,** to within a paisa. It's never negative, and an appliance that uses nothing gets none.
- **A saving is the bill less a fresh bill without that appliance,** with the steps, the subsidy and any waiver all worked out again. It's never negative, and never more than the bill.
- **At the top of the page,** the share is the cooling's shares added together, and the saving is the bill less a fresh bill with no cooling.

#### Hours of cooling

- **Suggested hours never take the home over their limit,** in a month of the household's own length. Nor does any shorter time.
- **They're the longest time within the limit that the household's timer can be set to,** up to 24 hours. A limit is called out of reach only if the rest of the home is over it already.
- **The hours for a 31-day month keep those same two rules.** They're added only if they're fewer. Where nothing is added, the household's own hours are right for 31 days too.
- **The hours at the top are for the next jump,** or for the last one if the home has passed them all.
- **A card's bill is for the hours on it,** and its "less than now" is the difference between two whole bills.
- **A plan is for everything that's marked as cooling, even if it's off, or for the one machine that was picked.** Taking it switches those on, and changes no other appliance.
- **Using a limit's hours gives the home the longest time within that limit,** or changes nothing if it's out of reach or a reading is open. That the button passes its own card's limit, and the home with any typed hours, is only tested.
- **A timer step alone never changes the bill, a share or a saving,** and choosing one changes nothing else about the household.

#### A reading from the meter

- **No hours are suggested while a reading is open,** on a card or at the top.
- **A household keeps its reading while the list is below it,** and is never saved with one that the list has reached.
- **The load that's offered for missing units** brings the home to exactly the reading, and isn't counted as cooling. There's none without an open reading.

#### Kept months

- **A kept month has the appliances, days and tariff as they stood, and no later edit to the home or the tariff changes it.** Nor does bringing a month back.
- **Keeping or removing a month leaves the others as they were.** Keeping is refused just when a reading is open, the name is taken and replacing wasn't agreed, or it would be a thirteenth. This is proved of the list of months. Handing it the right home, tariff and name, and finding which month a name would replace, are only tested.
- **Bringing a month back** gives the home that month's appliances and days, closes any reading, and leaves the timer step.
- **An appliance that's added is never mistaken for one in a kept month.**

#### Why the bill changed

- **The parts and the change in fixed charges add up to the difference between the two bills,** to the paisa.
- **Whatever didn't change gets no part,** and each thing that did is counted once.
- **Up to eight changed appliances have a line each.** Of more, the seven that changed most do, and the rest are one change, "Other appliances". How ties go is only tested.
- **A part is what the change adds, leaving out fixed charges, averaged over every order of making the changes,** to within a paisa.
- **An appliance with a line of its own is never blamed for using less, or thanked for using more.** For "Other appliances" that holds only of their total, so one that uses less may be named beside a rise.
- **The largest part comes first,** ignoring sign, and the changes in units and in the bill are given to the nearest percent.
- **A kept month's mark on the chart is never off the curve.**

#### Households and backups

- **Editing or removing an appliance or a household changes that one alone.**
- **A copy of a household** has the same appliances, days, kept months, timer step and open reading.
- **A backup's text reads back as exactly the workbook that it was written from.**
- **Opening a backup gives its tariff and its households, and none of those is taken for a household that was there,** unless the two are the same throughout. That forms and questions then go is only tested.
- **Discarding unreadable text always follows a yes to a question.** That only the offered text goes, and that setting one aside never loses it, are only tested.
- **If Undo or Redo changes a household or brings one back, the one that's picked to show is among those.**

#### Always an answer

- **The bill, shares, savings, limits, hours, missing load, chart's points and a comparison's parts are always worked out,** with no overflow and no endless loop. So are the figures at the top, and the costs in any one order. The proofs leave out running out of memory or stack.
- **Adding, changing or removing an appliance or a household never crashes.** For the rest, such as accepting a tariff, reading a backup or keeping a month, it's proved that an answer is right, but not that there always is one.

### Checked as it runs

What's saved in the browser is checked each time that it's read, and so is a backup. It can't be read if it breaks a limit, has a tariff that would be refused, uses an id or a month's name twice, or has a reading that its list has reached. A backup is then refused. For what's saved, the page says so and shows the examples, and the next save keeps the old text under `workbook.unread`.

### Only tested

Otherwise the proofs stop at site/src/rules/, so these have tests alone:

- The figures on the page, and what the suggestions' buttons do. figures.tests generates homes, timer steps and tariffs, and compares the bill, the sentence under it, each saving, the top figures and every card, for 31 days too, with a plain calculator. It presses every suggestion, for all machines and for each alone, and checks that it sets the hours on its card. It compares the shares with the proved code's.
- The comparison on the page: which two months it shows, what it says of each change, its bars, which months are marked, and holding back its figures and the spare units while a reading is open. figures.tests generates pairs of months, and compares both bills and every part with a plain calculator that tries each order.
- That the browser's JavaScript gives the proved answers, up to a full home and ten changes at the forms' limits.
- The charts' scales and colors, the "Now" hours by the slider, the list that can be reordered, and the wording of figures.
- The forms, including the sorting of a tariff's rows, and saving, Undo and the handout.
- The choice of timer step, and the meter's field: entering a reading, emptying it, keeping it open during a drag, and hiding the bars meanwhile.
- That older workbooks and backups open with a timer step of 15 minutes, and that a step is never a change in a comparison.
- Downloading and opening a backup, that a refused or cancelled one changes nothing, and that unreadable text can be downloaded.
- That opening a backup, removing a household and replacing a month ask first.
- That scrolling changes nothing. scrolling.tests swipes from every control, in Chromium's emulation of touch and not on a real phone. A touch that stops the page gliding was only tried by hand.
- That unsaved work is warned of after each kind of edit, and that new work gets saved beside unreadable text of any size. Blocked storage was only tried by hand.
- That nothing begun for one household passes to a backup's, and that Remove takes only the household that it named.
- That no line of the top figure wraps, at nine widths from 320 to 1280 pixels, and that the kept months and the comparison fit at six.
- That one tab doesn't erase another's work. two_tabs.tests races each kind of edit against a save that hasn't been heard yet.

Nothing here can check that the hours and watts are true of the real home.

## Limits

- **A later band can't have a higher limit,** even at a lower percentage. So "100% off up to ₹600" and then "50% off up to ₹800" is refused.
- **A browser's storage is about 5 MB,** which is some 200 households that each have 12 appliances and 12 months.
- **A tab with unsaved changes can't save them once another tab has saved,** since that would erase the other's work. It goes on warning, and its changes can be downloaded as a backup.
- **Two tabs that save within a few milliseconds can lose an edit,** since a browser has no lock on its storage.
- **A browser that's killed, as in a power cut, can lose its latest edits.**
- **A closed reading never reopens by itself.** So after correcting a list downward, type the printed bill's units again.
- **Redo of Bring back leaves a closed reading's number in the field.**
- **If the saved text is damaged while a tab is open,** the warning calls that tab's households "the examples".
- **At 320 pixels, a five-digit bill makes the table of shares scroll sideways.**

## What the brief left open

- **Units are rounded up,** once for the whole home. A home at 200.2 units may be read as 201, so it counts as over.
- **A subsidy** takes a percentage off the energy charges and their surcharges, up to a limit, and may waive the fixed charges. A tariff whose subsidy gets better in a later band is refused.
- **Fixed charges are never shared,** even when passing a cutoff ends their waiver. They have their own line, at what's payable. A saving does include a waiver that comes back.
- **Surcharges and tax are one percentage** of the energy charges. A real bill has several, so expect a small difference.
- **A month has 28 to 31 days,** and the steps and cutoffs aren't scaled to it. One tariff covers all the households, so change the fixed charges for a home with another sanctioned load.
- **Several cooling machines** are planned at the same hours each, or one at a time. Setting a machine's hours switches it on.
- **A cutoff gets hours only if the bill jumps there.** It doesn't if the next band takes off as much, and then only the chart and the tariff show it.
- **A home past every jump** is shown the hours that win the subsidy back, and those that keep it within its price step.
- **A home can have 12 appliances,** since each one doubles the work of sharing. Equal appliances may differ by a paisa.

## The code

- site/src/rules/ has the calculations and their claims, and no page. Start with sharing.stet, cooling.stet and comparison.stet. The files that end in `_spec` hold the definitions that the code is proved against, and bounds.stet shows that the sums fit.
- site/src/desk.stet has the state, comparing.stet has the two months that are compared, unread.stet looks after what couldn't be read, finger.stet tells a scroll from a drag, and site/src/views/ has a file for each part of the page.
- site/src/plain.tests is the calculator that the page is compared with. Like the `_spec` files, it repeats the rules on purpose, so don't merge it with the code.

It uses Stet's look, data table, sortable list, undo, dialogs, menus, tooltips, file button and icons. The charts are its own, since there's no part for them. It leaves out three parts that might have fitted: toasts, since the toolbar has Undo; the combobox, since the fourteen kinds of appliance fit on one screen; and tabs, since the results need to stay in sight while a slider moves.

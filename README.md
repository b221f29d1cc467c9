# What the Air Conditioner Costs

This page is for a volunteer at a residents' association in Delhi, whose members' electricity bills doubled after a little more use. It draws the bill against consumption, and gives each appliance's fair share and the saving from switching it off. It says how many daily hours of cooling keep a home within each subsidy cutoff, and why one month's bill differs from another's.

There's no server, so what you enter stays in your browser. To start the page, you need Stet and Node 22.15 or later. Run this in the project's folder, and open http://127.0.0.1:8080.

    stet run --watch

## Finding a home's hours of cooling

Try it first on the household that a first visit shows, "Example: one AC".

1. Its bill is ₹2,345.05 for 429 units. Its air conditioner runs for 7 hours a day, which takes it past the 400-unit cutoff where the subsidy ends.
2. The top of the page says that the cooling's fair share is ₹1,097.52. Switching it off would save the whole ₹2,345.05, since the rest of the home is small enough to be free.
3. Under "How many hours of cooling?", the card "Within 400 units" says 6 h a day. Press its "Use these hours".
4. The air conditioner now has 6 hours, and the bill is ₹1,259.05 for 393 units. Undo takes that back.

For a real home, have a recent bill at hand.

1. Press "Edit the tariff", and copy the price steps, surcharges, fixed charges and subsidy from the bill. The first tariff is an example in the shape of Delhi's, and not an official one.
2. Start a new household, add its main appliances and set their hours. The watts that are offered are rough, so correct any that you know.
3. Type the printed bill's units under "Check against the meter", and add whatever the list leaves out.
4. Choose the "Timer steps" that the remote has, and read the shares, the savings and the hours. The ⋯ menu prints a handout.
5. Press "Keep this month". When the next bill comes, change what's different, and read "Why did the bill change?"
6. Press "Download a backup" from time to time, since the only other copy is in this browser.

## What's proved, and what's only tested

SPEC.md's three rules are proved for every tariff and household that the forms allow.

1. **The appliances' shares and the fixed charges add up to the bill, to the paisa.**
2. **A saving is the bill less a fresh bill without that appliance, with the steps, the subsidy and any waiver all worked out again.**
3. **Suggested hours never take the home over their limit in a month of the household's own length, and nor does any shorter time.**

Further down, every rule in bold is proved too. They cover the bill, the shares, the hours, readings, kept months, comparisons and backups. Rules in plain type are only tested, though what's saved is also checked each time that it's read.

The proofs are about the appliances as listed. Nothing here can check the hours and watts, and if the real home uses more than its list, the suggested hours can take it over a cutoff.

The proofs are also about the calculations and not the page, apart from the one on discarding text. So it's only tested that the right figure is shown and worded, that a control or a form does what it says, and that a change is saved. The same goes for Undo, the handout, the charts' scales and colors, and the list that can be reordered.

- figures.tests generates homes, timer steps, tariffs and pairs of months. It compares the bills, savings, top figures, cards and parts on the page with a plain calculator, and the shares with the proved code's. It presses every suggestion, for all machines and for each alone. It also checks that the browser's JavaScript gives the proved answers for a full home and for ten changes, at the forms' limits.
- Each kind of edit is tried against another tab's save that hasn't been heard yet, and with the storage full. Edits to a household are also tried against a backup that replaces it. New work is saved beside unreadable texts of many sizes. Blocked storage was only tried by hand.
- Every control is swiped from, in Chromium's emulation of touch and not on a real phone. A touch that stops the page gliding was only tried by hand.
- No line of the top figure wraps at nine widths from 320 to 1280 pixels, and the kept months and the comparison fit at six.

**The bill, shares, savings, limits, hours, top figures, missing load, chart's points, parts and the costs in any one order are always worked out, with no overflow and no endless loop. Adding, changing or removing an appliance or a household never crashes.** That leaves out running out of memory or stack. For the rest, such as accepting a tariff, reading a backup or keeping a month, it's proved that an answer is right, but not that there always is one.

## The other rules

### Entering the tariff

- One tariff covers all the households, so change the fixed charges for a home with another sanctioned load.
- A subsidy takes a percentage off the energy charges and their surcharges, up to a limit, and may waive the fixed charges.
- The form sorts its rows. **A tariff is accepted just when its steps and cutoffs rise, and no later band has a higher percentage, a higher limit or a new waiver.**

### Setting up a household

- **An appliance uses its watts × count × hours × days, or nothing if it's off.** Setting its hours in its row or with a slider switches it on.
- A month has 28 to 31 days, and the steps and cutoffs aren't scaled to it.
- **Editing or removing an appliance or a household changes that one alone.**
- **A copy of a household has the same appliances, days, kept months, timer step and open reading.**
- Removing a household asks first, by name, if it has any appliances or kept months. The question goes if another tab removes, replaces or renames the household.
- Escape drops a form without asking.
- Scrolling changes nothing, even if it starts on a slider or the chart. A finger works those by a sideways drag or a tap, and a touch that only stops the page gliding isn't a tap. The grips under "Why take an average?" are for dragging up and down, so they don't scroll.

### Checking against the meter

- A reading above the list's units is *open*. It's saved with its household as it's typed, and stays through a reload or a visit to another household. A new one replaces it, but text that isn't a reading leaves it as it was.
- **No hours are suggested while a reading is open, on a card or at the top, and the month can't be kept.** The top figure, the cooling section and any comparison with Now say how many units are left out instead, on the handout too. Two kept months can still be compared. Nothing says that the home has units to spare, and the bars over the cooling's slider go, since their colors would give the hours away.
- **The load that's offered for missing units brings the home to exactly the reading, and isn't counted as cooling. There's none without an open reading.**
- **A household keeps its reading while the list is below it, and is never saved with one that the list has reached.** So a reading closes when the missing units are added, or when any other finished edit leaves the list at or above it. Emptying the field or bringing back a month closes it too.
- A drag is finished when it's let go, so one that passes the reading and ends below doesn't close it. Each press of an arrow key is a finished edit, and so is a drag that a reload cuts short.
- A reading that's closed, or was never above the list, isn't saved. It stays in the field to compare with, but later cuts aren't offered as missing units.

### Reading the bill and the shares

- Units are rounded up, once for the whole home. A home at 200.2 units may be read as 201, so it counts as over.
- **The bill is what pricing one unit at a time would give, and using less never costs more.**
- **Each point of the chart is such a bill. The curve covers the whole axis, and breaks at every cutoff.**
- **A share is the appliance's added cost, averaged over every order of adding the appliances, to within a paisa. It's never negative, and an appliance that uses nothing gets none.** Equal appliances may differ by a paisa.
- Fixed charges are never shared, even when passing a cutoff ends their waiver. They have their own line, at what's payable.
- **A saving is never negative, and never more than the bill.**
- **At the top of the page, the share is the cooling's shares added together, and the saving is the bill less a fresh bill with no cooling.**

### Planning the cooling

- **Every jump in the bill is listed, and nothing else is called one. A jump is a unit that adds more than its full price, and its size is the difference between two whole bills.** So a cutoff gets no hours if the next band takes off as much, and then only the chart and the tariff show it.
- **Each limit is rightly named as passed, the next jump, a later jump or a price step. No jump lies within the units that a home has to spare.**
- **The hours at the top are for the next jump, or for the last one if the home has passed them all.** Such a home's cards give the hours that win the subsidy back, and those that keep it within its price step.
- **A plan is for everything that's marked as cooling, even if it's off, at the same hours each, or else for the one machine that was picked. Taking it switches those on, and changes no other appliance.**
- **A suggestion is the longest time within the limit, from 0 to 24 hours, that the household's timer can be set to.** It's never rounded up, for a cutoff or a price step, even where the longer time is nearer. **A limit is called out of reach only if the rest of the home is over it already.**
- **A card's units and bill are for the hours on it, and its "less than now" is the difference between two whole bills.**
- The hours, bills and buttons are for the household's own month, whose length is named with them. **Where a 31-day month allows fewer hours, the top figure and each card add those, by the same rules, or say that the limit is then out of reach. Where they add nothing, the household's own hours are right for 31 days too.**
- "Use these hours" first enters any hours that have been typed, even without Enter. It then plans for the limit that the pressed card named, so the hours may differ from those that it showed. **Using a limit's hours gives the home the longest time within that limit, or changes nothing if it's out of reach or a reading is open.**
- "Timer steps" is 15 minutes, 30 minutes or 1 hour, and new households and the examples have 15 minutes. It belongs to the household, and covers all of its cooling. The handout has the same hours, and names a step that's longer than 15 minutes.
- **Choosing a timer step changes nothing else about the household, and never changes the bill, a share or a saving.** Hours can be typed or slid as finely as ever.

### Keeping months

- "Keep this month" asks for a name, and refuses a blank one with a message. **A kept month has the appliances, days and tariff as they stood. No later edit to the home or the tariff changes it, and nor does bringing a month back.** It has no timer step, so that's never a change in a comparison.
- Months are listed in the order kept. Using a name again, ignoring case and outer spaces, asks before replacing that month in its place. It takes the new spelling, and counts as the month last kept.
- **Keeping or removing a month leaves the others as they were. Keeping is refused just when a reading is open, the name is taken and replacing wasn't agreed, or it would be a thirteenth.** A message says why. This is proved of the list of months. Handing it the right home, tariff and name, and finding which month a name would replace, are only tested.
- **"Bring back" gives the home that month's appliances and days, closes any reading, and changes nothing else about it.** The tariff stays. The meter's field is emptied, even of a closed reading.

### Comparing two bills

- "Why did the bill change?" compares any two of the kept months and Now. At first, after keeping a month, and if a compared month is removed, it goes from the month last kept to Now. Picking the month that's on the other side swaps the two.
- It shows both bills line by line, with each difference. **The changes in units and in the bill are given to the nearest percent, with a half rounded away from zero, unless they're from zero.**
- **The changes are each appliance whose daily energy differs, the month's length and the tariff. Each is counted once, and whatever didn't change gets no part.** An appliance that's absent or off uses none, and it stays the same one when it's renamed, edited or brought back. **One that's added is never mistaken for one in a kept month.**
- **Up to eight changed appliances have a line each. Of more, the seven whose daily energy changed most do, and the rest are one change, "Other appliances".** Ties go by the second month's list, and then the first's.
- **A change's part is what it adds to the bill, leaving out fixed charges, averaged over every order of making the changes, to within a paisa.** It may be negative. **The largest comes first, ignoring sign.**
- **The parts and the change in fixed charges add up to the difference between the two bills, to the paisa.** Fixed charges have their own line, so a tariff that differs only in those is listed with a part of ₹0.
- **An appliance with a line of its own is never blamed for using less, or thanked for using more.** For "Other appliances" that holds only of their total, so one that uses less may be named beside a rise.
- A compared month is marked on the chart if its tariff is the present one, and the chart grows to show it. **A mark is never off the curve.**
- The handout prints the comparison that's showing, if any, at its end.

### Undoing a change

- Undo takes back the last 100 changes, until the page is reloaded or another tab saves.
- A drag of a slider is one step, and so is a run of keys on one control for hours. So is entering a reading, choosing a timer step, opening a backup, or keeping, removing or bringing back a month. Typed hours that "Use these hours" enters are a step of their own.
- Undo and Redo show the household that they change. **If they change any or bring any back, the one that's picked to show is among those.**

### Saving and backing up

- Every change is saved at once, and one tab doesn't erase another's work.
- If the browser's storage is full or blocked, a warning stays at the foot of the window, and leaving or reloading asks first. Both stop once a save succeeds, and the warning can't be dismissed. The page goes on working meanwhile, and a backup has the unsaved changes.
- "Download a backup" gives one file, with the tariff and every household. Open readings, timer steps and kept months stay through it, as they do through a reload. **Its text reads back as exactly the workbook that it was written from, less a hidden mark on the households that an earlier backup brought.**
- "Open a backup" asks first, saying how many households it will replace and how many it brings. A refused or cancelled one changes nothing.
- **Opening a backup gives its tariff and its households, and none of those is taken for a household that was there, unless the two are the same throughout.** Whatever was begun for the old one goes, in every tab: a question, a form, typed hours, a drag, a closed reading, and the machine, months and order that were picked. Undo and Redo of a backup do the same.
- A workbook or a backup from before there were readings, kept months or timer steps opens with no reading, no months and 15 minutes.

### Dealing with text that can't be read

- What's saved in the browser is checked each time that it's read, and so is a backup. It can't be read if it isn't a workbook, breaks a limit, has a tariff that would be refused, uses an id or a month's name twice, or has a reading that its list has reached.
- Such a backup is refused with a message. For what's saved, the page says so and shows the examples.
- The saved text is offered as a download for as long as the browser holds it. That's in the warning at the top until the next save sets it aside as `workbook.unread`, and under "Backup" from then on. Setting it aside never loses it.
- If there's no room for both such a text and new work, the warning of unsaved changes says so, and offers to download the text, or to discard it and save. Of several texts, the largest is offered first, and the others stay. **Discarding always follows a yes to a question.** It can't be undone.

## Limits

These come up in setting up a home and reading its bill.

- Surcharges and tax are one percentage of the energy charges. A real bill has several, so expect a small difference.
- A later band can't have a higher limit, even at a lower percentage. So "100% off up to ₹600" and then "50% off up to ₹800" is refused.
- A home can have 12 appliances, since each one doubles the work of sharing, and it can keep 12 months.
- At 320 pixels, a five-digit bill makes the table of shares scroll sideways.
- Stet's pages are experimental, and this one has only been tried in Chromium.

These come up in checking against the meter.

- A closed reading never reopens by itself. So after correcting a list downward, type the printed bill's units again.
- Redo of "Bring back" leaves a closed reading's number in the field.

These come up in saving.

- A browser's storage is about 5 MB, which is some 200 households that each have 12 appliances and 12 months.
- A tab with unsaved changes can't save them once another tab has saved, since that would erase the other's work. It goes on warning, and its changes can be downloaded as a backup.
- Two tabs that save within a few milliseconds can lose an edit, since a browser has no lock on its storage.
- A browser that's killed, as in a power cut, can lose its latest edits.
- If the saved text is damaged while a tab is open, the warning calls that tab's households "the examples".

## The code

`stet test` runs the tests, some of them in Chromium. `stet prove` proves the claims, and `stet release` writes the site to site/dist.

- site/src/rules/ has the calculations and their claims, and no page. Start with sharing.stet, cooling.stet and comparison.stet.
- The files there that end in `_spec` hold the definitions that the code is proved against. orders_spec.stet defines "over every order" for both shares and parts, orders_proof.stet has the argument about it, and bounds.stet shows that the sums fit.
- In site/src/, store.stet saves the workbook, edits.stet has every change to it, and desk.stet has the open household and its figures. history.stet has Undo, gesture.stet has a drag or a run of keys, and finger.stet tells a scroll from a drag. comparing.stet has the two months that are compared, and unread.stet looks after what couldn't be read.
- site/src/views/ has a file for each part of the page, and steps.tests has the helpers that the page's tests share.
- plain.tests is the calculator that the page is compared with. Like the `_spec` files, it repeats the rules on purpose, so don't merge it with the code.

The page uses Stet's look, data table, sortable list, undo, dialogs, menus, tooltips, file button and icons. The charts are its own, since there's no part for them. It leaves out three parts that might have fitted: toasts, since the toolbar has Undo; the combobox, since the fourteen kinds of appliance fit on one screen; and tabs, since the results need to stay in sight while a slider moves.

# Reviews

## 2027-01-09, of 6359da4

I found four bugs, and none is in a bill, a share, a saving, a part or the suggested hours. Each was seen in the built page, in Chromium.

### What I tried

- About 2,250 random steps with the mouse and keys: appliances, the tariff's form, readings, timer steps, months, copies, Undo, Redo and a second tab. After each, the bill, shares, savings, cards and parts agreed with a calculator that I wrote apart from the project's.
- Numbers with commas, signs and Devanagari digits, in three browser languages. Blank, Hindi and emoji names. Double clicks, and 103 edits followed by Undo.
- Backups that were cut short, doubled, empty or reformatted. Storage that was full, blocked or damaged.
- The largest home, on 30 steps and 10 bands, and 200 full households. A slider's step took under 0.2 s with each.
- The handout as an A4 PDF, and the page at 320 pixels. I didn't try touch, or another browser.

### Bugs, worst first

**1. Once "couldn't be saved" has been dismissed, later work is lost with no warning.**
- Input: fill the browser's storage, as 245 households of 12 appliances and 12 months did. Make a copy, and press **Dismiss** on "Your changes couldn't be saved on this device". Start the household "New flat", add an air conditioner, keep the month as "July", and reload. In a test, `tab.set_storage_full(true)` does for the filling.
- Right: the page says that those changes weren't saved either. README.md's Limits says "The page says when a change couldn't be saved."
- Seen: the household and its month appear as usual, and nothing on the page says that they're unsaved. The reload doesn't ask, and both are gone. With storage blocked, the page is just as silent after Dismiss, and that needs no large workbook.

**2. After a large workbook is damaged, nothing can be saved again, not even a backup.**
- Input: save 130 households of 12 appliances and 12 months, which is 2.7 MB and well within README.md's 200. Cut the last 20 characters off the stored `workbook`, and reload. Open a good backup of it, press **Replace**, and reload.
- Right: the 130 households are back. README.md says that the next save sets the unreadable text aside, and this is what a backup is for.
- Seen: "Your changes couldn't be saved on this device", and after the reload there are the three examples and the warning again. A backup of just the examples can't be saved either. The page offers no way out, so the volunteer has to clear the site's data in the browser.

**3. Opening a backup leaves one home's meter reading on another home.**
- Input: in one browser, rename "Example: one AC" to "Flat 7", set its air conditioner to 10 hours, and download a backup. In another, type 440 as the printed bill's units for "Example: one AC", and open that backup.
- Right: the field is empty, as it is after a reload. A reading belongs to its household, and Flat 7 has none.
- Seen: Flat 7's field has 440, and under it "The appliances come to 97 units more. Some hours or watts may be too high." That invites cutting a list that was right, and a short list gets too many hours.

**4. Redo of Bring back doesn't empty the reading.** Earlier closing notes name this one too.
- Input: in "Example: one AC", keep the month as "June", set the air conditioner to 5 hours, and type 400 as the printed bill's units. Bring back June, Undo, and Redo.
- Right: the field is empty, as it was after Bring back, which README.md says "empties the reading, open or closed".
- Seen: it has 400, with "The appliances come to 29 units more". The number also stays when another tab brings the month back.

### For the owner to decide

These follow README.md, or it's silent on them, but each could hurt someone. All start from "Example: one AC".

1. **Should a reading hold back the hours whenever the list is below it?** Type 420, and follow the page's hint by correcting the air conditioner to 900 W. The list is now 54 units short, but the page says "34 units to spare" and suggests 8 h 15 min, which with those 54 is well past 400. Likewise, one stray click on a slider's track closes a reading of 500, and retyping the hours doesn't reopen it. Only the meter's card mentions the gap, and a reload clears that. The handout leaves that card out.
2. **Should Bring back, or removing a month, ask first?** Each acts at one click, and Bring back replaces the whole list. Undo is the only way back, and it ends at a reload or at another tab's save.
3. **Should "Other appliances" mix rises and falls?** With nine changes, an iron that was cut to 0 hours was listed under "Washing machine, Iron +₹62.25".
4. **Should typed hours be saved before Enter is pressed?** Type 5 in an appliance's row and reload: it's 7 again, and the browser doesn't ask, as it does for a form.
5. **Should a mistyped reading cost the Redo?** Keep a month, Undo, and type "500.0". The text is refused, but Redo is gone, and Undo has a step that changes nothing.
6. **README.md's question on rounding a timer's hours up is still open.** I'd keep what the page does, since the nearest hour would break SPEC.md's promise.

Also still there from earlier notes: at 320 pixels, a five-digit bill pushes the Saving column out of sight until the table is scrolled. And if the saved text is damaged while a tab is open, the warning calls that tab's real households "the examples".

## 2027-01-09, of eada11d

A second review of the same code, which looked where the first didn't. I found five more bugs, and the four above are still open. Each was seen in the built page, in Chromium. Touch was Chromium's emulation, and not a real phone.

### What I tried

- Touch, at 360 to 820 pixels: taps, double taps, and scrolling from the sliders, the chart and the list that can be reordered. Names and readings typed through an input method.
- Pressing a button while typed hours were still waiting for Enter. Hours such as "7:30", "1/2" and "25", which are refused.
- Killing the browser and starting it again. Coming Back to the page after another tab had saved, with and without the browser's page cache.
- A backup opened in one tab under another's form or question, and one saved with a byte order mark.
- Months' names that nearly match, and names with control characters. Swapping, removing and refilling the tariff's rows. Sorting the shares, and the handout from dark mode.
- I didn't repeat the first review's check of the arithmetic, or try another browser.

### Bugs, worst first

Each starts from a first visit, in "Example: one AC", unless it says otherwise.

**1. On a phone, scrolling the page changes an appliance's hours, and saves them.**
- Input: at 390 pixels, put a finger on the Fridge's slider, about a third of the way along, and swipe straight up. The sliders take up a third of each row's height, in the middle of the screen, so an ordinary scroll often starts on one.
- Right: the page scrolls, and the home stays at ₹2,345.05 for 429 units, with 6 h of cooling to be within 400.
- Seen: the page scrolls, and the fridge goes from 24 hours to 6.75. The bill is ₹1,253.20 for 392 units, and the top figure says 7 h, at which the real home uses 429 units and loses its subsidy. Undo takes it back, if anyone notices before a reload.
- A scroll from far along the air conditioner's slider also closed an open reading of 500. In "Example: two ACs", one from the middle of the cooling's slider set both machines, which had 8 and 3 hours, to 12.

**2. Straight after hours are typed, "Use these hours" can set another limit's hours, or do nothing.**
- Input: type 18 as the air conditioner's hours, and without pressing Enter, press **Use these hours** on the card that says "Within 800 units", "17 h 15 min" and "₹5,463.10 for 798 units".
- Right: 17 h 15 min. README.md says that a card's button is for the time that it shows, and that suggested hours never take the home over their limit.
- Seen: 24 hours, and ₹7,673.10 for 1,041 units. The card has become the one for 1,200 units. That was so by touch at four widths, and by mouse at 1024, 1366, 1440 and 1920 pixels.
- Or bring back "Last month", type 7, and click the button on the card for 400 units, which says 6 h. The click is lost, and the home is left over the cutoff, at 429 units. That was by mouse, at 1280, 1366 and 1920 pixels.

**3. With a large workbook, a crash of the browser loses minutes of work that looked saved.**
- Input: start the browser on 100 households of 8 appliances and 6 months, which is under 1 MB. Enter 11, 12 and so on up to 22 as one air conditioner's hours, ten seconds apart. Wait three more minutes, kill the browser's processes, as a power cut would, and start it again.
- Right: 22 hours. README.md says "Every change is saved at once", and its Limits don't mention this.
- Seen: 11 hours, so every edit but the first is gone, the oldest of them nearly five minutes old. With 30 households and a kill ten seconds after the last edit, the same eleven were lost. Nothing was lost when the browser was closed properly, or with 3 households and a wait of 70 seconds.

**4. "Remove" can delete a household that its question didn't name.**
- Input: make a backup in which the first household is renamed "Flat 7". On a first visit, choose **Remove this household**, and leave the question open. Open the backup in a second tab, go back to the first, and press **Remove**.
- Right: the question goes, as it does when another tab removes the household, or it names Flat 7. README.md says that removing asks by name.
- Seen: it still asks "Remove “Example: one AC”?", and Flat 7 is deleted.

**5. On a phone, scrolling past the chart takes the home's label off it, on the handout too.**
- Input: at 390 pixels, swipe up from the middle of the chart. Tap elsewhere, and print a handout.
- Right: the chart's label is "This home, 429 units, ₹2,345.05".
- Seen: its only label is "300 units, ₹832.50", where the finger landed. That stays through taps elsewhere and edits, and is printed for the resident.

### For the owner to decide

1. **Should each household have its own fixed charges?** README.md says to change them for a home with another sanctioned load, but that changes every home. Keep "June" in "Example: one AC", and set ₹500 while in "Example: two ACs". The first home's bill is now ₹2,695.05, and its comparison says that it "rose 15%". The form doesn't say that it's for all of them.
2. **Should a machine that's switched off count in the hours at the top?** In "Example: two ACs", switch off the Hall AC. The top says "2 h 45 min a day each", though the one that's running could have 6 h 30 min, and the card's button switches the Hall AC back on.
3. **Should a row make it plain that its hours are decimal?** The page gives times as "7 h 30 min", but a row shows "7.00 h". So "0.30" for half an hour is taken as 18 minutes, and nothing in sight in the row says so. That leaves the list short.
4. **Should a phone show which household is open?** At 360 pixels the toolbar shows "Flat 101" as "Flat…", and the name is nowhere else on the screen. It would be easy to edit the wrong flat.

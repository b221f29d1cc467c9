# Reviews

## 2027-01-09, of 6359da4

I found four bugs, and none is in a bill, a share, a saving, a part or the suggested hours. Each was seen in the built page, in Chromium.

### What I tried

- About 2,250 random steps with the mouse and keys: appliances, the tariff's form, readings, timer steps, months, copies, Undo, Redo and a second tab. After each, the bill, shares, savings, cards and parts agreed with a calculator that I wrote apart from the project's.
- Numbers with commas, signs and Devanagari digits, in three browser languages. Blank, Hindi and emoji names. Double clicks, and 103 edits followed by Undo.
- Backups that were cut short, doubled, empty or reformatted. Storage that was full, blocked or damaged.
- The largest home, on 30 steps and 10 bands, and 200 full households. A slider's step took under 0.2 s with each.
- The handout as an A4 PDF, and the page at 320 pixels. I didn't try touch, or another browser.

### Bugs, worst first

**1. Once "couldn't be saved" has been dismissed, later work is lost with no warning.**
- Input: fill the browser's storage, as 245 households of 12 appliances and 12 months did. Make a copy, and press **Dismiss** on "Your changes couldn't be saved on this device". Start the household "New flat", add an air conditioner, keep the month as "July", and reload. In a test, `tab.set_storage_full(true)` does for the filling.
- Right: the page says that those changes weren't saved either. README.md's Limits says "The page says when a change couldn't be saved."
- Seen: the household and its month appear as usual, and nothing on the page says that they're unsaved. The reload doesn't ask, and both are gone. With storage blocked, the page is just as silent after Dismiss, and that needs no large workbook.

**2. After a large workbook is damaged, nothing can be saved again, not even a backup.**
- Input: save 130 households of 12 appliances and 12 months, which is 2.7 MB and well within README.md's 200. Cut the last 20 characters off the stored `workbook`, and reload. Open a good backup of it, press **Replace**, and reload.
- Right: the 130 households are back. README.md says that the next save sets the unreadable text aside, and this is what a backup is for.
- Seen: "Your changes couldn't be saved on this device", and after the reload there are the three examples and the warning again. A backup of just the examples can't be saved either. The page offers no way out, so the volunteer has to clear the site's data in the browser.

**3. Opening a backup leaves one home's meter reading on another home.**
- Input: in one browser, rename "Example: one AC" to "Flat 7", set its air conditioner to 10 hours, and download a backup. In another, type 440 as the printed bill's units for "Example: one AC", and open that backup.
- Right: the field is empty, as it is after a reload. A reading belongs to its household, and Flat 7 has none.
- Seen: Flat 7's field has 440, and under it "The appliances come to 97 units more. Some hours or watts may be too high." That invites cutting a list that was right, and a short list gets too many hours.

**4. Redo of Bring back doesn't empty the reading.** Earlier closing notes name this one too.
- Input: in "Example: one AC", keep the month as "June", set the air conditioner to 5 hours, and type 400 as the printed bill's units. Bring back June, Undo, and Redo.
- Right: the field is empty, as it was after Bring back, which README.md says "empties the reading, open or closed".
- Seen: it has 400, with "The appliances come to 29 units more". The number also stays when another tab brings the month back.

### For the owner to decide

These follow README.md, or it's silent on them, but each could hurt someone. All start from "Example: one AC".

1. **Should a reading hold back the hours whenever the list is below it?** Type 420, and follow the page's hint by correcting the air conditioner to 900 W. The list is now 54 units short, but the page says "34 units to spare" and suggests 8 h 15 min, which with those 54 is well past 400. Likewise, one stray click on a slider's track closes a reading of 500, and retyping the hours doesn't reopen it. Only the meter's card mentions the gap, and a reload clears that. The handout leaves that card out.
2. **Should Bring back, or removing a month, ask first?** Each acts at one click, and Bring back replaces the whole list. Undo is the only way back, and it ends at a reload or at another tab's save.
3. **Should "Other appliances" mix rises and falls?** With nine changes, an iron that was cut to 0 hours was listed under "Washing machine, Iron +₹62.25".
4. **Should typed hours be saved before Enter is pressed?** Type 5 in an appliance's row and reload: it's 7 again, and the browser doesn't ask, as it does for a form.
5. **Should a mistyped reading cost the Redo?** Keep a month, Undo, and type "500.0". The text is refused, but Redo is gone, and Undo has a step that changes nothing.
6. **README.md's question on rounding a timer's hours up is still open.** I'd keep what the page does, since the nearest hour would break SPEC.md's promise.

Also still there from earlier notes: at 320 pixels, a five-digit bill pushes the Saving column out of sight until the table is scrolled. And if the saved text is damaged while a tab is open, the warning calls that tab's real households "the examples".

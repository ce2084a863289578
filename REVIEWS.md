# Reviews

## 8 January 2027, at dddfa26

One bug, in the pad. None was found in the typist, the suggestions, the pay or night school.

### The bug: a double click on "Carry on" spoils what's on the pad

**Input.** In a window 390 by 844, take Monday at a stride, in the week with seed 2 and with a blank notebook.

1. Write "dear captain babcock i understand that your department requires trombones ", with the last space.
2. Press Escape, and double-click the middle of "Carry on". The clicks were 150 ms apart.
3. Write the rest of the letter in full, from "every customer" to "yours faithfully".

**The right answer** is 29 of 29 words and $0.58, as after a single click. The player wrote every word, and a pause shouldn't change the pad. They're watching his bubble as they carry on, so they're unlikely to notice in time.

**What it did.** The word "that" was erased, and the new writing went in its place. The pad read "dear captain babcock i understand every customer … yours faithfully your department requires trombones". It was filed with 24 right, 5 missed and 4 extra, for $0.48, and a filed letter can't be taken again.

At 700 or 1,280 by 900, the same steps erase the last space. The pad has "trombonesevery", and the letter is filed with 27 right, for $0.54.

### For the owner to decide

- **A second tap on "Collect your pay" can clear the week before its payslip is read.** On a touch screen 390 by 844, with that button scrolled to the foot of the window, "Work another week" comes up under the finger. A second tap after 300 ms is ignored, but one after 450 or 700 ms clears the five letters. README.md says that this button doesn't ask first.
- **One damaged best week takes the sound ones with it.** With $5.12 saved for a stride and a damaged figure for a stroll, both were set aside, and the page said so. The payslip then called $1.45 the best week at a stride. Nothing on the page brings back what's been set aside.
- **After a week is set aside, the advice spends lessons on its goods and client.** With the ticket's two letters and a damaged week, the next week's advice still has "trmb" and "cptn" among its five. README.md gives this as a limit.

### Noticed, and too small to count

- At 769 pixels wide, in a browser whose scrollbars take up room, "What went wrong" scrolls sideways by 4 pixels. Every scrap and button is still in sight. It fits at 768 and at 775.
- Sorting by Shortest goes by the struck-out scrap, so "tbo now a" comes last.

### What was tried

All of it was on the built page in Chromium, with mouse, key and touch events.

- **Against a separate model,** written from the spec: the shortest and easy scrap for every word in his phrases, and 31 drawn letters with lessons that spoil scraps, changed between the letter and its reading. All 2,130 rows of the two tables agreed. So did the pay, and the advice's figures before and after it was taken.
- **Play:** the ticket's cases 1 to 3, a whole week, a letter on the real clock, pauses, and edits in the middle of the pad with curly apostrophes and emoji. The drill took pasted and composed text. The pairing's known limit, "or or", is as README.md says.
- **Twice:** double clicks on Forget, Teach it, Take the letter, Start the drill and Collect your pay, and Enter twice on Forget, Resign and Collect your pay. The same letter in two tabs was filed once, and the second tab was told.
- **Saves:** one cut short, empty or of the wrong shape, a bad ledger, week or pin, and full storage. Each loss was named.
- **Size:** a full pad of 500 scraps, and a ledger of 500 slips, which opens in under 0.2 s. Teaching away the only slip on the last page goes back a page.
- **Layout:** both tables at 15 widths from 320 to 1,100 pixels, with long words and struck-out scraps. Also dark mode, and a dictation at 390 by 420, as if a phone's keyboard were up.

Not tried: other browsers, a real phone, a screen reader, the sounds, and two tabs that save within milliseconds.

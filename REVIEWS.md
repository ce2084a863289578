# Reviews

## 8 January 2027, at dddfa26

One bug, in the pad. None was found in the typist, the suggestions, the pay or night school.

### The bug: a double click on "Carry on" spoils what's on the pad

**Input.** In a window 390 by 844, take Monday at a stride, in the week with seed 2 and with a blank notebook.

1. Write "dear captain babcock i understand that your department requires trombones ", with the last space.
2. Press Escape, and double-click the middle of "Carry on". The clicks were 150 ms apart.
3. Write the rest of the letter in full, from "every customer" to "yours faithfully".

**The right answer** is 29 of 29 words and $0.58, as after a single click. The player wrote every word, and a pause shouldn't change the pad. They're watching his bubble as they carry on, so they're unlikely to notice in time.

**What it did.** The word "that" was erased, and the new writing went in its place. The pad read "dear captain babcock i understand every customer … yours faithfully your department requires trombones". It was filed with 24 right, 5 missed and 4 extra, for $0.48, and a filed letter can't be taken again.

At 700 or 1,280 by 900, the same steps erase the last space. The pad has "trombonesevery", and the letter is filed with 27 right, for $0.54.

### For the owner to decide

- **A second tap on "Collect your pay" can clear the week before its payslip is read.** On a touch screen 390 by 844, with that button scrolled to the foot of the window, "Work another week" comes up under the finger. A second tap after 300 ms is ignored, but one after 450 or 700 ms clears the five letters. README.md says that this button doesn't ask first.
- **One damaged best week takes the sound ones with it.** With $5.12 saved for a stride and a damaged figure for a stroll, both were set aside, and the page said so. The payslip then called $1.45 the best week at a stride. Nothing on the page brings back what's been set aside.
- **After a week is set aside, the advice spends lessons on its goods and client.** With the ticket's two letters and a damaged week, the next week's advice still has "trmb" and "cptn" among its five. README.md gives this as a limit.

### Noticed, and too small to count

- At 769 pixels wide, in a browser whose scrollbars take up room, "What went wrong" scrolls sideways by 4 pixels. Every scrap and button is still in sight. It fits at 768 and at 775.
- Sorting by Shortest goes by the struck-out scrap, so "tbo now a" comes last.

### What was tried

All of it was on the built page in Chromium, with mouse, key and touch events.

- **Against a separate model,** written from the spec: the shortest and easy scrap for every word in his phrases, and 31 drawn letters with lessons that spoil scraps, changed between the letter and its reading. All 2,130 rows of the two tables agreed. So did the pay, and the advice's figures before and after it was taken.
- **Play:** the ticket's cases 1 to 3, a whole week, a letter on the real clock, pauses, and edits in the middle of the pad with curly apostrophes and emoji. The drill took pasted and composed text. The pairing's known limit, "or or", is as README.md says.
- **Twice:** double clicks on Forget, Teach it, Take the letter, Start the drill and Collect your pay, and Enter twice on Forget, Resign and Collect your pay. The same letter in two tabs was filed once, and the second tab was told.
- **Saves:** one cut short, empty or of the wrong shape, a bad ledger, week or pin, and full storage. Each loss was named.
- **Size:** a full pad of 500 scraps, and a ledger of 500 slips, which opens in under 0.2 s. Teaching away the only slip on the last page goes back a page.
- **Layout:** both tables at 15 widths from 320 to 1,100 pixels, with long words and struck-out scraps. Also dark mode, and a dictation at 390 by 420, as if a phone's keyboard were up.

Not tried: other browsers, a real phone, a screen reader, the sounds, and two tabs that save within milliseconds.

## 9 January 2027, at ede9905

A second look at the same code, where the review above didn't look. There's one new bug, in the dictation. The double click on "Carry on" hasn't been fixed since.

### The bug: in a short window, a pause leaves his words out of sight

**Input.** In a window 740 by 340, like a phone on its side, take Monday at a stride, in the week with seed 2.

1. Once he has begun, write "dear captain ", so that the pad has only one line of writing. His words and the pad are both in sight.
2. Press Escape and then Enter. On a touch screen, tap his bubble and then "Carry on".
3. Write on, without scrolling by hand.

**The right answer** is that his words are in sight again, as they are all through the same letter with no pause. README.md says that each word is in sight in the bubble for its seven seconds, from 320 pixels wide up, and its tests use this very window. His words are only drawn, so a player who can't see them can't take the letter.

**What it did.** The window showed the pad, under the blank foot of his bubble, and his words were above its top. He went on dictating, and none of the other 27 words could be read before the letter ended. Scrolling up by hand brings them back, but the clock is running by then.

At 844 by 390, 13 of the 27 were never in sight. Words were hidden at 844 by 340, 740 by 320, 667 by 331, 568 by 320, 375 by 340 and 360 by 320 too. They stayed in sight at 683 by 310, 360 by 380, and the seven windows tried that were 400 or more pixels high.

### For the owner to decide

- **"Pause" turns into "Hand it in" under the pointer.** It happens as he finishes, when a player who's behind is likely to want a pause. With four words of Monday left to write, a click or tap where "Pause" had been, 50 to 300 ms after the change, filed the letter for $0.50. That can't be undone.
- **With a phone on its side and its keyboard up, his words may go out of sight with no pause.** At 844 by 200, which stands in for that, 14 of Monday's words were never in sight. README.md says that a phone's keyboard isn't tested.
- **From the payslip, the advice spends lessons on the week that has just ended.** After five letters, it gave "trmb" and "cptn" among its five. Straight after "Work another week", it advised forgetting both. That follows README.md, since the goods and client drop out only when the week is left.
- **On the narrowest phones, the payslip's Pay column is cut off.** At 320 pixels wide, with a verdict of "Sent anyway", each day's pay reads "$0" until the table is scrolled sideways. It fits at 360. README.md promises a fit only for the other two tables.

### Noticed, and too small to count

- Enter doesn't hand the letter in if the last scrap also fits an earlier word that was skipped, as "f" does after skipping from "foreman" to "faithfully". The button and the clock still do.
- With the browser's type at 24 pixels, "What went wrong" and the slips scroll sideways at 320 pixels wide.
- In high-contrast mode, his bubble doesn't mark the player's place.
- On a phone, a stamped letter makes the page up to 4 pixels wider than the window.

### What was tried

All of it was on the built page in Chromium. The bug was confirmed on the real clock, and most other letters ran on a faster one.

- **Pauses:** six ways to pause, each with three ways to carry on, and the pad and its caret were kept every time. Also a pause in the middle of composed text, time running out on composed text, undo, and a pause in 17 short windows.
- **Leaving and coming back:** Back and Forward during a letter, a tab that was frozen or left while another filed a letter, and a payslip whose week another tab replaced.
- **Two tabs at random:** 337 moves, which filed 29 letters and left 7 weeks. No letter was lost or entered twice, and there was no error.
- **Saves:** letters filed by the builds at 51ec548, b4bf6c3 and de99b02 opened with their pay, lessons, best week and slips. Storage that was full, blocked or cleared in the middle of a letter gave a notice, and an unsaved letter was saved once there was room.
- **Lessons and tables:** the "Means" list by mouse, touch and keys, teaching after each sort, each size of page, and all 39 rows of a wholly misread letter by scrolling and by Tab.
- **The rest:** "Hand it in" in ten windows by mouse and touch, Copy, reduced motion and larger type. Tones start, and stop for Mute and for "Skip to the end". With the processor six times slower, the longest stall on the payslip or at night school was half a second.

Not tried: other browsers, a real phone, a screen reader, listening to the sounds, and two tabs that save within milliseconds.

# Reviews

The four bugs below have since been fixed, and so has the finger that dragged the next edge. The owner has settled that rounded holds are mended, and that the other points stay as they are.

## 2027-01-08, at ff2e038

Two bugs, both on "Set a shot", and both need Ctrl+Z in the middle of a drag. They were seen in the built page, in Chromium.

### Bugs, worst first

**1. A tick moves with no button pressed, and "Copy link" then hands out another chart than the one on the screen.**

- *Input.* Give a new draft a title, and change the in-betweens from 3 to 4. Start dragging tick 4, press Ctrl+Z, and then let go. That undoes the fourth in-between, so press Redo. The ticks are 20, 40, 60, 80. Press "Hold A longer". With no button down, move the mouse over tick 4, slowly to the left, and then away. Press "Copy link", and open the link in another browser.
- *Right answer.* The drag ended when the button came up, so the tick stays at 80. And a link holds the draft that's on the screen, as README.md says.
- *What it did.* The tick followed the mouse to 65 and stayed there, on the chart, the stage and the graph. The page said "Copied. Send it to your apprentices.", but the link had the tick at 80. Handing in just what the senior saw, ticks 20, 40, 60, 65 and holds 5, 3, 4, 4, 4, 4, scored 90%, with "Tick 4 is 15% too near A." With Escape before the Ctrl+Z, the tick stays at 80 and the two agree.

**2. After a change of the frames is undone during an edge's drag, the edge jumps away from the pointer.**

- *Input.* Take a draft of 18 frames with holds 4, 2, 2, 3, 7, and choose 36. Press the mouse on the edge before B, press Ctrl+Z, move the mouse one pixel, and let go.
- *Right answer.* Either the drag is over, or the edge stays under the pointer. Both leave 4, 2, 2, 3, 7, with Redo still to be had.
- *What it did.* The holds became 4, 2, 2, 9, 1, with the edge about 300 pixels from the pointer, and Redo was gone. Undo brings back 4, 2, 2, 3, 7.

### For the owner to decide

Each was tried. None is counted as a bug, since it follows a written rule or could fairly be wanted.

- **Mending rounded holds can change a rhythm, with no warning.** A draft on twos, 6, 2, 2, 2, 2, 10, becomes 8, 3, 3, 2, 2, 12 at 30 frames. Its in-betweens were held alike, and now it speeds up halfway. This bears on README.md's open question.
- **Holds that were set can come to count as untouched.** Set 5, 5, 5, 5, 4, choose 15 frames, move a tick, and choose 24. They're now 4, 5, 5, 5, 5.
- **A note on a studio shot can contradict the chart.** Against ticks 5, 15, 65, ticks 35, 85, 95 get "The original's steps grow and then shrink. Yours go the opposite way." But those steps, 35, 50, 10, 5, also grow and then shrink.
- **Erasing for the next apprentice leaves the draft.** If a senior times a shot, opens its link in the same tab and erases the logbook, "Set a shot" still shows the answer until a reload.
- **A link that has lost its whole code gets no warning.** Cut just after the #, it opens the page as usual, and adds no shot.

### What was tried, and held

- 118 random drafts, each taken through every length from 12 to 48 and back, and then opened by link and handed in eight times. The holds, the notes' names and the scores all matched a model written from README.md.
- 120 answers in the three qualities, whose levels matched the rule.
- Titles and hints with Japanese, an IME, emoji, line breaks and control characters, and at their limits. Garbled links, the same link twice, Back and Forward.
- Two tabs opening links or handing in at once, and erasing with another tab open. Storage that was full, blocked or damaged.
- Double clicks and taps, a held Enter, shortcuts in fields and dialogs, and "reduce motion". The largest shot on a phone's screen, a list of 127 shots, and a logbook of 10,000 takes.

No browser but Chromium was tried, and no real phone.

## 2027-01-08, a second review, at b59bcad

Two bugs, both in what becomes of a damaged logbook's text. Both should be rare, since a logbook has to be damaged first, which was done here by hand. They were seen in the built page, in Chromium. No code has changed since the review above, so its two bugs still stand.

### Bugs, worst first

**1. "Dismiss" destroys a damaged logbook's text, if there's no room for a second copy.**

- *Input.* Hand in six charts. Cut the last character from "progress" in the browser's storage, which leaves 721. Fill the storage until 400 characters are free. Reload, and press "Dismiss" on "The saved logbook couldn't be read".
- *Right answer.* The text is still in the browser. README.md says that it's "moved to "progress.unread", where it stays even after erasing". Every take in it could still be recovered by hand.
- *What it did.* Both "progress" and "progress.unread" were missing, and the page said nothing. "Erase the logbook" loses the text too. So does "Dismiss" with nothing else filling the storage, once the logbook takes up over half of it: that was 2,400 takes at a studio shot with the longest Japanese title and hint. Handing in a chart in place of dismissing keeps the text, and warns that it couldn't save.

**2. Dismissing a second damaged logbook destroys the first one's text.**

- *Input.* Hand in six charts, cut the last character from "progress", reload, and press "Dismiss". Now "progress.unread" has the six takes. Hand in one chart, cut the last character again, reload, and press "Dismiss".
- *Right answer.* The first text stays, as README.md says.
- *What it did.* "progress.unread" had only the one later take, and the six were nowhere. Handing in a chart in place of the second "Dismiss" keeps both, the later one in "progress.unread.2".

### For the owner to decide

Each was tried. None is counted as a bug, since it loses nothing and could fairly be left.

- **On a phone, a finger on one edge can drag the next.** At 390 pixels wide, give shot 8 its right holds, 6, 3, 3, 2, 1, 2, 3, 4, 12. Drag the middle of the edge before drawing 4 two frames to the left. The edge before drawing 5 is the one that's picked up, so the holds become 6, 3, 2, 1, 1, 4, … and not 6, 3, 2, 1, 3, 2, …. The + and − buttons aren't affected.
- **Once a studio shot is listed, "Next shot" scrolls to the list and not the stage.** On a phone that's held sideways, 740 by 330, the new shot plays with more than half of the stage below the screen. With no studio shots, it's all in view.
- **The warning about a lost studio shot outlasts its own advice.** Damage a shot's name in storage, and open its link again as the page says. The shot is back, but the warning stays, even after a reload, until it's dismissed.
- **Undo in another tab can bring back an erased chart.** Work on a studio shot and press "Start over". Erase the logbook in a second tab. Undo in the first brings back the last apprentice's holds.
- **A link comes back with its draft.** Copy a link, change a hold, and press Undo. The link and "Copied." are shown again, though README.md says "only until the draft changes". It's the right link, but the clipboard may have changed since.
- **A title can be invisible.** One that's only a zero-width space gets a link, and the shot has no name in the list or the logbook.
- **With high contrast forced, the strips of holds lose their dividing lines** after a hand-in, and both charts are white. The figures below them can still be read.

### What was tried, and held

- About 1,100 random drags by mouse and 1,200 by up to three fingers on the desk, interrupted by keys, Undo, hand-ins and changes of shot or screen. Afterward the screen always matched what was saved. Drags that were called off or went nowhere kept Redo.
- 462 links with one character changed, which were all refused. About 4,000 with garbled contents and a right checksum, which caused no error and no shot with bad holds. Huge, negative and fractional numbers in saved charts and seeds.
- Links made and opened under a folder, with a query, and on plain HTTP.
- Coming Back to a page that the browser had frozen, after another tab's work. Clearing the site's data with the page open.
- A whole round by keyboard. Undo from the draft's lists and its link, and with nothing left to undo. Sorting and paging the logbook, and erasing it from another tab while on a later page.
- Shot 8's holds, timed on the screen at full and half speed. Reaching each tick of four set shots, at six widths from 320 pixels.

No browser but Chromium was tried, and no real phone.

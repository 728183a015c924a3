# Reviews

## 2027-01-08, at ff2e038

Two bugs, both on "Set a shot", and both need Ctrl+Z in the middle of a drag. They were seen in the built page, in Chromium.

### Bugs, worst first

**1. A tick moves with no button pressed, and "Copy link" then hands out another chart than the one on the screen.**

- *Input.* Give a new draft a title, and change the in-betweens from 3 to 4. Start dragging tick 4, press Ctrl+Z, and then let go. That undoes the fourth in-between, so press Redo. The ticks are 20, 40, 60, 80. Press "Hold A longer". With no button down, move the mouse over tick 4, slowly to the left, and then away. Press "Copy link", and open the link in another browser.
- *Right answer.* The drag ended when the button came up, so the tick stays at 80. And a link holds the draft that's on the screen, as README.md says.
- *What it did.* The tick followed the mouse to 65 and stayed there, on the chart, the stage and the graph. The page said "Copied. Send it to your apprentices.", but the link had the tick at 80. Handing in just what the senior saw, ticks 20, 40, 60, 65 and holds 5, 3, 4, 4, 4, 4, scored 90%, with "Tick 4 is 15% too near A." With Escape before the Ctrl+Z, the tick stays at 80 and the two agree.

**2. After a change of the frames is undone during an edge's drag, the edge jumps away from the pointer.**

- *Input.* Take a draft of 18 frames with holds 4, 2, 2, 3, 7, and choose 36. Press the mouse on the edge before B, press Ctrl+Z, move the mouse one pixel, and let go.
- *Right answer.* Either the drag is over, or the edge stays under the pointer. Both leave 4, 2, 2, 3, 7, with Redo still to be had.
- *What it did.* The holds became 4, 2, 2, 9, 1, with the edge about 300 pixels from the pointer, and Redo was gone. Undo brings back 4, 2, 2, 3, 7.

### For the owner to decide

Each was tried. None is counted as a bug, since it follows a written rule or could fairly be wanted.

- **Mending rounded holds can change a rhythm, with no warning.** A draft on twos, 6, 2, 2, 2, 2, 10, becomes 8, 3, 3, 2, 2, 12 at 30 frames. Its in-betweens were held alike, and now it speeds up halfway. This bears on README.md's open question.
- **Holds that were set can come to count as untouched.** Set 5, 5, 5, 5, 4, choose 15 frames, move a tick, and choose 24. They're now 4, 5, 5, 5, 5.
- **A note on a studio shot can contradict the chart.** Against ticks 5, 15, 65, ticks 35, 85, 95 get "The original's steps grow and then shrink. Yours go the opposite way." But those steps, 35, 50, 10, 5, also grow and then shrink.
- **Erasing for the next apprentice leaves the draft.** If a senior times a shot, opens its link in the same tab and erases the logbook, "Set a shot" still shows the answer until a reload.
- **A link that has lost its whole code gets no warning.** Cut just after the #, it opens the page as usual, and adds no shot.

### What was tried, and held

- 118 random drafts, each taken through every length from 12 to 48 and back, and then opened by link and handed in eight times. The holds, the notes' names and the scores all matched a model written from README.md.
- 120 answers in the three qualities, whose levels matched the rule.
- Titles and hints with Japanese, an IME, emoji, line breaks and control characters, and at their limits. Garbled links, the same link twice, Back and Forward.
- Two tabs opening links or handing in at once, and erasing with another tab open. Storage that was full, blocked or damaged.
- Double clicks and taps, a held Enter, shortcuts in fields and dialogs, and "reduce motion". The largest shot on a phone's screen, a list of 127 shots, and a logbook of 10,000 takes.

No browser but Chromium was tried, and no real phone.

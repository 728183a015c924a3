# Nakawari

A drill for apprentice animators, named after the job of drawing the frames between key poses. It's a web page with no server, written in Stet. Stet's pages are experimental, and this one has been tried only in Chromium.

    stet run --watch    # serves it, and prints its address
    stet release        # writes the site to site/dist
    sh .ci/run          # proves and tests it

## How to use it

1. **Rebuild a shot.** Watch a ball or an arm move, drag a tick for each in-between, and share out the frames. There are eight set shots, and then endless surprise ones.
2. **Hand it in.** Your version is replayed in red pencil over the original. The checker names reversed easing, spacing that's too even, and wrong holds.
3. **Train your eye.** Each fault leads to a round of ten pairs that differ in only that quality, at one of eight levels.

The logbook lists your takes. The Help button has a primer on charts, and the keyboard's shortcuts.

## How the checker names stray ticks

A tick is *stray* if it's more than 5% from the original's. A *step* is the distance from one drawing to the next, key poses included. A chart's *unevenness* is the sum of how far each step is from an exactly even step, with no rounding. Steps of 45, 30, 17 and 8 give 20 + 5 + 8 + 17 = 50.

- Easing is **reversed** if some tick is stray, and the ticks are pulled from even spacing the opposite way to the original's, at least a quarter as strongly.
- Spacing is **too even** just when some tick is stray, the easing isn't reversed, and the chart's unevenness is less than three quarters of the original's. Exactly three quarters isn't too even.
- Stray ticks that are neither reversed nor too even are listed under **Ticks out of place,** and have no pairs of their own.

The notes, the offer of pairs and new logbook entries all follow this, on set and surprise shots. A take that's already logged keeps the names that it was given.

## The rules that it keeps

These are proved.

- **The holds add up to the shot's exact frame count,** after any changes, and every drawing keeps at least one frame (`attempt.stet`).
- **The key poses never move** from the two ends of the chart, and the in-betweens stay in order between them (`chart.stet`).
- **A pair differs in just one quality:** which way its ticks lean, how uneven its steps are, or its holds. The other two measure exactly the same, as do the numbers of drawings and frames (`pairs.stet`).
- **The difference shrinks only after two right answers in a row, and grows after a miss.** At the finest level it can't shrink, and at the widest it can't grow (`staircase.stet`). Each level's difference is smaller than the last's (`pairs.stet`), and only a pair's first answer counts (`round.stet`).
- **A chart passes just when every tick is within 5% and every hold is exact.** "Wrong holds" is found just when a hold differs, and ticks that are all in place are never called reversed or too even (`checker.stet`). A chart that fails gets at least one remark (`remarks.stet`).
- **Spacing is called too even just when the rule above says so.** A chart whose steps are at least as uneven as the original's is never called too even (`checker.stet`). Whether the easing is reversed, which that rule asks first, is only tested.

These are only tested.

- Which charts with stray ticks are called reversed.
- That an untouched chart is called too even on every shot. That's tried on all the set shots, and on 5,000 surprise ones.
- That a hold's buttons and edges move the frames that you meant, and that drags, keys and Undo work.
- All that the page shows, including the playback, the charts, the scores, and which clip of a pair is which.
- That the notes, the offer of pairs and the logbook give the names that the checker found.
- The surprise shots, saving, and two tabs sharing one logbook.

The levels and the checker's thresholds were chosen by judgment, and haven't been tried on animators.

## Where the brief was silent

- A difference can't grow forever, so a miss at level 1 leaves it there, and the page says so. Everyone starts at level 2.
- A key pose's place is fixed, but its hold can be changed, and counts toward the frames.
- A hold can't differ by less than a frame. So its difference is measured against the usual hold, and goes from 8 frames among twos to 5 frames among fours.
- The original's chart and the overlay show only while yours is handed in and locked. You can revise it, and each hand-in is logged.
- Scores and levels are saved in the browser. A right answer counts toward two in a row across rounds and visits. The charts on the desk last until a reload.

## The code

It's all in site/src. The files named above hold rules, and have no vars or views. `desk`, `eye`, `saved` and `navigation` hold the state, and `app` is the top view. Styles and tests sit beside the files that they're for.

It uses Stet's look, icons, tabs, dialogs, tooltips, shortcuts, data table and undo, and the divider from extra/panes for the edges between holds. It leaves out these parts:

- `Panes` itself sizes things in pixels, and a hold has to be whole frames.
- widgets/range_slider has two thumbs, and a chart has up to seven ticks that push each other.
- extra/sortable reorders things, and drawings never change their order.
- A toast goes away, and the checker's notes have to stay while you compare.

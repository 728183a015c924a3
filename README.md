# Nakawari

A drill for apprentice animators, named after the job of drawing the frames between key poses. It's a web page with no server, written in Stet. Stet's pages are experimental, and this one has been tried only in Chromium.

    stet run --watch    # serves it, and prints its address
    stet release        # writes the site to site/dist
    sh .ci/run          # proves and tests it

## Rules and limits that the owner has settled

- **A pass after "Revise it" counts,** as a retake does in a studio, though the hand-in showed the original's figures.
- **A hold's difference is a ratio.** Levels 4 and 5 both differ by two frames, and 6 to 8 by one, among longer and longer holds. The extra frames come out of key pose B's hold.
- **A skipped pair is no answer, so it's no miss.** Changing quality and back, or reloading, deals a new pair and keeps the streak.
- **Saved takes are trusted.** A score of 999 that was written by hand is shown as it is.
- **Saves are safe enough.** Two tabs that save within a few milliseconds may lose one change, and a browser that's killed may lose its last minute.
- **A draft's rounded holds are mended** when they don't fit its new frames, as "Changing the frames" says below.
- **A link isn't encrypted, and needs no limit in bytes.** A title's and a hint's characters are counted as a reader would count them.

## How to use it

1. **Rebuild a shot.** Watch a ball or an arm move, drag a tick for each in-between, and share out the frames. There are eight set shots, and then endless surprise ones.
2. **Hand it in.** Your version is replayed in red pencil over the original. The checker names reversed easing, spacing that's too even, and wrong holds.
3. **Train your eye.** Each fault leads to a round of ten pairs that differ in only that quality, at one of eight levels.

A senior can time a shot of their own under **Set a shot,** and hand it out by link.

Where the edges between holds crowd, a press by finger or mouse picks up the nearest. Undo and Redo call off any drag for good, on the desk or in a draft, and then act. Nothing moves again until it's picked up afresh.

The logbook lists your takes. The Help button has a primer on charts, and the keyboard's shortcuts.

With "reduce motion" set, a motion starts only by Play, or by a shortcut that Help lists as playing something. Anything else that would start one leaves it paused at its start. That includes the Original, Mine and Both buttons, and coming back to a screen that was left playing.

## Studio shots

**Timing one.** A studio shot has a title of 1 to 40 characters, a hint of up to 200, one of the four scenes, 12 to 48 frames and 1 to 7 in-betweens. Spaces at the ends of the title and the hint are dropped. Changing the in-betweens evens the ticks and the holds. The draft lasts until a reload, and never changes the desk or the logbook.

"Copy link" copies a link and shows it. Once no button or finger is down, that holds just the chart that's on the screen. A shot that's outside the limits, or that an untouched chart would pass, gets none, and the page says why.

**Changing the frames** stretches or squeezes the holds in proportion, and moves no tick. A hold's *share* is its length times the new frames, divided by the old. Each hold, the key poses' included, becomes its share rounded to the nearest frame, and an exact half rounds up.

- A hold that would round to nothing gets one frame. If the holds then don't add up, they're mended a frame at a time. A missing frame goes to the hold that's furthest below its share, and an extra one comes from the hold that's furthest above its share and has more than one. On a tie, it's the latest drawing's. So 4, 2, 2, 3, 7 at 20 frames is 5, 2, 2, 3, 8.
- Changes of the frames in a row are all worked from the chart as it was before the first, so coming back to that length gives back its holds. Any other change to the chart ends the row, and so do Undo and Redo. Changing the title, hint or scene doesn't.
- If the holds that a change is worked from are an untouched chart's, they become an untouched chart's at the new length, wherever the ticks are.

**Receiving one.** Opening the link adds the shot to the end of the list, with an untouched chart, and opens it. It's then checked, logged and kept as a set shot is.

- Two studio shots are the same just when their title, hint, scene and chart all match. A link to one that's listed opens it as it was left.
- Its chart and best score are its own, whoever shares its title. The logbook puts " (studio)" after the title, and never counts it among the set shots passed.
- If what follows a link's # is cut short or garbled, or its shot breaks a rule, the page says "This link doesn't hold a whole shot." and changes nothing.
- A link acts once, so a reload doesn't follow it again.
- "Next shot" opens the next studio shot, or the surprise after the last.
- "Remove this shot" asks first, drops the shot and its chart, and opens shot 1. Its takes stay in the logbook, so its mark comes back with its link.
- Erasing the logbook clears studio shots' charts and scores, but keeps the shots.

## How the checker judges the ticks

A tick is *stray* if it's more than 5% from the original's. A *step* is the distance from one drawing to the next, key poses included. A chart's *unevenness* is the sum of how far each step is from an exactly even step, with no rounding. Steps of 45, 30, 17 and 8 give 20 + 5 + 8 + 17 = 50.

A tick's *pull* is how far it is past its even place, so ticks at 45, 75 and 92 have pulls of 20, 25 and 17.

An original is *even* if none of its ticks is more than 5 points from its exact even place. Only a studio shot's can be.

- Easing is **reversed** if some tick is stray, the original isn't even, and the ticks are pulled from even spacing the opposite way to the original's, at least a quarter as strongly. To measure that, multiply each pull by the original's and add them up. The sum has to be negative, and at least a quarter the size of the one that the original itself gets. The note says "Yours go the opposite way" only if every tick that has a pull in the original is pulled the other way. Otherwise it lists those that are.
- Spacing is **too even** just when some tick is stray, the original isn't even, the easing isn't reversed, and the chart's unevenness is less than three quarters of the original's. Exactly three quarters isn't too even.
- Stray ticks that are neither reversed nor too even are listed under **Ticks out of place,** and have no pairs of their own.

A tick *jerks* if the step after it is more than 5 percentage points longer than the step before, where the original's isn't longer, or more than 5 shorter, where the original's isn't shorter. If no tick is stray, the worst jerk counts as one tick out of place, in the tally, the score and the logbook. That's the largest change, and the earliest on a tie. A chart with a stray tick isn't checked for jerks.

The notes, the offer of pairs and new logbook entries all follow this, on every shot. A take that's already logged keeps the names that it was given.

On a surprise shot, the notes say only where the ticks crowd, since its holds can change how it moves. A pass says only "Passed."

On a studio shot, the notes say that the original's steps "grow", "shrink", "grow and then shrink", "shrink and then grow" or else "vary", in place of how it moves. A wobble of 1 point never counts. The steps begin to grow at one that's at least 2 points longer than the shortest since they began to shrink, and to shrink at one that's at least 2 points shorter than the longest since they began to grow. Until either has happened, that's measured from the first step on. A pass says only "Passed."

## What's kept in the browser

- After a reload or on a later visit, every shot has the chart that it had, still handed in if it was. The surprise shot is the same one, and the shot that was last opened, in any tab, is open. Coming back logs no take. Undo's history and the round aren't kept.
- With two tabs, the latest change to each shot is kept, and work on one shot never overwrites another's chart. Each tab follows the other's changes, apart from the known limits below, and a change to its open shot's chart ends its Undo and any drag.
- Erasing the logbook clears the desk too. It deals a new surprise, and opens the first shot. Studio shots stay listed.
- If the logbook or a chart can't be read, or the chart breaks a rule, only that starts afresh. The page says so until that's dismissed, or something new is saved in its place. A surprise stays the same shot as long as its seed can be read.
- The page never destroys a damaged logbook's text, and can't restore it. Dismissing, erasing or the next save moves it whole to "progress.unread", or if that holds another text, to "progress.unread.2" and so on. It stays there even after erasing.
- If the browser has no room for that copy, the text stays where it is, and the page says so. No take or level is saved until it has been moved, and "Dismiss" tries again.
- If the browser won't save a chart or a studio shot, it stays on the desk until a reload, and the page says so.
- A studio shot is kept in the name of its storage key, and its chart is the key's value. So damage to that value costs only the chart. If the name itself is damaged, the shot is lost until its link is opened again, and the page says so.
- If another tab removes the shot that's open, shot 1 opens.

## Known limits

- Where ticks' handles overlap, a press picks up the one on top.
- If a save fails and another tab then changes the logbook, the first tab's takes aren't saved until it's reloaded, and those handed in meanwhile are lost.
- If a studio shot's chart is untouched when another tab erases the logbook, Undo can still bring back its earlier charts.
- Erasing leaves the draft, so "Set a shot" can show the next apprentice an answer until a reload.
- Changing a draft's frames can make equal holds unequal with no warning, so 6, 2, 2, 2, 2, 10 becomes 8, 3, 3, 2, 2, 12 at 30 frames.
- Holds that you've set count as untouched if they match an untouched chart's when a row of changes to the frames begins.
- A link and "Copied." show again when the draft comes back to that shot, though the clipboard may have changed.
- A link that's cut just after its # adds no shot, and gets no warning.
- A title can be invisible, such as a lone zero-width space.
- A note on a studio shot can say "Yours go the opposite way" when both charts' steps grow and then shrink.
- The warning about a lost studio shot stays until it's dismissed, even after its link has brought the shot back.
- Once a studio shot is listed, "Next shot" scrolls to the list, which can leave most of the stage off a short screen.
- With high contrast forced, a handed-in chart and the original are the same color, and their strips of holds lose their dividing lines.

## The rules that it keeps

The levels and the checker's thresholds were chosen by judgment, and haven't been tried on animators.

### Proved

Two gaps run through this list. The proofs are about the rules, so what the page gives them and what it shows are only tested. It's also only tested that an *untouched* chart has even ticks and holds, and is the one that an apprentice starts with.

On the desk:

- **The holds add up to the shot's exact frame count,** after any changes, and every drawing keeps at least one frame (`attempt.stet`).
- **The key poses never move** from the two ends of the chart, and the in-betweens stay in order between them (`chart.stet`).
- **A change that has room is made.** A tick or an edge goes where it's put, and a hold gets longer or shorter by exactly one frame. Moving a tick changes no hold, and changing a hold moves no tick (`attempt.stet`).
- **A hand-in checks your chart against the original, once,** and locks it until you revise it. You get the checker's verdict only while it's locked (`attempt.stet`). It's only tested that Undo can't unlock it.
- **A chart reads back from its saved text just as it was,** still handed in if it was. No saved text, however damaged, gives a chart that breaks the first two rules (`sheet.stet`). Storing that text, and making a surprise again from its seed, are only tested.

In the checker (`checker.stet`):

- **A chart passes just when every tick is within 5%, no tick jerks, and every hold is exact.** "Wrong holds" is found just when a hold differs, and ticks that are all within 5% are never called reversed or too even. The stray ticks and the wrong holds are counted exactly.
- **A jerk is found just when the rule above says so.** It's the worst one, and it costs exactly one tick. A chart with the right holds and every tick within 1% always passes.
- **Easing is called reversed just when the rule above says so.** A chart with no tick on the wrong side of its even place is never reversed. Against an even original, nothing is called reversed or too even. Against any other, a stray chart with every tick on the wrong side, at least a quarter as far out, is always called reversed. The ticks that are pulled the other way are found exactly. Putting them into words is only tested.
- **Spacing is called too even just when the rule above says so.** A chart whose steps are at least as uneven as the original's is never called too even.
- **Only a pass scores 100,** and every pass does. The rest score from 0 to 99, and their exact figure is only tested.
- **The notes have just the names that the checker found,** and a chart that fails gets at least one (`remarks.stet`). Pairs are offered for just the qualities that it found wrong, so there are none for ticks out of place.

In a studio shot's link (`link.stet`, `timing.stet`). The link's *code* is what follows its #.

- **A shot gets a code just when it keeps the limits and an untouched chart wouldn't pass it,** and that code reads back as exactly its title, hint, scene and chart.
- **Whatever a code holds, it gives a shot that keeps those same rules, or nothing.** So the first two rules of the desk hold for every studio shot. A shot has only one code, so two codes match just when their shots do.
- **A code that's cut short anywhere, or has any one byte changed, gives nothing.** That isn't proved of heavier garbling, where the checksum would miss about one case in four billion.

In a draft (`blank.stet`, `rhythm.stet`):

- **A new chart has the frames and in-betweens that are asked for, and changing the frames moves no tick.** Untouched holds stay untouched at the new length.
- **Holds that you've set are stretched in proportion.** Each is rounded to the nearest frame, if they then add up and every drawing keeps a frame. If not, they're as close to their shares as those two rules allow. A hold that was longer than another never becomes the shorter, but equal holds can become unequal. Which drawing is picked on a tie is only tested.
- **Trying other lengths in a row, and coming back to the first, gives back your holds.** What's proved is that stretching a chart to its own length changes nothing. It's only tested that the page remembers the chart that you began with.

In eye training:

- **A pair differs in just one quality:** which way its ticks lean, how uneven its steps are, or its holds. The other two measure exactly the same, as do the numbers of drawings and frames (`pairs.stet`).
- **The two clips are given the two charts of one pair,** which is at the round's level and in its quality. The right answer is the clip with the chart that's asked for, and answering doesn't change either chart (`round.stet`).
- **In each quality, the difference shrinks only after two right answers in a row, and grows after a miss.** At the finest level it can't shrink, and at the widest it can't grow (`staircase.stet`). Each level's difference is smaller than the last's, though for holds that's as a ratio, and not always in frames (`pairs.stet`). Only a pair's first answer counts, a round can't move on without one, and a new round keeps the level and the streak that it's given (`round.stet`).

In the logbook (`progress.stet`):

- **A new take reads "Passed" just when the chart passed,** and has the checker's score and faults. Adding it changes no other take and no level, and a shot's best score is the highest of its own takes. Those are the ones with its title, or for a studio shot its code.
- **A take at a studio shot changes no other shot's best score,** whatever their titles, and no other shot's take changes its own.
- **An answer moves only its own quality's level,** by the rule above. It leaves the other two, and the takes.
- **Erasing the logbook and the desk, or removing a studio shot, runs only after a yes** in a dialog (`app.stet`). It's only tested that the shot that goes is the one that you were asked about. This proof relies on Stet's experimental model of pages.

### Only tested

- That an untouched chart is called too even on every set and surprise shot, and so that none of them is even. That's tried on all the set shots, and on 5,000 surprise ones.
- That each button, drag and key asks for the change that you meant, which drawing gives up or gains the frame, and that Undo and Redo work, in the middle of a drag too.
- That a press picks up the nearest edge, to within a pixel.
- That a reload changes no chart and nothing in the logbook, that two tabs keep the latest change to each shot, and that erasing clears the desk. That damage costs only what's damaged, and is reported.
- That a damaged logbook's text is never lost. Two tabs dismiss, erase and save at random, as storage fills and empties.
- That "Copy link" is given the draft that's on the screen, even after a drag is interrupted, that the page reads the code from its address just once, and the reasons that it gives for refusing a link.
- What ends a row of changes to the frames, and that each is one step to undo. Changes are made at random, and compared with a plain model of the row.
- That adding, working on or removing a studio shot changes no other shot's chart. Two tabs do those at random, and are compared with a plain model of the list.
- The sentence about a studio shot's steps, and that 30 studio shots can be reached on a phone.
- That leaving a shot loses no chart, and that each mark in the list of shots is that shot's own.
- All that the page shows, including the playback, the charts, the notes and the scores. Pairs in each quality are watched frame by frame, answered, and compared with the charts below them.
- That a failed take's row in the logbook has the same names as its notes, and the logbook's totals.
- That a round is started from its quality's saved level, and that each answer is saved. Two tabs are compared with a plain model of the levels, and so is a tab that was hidden while another saved. That erasing starts the round again.
- That nothing starts a motion unasked with "reduce motion" set. Buttons and keys are pressed at random on every screen.
- The surprise shots, that each set shot has a title of its own, and that it moves as its notes say.
- That the rules don't panic, since the proofs are about calls that return. Every pair is made, and the checker is tried on extreme charts.

### Checked as it runs

- That a shot's original is a well-formed chart, as each is made.
- That a saved chart is well formed, and has its shot's drawings and frames, as each is read. If it isn't, that shot starts afresh.
- That a link's code is the one that its shot would be given, and that the shot keeps the rules, as each is read. The proofs above rest on that check.
- That a saved level is from 1 to 8. If one isn't, the page starts with an empty logbook.

## Where the brief was silent

- A difference can't grow forever, so a miss at level 1 leaves it there, and the page says so. Everyone starts at level 2.
- A key pose's place is fixed, but its hold can be changed, and counts toward the frames.
- A hold can't differ by less than a frame. So its difference is measured against the usual hold, and goes from 8 frames among twos to 5 frames among fours.
- The original's chart and the overlay show only while yours is handed in and locked. You can revise it, and each hand-in is logged, unless the logbook can't be saved.
- Scores and levels are saved in the browser. A right answer counts toward two in a row across rounds and visits. An answer moves the latest saved level. A round starts again if another tab changes that, which a sleeping tab finds out as it wakes.
- Opening another shot ends Undo. A surprise shot is replaced only when you press "Next shot" on it, or erase the logbook. Its score goes in the logbook, and only the set and studio shots are marked with a best score.
- One tick or edge is dragged at a time. A second finger takes over, and what the first has done is kept.
- A character is what a reader would count as one, so a letter with its accents or a joined emoji counts once. Any Unicode space is dropped from the ends. Otherwise titles are compared exactly, so "Cut 12" and "cut 12" are different shots.
- In a draft, changing the frames or the in-betweens is a step to undo. A copied link is shown only while the draft is the shot that it holds.
- What leaves the chart as it was doesn't end a row of changes to the frames. That includes copying the link, visiting another screen, a drag that's called off or ends where it began, and Redo's shortcut with nothing to redo.
- A link hides the chart from a reader, but isn't encrypted. Anything after the # in the page's address is taken for a link.

## The code

It's all in site/src. The files named above, apart from `app`, hold rules, and have no vars or views. `desk`, `drawer`, `draft`, `inbox`, `eye`, `projector`, `saved` and `navigation` hold the state, the desk and the draft each have a `workbench`, and `app` is the top view. Styles and tests sit beside the files that they're for.

It uses Stet's look, icons, tabs, dialogs, tooltips, shortcuts, data table and undo, and the divider from extra/panes for the edges between holds. It leaves out these parts:

- `Panes` itself sizes things in pixels, and a hold has to be whole frames.
- widgets/range_slider has two thumbs, and a chart has up to seven ticks that push each other.
- extra/sortable reorders things, and drawings never change their order.
- A toast goes away, and the checker's notes have to stay while you compare. A warning about saved work also has to stay just as long as it's true, so it's the look's `alert`.
- The logbook is in a `storage.slot`, but the charts are in plain `Storage`, with a key for each shot. One slot would lose them all to one damaged text, slots can't be kept in a list, and `storage.records` loads and saves a moment late.

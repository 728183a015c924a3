# Nakawari

Nakawari is a drill for apprentice animators, named after the job of drawing the frames between key poses. You watch a ball or an arm move, and rebuild its timing chart. A checker then says what's wrong with yours, and you can train your eye for that fault by comparing pairs of motions. A senior can also time a shot of their own, and hand it out by link.

It's a web page with no server, written in Stet. Stet's pages are experimental, and this one has been tried only in Chromium.

## Start it, and pass a shot

Run this in the project's folder, and open the address that it prints.

    stet run --watch

A chart runs from key pose A to key pose B. Each drawing between them has a *tick*, which shows how far it has moved, and every drawing has a *hold*, which is how many frames it stays on the screen. You begin with an *untouched* chart, whose ticks and holds are even.

1. On a first visit, the page plays shot 1, "Rolling to rest". Press **Hand it in** without changing anything. Your version is replayed in red pencil over the original, and is stamped "Retake" with a score of 0%. The notes say:

   > Spacing too even. The original starts fast and slows down, so its ticks crowd toward B. Yours are too alike, which looks mechanical.
   >
   > Wrong holds. Held too long: 1, 2, 3. Gone too soon: A, B.

2. Press **Revise it**. Drag tick 3 to 92%, tick 2 to 75% and tick 1 to 45%. The figures under "Holds" show where each one is, and the arrow keys move a tick by 1%.
3. Press **+** under A twice, **−** under 2 twice, and **−** under 3 four times. The holds now read "6 + 3 + 3 + 3 + 9 = 24 frames".
4. Press **Hand it in** again. It's stamped "OK" with a score of 100%, and the note says:

   > Passed. It starts fast and slows down, just as it should.

**Next shot** goes on from there, and **Logbook** lists each hand-in as a *take*. **Help** has a primer on charts, and the keyboard's shortcuts.

## The rules

The levels and the checker's thresholds were chosen by judgment, and haven't been tried on animators.

### Shots and charts

- The list has eight *set* shots, then a *surprise* shot that the page makes up, and then any *studio* shots that came by link.
- "Next shot" goes down the list, and to the surprise after the last studio shot. On the surprise, it deals another. Only that, or erasing, replaces a surprise.
- The holds always add up to the shot's exact frame count, and every drawing keeps at least one frame.
- The key poses never move, and the in-betweens stay in order between them. A key pose's hold can be changed, and counts toward the frames.
- A hand-in locks your chart until you revise it, and only while it's locked do the notes, the original's chart and the overlay show.
- Each hand-in is logged. A pass after "Revise it" counts, as a retake does in a studio, though you've seen the original's figures.
- The list marks each set and studio shot with its own best score. A surprise's score goes only in the logbook.

### Dragging, Undo and playing

- One tick or edge between holds is dragged at a time. A second finger takes over, and what the first has done is kept.
- Where edges crowd, a press by finger or mouse picks up the nearest.
- Undo and Redo call off any drag for good, on the desk or in a draft, and then act. Nothing moves again until it's picked up afresh.
- Opening another shot ends Undo.
- With "reduce motion" set, a motion starts only by Play, or by a shortcut that Help lists as playing something. Anything else that would start one leaves it paused at its start. That includes the Original, Mine and Both buttons, and coming back to a screen that was left playing.

### The checker

A chart **passes** just when no tick is stray, no tick jerks and every hold is exact. Any hold that differs is listed under **Wrong holds.** These terms decide the rest:

- A tick is *stray* if it's more than 5% from the original's.
- A *step* is the distance from one drawing to the next, key poses included.
- A chart's *unevenness* is the sum of how far each step is from an exactly even step, with no rounding. Steps of 45, 30, 17 and 8 give 20 + 5 + 8 + 17 = 50.
- A tick's *pull* is how far it is past its exact even place, so ticks at 45, 75 and 92 have pulls of 20, 25 and 17.
- An original is *even* if none of its pulls is more than 5 points either way. Only a studio shot's can be.
- A tick *jerks* if the step after it is more than 5 points longer than the step before, where the original's isn't longer, or more than 5 shorter, where the original's isn't shorter.

A chart with a stray tick gets the first of these names that fits. Against an even original, it always gets the last.

1. **Reversed easing** means that the ticks are pulled the opposite way to the original's, at least a quarter as strongly. Multiply each pull by the original's, and add them up. The sum has to be negative, and at least a quarter the size of the one that the original itself gets. The note says "Yours go the opposite way" only if every tick that has a pull in the original is pulled the other way, and otherwise lists those that are.
2. **Spacing too even** means that the chart's unevenness is less than three quarters of the original's. Exactly three quarters isn't too even.
3. **Ticks out of place** lists the stray ticks.

Only a chart with no stray tick is checked for jerks. The worst one counts as one tick out of place, in the tally, the score and the logbook. That's the largest change, and the earliest on a tie.

What the notes say of the original depends on the kind of shot. On a set shot, they say how it moves, even after a pass. On any other, a pass says only "Passed."

- On a surprise, they say only where the ticks crowd, since its holds can change how it moves.
- On a studio shot, they say that the steps "grow", "shrink", "grow and then shrink", "shrink and then grow" or else "vary". A wobble of 1 point never counts. The steps begin to grow at one that's at least 2 points longer than the shortest since they began to shrink, and to shrink at one that's at least 2 points shorter than the longest since they began to grow. Until either has happened, each is measured against all the steps before it.

### Training your eye

- Reversed easing, spacing that's too even and wrong holds each lead to a round of ten pairs that differ in only that quality, with the same numbers of drawings and frames. Ticks out of place have no pairs.
- Each quality has eight levels, and everyone starts at level 2. The difference shrinks only after two right answers in a row, and grows after a miss. It can't shrink past level 8, and a miss at level 1 leaves it there, as the page says.
- Only a pair's first answer counts, and a round can't move on without one. A right answer counts toward two in a row across rounds and visits.
- A skipped pair is no miss. Changing quality and back, or reloading, deals a new pair and keeps the streak.
- A hold can't differ by less than a frame, so its difference is a ratio to the usual hold, from 8 frames among twos to 5 among fours. Levels 4 and 5 both differ by two frames, and 6 to 8 by one, among longer and longer holds. The extra frames come out of key pose B's hold.

### Setting a studio shot

Under **Set a shot,** a senior times a *draft*. It lasts until a reload, and never changes the desk or the logbook.

- A studio shot has a title of 1 to 40 characters, a hint of up to 200, one of the four scenes, 12 to 48 frames and 1 to 7 in-betweens.
- A character is what a reader would count as one, such as a letter with its accents or a joined emoji, and there's no limit in bytes. Any Unicode space is dropped from the ends of the title and the hint.
- "Copy link" copies a link, and shows it whenever the draft is the shot that it holds. Once no button or finger is down, that's just the chart on the screen. A link hides the chart from a reader, but isn't encrypted.
- A shot that's outside the limits, or that an untouched chart would pass, gets no link, and the page says why.
- Changing the in-betweens evens the ticks and the holds. That's one step to undo, and so is changing the frames.

Changing the frames moves no tick, and stretches or squeezes the holds in proportion:

- A hold's *share* is its length times the new frames, divided by the old. Each hold, the key poses' included, becomes its share rounded to the nearest frame. An exact half rounds up, and a hold that would round to nothing gets one frame.
- If the holds then don't add up, they're mended a frame at a time. A missing frame goes to the hold that's furthest below its share, and an extra one comes from the hold that's furthest above its share and has more than one. On a tie, it's the latest drawing's. So 4, 2, 2, 3, 7 at 20 frames is 5, 2, 2, 3, 8.
- Changes of the frames in a *row* are all worked from the chart as it was before the first, so coming back to that length gives back its holds. If those holds are an untouched chart's, they become an untouched chart's at the new length, wherever the ticks are.
- Any other change to the chart ends the row, and that includes Undo and Redo. What leaves the chart as it was doesn't, such as a new title, hint or scene, copying the link, visiting another screen, a drag that's called off or ends where it began, or Redo's shortcut with nothing to redo.

### Receiving a studio shot

- Opening a link adds its shot to the end of the list, with an untouched chart, and opens it. It's then checked, logged and kept as a set shot is.
- Anything after the # in the page's address is taken for a link's *code*, and acts once, so a reload doesn't follow it again. If the code is cut short or garbled, or its shot breaks a rule, the page says "This link doesn't hold a whole shot." and changes nothing.
- Two studio shots are the same just when their title, hint, scene and chart match exactly, so "Cut 12" and "cut 12" differ. A link to one that's listed opens it as it was left.
- Its chart and best score are its own, whoever shares its title. The logbook puts " (studio)" after the title, and never counts it among the set shots passed.
- "Remove this shot" asks first, drops the shot and its chart, and opens shot 1, as does any other tab that had it open. Its takes stay in the logbook, so its mark comes back with its link.

### What's saved in the browser

- After a reload or on a later visit, the takes and the levels are as they were, and every shot has the chart that it had, still handed in if it was. The surprise is the same one, and the shot that was last opened, in any tab, is open. Coming back logs no take. Undo's history and the round aren't kept.
- A saved take is trusted, and keeps the names that it was given. Even a score of 999 that was written by hand is shown as it is.
- Tabs follow each other's saves, and a sleeping tab catches up as it wakes. The latest change to each shot is kept, and work on one shot never overwrites another's chart. Another tab's change to the open chart ends Undo and any drag.
- An answer moves the latest saved level, and a round starts again if another tab changes that.
- Two tabs that save within a few milliseconds may lose one change, and a browser that's killed may lose its last minute.
- "Erase the logbook" asks first, and clears the takes, the levels and every chart on the desk. It starts the round again, deals a new surprise and opens shot 1. Studio shots stay listed.

### When saved work is damaged, or can't be saved

- If the logbook or a chart can't be read, or breaks a rule, as a level of 9 would, only that starts afresh. The page says so until that's dismissed, or something new is saved in its place. A surprise stays the same shot as long as its seed can be read.
- A studio shot is kept in the name of its storage key, and its chart is the key's value. If the name itself is damaged, the shot is lost until its link is opened again, and the page says so.
- The page never destroys a damaged logbook's text, and can't restore it. Dismissing, erasing or the next save moves it whole to "progress.unread", or if that holds another text, to "progress.unread.2" and so on. It stays there even after erasing.
- If the browser has no room for that copy, the text stays where it is, and so does its warning. No take or level is saved until it has been moved, and "Dismiss" tries again.
- If the browser won't save a chart or a studio shot, it stays on the desk until a reload, and the page says so.

## Known limits

These are exceptions to the rules above, or rough edges.

- Where ticks' handles overlap, a press picks up the one on top.
- If a save fails and another tab then changes the logbook, the first tab's takes aren't saved until it's reloaded, and those handed in meanwhile are lost.
- If a studio shot's chart is untouched when another tab erases the logbook, Undo can still bring back its earlier charts.
- Erasing leaves the draft, so "Set a shot" can show the next apprentice an answer until a reload.
- Changing a draft's frames can make equal holds unequal with no warning, so 6, 2, 2, 2, 2, 10 becomes 8, 3, 3, 2, 2, 12 at 30 frames.
- Holds that you've set count as untouched if they match an untouched chart's when a row of changes to the frames begins.
- A link and "Copied." show again when the draft comes back to that shot, though the clipboard may have changed.
- A link that's cut just after its # adds no shot, and gets no warning.
- A title can be invisible, such as a lone zero-width space.
- A note on a studio shot can say "Yours go the opposite way" when both charts' steps grow and then shrink.
- The warning about a lost studio shot stays until it's dismissed, even after its link has brought the shot back.
- Once a studio shot is listed, "Next shot" scrolls to the list, which can leave most of the stage off a short screen.
- With high contrast forced, a handed-in chart and the original are the same color, and their strips of holds lose their dividing lines.

## What's proved, and what's only tested

`sh .ci/run` proves the claims and runs the tests. The proofs are about the rules' code, so what the page gives that code, and what it shows, are only tested. The files named here are in site/src.

### Proved

- **No change breaks a chart's rules,** and a change that has room is made exactly. Moving a tick changes no hold, and changing a hold moves no tick (`chart`, `attempt`).
- **A hand-in checks your chart once, and locks it** until you revise it. There's a verdict only while it's locked (`attempt`).
- **A chart reads back from its saved text just as it was,** and no damage gives a broken one (`sheet`).
- **The checker finds a pass, each fault, the worst jerk and the ticks that are pulled the other way** just as its rules say, and counts stray ticks and wrong holds exactly. Every pass scores 100, and the rest score from 0 to 99 (`checker`).
- **The right holds, with every tick within 1%, always pass.** A chart that's called reversed has a tick on the wrong side of its even place, and one that's called too even is evener than the original (`fairness`).
- **The notes have just the names that the checker found,** and a retake gets at least one (`remarks`).
- **A shot gets a code just when its rules allow,** has only one, and reads back from it exactly. No code gives a shot that breaks a rule, and one that's cut short or has one byte changed gives nothing (`link`, `timing`). The checksum would miss about one in four billion heavier garblings.
- **A draft has the size that's asked for, and changing its frames moves no tick.** Untouched holds stay untouched. Others are rounded if they then fit, or else are as close to their shares as can be. A longer hold never becomes the shorter, and stretching to the same length changes nothing (`blank`, `rhythm`).
- **A pair differs in just one quality,** and by less at each level (`pairs`). A round deals one pair's charts at its level, marks the right clip as right, and counts only the first answer (`round`).
- **An answer moves its own quality's level as the rule says,** and nothing else (`staircase`, `progress`).
- **A new take has the checker's score and faults,** reads "Passed" just when it passed, and changes nothing else. A shot's best score is the highest of its own takes, and a studio shot shares none, whatever its title (`progress`).
- **Erasing, or removing a shot, runs only after a yes** (`app`). This relies on Stet's experimental model of pages.

Some of that rests on checks as the page runs. Each original is checked as it's made, and each saved chart, saved level and link's code as it's read.

### Only tested

- Tests read back all that the page shows, including the example above, the playback, the notes' wording, a retake's exact score, the marks and the logbook.
- They try each button, key and drag, Undo and Redo, "reduce motion", and a phone's screen with 30 studio shots.
- They cover all storage, with reloads, erasing, damage and a full browser. Two tabs act at random, and are compared with plain models of the desk, the list and the levels.
- They show that an untouched chart has even ticks and holds, and is called too even on every set shot and 5,000 surprises. They also cover how surprises are made, and that set shots move as their notes say.
- They show that a link holds the draft on the screen and acts once, and that the shot removed is the one that you were asked about.
- They cover which drawing gains or gives up a frame, and what ends a row of changes to the frames.
- The proofs are about calls that return, so it's only tested that the rules don't panic, on every pair and on extreme charts.

## The code

It's all in site/src, with styles and tests beside the files that they're for. `stet release` writes the site to site/dist.

- The files named under "Proved", apart from the top view `app`, hold rules, and have no vars or views.
- `checker` is the code that runs, and `rulebook` has its rules again as spec functions. Keep the two apart, or one slip would change both.
- `desk`, `draft`, `inbox`, `eye`, `projector`, `saved` and `navigation` hold the state. The desk and the draft each have a `workbench`, which holds the drag and Undo.
- The desk keeps its shots in a `drawer`, which has a `folder` for each, and `saved` keeps the logbook. Both report what goes wrong as a `Trouble`.
- The tests share helpers.tests, pointer.tests and samples.tests.

It uses Stet's look, icons, tabs, dialogs, tooltips, shortcuts, data table and undo, and the divider from extra/panes for the edges between holds. It leaves out these parts:

- `Panes` itself sizes things in pixels, and a hold has to be whole frames.
- widgets/range_slider has two thumbs, and a chart has up to seven ticks that push each other.
- extra/sortable reorders things, and drawings never change their order.
- A toast goes away, and the checker's notes have to stay while you compare. A warning about saved work also has to stay just as long as it's true, so it's the look's `alert`.
- The logbook is in a `storage.slot`, but the charts are in plain `Storage`, with a key for each shot. One slot would lose them all to one damaged text, slots can't be kept in a list, and `storage.records` loads and saves a moment late.

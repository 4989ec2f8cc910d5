# Same Burrow or Mirror

This game measures how fast your mind can turn a shape. Two plaster casts of a badger burrow hang side by side, and you say whether they're the same burrow turned around, or mirror images. One cast then turns onto the other to settle it. Wider turns take longer to judge, so a graph of your times against the angles shows how many degrees a second you can turn things. The idea is Shepard and Metzler's, from 1971. It's a game, and not a clinical test.

## Start it and play a first round

You need Stet, and node 22.15 or later. Run this from the project's top, and open http://127.0.0.1:8080.

    stet run --watch

Press **Start**, and answer eight pairs. Every family of badgers is different, so to follow this example, open the page in a private window, where it can't replace a game of yours, and run this in the browser's console:

    localStorage.family = '{"seed":12,"answers":[],"pairs_dealt":0}'; location.reload()

1. Press **Start**. Two casts of five rooms appear.
2. Press **Same**. The page says "Yes, it's the same burrow", and turns one cast 40° onto the other.
3. Press **Next** after each verdict. So long as you don't pause, the other seven answers are Same, Mirror, Same, Same, Mirror, Same and Same.
4. The table now has "8 of 8" beside "5 rooms". If each matching pair took you a second plus 20 ms a degree, your speed reads "Roughly 50°/s".
5. Press **Next** once more, and generation 2 digs a new room.

| To | Do this |
|-|-|
| Answer | Press **Same** or **Mirror**, or the S or M key. |
| Go on, or pause | Press Space, or Escape. |
| Look around a settled pair | Drag it, or focus it and use the arrow keys. |
| Graph one home, and list its answers | Press its button in the table, and again for all of them. |
| Go back to a home | Press its button under the casts, such as **More with 7 rooms**. |
| End a visit early | Pause, and press **Leave**. |
| Read a dot on the second chart | Point at it, tap it or tab to it. |

## The rules

### Pairs and rounds

A game has six generations. Each digs one more room, so their homes have from five to ten, and each brings one round of eight pairs. A round aims at the angles from 20° to 160°, in steps of 20° and in a fresh order. Where a shortcut or a lack of clear views changes an angle, the true one is recorded.

A fair coin makes each pair a matching pair or a mirror pair, and that's its *kind*. A mirror pair's angle is the shortest turn to a grid position that lines up the most rooms. No burrow can be turned into its own mirror image. A question never hides a whole room, though a cast that's turning, settled or on show may.

Before each pair, the page scrolls to the casts if it has to, and in a low window the buttons go beside them. A settled pair stays wholly on the stage however it's dragged, and shrinks smoothly if it has to. If you've asked for reduced motion, the opening example and the new homes hold still, but the turn that settles a pair still plays.

A press in a pair's first fifth of a second is ignored. A pair is put away, uncounted, if you pause, hide the tab, reload, play in another tab or take over 45 s, and you get a fresh one afterward. If you took too long, the heading is "Time ran out" until you reload or the game moves on.

### Going back

One round often isn't enough to give a home a speed. So on the new-room screen and the closing screen, you can visit any home whose first round is done, until it's full at four rounds. A game can therefore hold 192 answers.

A visit starts as soon as you press its button, plays one round under the usual rules, and returns to the screen that you left. The badgers on the hill stay as they were. Its answers count like any others, for their home and for the whole game. If you leave early they stay, and your next visit there asks just the angles that its round lacks.

The closing screen suggests the home with the fewest fitted answers, of those that aren't full, and the smallest on a tie.

### Speeds

**The fitted answers are the correct answers on matching pairs that aren't lapses.** Every speed, range and line comes from those alone, and they're the "matching pairs" that the page says it's going by. No turn makes a mirror pair match, so its time isn't a fair measure of turning. Every answer counts toward the score and the test of chance.

A home's speed is the inverse of the least-squares slope of time against angle, so the time that it takes to see and press doesn't count. Larger homes take longer, so the whole game's speed uses the slope shared by parallel lines, one for each home that has a fitted answer. The slope's standard error comes from the scatter about the lines. Its degrees of freedom are the fitted answers, less the lines, less one.

After each answer, each home and the whole game get the first of these readings that applies.

| Reading | When it applies |
|-|-|
| Not yet | There are fewer than eight answers. |
| Near chance | The score is under 70%, or a coin would reach it more than one time in twenty. A home also gets this, even with a perfect score, while the whole game has it. |
| Too few matches | There are fewer than three fitted answers. |
| No clear slope | There's no degree of freedom, no home has two different angles, or the slope isn't greater than its standard error. |
| Roughly 50°/s | There are fewer than seven fitted answers, which could line up by luck, or the error is over a third of the slope. |
| 50°/s | None of the above applies. |

So to beat chance, you need 7 of 8, 12 of 16, 34 of 48 or 135 of 192. Every speed has a range, which is the speeds at the slope plus and minus one standard error. A speed and its range's ends are each given to the nearest whole number. The closing sentence leaves out the range.

### Lapses

Looking away once shouldn't spoil a game. **A lapse is an answer that took more than 10 s, and also more than three times your usual time in that home.** It can be on either kind of pair, and right or wrong.

A home's usual time is the median of its correct answers on matching pairs, over all of its rounds and with the slow ones included. With an even count, that's the mean of the middle two. Mirror pairs and wrong answers have no say in it, since their times must never move a speed.

Lapses are judged afresh after each answer, in old games too, so an answer can become one or stop being one. A lapse stays in the save like any other answer, and fills its place in its round. The reason under a speed says how many are set aside, and the closing sentence doesn't. A home's reason counts just its own, even while the whole game is near chance.

### The charts

On the graph, a filled dot is a fitted answer, a ring is a correct one on a mirror pair, and a cross is a wrong one. A lapse of any sort is a triangle on the top edge, and the time axis grows to hold all the other marks. Tooltips and the list of answers give the true times, and say which pairs were mirrors. Each line spans just its fitted answers' angles. The white line is the whole game's, and passes through their mean angle and mean time.

The second chart has a dot for each home that has a speed, whichever home is chosen in the table. Its bar is the range, and is dashed if the speed is rough. The axis is scaled to the dots, and a bar that passes the top ends in an arrow. Tapping or tabbing to a dot also writes its tooltip over the chart.

### Saving

Your game, with any visit, is kept in this browser, where it outlasts reloads and other tabs follow it. Nothing is sent anywhere. "New family" and "Play again" forget all of its answers, but only if you agree.

Local storage reaches the disk up to a minute late, so each change also goes to a backup, which gets there at once. The page reads the backup before it shows anything, and puts it back if the save has fallen behind. So any change that's two seconds old outlasts a killed browser, and a forgotten family isn't seen again.

If a change can't be saved or backed up, the page says so beside the buttons whenever the clock is stopped, and scrolls there if it has to. That goes by itself once a save works. If a save can't be read, a new game starts, and the old text is kept under the key `family.unread`.

Each answer is saved with its pair's kind, whatever you said. **An answer from an older save has no kind, and counts everywhere as a matching pair.** Such a game can be played on, and its new answers have their kinds.

## What's proved, and what's only tested

    stet prove --thorough             # proves the claims
    stet test --thorough --scripts    # runs the tests, which need Chromium and Python

The proofs cover what the game works out, and not what the page shows. They take each answer's time and angle as given, and don't rule out a crash or a hang. So the drawing, the wording, the controls, the timing, and that each score, chart and sentence is given the right answers, are only tested. So is that digging and dealing always find something, and don't refuse good burrows or views.

**Burrows**
- It's proved that none of the grid's 24 turns, with any slide, lays a burrow's mirror image on it. Those are true rotations, none is left out, and the mirror swaps left and right. A matching pair has one burrow twice, and a mirror pair has a burrow and its reflection. Each home has the last one's rooms and one more, which opens off exactly one older room.
- It's only tested that no angle off the grid would do it either, that every home has a side passage, and that the turn that settles a pair is the right one.

**Views**
- It's proved that in each cast of a question, no room or tunnel covers a small patch at the middle of a room behind it, taking each as a round outline. The rest of the room may be covered. Dragging can't turn a question's casts.
- It's only tested that the plaster stays inside those outlines, that one cast never covers the other, and that a settled pair stays on the stage under the worst drags. So is that a question's casts and both answers are in the window and uncovered, at sizes from 320 by 256 up.

**Answers and rounds**
- It's proved that a generation lasts eight answers of its own, and that each pair comes from the current generation's home or the one that you're visiting. A finished game deals no more, except on a visit. An answer is marked right just when it names the pair's kind, and is kept with that kind. The game takes it just when nothing else, such as another tab, has changed the game since the deal. It counts once for the home that was shown and for no other, and the whole game's answers are just the six homes' together.
- It's only tested which presses count as answers, that the coin is fair, and that a round asks each angle once, even across two visits.

**Going back**
- It's proved that a visit can start just when the rules allow, and ends with its round unless you leave. Starting, playing or leaving one never digs a room, changes an earlier answer or uses up one of the family's 48 pairs. The suggested home is the one that the rule names.

**Speeds**
- It's proved that each reading follows the table above, with lapses counted in the test of chance. A speed is the inverse of the fitted answers' slope, its range is one error either way, and both are rounded as the rule says. A home's speed uses its own answers alone, and the whole game's takes each home's about their own means. In a save with no kinds, a speed has at least seven answers behind it, less any correct ones that are lapses.
- It's proved that no change to the time or angle of a mirror pair or a wrong answer can move a speed, even by changing which answers are lapses. So long as the same answers are lapses, putting a home's answers in another order changes no reading, and adding the same time to all of them changes nothing in the whole game's but the height of its line.
- It's only tested that the table of a coin's exact odds is right, and so are the formulas for the slope, its error and the range. So is that a speed lies within its range, and that the graphed line is the one that gave it.

**Lapses**
- It's proved that, given one home's answers, the code that finds lapses follows the rule exactly. It keeps more than half of the correct matching pairs, and each lapse is slower than every answer that it keeps. Judging loses, adds and changes no answer, and a game with no lapses reads as it would if nobody looked for them.
- It's only tested that the game's lapses are the ones that this code finds, with each home judged against its own answers.

**Saving**
- It's proved that starting over does nothing to the save without a yes in a dialog. The rules for dealing, answering, going back and leaving keep every answer. Apart from starting over, only those four steps, and the two that make and put back the backup, may write to storage. A game's saved text reads back as the same game, with its kinds and visits.
- It's only tested that those four steps save just what their rules give, that the saved text keeps its form, and that a game lasts through reloads, other tabs and a killed browser.

A save's limits are checked each time that it's read, and package.stet has the compiler refuse requests, links and addresses in markup. Page tests read back the canvas's pixels, both charts, the table and each sentence about a speed, and play a whole game at a known speed. The scripts in test/ kill Chromium, refuse it a backup and send it a late press.

## Limits

Stet's pages are experimental, and this one has been tried only in Chromium.

**A slow answer can go unnoticed,** and is then treated like any other:
- if it took 10 s or less, even though that can spoil a quick player's speed;
- if your usual time in that home is 15 s or more, since three times that is the time limit;
- if its home has no correct matching pair yet, and so no usual time;
- if it's a correct matching pair, and half or more of that home's were as slow. That's always so of the slower one while a home has just two, which can spoil the whole game's speed, or of its only one, which raises the white line and doesn't tilt it. Going back to that home can show it up.

**A reading can mislead.**
- The odds of chance are for one look, and the game looks after every answer. So more than one guesser in twenty sees a speed at some point, and 9% did in a simulation.
- About half of the answers with no kind were really mirrors, so an old game's speed can be far out, and the page doesn't say so.
- Someone who takes far longer over mirror pairs than matching ones may see many of them as lapses. Lapses at the same angle are drawn on top of each other.
- A saved time runs over the true one by up to about 45 ms, or 100 ms on a slow device. The slowest pairs take a second or two to appear, but that wait isn't counted.

**Answers can be lost without your agreeing.** The page tells you only when it can't write the save or its backup.
- They're lost if there's no room to save, or if the save can't be read, since the page can't bring that text back.
- A kill can undo a change that's under two seconds old. It can undo about a minute's, even "New family", if the browser won't write the backup or read it back, or if only a page from before backups was open.
- If one window deals within about 20 ms of an answer in another, that answer's verdict can flash up, and the answer isn't kept.
- Reload any tab that's been open since before the page last changed. One from before going back drops nothing that a newer page has saved, but can't save its own answers, and says so. If such an old page is served and loaded afresh, playing there does drop the answers from visits, and the kinds too if it's from before those were kept.

**A few controls fall short.**
- In a Russian keyboard layout, the S and M keys don't answer, though the buttons do.
- While the pointer rests on a dot of the second chart, the first Escape doesn't pause, and the clock runs on.
- With forced colors, the table's swatches vanish, so nothing says which color on the graph is which home.

## The code

It's all in site/src. A file's tests are in the .tests file of the same name.

| Part | Files |
|-|-|
| Shapes | grid, matching, burrow |
| Views and pairs | camera, sight, pair |
| A game, as it's saved and played | answer, family, family/rounds, family/dealing |
| Scoring | chance, trend, lapse, speed, speed_range, results |
| State | game, screen, save, example |
| Drawing the casts, on a 2D canvas | plaster, staging, framing, cast_picture, stage |
| The rest of the page | app, scenery, progress, prompt, going_back, notebook, wording, graph, speed_chart |
| Longer proofs, and their lemmas | proofs/ |
| Helpers for the tests | playing, layout, made_up, slow_models |

It uses Stet's look, icons, dialog, shortcuts, tooltips, data_table, gestures and space. Of the shortcuts widget, it leaves out the palette and the help sheet, since there are only four keys. The first graph's marks keep the browser's own tooltips, since there can be 192 of them to tab through, and the list of answers gives the same words to the keyboard. This copy of Stet has no part for charts, so both are plain SVG. A failed save isn't told of by Stet's notice or a toast, which would float over the casts or the answers. The save doesn't use storage's `:unsent` area, which shows a stale game until it has put back what a crash took, and loses that if you play first.

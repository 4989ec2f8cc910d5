# Same Burrow or Mirror

Two plaster casts of a badger burrow hang side by side. Are they the same burrow turned around, or mirror images? You answer, and one cast turns onto the other to settle it. Wider turns take longer to judge, so a graph of your times against the angles of the matching pairs shows how many degrees a second your mind can turn things. The idea is Shepard and Metzler's, from 1971. This is a game, and not a clinical test.

A game has six generations of eight pairs. Each generation digs one more room, from five to ten. Eight pairs often aren't enough to give a home a speed, so you can go back to it for more, and a second chart shows your speed as the homes grow.

| To | Do this |
|-|-|
| Answer | Press **Same** or **Mirror**, or the S or M key |
| Go on, or pause | Press Space, or Escape |
| Look around a settled pair | Drag it, or focus it and use the arrow keys |
| Graph one generation, and list its answers | Press its button in the table, and again for all of them |
| Go back to a home | Press **More with 7 rooms**, or another home's button, at a new room or at the end |
| End a visit early | Pause, and press **Leave** |
| Read a home's speed and range off the chart | Point at its dot, or tab to it |

It's written in Stet, whose pages are experimental. It has been tried only in Chromium.

    stet run --watch                  # serves the page
    stet prove --thorough             # proves the claims
    stet test --thorough --scripts    # runs the tests, which need Chromium and Python

## What the brief left open

The owner has settled each of these.

- **The speed comes from matching pairs alone,** as in the original experiment. No turn makes a mirror pair match, so its time isn't a fair measure of turning. Every speed and every line is fitted to the correct answers on matching pairs, apart from lapses, and a line spans just their angles. Each answer is saved with what its pair was, whatever you said.
- **Mirror pairs count toward everything else:** the score, the eight answers that a first reading needs, and the test of chance. A fair coin picks each pair's kind, so a generation may have no speed of its own.
- **A speed needs three matching pairs answered correctly.** With fewer, the reading is "Too few matches", though "Not yet" and "Near chance" come first.
- **One standard error is enough for a speed.** The speed is the inverse of the line's slope, so the time that it takes to see and press doesn't count, and there's none unless the slope is greater than its standard error.
- **A speed is called rough** if it's fitted to fewer than seven answers, since a few dots can line up by luck, or if the error is over a third of the slope.
- **The whole game's speed allows for larger homes taking longer.** Its slope is the least-squares slope shared by parallel lines, one for each home that has a fitted answer. The white line has that slope, and passes through the fitted answers' mean angle and mean time.
- **Its standard error comes from the scatter about those lines.** The degrees of freedom are the fitted answers, less those homes, less one. With none left, or no home with two different angles, the reading is "No clear slope". Saved games are read this way too.
- **Near chance** means under 70% right, or a score that a coin would reach more than one time in twenty. So one round needs 7 of 8, two need 12 of 16, and a whole game 34 of 48, or 135 of 192 when every home is full. While the whole game is near chance, no generation has a speed either, even one with a perfect score.
- **Chance is judged afresh after each answer,** so a lucky guesser may see a speed partway through a game.
- **A mirror pair's angle** is the shortest turn to a grid position that lines up the most rooms.
- **The rule about hidden rooms is for the views that you're asked about.** A cast that's turning, settled or on show may hide one.
- **Answers that were saved before kinds were kept have no kind.** They count, and are drawn and listed, as matching pairs, though about half were mirrors. So an old game's homes keep the speeds that they showed, unless they have a lapse. It can be played on, but only its new answers are told apart.
- **If a save can't be read,** a new game starts without a notice, and the old text is kept under the key `family.unread`.

## Going back, and speed against rooms

- **A round is eight pairs in one home,** at the eight usual angles in a fresh order. A home is full after four rounds, counting its first, so a game holds up to 192 answers.
- **You can go back between rounds,** on the new-room screen and the closing screen, to any home whose first round is done and that isn't full. A visit plays one round under all the usual rules, and then returns to the screen that you left.
- **A visit is saved,** so it survives reloads and other tabs follow it. If you leave early, its answers stay, and your next visit to that home asks just the angles that its round still lacks.
- **These answers count like any others,** for their home and for the whole game. "New family" and "Play again" forget them too.
- **The closing screen suggests a home:** of those that aren't full, the one with the fewest correct matching pairs that aren't lapses, and the smallest on a tie.
- **Every speed has a range:** the speeds at the slope plus and minus one standard error, each to the nearest whole number. The closing sentence leaves it out.
- **The second chart has a dot and a bar for each home that has a speed.** The bar is its range, and is dashed if the speed is rough. The axis is scaled to the dots, and a bar that passes the top ends in an arrow.

## Lapses

Looking away once shouldn't spoil a game, so a very slow answer is set aside.

- **A lapse is an answer that took more than 10 s, and also more than three times your usual time in that home.** It can be on either kind of pair, and right or wrong.
- **A home's usual time is the median of its correct answers on matching pairs,** over all of its rounds, slow ones included. With an even count, that's the mean of the middle two. Mirror pairs and wrong answers are left out because their times would otherwise decide which answers are fitted, and they must never move a speed.
- **Lapses are judged afresh after each answer,** and aren't saved. So an answer can become a lapse, or stop being one. Old games are judged the same way, even if that changes a speed or makes it rough, and an answer with no kind counts as a matching pair.
- **No speed, range or line is fitted to a lapse,** for its home or for the whole game. It isn't among the matching pairs that are counted for "going by", "Too few matches", "Roughly" or the suggested home.
- **A lapse is still an answer.** It stays in the save, fills its place in its round, and counts as right or wrong in every score and test of chance.
- **On the graph, it's a triangle on the top edge,** and the time axis is scaled to the other answers. Its tooltip and its line in the list keep its true time.
- **A reading's reason says how many lapses are set aside.** A home's reason counts just that home's, even while the whole game is near chance. The closing sentence doesn't mention them.

**A slow answer can go unnoticed,** and is then graphed and fitted like any other:

- if it took 10 s or less, however quick you usually are;
- if your usual time in that home is 15 s or more, since a pair is put away after 45 s;
- if it's a correct matching pair, and half or more of that home's were as slow. That's always so of the slower one while a home has just two, which can still spoil the whole game's speed, or of its only one, which raises the white line and doesn't tilt it. Going back to that home can show it up;
- if its home has no correct matching pair yet, and so no usual time.

## The rules, and how each is kept

Three gaps are shared by all of these rules.

- **The proofs cover what the game works out, and not what the page shows.** The drawing, the wording, the buttons and keys, and that each score, graph and sentence is given the right answers, are only tested.
- **An answer's time and angle are only tested.** The proofs about speeds take them as given.
- **The proofs don't rule out a crash or a hang.** That digging and dealing always find something, and don't refuse good burrows or views, is only tested.

**No burrow can be turned into its own mirror image.**
- Proved: none of the grid's 24 turns, with any slide, lays a burrow's mirror image on it. Those are true rotations, and none of the grid's is left out. The mirror swaps left and right. A "same" pair has one burrow twice, and a "mirror" pair has a burrow and its reflection.
- Only tested: that no angle off the grid would do it either, and finding the turn that settles a pair.

**Each generation adds a room.**
- Proved: each home has the rooms of the last and one more, which opens off exactly one older room. A generation lasts eight answers of its own. A pair is dealt from the current generation's home, or from the one that you've gone back to.
- Only tested: that every home has a side passage.

**Views that hide a whole room are rejected.** Each room and each tunnel gets a round outline on the screen.
- Proved: in each cast of a pair, no outline in front of a room covers a small patch at that room's middle. The rest of the room may be covered. Dragging can't turn the casts of a question away from those views.
- Only tested: that the outlines have the right place and size, so that the plaster stays inside them, and that one cast never covers the other. So is that both casts and both answers are in the window when a pair appears, with nothing over them, at sizes from 320 by 256 up.

**A settled pair is wholly on the stage, however it's dragged.** As the casts slide together, they shrink smoothly if they have to.
- Only tested: all of this, under the drags that take a room furthest out.

**Only correct answers on matching pairs count toward the speed.** An old answer with no kind counts as a matching pair.
- Proved: a speed is the inverse of the least-squares slope of those answers, less any lapses, to the nearest whole number. A home's speed is fitted to its own answers alone, and the whole game's to each home's answers about that home's own means. No change to the time or angle of a mirror pair or a wrong answer can move a speed, even by changing which answers are lapses.
- Only tested: that the formulas for the slope and its standard error are the right ones, and that the graphed line is the one that gave the speed.

**A home that takes longer at every angle doesn't move the whole game's speed.**
- Proved: adding the same time to all of one home's answers leaves the whole game's reading as it was, apart from the height of its line, so long as the same answers are lapses.

**A lapse is set aside, and is still an answer.**
- Proved: given one home's answers, the code that finds lapses follows the rule under "Lapses" exactly. It keeps more than half of the correct matching pairs, and each lapse is slower than every answer that it keeps. Judging loses, adds and changes no answer. Lapses count in the test of chance, and not toward the suggested home. A game with no lapses reads as it would if nobody looked for them.
- Only tested: that the game's lapses are the ones that this code finds, with each home judged against its own answers.

**No speed is reported near chance.**
- Proved: from eight answers on, a score is near chance just when it's under 70%, or a coin would reach it more than one time in twenty. There's no speed then, or from fewer than eight answers. No home has one while the whole game, with its visits, is near chance.
- Only tested: the table of a coin's exact odds, which that proof relies on, and that the coin that picks each pair is fair.
- Those odds are for one look. Chance is judged after every answer, so more than one guesser in twenty sees a speed at some point in a game.

**Everyone else gets a speed if their times on matching pairs clearly rise.**
- Proved: they have too few matches just when there are fewer than three answers to fit. Otherwise they get a speed just when there's a degree of freedom, some home has two different angles, and the slope is greater than its standard error. It's rough just when it's fitted to fewer than seven answers, or the error is over a third of the slope. In a save with no kinds, a speed has at least seven answers behind it, less any correct ones that are lapses.

**A range is one standard error either way.**
- Proved: its ends are the speeds at the slope plus and minus its error, each to the nearest whole number.
- Only tested: that the formula for those speeds is the right one, and that a speed lies within its range.

**An answer is marked truly, and counts once, for the home whose casts were shown.**
- Proved: an answer is marked right just when it names the pair's kind, and is kept with that kind, whatever you said. The game takes it just when nothing else, such as another tab, has changed the game since that pair was dealt. It's added once to the whole game and once to that home, and no other home changes. The whole game's answers are just the six homes' together. A finished game deals no more, except on a visit.
- Only tested: which presses count as answers. One that's too quick, too late or made after a pause doesn't.

**Going back never digs a room, changes an earlier answer or uses up one of the family's 48 pairs.**
- Proved: that holds for starting a visit, playing it and leaving it. A visit can start just between rounds, in a home that has from 8 to 31 answers, and it ends with its round unless you leave. The suggested home is the one that the rule names.
- Only tested: that a round asks each angle once, even across two visits.

**"New family" and "Play again" forget your answers only if you agree.**
- Proved: they do nothing to the save without a yes in a dialog. The rules for dealing, answering, going back and leaving keep every answer, and only those four steps, and the two that make and put back the backup, may otherwise write to storage. A game's saved text reads back as the same game, with its kinds and visits.
- Only tested: that those four steps save just what their rules give, and that a game lasts through reloads and play in other tabs.
- Answers can still be lost without your agreeing: if the save can't be read, if there's no room to save, or in the ways below. The page tells you only when the save or its backup can't be written.

**Any change that's two seconds old outlasts a killed browser.** Local storage reaches the disk up to a minute late, so each change is also written to a backup, which gets there at once. The page reads the backup before it shows anything, and puts it back if the save has fallen behind, so a forgotten family isn't seen again.
- Only tested: all of this, for each kind of change, and by killing Chromium in test/killed_browser.py.
- A kill can still undo a change that's under two seconds old. It can undo about a minute's, even "New family", if the browser won't write the backup or read it back, or if they were made with only an older page open.

Page tests read back the canvas's pixels, both charts' coordinates, the table and each sentence about a speed. They also play a whole game at a known speed, go back to homes, play on from an old save, run out of time and of storage, and play in two tabs at once. A save's limits are checked as it's read, and package.stet has the compiler refuse requests, links and addresses in markup.

## Other things that you may notice

- On the graph, a filled dot is a correct answer on a matching pair, a ring is one on a mirror pair, a cross is a wrong answer, and a triangle is a lapse of any sort. The lines follow just the filled dots, though the time axis grows to hold the rings and crosses too. Tooltips and the list of answers say which pairs were mirrors.
- Each round aims at the angles from 20° to 160°, in steps of 20°. Where a shortcut or a lack of clear views changes one, the true angle is what's graphed.
- Someone who takes far longer over mirror pairs than matching ones may see many of those as lapses, which moves no speed. Lapses at the same angle are drawn on top of each other, and choosing a home in the table lists its own.
- A dot on the second chart also has its tooltip written over the chart when you tap it or tab to it. Choosing a home in the table doesn't change that chart.
- A visit starts as soon as you press its button, and the badgers on the hill stay as they were. The suggestion counts an old answer with no kind as a matching pair, as speeds do.
- A pair is put away, uncounted, if you pause, hide the tab, reload, play in another tab or take over 45 seconds. You get a fresh one afterward. If you took too long, the heading is "Time ran out" until you reload or the game moves on. A press in the first fifth of a second is ignored.
- Before each pair, the page scrolls to the casts if it has to. In a low window, the buttons go beside them.
- Your game is kept in this browser, and nothing is sent anywhere. If a change can't be saved or backed up, the page says so next to the buttons whenever the clock is stopped, and scrolls there if it has to. That goes by itself once a save works.
- Reload any tab that's been open since before the page last changed. It still runs the old page, so playing there saves the game without the answers from going back. If it's from before kinds were kept, it drops those too, and every answer then counts as a matching pair.
- If you've asked for reduced motion, the example and the new homes hold still. The turn that settles a pair still plays.

## The code

It's all in site/src.

| Part | Files |
|-|-|
| Shapes | grid, matching, burrow |
| Views and pairs | camera, sight, pair |
| Scoring | chance, trend, lapse, speed, speed_range, family |
| State | game, backup, example |
| Drawing the casts, on a 2D canvas | plaster, staging, framing, cast_picture, stage |
| The rest of the page | app, scenery, progress, prompt, going_back, notebook, graph, speed_chart |
| Lemmas that some of those files use | proofs/ |

It uses Stet's look, icons, dialog, shortcuts, tooltips, data_table, gestures and space. Of the shortcuts widget, it leaves out the palette and the help sheet, since there are only four keys. The first graph's marks keep the browser's own tooltips, since there can be 192 of them to tab through, and the list of answers gives the same words to the keyboard. This copy of Stet has no part for charts, so both are plain SVG. A failed save isn't told of by Stet's notice or a toast, which would float over the casts or the answers. The save doesn't use storage's `:unsent` area, which shows a stale game until it has put back what a crash took, and loses that if you play first.

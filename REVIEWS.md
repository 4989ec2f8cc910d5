# Reviews

## 2027-01-09, at 771f98d

**No bug found.** This review looked where the one below didn't: at the pictures, at touch and the browser's settings, and at README.md's other gaps.

### What was tried

All of this ran on the built page in Chromium, except the 48,000 pairs, which ran in a native build of the same code.

- **Pictures.** 48,000 pairs from 1,000 families, drawn from their real meshes with a depth buffer. Every room of every question was at least half in sight.
- **Whole games.** Two games of 192 answers by touch, with six visits left and resumed in each. Every verdict agreed with the save, and each game's first 48 pairs with the native build's kinds and angles.
- **The slowest deals.** The five slowest of those pairs came within 0.9 s of the press, or 2 s with the processor slowed six times. That wait wasn't counted in the answer's time.
- **Input.** Double taps, two thumbs at once, a drag that's let go off the canvas, keys with modifiers and in other layouts, and keys with the focus on the table, the chart or the canvas.
- **The browser.** The Back button after another window has played on, blocked site data, large text at 14 window sizes, forced colors, turning a phone, the clipboard, and memory over three idle minutes. `stet release --scripts` passes, and its site plays.

### For the owner to decide

README.md allows each of these, but each could hurt a player. The six from the review below are still open. "Round A" is as in TICKET.md.

1. **The whole game's speed can disagree with every home's, with no warning.** Take a player who needs 1 s plus 20 ms a degree, and another 0.5 s for each room past five. Their matching pairs are at 80°, 100°, 140° and 160° in the three smaller homes, and at 20°, 40°, 80° and 100° in the others. All six rows read "Roughly 50°/s", and the game reads "Roughly 123°/s", with 87 to 207°/s. With a coin picking the kinds, 12% of 5,000 simulated games by that player gave a speed under 40 or over 62.5°/s, and didn't call it rough. One line through every generation is the settled rule. Should it allow for larger homes taking longer after all?
2. **A look away of 10 s or less still spoils a quick player's game.** Take a finished game of round A, but with matching pairs of 0.9, 1.1, 1.3 and 1.5 s, and mirrors of 1.3 s. It reads "200°/s". If one 20° pair took 9 s, it reads "No clear slope", and if one 140° pair did, "Roughly 70°/s". Neither has a lapse. Should the 10 s floor be lower for such a player?
3. **A settled mirror pair can hang off the bottom of the stage.** Load a save with `seed` 896, 42 answers and `pairs_dealt` 42, carry on, and answer. The verdict says that 6 of the 10 rooms line up, but two of the four orange rooms are wholly or almost wholly below the edge. Dragging brings them back. A room's center ended below the edge in 198 of 24,005 mirror pairs, and so in 157 of the 1,000 games. README.md says that a settled cast may hide a room, but not that it may leave the stage.
4. **The notice about a failed save can cover the answers while the clock runs.** Block site data, and press Start. "Your changes couldn't be saved on this device" appears with the first pair. It covers both buttons at 320 by 256, most of Same on a phone on its side (667 by 331), and most of Mirror at 1280 by 600. It stays until it's dismissed, and the time that takes is counted in the answer.

### Also noticed

- With a Russian keyboard layout, the S key doesn't answer. The buttons still do.
- While the pointer rests on a dot of the second chart, Escape doesn't pause, and the clock runs on.
- If a generation's first pair runs out of time, the page goes back to the opening or new-room screen, and doesn't say that the pair was put away.
- With forced colors, the table's swatches vanish, so nothing says which color on the graph is which home.

## 2027-01-09, at 079104b

**No bug found.**

### What was tried

All of this ran on the built page in Chromium, except the dealing, which ran in `stet eval`.

- **Scoring.** 1,000 random saves of up to 192 answers, with visits, answers with no kind, ties, and times at 10 s and 45 s. Every speed, range, row, dot, count of lapses, time axis and suggestion agreed with a separate model in exact fractions.
- **Dealing.** In 30,000 pairs from 2,500 families, a separate search agreed on the kind, the angle and the rooms that line up, and no room covered another's center. Another 800,000 pairs with 9 and 10 rooms were dealt without a panic.
- **Timing.** A saved time was 8 to 43 ms over the time since the casts were painted, and up to 102 ms with the processor slowed six times. An answer counts at 44 s, and not at 46 s or once the tab has been hidden.
- **Playing.** Double clicks, Caps Lock, keys in the dialog, starting over, a visit that's reloaded, left and finished, two windows at once, and a 320 px phone.
- **Saving.** A save that's cut short, empty or impossible, storage that fills and is then freed, an older page's tab, and a killed browser.

### For the owner to decide

README.md allows each of these, but each could hurt a player. "Round A" is as in TICKET.md.

1. **One look away can still spoil a game, with no warning.** Take a finished game that's all round A, except that with 7 rooms only the 20° and 140° pairs match. If the 140° one took 30 s, the game reads "Roughly 19°/s", with 13 to 36°/s, though every other answer says 50. If the 20° one did, it reads "No clear slope". Neither shows a lapse, and the time axis ends at 32 s. In 3,000 simulated games at 92% right, with one correct matching pair of 30 s, 12% missed the lapse, and 63% of those had no speed. Should a home with under three correct matching pairs get its usual time some other way?
2. **Which answers is the usual time a median of?** That's still open, and the ticket's cases fit both readings. The page uses the correct matching pairs. So if round A's four mirrors each take 11 s, all four are lapses, though that's how long this player always takes over them. A median of every answer would keep those, and would catch the lapses in item 1, but would let a mirror's time move a speed.
3. **A killed browser loses answers, with no warning.** Seven answers were given in 18 s, and Chromium was then killed. All seven were gone when it reopened.
4. **A guesser may be shown a speed partway through.** That happened in 9% of 3,000 simulated games of coin tosses whose times rose with the angle.
5. **An old game's speed can be far out, and nothing on the page says so.** Round A saved with no kinds reads "Roughly 95°/s", "going by 8 matching pairs". With its kinds, it reads "Roughly 50°/s".
6. **A save that can't be read starts a new family without asking.** Its text is kept under `family.unread`, but the page doesn't say so, and can't bring it back.

### Also noticed

- If one window deals within about 20 ms of an answer in another, that answer's verdict can flash up before the window says "Paused", and the answer isn't kept. No earlier answer was lost.
- README.md says that playing in a tab from before going back drops the answers from visits. With that page built by today's Stet, it didn't. The visit's answers stayed, and the old tab said "Your changes couldn't be saved on this device." The advice to reload still holds.

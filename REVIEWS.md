# Reviews

## 2027-01-09, at 079104b

**No bug found.**

### What was tried

All of this ran on the built page in Chromium, except the dealing, which ran in `stet eval`.

- **Scoring.** 1,000 random saves of up to 192 answers, with visits, answers with no kind, ties, and times at 10 s and 45 s. Every speed, range, row, dot, count of lapses, time axis and suggestion agreed with a separate model in exact fractions.
- **Dealing.** In 30,000 pairs from 2,500 families, a separate search agreed on the kind, the angle and the rooms that line up, and no room covered another's center. Another 800,000 pairs with 9 and 10 rooms were dealt without a panic.
- **Timing.** A saved time was 8 to 43 ms over the time since the casts were painted, and up to 102 ms with the processor slowed six times. An answer counts at 44 s, and not at 46 s or once the tab has been hidden.
- **Playing.** Double clicks, Caps Lock, keys in the dialog, starting over, a visit that's reloaded, left and finished, two windows at once, and a 320 px phone.
- **Saving.** A save that's cut short, empty or impossible, storage that fills and is then freed, an older page's tab, and a killed browser.

### For the owner to decide

README.md allows each of these, but each could hurt a player. "Round A" is as in TICKET.md.

1. **One look away can still spoil a game, with no warning.** Take a finished game that's all round A, except that with 7 rooms only the 20° and 140° pairs match. If the 140° one took 30 s, the game reads "Roughly 19°/s", with 13 to 36°/s, though every other answer says 50. If the 20° one did, it reads "No clear slope". Neither shows a lapse, and the time axis ends at 32 s. In 3,000 simulated games at 92% right, with one correct matching pair of 30 s, 12% missed the lapse, and 63% of those had no speed. Should a home with under three correct matching pairs get its usual time some other way?
2. **Which answers is the usual time a median of?** That's still open, and the ticket's cases fit both readings. The page uses the correct matching pairs. So if round A's four mirrors each take 11 s, all four are lapses, though that's how long this player always takes over them. A median of every answer would keep those, and would catch the lapses in item 1, but would let a mirror's time move a speed.
3. **A killed browser loses answers, with no warning.** Seven answers were given in 18 s, and Chromium was then killed. All seven were gone when it reopened.
4. **A guesser may be shown a speed partway through.** That happened in 9% of 3,000 simulated games of coin tosses whose times rose with the angle.
5. **An old game's speed can be far out, and nothing on the page says so.** Round A saved with no kinds reads "Roughly 95°/s", "going by 8 matching pairs". With its kinds, it reads "Roughly 50°/s".
6. **A save that can't be read starts a new family without asking.** Its text is kept under `family.unread`, but the page doesn't say so, and can't bring it back.

### Also noticed

- If one window deals within about 20 ms of an answer in another, that answer's verdict can flash up before the window says "Paused", and the answer isn't kept. No earlier answer was lost.
- README.md says that playing in a tab from before going back drops the answers from visits. With that page built by today's Stet, it didn't. The visit's answers stayed, and the old tab said "Your changes couldn't be saved on this device." The advice to reload still holds.

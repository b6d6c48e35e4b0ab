# Reviews
## 2027-01-07, at b78ad62
Two bugs were found, and the program wasn't changed.

### What was tried
- The built program at 80 by 24: a whole game at top speed, its stops, report and replay, selling twice and while lifting, buying while lifting, spending down to $0, resizing, and bad options.
- The referee on 24 new seeds, for nine days each, with purchases, spares, moves and sales aimed at searchers. It agreed with every turn, nothing panicked, and the diary fitted the screen.
- Eight whole games left alone, in which nobody gave up before the hour, and twenty more to see how often a piece is empty enough to sell.
- Buying and moving storage just as a searcher leaves the room, by keys in a `Session`.

### Bugs, worst first
A cell is (x, y), from the top left wall at (0, 0). A step is counted from 0, and there are four in a minute.

**1. A searcher who's about to leave a room misses a tray or shelf that's set down in it, and doesn't come back to check it.**
- Input A: with seed 1 and nothing bought, pause before step 455 (the last of Monday 08:38). Ben is searching for his glasses, and stands in the living room's doorway, which is part of that room. Move the landing shelf, which has his glasses on it, to (12, 11) in the living room, and go on.
- Input B: with seed 1 and nothing bought, pause before step 6018 (the third of the first Tuesday's 15:49). Dot is searching for her glasses, and stands in the small bedroom's doorway, which is part of that room. Put the cursor on (9, 3), two rows above her, press `t`, `8` and `b` ($26), and go on.
- Right answer: they see the glasses, and take them within a few steps. README.md says that what's on a hook, tray or shelf "can be seen from anywhere in its room", and that those who are awake in the room see a move. Even if Dot missed the new tray, NOTES.md has her check hooks, trays and shelves before the other surfaces.
- What it did: both walked out without seeing them. Ben searched for another 41 minutes, all scored, and then "Ben gives up, and goes out without his glasses." Dot never checked the tray. She went through a table, a bed, the basin, the washer and a counter, and found her old pair 26 minutes later.
- With the same keys one step earlier, Ben has his glasses in 4 steps, and Dot in 1. Buying a tray and a spare as someone left a room went unseen in 8 of the 9 cases tried in that seed's first three days. In the ninth, the tray was at arm's length.

**2. Once the game is over, `r` on the help throws the finished game away.**
- Input: play to the end, close the report, press `?`, and then press `r` at "press any key".
- Right answer: the help closes, and the finished game is still there. NOTES.md says that the key that closes the help "does nothing else", unless it's `q` or "the report's `r`".
- What it did: it began a new game, at "Week 1/8" with $30. The old score, report and trouble spots can't be got back.

### For the owner to decide
- **The rule that a piece has to be empty often stops a sale.** This is the open question in NOTES.md. Over seeds 1 to 4, the landing shelf in a house left alone had something on it about 90% of the time, and at all 28 stops. So did a tray left of the doormat, at all 28 stops and 86% of the time. Each went for days without being empty, and the player has no way to empty one. The ticket says that the landing shelf sells like any other, and that selling works at a stop.
- **`q` quits at once, and nothing is saved.** It's next to `w`, which is pressed all through a game, so one slip loses up to eight weeks. Should it ask first?

## 2027-01-07, at 779319d
A second review of the same code, which looked where the first didn't. One small bug was found, and the program wasn't changed. The two bugs above are still open.

### What was tried
- Extreme houses, for three whole games each: no storage, 56 hooks, a maze of 28 trays, 42 spare mugs, 42 spare loads of laundry, and 12 spares of what people go out with. Nothing panicked, and nobody got stuck, stood in furniture, gave up before the hour or was still up at the end of a day. The referee agreed with nine days of each.
- Four whole games in a `Session`, with over 5,000 random keys in each. Nothing panicked, and the money never went below $0.
- The built program on a terminal: several keys at once, a held key, a paste, keys while the window is too small, Ctrl-Z and `fg`, Ctrl-C, a hangup, no terminal, and 16, 256 and no colors. The clock kept its pace under a held key, and didn't catch up after a pause, the help or Ctrl-Z.
- The doorbell, the diary and the status line, against what really happened, over three whole games left alone.
- README.md's warning that a large difference can be luck, over 40 seeds.

### Bug
Steps and cells are counted as above.

**3. The doorbell doesn't always go to the nearest person who's free to answer it.**
- Input A: with seed 1 and nothing bought, run to step 67653 (week 3, Thursday 16:38). Ada is standing on the doormat, "at the door", when the bell rings again. Cal is on the phone on the sofa.
- Input B: with seed 2 and nothing bought, run to step 161640 (week 7, Monday 08:15). The bell rings in the step in which Ben starts to leave. Dot is reading in her room, and the others are out.
- Right answer: Ada answers in A, and Dot in B. NOTES.md says "The nearest person answers the door, unless they're leaving, out, in bed or on the way there."
- What it did in A: "Cal hears the doorbell." and "Cal leaves his phone on the sofa to answer the door." He then walked to the hall, and the sidebar had both of them "at the door". Over seeds 1 to 3, a second person was sent 3 to 6 times a game while the first stood on the doormat.
- What it did in B: "Ben hears the doorbell.", but he went on leaving, Dot went on reading, and nobody answered. That happened once in those three games.

### For the owner to decide
- **The diary says "tidies away" for things that aren't put away.** With no room in any storage, a tidier still picks things up, and just carries them about. With seed 1 and nothing bought, week 2's Monday has "18:05 Dot tidies away Cal's phone." It never leaves her hand until "18:19 Dot leaves Cal's phone on the back bedroom table to read." Left alone, there was no room for 35 to 42% of these lines over seeds 1 to 3. With the landing shelf sold, there's none for any of them, about 200 a game. NOTES.md doesn't say what a tidier does then, and the line points the player at the wrong place.
- **The status line often can't list all that's on a surface.** With seed 1 and nothing bought, at week 3's Thursday 16:38, the landing shelf reads "On the landing shelf: Ada's keys, Ada's phone, Ben's keys, Ben's glasses, Cal's…". It's cut at 80 columns even on a terminal of 200, and the map shows only two of the five. Left alone, some surface's list was too long about a fifth of the time. Following each thing in turn is the only way to see the rest.
- **Luck alone can pass the report's limit by a long way.** I bought a hook at (1, 1) before the first step, and sold it on the first Tuesday as soon as it was empty, so that the two houses were alike for the other 54 days. Of seeds 1 to 40, three got no line about luck: "You cost them 13h57m." (seed 8), "You cost them 23h07m." (seed 14, which is 36%) and "You saved them 18h09m." (seed 19). README.md warns of this, but the report doesn't.

# Reviews
## 2027-01-07, at b78ad62
Two bugs were found, and the program wasn't changed.

### What was tried
- The built program at 80 by 24: a whole game at top speed, its stops, report and replay, selling twice and while lifting, buying while lifting, spending down to $0, resizing, and bad options.
- The referee on 24 new seeds, for nine days each, with purchases, spares, moves and sales aimed at searchers. It agreed with every turn, nothing panicked, and the diary fitted the screen.
- Eight whole games left alone, in which nobody gave up before the hour, and twenty more to see how often a piece is empty enough to sell.
- Buying and moving storage just as a searcher leaves the room, by keys in a `Session`.

### Bugs, worst first
A cell is (x, y), from the top left wall at (0, 0). A step is counted from 0, and there are four in a minute.

**1. A searcher who's about to leave a room misses a tray or shelf that's set down in it, and doesn't come back to check it.**
- Input A: with seed 1 and nothing bought, pause before step 455 (the last of Monday 08:38). Ben is searching for his glasses, and stands in the living room's doorway, which is part of that room. Move the landing shelf, which has his glasses on it, to (12, 11) in the living room, and go on.
- Input B: with seed 1 and nothing bought, pause before step 6018 (the third of the first Tuesday's 15:49). Dot is searching for her glasses, and stands in the small bedroom's doorway, which is part of that room. Put the cursor on (9, 3), two rows above her, press `t`, `8` and `b` ($26), and go on.
- Right answer: they see the glasses, and take them within a few steps. README.md says that what's on a hook, tray or shelf "can be seen from anywhere in its room", and that those who are awake in the room see a move. Even if Dot missed the new tray, NOTES.md has her check hooks, trays and shelves before the other surfaces.
- What it did: both walked out without seeing them. Ben searched for another 41 minutes, all scored, and then "Ben gives up, and goes out without his glasses." Dot never checked the tray. She went through a table, a bed, the basin, the washer and a counter, and found her old pair 26 minutes later.
- With the same keys one step earlier, Ben has his glasses in 4 steps, and Dot in 1. Buying a tray and a spare as someone left a room went unseen in 8 of the 9 cases tried in that seed's first three days. In the ninth, the tray was at arm's length.

**2. Once the game is over, `r` on the help throws the finished game away.**
- Input: play to the end, close the report, press `?`, and then press `r` at "press any key".
- Right answer: the help closes, and the finished game is still there. NOTES.md says that the key that closes the help "does nothing else", unless it's `q` or "the report's `r`".
- What it did: it began a new game, at "Week 1/8" with $30. The old score, report and trouble spots can't be got back.

### For the owner to decide
- **The rule that a piece has to be empty often stops a sale.** This is the open question in NOTES.md. Over seeds 1 to 4, the landing shelf in a house left alone had something on it about 90% of the time, and at all 28 stops. So did a tray left of the doormat, at all 28 stops and 86% of the time. Each went for days without being empty, and the player has no way to empty one. The ticket says that the landing shelf sells like any other, and that selling works at a stop.
- **`q` quits at once, and nothing is saved.** It's next to `w`, which is pressed all through a game, so one slip loses up to eight weeks. Should it ask first?

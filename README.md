# Where the Glasses Went
A game for the terminal. Ada, Ben, Cal and Dot have two hands each, and leave things on the nearest surface whenever they need one free. You place hooks, trays and shelves, move tables and buy spares, while colored trails show how their things migrate. Your score is the time that they spend searching before they can leave the house, over eight weeks. Lower is better, and a chart compares each week with the same house left alone.

    stet build
    tmp/main             # needs a terminal of at least 80 by 24, best in full color
    tmp/main --seed 4    # a repeatable game

| Key | What it does |
|-|-|
| arrows | Move the cursor. The line under the house says what's there. |
| `h` `t` `s` | Buy a hook, a tray or a shelf at the cursor. |
| `x` | Sell the hook, tray or shelf at the cursor, for two thirds of its price: $2, $4 or $6. It has to be empty. |
| `m` or Enter | Lift a table, hook, tray or shelf, and then set it down. It's free, and those who are awake in its new room see where it went. |
| `0` to `9` | Follow one thing's trail. A `?` marks where its owner wrongly thinks it is. |
| `b` | Buy a spare of the thing that you're following, on the surface at the cursor. |
| `w` | Open or close the trouble spots. While you follow a thing, they count only its time. |
| `[` `]` | With those open, go through the weeks, and then "All weeks". |
| Tab | With those open, take the cursor to the next spot. The line under the house says what cost most there. |
| Esc | Stop moving furniture, or else stop following, or else close the trouble spots. |
| Space, `-`, `+` | Pause or go on, slow down, speed up. At top speed a week takes 11 seconds. |
| `?` | Help. |
| `q` | Quit. Nothing is saved, so in a game in progress it asks first, and `y` quits. |

What's on a hook, a tray or a shelf can be seen from anywhere in its room, while tables, beds and the sofa are slow to search.

When each of weeks 1 to 7 ends, the game stops with your allowance paid, and shows that week's five worst trouble spots. A spot is where someone stood when they needed a free hand, and its time is what the family lost searching for whatever they then put down. Try a tray beside the worst ones, and press Space to go on. The rest of the score is for things that were in a hand, in plain sight or not moved yet.

The final report compares one game with one game, so it says that a difference may be luck when that's at least a minute, and less than a fifth of the time left alone, both in whole minutes. That limit is a rule of thumb, and a larger difference can be luck too.

## What's proved
These follow the thirteen rules in NOTES.md. A tick is 15 seconds of game time, in which each person has one turn. Storage means a hook, a tray or a shelf. The gaps that several rules share are under "What's only tested".

1. **Things.** Every thing is in one person's hand or on one surface in the house. Passing time never adds, loses or changes a thing, and never moves furniture.
2. **Hands.** Nobody carries more than two things, and only its owner takes a thing out of someone's hand.
3. **What people know.**
   - What someone learns in a turn is true, and they're awake in the thing's room. It's in a hand or in storage, or is being picked up or put down, or they're searching or tidying right beside it.
   - Everyone who's awake in the room sees a thing being picked up or put down.
   - At the end of each tick, they see what's in storage or in a hand in the room that they're then in.
   - If they were awake as the tick began, they've also seen what was in storage in that room, even if they've just walked out of it.
   - In a whole tick, nobody learns about a room that they weren't in, or about a thing that lies hidden beyond arm's length.
   - When you move furniture, those who are awake in its new room remember there whatever they remembered lying where it stood. Nothing else that you do changes a memory.
   - Only tested: that they see the storage before they move, that merely standing beside a surface reveals nothing, and how long it takes to search one.
4. **Searching.**
   - A searcher with a free hand heads for a place where they last saw what they want, until they've tried each such place or give up. They stop short for one that they can see at arm's length. They may pass over one that they found in use, but only while they last saw it in a hand.
   - They only rule a place out from beside it. Moving furniture never undoes that, and each search starts afresh.
   - Once they've seen what's hidden on a surface, it's marked as searched. A marked surface is only chosen again if they remember something there.
   - Only tested: that they take what they find, that what they pass over was really in use, and that time spent on a surface still counts after it's moved. So is the rest of the search, in which they go through each of the other surfaces once, in order. It isn't proved that a marked surface was really looked at.
5. **Freeing a hand.**
   - Someone who needs a hand heads straight for the nearest surface with room, and leaves the thing there. Putting a thing away is different, and only happens in tidying, or after reading, a call or the bins.
   - No surface ever holds too much.
   - A reader never puts down their only glasses, nor someone making tea their only mug, except to put it away.
   - Only tested: when a hand is needed, which thing goes otherwise, ties, where things are put away, and that a surface with space counts as having room.
6. **The score.**
   - Each tick adds 15 seconds for each person who's searching before leaving and lacks something of their own, unless their timetable calls them away. Nothing else adds to it.
   - That search comes straight after the walk to the doormat, and someone who's leaving picks nothing up in time that isn't scored.
   - Only tested: when people give up, and which missing thing gets the blame.
7. **Furniture.**
   - Nothing is ever walled off from the front door. That's checked on every purchase, move and sale, and the check is proved to refuse just the layouts that would wall something off.
   - Furniture is never put on someone who's at home, and people go by the shortest walks around it.
   - A purchase lands on the chosen cell. A moved piece lands there with its things, and all else stays where it was.
   - Only tested: the other reasons to refuse furniture, and when the allowance is paid.
8. **Trouble spots.**
   - All of the score is on exactly one line, under its week and the thing that was blamed, and it stays there.
   - The line goes by where that thing was as the tick began. With spares, it's the one nearest the doormat, or the oldest on a tie.
   - The view's total is the score for that week, for all weeks, or for one thing over all weeks. Its lines add up to that before they're rounded down to minutes, so on the screen they may fall a few minutes short.
   - Only tested: which cell and reason are kept when a thing is put down, and that "Not moved yet" means that nobody has picked it up. So are each line's share of the total, one thing's total for one week, the order of the spots and each spot's worst.
9. **Looking and stopping.** Using the trouble spots, canceling with Esc, pausing and the weekly stop leave the game as it was. The clock doesn't move while the help is showing, or you're being asked whether to quit. Only tested: that asking and closing the help change nothing else, and that counting the trouble spots doesn't alter what the family does.
10. **The end of a week.** At any speed, the clock stops at the end of a week, and doesn't move while it's stopped. That only Space ends a stop is only tested.
11. **Money.**
    - A purchase costs its price, a refusal changes nothing, and you're never in debt. You can buy a spare whenever you can afford it and the surface has room.
    - You can sell any empty hook, tray or shelf, and nothing else, and never while you're lifting something.
    - It pays $2, $4 or $6, once, and only that piece leaves the house. A refusal leaves the game as it was.
    - Every thing stays where it was, everyone keeps their memories, and nobody's errand or search ends. A searcher still knows which other surfaces they've been through, and for how long.
12. **Seeing storage.** What people see of it is under 3. That a search only counts storage as searched if they've seen what's on it by the end of that tick is only tested.
13. **The door.**
    - Two people are never answering it as a tick ends.
    - If anyone is free, a ring goes to one such person, and one who's already answering comes first. Free means not in bed or out, on the way to either, or starting to leave in that tick.
    - Only tested: that it otherwise goes to the nearest, and that they set off even as their dinner or cooking starts.

## What's only tested
The proofs take the floor plan and the tables of sizes, owners and prices as given. These are only tested:
- That the game never panics.
- That each key does its job, at the cursor, and that the screen, the messages, the trails and the report are right.
- The timetables, and the rest of the routines.
- That people never stand in a wall or in furniture. The proofs of where they head for rely on it.
- That someone who should be searching or freeing a hand does so on their turn. What's proved is where they head for when they do.

The main tests are these:
- A referee (src/referee.tests) judges every turn of eight days in four houses, three of which keep changing, and of two or three days in twelve more. In those, the player keeps moving what people are searching, or storage comes and goes, or it's set down as people wake or leave a room, or the doorbell keeps ringing. It works out for itself who can see what, who watches a move, what's nearest, where each search should go, how long each surface should take, what should be scored and on which line, who should answer the door, and what the diary should say.
- The scenes in src/world.tests run on the game's own tick and its own routine for leaving.
- src/game.tests plays a week six times over with random purchases and moves, and checks each of those and each tick.
- src/view.tests tries every key on a game in progress and on the question whether to quit, and every plain key on the help and the report.
- slow/whole_game.py plays a whole game of the built program, whose path it takes from `PROGRAM`.

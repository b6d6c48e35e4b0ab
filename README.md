# Where the Glasses Went
A game for the terminal. Ada, Ben, Cal and Dot have two hands each, and leave things on the nearest surface whenever they need one free. You place hooks, trays and shelves, move tables and buy spares, while colored trails show how their things migrate. Your score is the time that they spend searching before they can leave the house, over eight weeks. Lower is better, and a chart compares each week with the same house left alone.

    stet build
    tmp/main             # needs a terminal of at least 80 by 24, best in full color
    tmp/main --seed 4    # a repeatable game

| Key | What it does |
|-|-|
| arrows | Move the cursor. The line under the house says what's there. |
| `h` `t` `s` | Buy a hook, a tray or a shelf at the cursor. |
| `x` | Sell the hook, tray or shelf at the cursor, for two thirds of its price: $2, $4 or $6. It has to be empty. |
| `m` or Enter | Lift a table, hook, tray or shelf, and then set it down. It's free, and those who are awake in its new room see where it went. |
| `0` to `9` | Follow one thing's trail. A `?` marks where its owner wrongly thinks it is. |
| `b` | Buy a spare of the thing that you're following, on the surface at the cursor. |
| `w` | Open or close the trouble spots. While you follow a thing, they count only its time. |
| `[` `]` | With those open, go through the weeks, and then "All weeks". |
| Tab | With those open, take the cursor to the next spot. The line under the house says what cost most there. |
| Esc | Stop moving furniture, or else stop following, or else close the trouble spots. |
| Space, `-`, `+` | Pause or go on, slow down, speed up. At top speed a week takes 11 seconds. |
| `?`, `q` | Help, quit. Nothing is saved. |

What's on a hook, a tray or a shelf can be seen from anywhere in its room, while tables, beds and the sofa are slow to search.

When each of weeks 1 to 7 ends, the game stops with your allowance paid, and shows that week's five worst trouble spots. A spot is where someone stood when they needed a free hand, and its time is what the family lost searching for whatever they then put down. Try a tray beside the worst ones, and press Space to go on. The rest of the score is for things that were in a hand, in plain sight or not moved yet.

The final report compares one game with one game, so it says that a difference may be luck when that's at least a minute, and less than a fifth of the time left alone, both in whole minutes. That limit is a rule of thumb, and a larger difference can be luck too.

## What's proved
These follow the eleven rules in NOTES.md. The proofs are about calls that return, so only the tests say that the game doesn't panic. They take the floor plan and the tables of sizes, owners and prices as given.

1. **Things.** Every thing is in one person's hand or on one surface that's in the house. Passing time never adds, loses or changes a thing, and never moves furniture.
2. **Hands.** Nobody carries more than two things, and only its owner takes a thing out of someone's hand.
3. **What people know.** Whatever anyone learns during someone's turn is true, and they're awake in its room. The thing was in a hand or in storage, or was being moved, or they were searching or tidying right beside it. Those who are there when one of the family picks it up or puts it down do learn where it went. Over a whole tick, nobody learns about a room that they weren't in, or about a thing that lies hidden beyond arm's length, and everyone takes in what's on show. Nothing that the player does changes anyone's memory, except that those who are at home and awake in the room where furniture is set down then remember there whatever they remembered lying where it stood. They learn nothing else from it. That merely standing beside a surface reveals nothing is only tested, and so is how long rummaging takes.
4. **Searching.** While a searcher has a free hand, some patience left and an untried memory of something that they want, they take a step toward such a place or stay beside it, unless they can already see such a thing at arm's length. They may pass over a thing that they've marked as in use, but only while they last saw it in someone's hand. A remembered place is only ruled out from beside it, and what a search has ruled out is forgotten when it ends or is interrupted. Moving furniture never revives a memory that's been ruled out. Once they've seen what's hidden on a surface, it counts as searched, and only a memory of something there makes it their next stop again. That they find what's there, mark only what's really in use, keep the time spent on a surface that's moved, and go on to each of the other surfaces in the right order is only tested.
5. **Freeing a hand.** Whatever is put down goes on a surface with room, and no surface with room is a shorter walk away. The exception is putting away, which is only part of tidying, reading, a call or the bins. Someone who's freeing a hand heads straight for that surface, and no surface ever holds too much. Someone who has glasses to read with, or a mug for their tea, never puts down their only one, unless they're putting it away. When a hand is needed, which thing goes otherwise, ties, where things are put away, and that a surface with space counts as having room are only tested.
6. **The score.** Each tick adds one for each person who's at the search before leaving and lacks something of their own, unless an appointment calls them away, and adds nothing else. The routine for leaving has that search straight after the walk to the doormat, and someone who's leaving picks nothing up in time that isn't scored. The player's actions add nothing. When people give up, and which item is charged, are only tested.
7. **Furniture and money.** There's always a walk to the front door from every free cell of the floor, and from beside every surface. That's checked on every placement and sale, and the check is proved to refuse just the layouts that would break it. Furniture is never put on someone who's at home, and the distances that people go by are the shortest walks around the furniture as it stands. A purchase costs its price and lands on the chosen cell, a moved surface lands there with its things, and all else stays where it was. A refusal changes nothing, and you're never in debt. A spare is sold whenever you can afford it and it fits. The other reasons to refuse furniture are only tested.
8. **Trouble spots.** Every step of the score is on exactly one line, under the week in which it passed and the thing that was charged, and nothing takes it off again. Its line goes by where that thing was as the step began, or with spares the one nearest the doormat, and the oldest on a tie. The view's lines add up to its total, which is the score for that week, for all weeks, or for one thing over all weeks. Which cell and reason are kept when a thing is put down, and that only a thing that nobody has picked up is "Not moved yet", are only tested. So are how the view shares its total among its lines, one thing's total for one week, the order of the spots and each spot's worst.
9. **Looking and stopping.** Opening and closing the view, changing its week, Tab, Esc, Space and the stop itself leave the game as it was. That keeping count doesn't alter what the family does is only tested.
10. **The end of a week.** At any speed, the clock never runs past the end of a week. Once it gets there the game is stopped or over, and the clock doesn't move while it's stopped. That only Space ends a stop is only tested.
11. **Selling.** A piece is sold just if it's a hook, tray or shelf on the chosen cell, with nothing on it, and never while you're lifting something. It pays $2, $4 or $6, once, and that piece alone leaves the house. Every thing stays where it was, everyone keeps their memories, and nobody's errand or search ends. A searcher keeps track of which other surfaces they've been through, and for how long. A refusal leaves the game as it was. That `x` sells at the cursor, and the messages, are only tested.

## What's only tested
The timetables, the rest of the routines, the keys, the trails, the report and the screen are only tested. So is that people never stand in a wall or in furniture, which the proofs of a step toward somewhere rely on. Where a searcher or someone who needs a hand heads for is proved of the code for those steps, and that a turn runs the right code for its step is only tested.

- A referee (src/referee.tests) judges every turn of eight days in four houses, three of which keep changing, of three days in three more, where the player keeps moving what people are searching, and of three days in another three, where storage also comes and goes. It works out for itself who can see what, who watches a move, what's nearest, where each search should go, how long each surface should take, what should be scored and on which line.
- The scenes in src/world.tests run on the game's own tick and its own routine for leaving.
- src/game.tests plays a week six times over with random purchases and moves, and checks each of those and each tick.
- slow/whole_game.py plays a whole game of the built program, whose path it takes from `PROGRAM`.

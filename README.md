# Where the Glasses Went
A game for the terminal. Ada, Ben, Cal and Dot have two hands each, and leave things on the nearest surface whenever they need one free. You place hooks, trays and shelves, move tables and buy spares, while colored trails show how their things migrate. Your score is the time that they spend searching before they can leave the house, over eight weeks. Lower is better, and a chart compares each week with the same house left alone.

    stet build
    tmp/main             # needs a terminal of at least 80 by 24, best in full color
    tmp/main --seed 4    # a repeatable game

| Key | What it does |
|-|-|
| arrows | Move the cursor. The line under the house says what's there. |
| `h` `t` `s` | Buy a hook, a tray or a shelf at the cursor. |
| `m` or Enter | Lift a table, hook, tray or shelf, and then set it down. It's free. |
| `0` to `9` | Follow one thing's trail. A `?` marks where its owner wrongly thinks it is. |
| `b` | Buy a spare of the thing that you're following, on the surface at the cursor. |
| Esc | Stop moving furniture, or stop following. |
| Space, `-`, `+` | Pause, slow down, speed up. At top speed a week takes 11 seconds. |
| `?`, `q` | Help, quit. Nothing is saved. |

What's on a hook, a tray or a shelf can be seen from anywhere in its room, while tables, beds and the sofa are slow to search. Start by the front door, and then look at where the trails end.

## What's proved
- Every thing is in one person's hand or on one surface that's in the house, and nobody carries more than two. Passing time never adds, loses or changes a thing.
- When people look around, they remember the true place of what they can see and learn nothing else. That's never anything in another room, or while they're asleep or out. What they can see within their own room, and when they look, are only tested.
- While a searcher has an untried memory of something that they want, the next stop chosen is where such a thing was last seen. Walking there and rummaging are only tested.
- The surface chosen to free a hand has room, and none with room is nearer. The walking distances and each surface's capacity are only tested.
- Each person's turn adds one tick to the score if they're at the search before leaving and still lack something, and otherwise adds nothing. Working out what they lack is only tested.
- A purchase costs its price and delivers, or else changes nothing, and you're never in debt. Which purchases are accepted is only tested.

That furniture leaves every part of the house reachable is checked on every placement. The routines, the trails and the screen are only tested. One test checks the rules at every tick of a week of random meddling, and slow/whole_game.py plays a whole game of the built program, whose path it takes from `PROGRAM`.

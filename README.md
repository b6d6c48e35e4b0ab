# Where the Glasses Went
This is a game for the terminal, about helping a family to find its things. Ada, Ben, Cal and Dot have two hands each, and leave things on the nearest surface whenever they need one free. They also borrow and tidy each other's things, and nobody is told. Each of them needs two things of their own to go out, so they often have to search first.

You place hooks, trays and shelves, move tables and buy spares, while colored trails show how their things migrate. Your score is the time that they spend searching before they can leave the house, over eight weeks. Lower is better, and a chart compares each week with the same house left alone.

## A first game
You need a terminal of at least 80 by 24, and the game looks best in full color. Build it and start it like this:

    stet build
    tmp/main --seed 1

The seed makes the game repeatable. Without one, each game is different.

1. Press Space to close the help, and then `+` three times for top speed. After about 11 seconds the game stops at the end of the week, and the status line, under the house, says:

       Week 1: 6h57m lost, against 6h57m left alone. Space goes on.

2. The numbers on the map are that week's worst trouble spots. Press Tab to visit the first, which is by the kettle:

       40m lost from here. Worst: Dot's glasses, left to make tea.

3. Press the right arrow and then `t`, to buy a tray beside it:

       On the kitchen tray: nothing.

4. Press Space, and wait for the next stop:

       Week 2: 7h29m lost, against 8h21m left alone. Space goes on.

5. Carry on in the same way, or press `q` and then `y` to quit.

## How to play
Hooks, trays and shelves are called storage. What's on them can be seen from anywhere in their room, while tables, beds and the sofa are slow to search. You start with $30, and get $20 at the start of each later week.

| Storage | What it holds | It costs | It sells for |
|-|-|-|-|
| A hook | One set of keys, bag or purse | $3 | $2 |
| A tray | Three things, but not laundry | $6 | $4 |
| A shelf | Five things of any kind | $9 | $6 |

| Key | What it does |
|-|-|
| arrows | Move the cursor. The status line says what's there. |
| `h` `t` `s` | Buy a hook, a tray or a shelf at the cursor. |
| `x` | Sell the hook, tray or shelf at the cursor. It has to be empty. |
| `m` or Enter | Lift a table, hook, tray or shelf, and then set it down. It's free, and those who are awake in its new room see where it went. |
| `0` to `9` | Follow one thing's trail. A `?` marks where its owner wrongly thinks it is. |
| `b` | Buy a spare of the thing that you're following, on the surface at the cursor. |
| `w` | Open or close the trouble spots. While you follow a thing, they count only its time. |
| `[` `]` | With those open, go through the weeks, and then "All weeks". |
| Tab | With those open, take the cursor to the next spot. The status line says what cost most there. |
| Esc | Stop moving furniture, or else stop following, or else close the trouble spots. |
| Space, `-`, `+` | Pause or go on, slow down, and speed up. `=` does the same as `+`. |
| `?` | Show the help. |
| `q` | Quit. Nothing is saved, so in a game in progress it asks first, and `y` quits. |

When each of weeks 1 to 7 ends, the game stops with your allowance paid, and shows that week's five worst trouble spots. A spot is where someone stood when they needed a free hand, and its time is what the family lost searching for whatever they then put down. Try a tray beside the worst ones, and press Space to go on. The rest of the score is for things that were in a hand, in plain sight or not moved yet. Each line is rounded down to minutes, so they may add up to a few minutes less than the total.

After week 8, a report compares your house with the one that was left alone, and `r` plays again. That's one game against one game, so the report says that a difference may be luck when it's at least a minute, and less than a fifth of the time left alone, both in whole minutes. That limit is a rule of thumb, and a larger difference can be luck too.

## What's proved
`stet prove` shows that these hold in every game. The numbers are those of the rules in NOTES.md, and the next section says what each proof leaves out. The game runs in ticks of 15 seconds, and in each tick every person has one turn.

1. **Things.** Every thing is in one person's hand or on one surface in the house. Passing time never adds, loses or changes a thing, and never moves furniture.
2. **Hands.** Nobody carries more than two things, and only its owner takes a thing out of someone's hand.
3. **What people know.**
   - Whatever someone learns about a thing is true, and they're awake in its room at the time. They only learn of a thing that's in a hand or in storage, that's being picked up or put down, or that's right beside them as they search or tidy.
   - Everyone who's awake in the room sees a thing being picked up or put down.
   - Nobody learns about a room that they weren't in during that tick, or about a thing that lies hidden beyond arm's length.
   - When you move furniture, those who are awake in its new room remember there whatever they remembered lying where it stood. Nothing else that you do changes a memory.
4. **Searching.**
   - A searcher with a free hand heads for a place where they last saw what they want, until they've tried each such place or give up. They stop short if they can see one at arm's length. They may pass over one that they found someone using, but only while they last saw it in a hand.
   - They only rule a place out from beside it. Moving furniture never undoes that, and each search starts afresh.
   - Once they've seen what's hidden on a surface, they count it as searched. They only choose such a surface again if they remember something there.
5. **Freeing a hand.**
   - Someone who needs a hand heads straight for the nearest surface with room, and leaves the thing there. Putting a thing away is different, and only happens in tidying, or after reading, making a call or doing the bins.
   - No surface ever holds too much.
   - A reader never puts down their only glasses, nor someone making tea their only mug, except to put it away.
6. **The score.**
   - Each tick adds 15 seconds for each person who's searching before leaving and lacks something of their own, unless their timetable calls them away. Nothing else adds to it.
   - That search comes straight after the walk to the doormat, and someone who's leaving picks nothing up in time that isn't scored.
7. **Furniture.**
   - Nothing is ever walled off from the front door. That's checked on every purchase, move and sale, and the check is proved to refuse just the layouts that would wall something off.
   - Furniture is never put on someone who's at home, and people go by the shortest walks around it.
   - A purchase lands on the chosen cell. A moved piece lands there with its things, and all else stays where it was.
8. **Trouble spots.**
   - Each tick of the score is on exactly one line, under its week and the thing that was blamed, and it stays there.
   - The line goes by where that thing was as the tick began. With spares, it goes by the one nearest the doormat, or the oldest on a tie.
   - The total is the score for that week, for all weeks, or for one thing over all weeks. The lines add up to it before they're rounded.
9. **Looking and stopping.** Using the trouble spots, canceling with Esc, pausing and the weekly stop leave the game as it was. The clock doesn't move while the help is showing, or while you're being asked whether to quit.
10. **The end of a week.** At any speed, the clock stops at the end of a week, and doesn't move while it's stopped.
11. **Money.**
    - A purchase costs its price, a refusal changes nothing, and you're never in debt. You can buy a spare whenever you can afford it and the surface has room.
    - You can sell any empty hook, tray or shelf, and nothing else, and never while you're lifting something. A sale pays $2, $4 or $6, once, and only that piece leaves the house.
    - After a sale, every thing is where it was, everyone keeps their memories, and nobody's errand or search has ended. A searcher still knows which other surfaces they've been through, and for how long.
12. **Seeing storage.** As each tick ends, everyone who's awake sees what's in storage or in a hand in the room that they're then in. If they were awake as it began, they've also seen what was in storage in that room, even if they've just walked out.
13. **The door.** Two people are never answering it as a tick ends. If anyone is free, a ring goes to one such person, and one who's already answering comes first. Free means not in bed or out, on the way to either, or starting to leave in that tick.

## What's only tested
The proofs take the floor plan and the tables of sizes, owners and prices as given. They also leave out the following, which only the tests check.

In the game as a whole, it's only tested that:
- The game never crashes.
- Each key does its job, at the cursor, and the screen, the messages, the trails and the report are right.
- People keep to their timetables, and do the rest of their routines as they should.
- People never stand in a wall or in furniture. The proofs of where they head for rely on that.
- Someone who should be searching or freeing a hand really spends their turn on it. What's proved is where they head for when they do.

For particular rules, it's only tested that:
- **What people know (3).** Merely standing beside a table doesn't show what's on it, and each surface takes the right time to search.
- **Searching (4).** People take what they find, and only pass over a thing that someone really was using. After the places that they remember, they go through each other surface once, in the right order. They've really looked at every surface that they count as searched, and the time that they've spent on one still counts after you move it.
- **Freeing a hand (5).** People free a hand at the right moments, and put down the right one of two things when their errand doesn't decide it. They choose rightly between surfaces that are equally near, and never take a surface that has space to be full. A thing that's put away goes to the right place.
- **The score (6).** People give up a search at the right time, and the right thing gets the blame when two are missing.
- **Furniture (7).** A piece is refused in the other bad places, such as a doorway, a seat, or the middle of a room for a hook.
- **Trouble spots (8).** A spot is the cell where the person needed a hand, and has their reason. "Not moved yet" means that nobody has picked the thing up. Each line gets its own share of the total, one thing's total for one week is right, the spots are in order, and each names what cost most there.
- **Looking and stopping (9).** Asking whether to quit and closing the help change nothing else, and counting the trouble spots doesn't alter what the family does.
- **The end of a week (10).** Only Space ends the stop.
- **Money (11).** The allowance is paid at the right times.
- **Seeing storage (12).** People see the storage in their room before they move. A searcher only counts a piece as searched if they've seen what's on it by the end of that tick.
- **The door (13).** If nobody is answering already, a ring goes to the nearest person who's free. They set off even as their dinner or cooking starts, and miss it.

`stet test --scripts` runs the tests, of which these are the main ones:
- A referee (src/referee.tests) works out for itself who can see what, who watches a move, what's nearest, where each search should go, how long each surface should take, what should be scored and on which line, who should answer the door, and what the diary should say. It judges every turn of eight days in four houses, three of which keep changing, and of two or three days in twelve more. In those twelve, the player keeps moving what people are searching, or storage comes and goes, or it's set down as people wake or leave a room, or the doorbell keeps ringing.
- The scenes in src/world/ run on the game's own tick and its own routine for leaving.
- src/game.tests plays a week six times over with random purchases and moves, and checks each of those and each tick.
- The tests in src/view/ play by the keys and read the screen. They try every key on a game in progress and on the question whether to quit, and every key without Shift, Alt or Ctrl on the help and the report.

One more test takes 90 seconds, so it's run by hand. `PROGRAM=tmp/main slow/whole_game.py` plays a whole game of the built program.

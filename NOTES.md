# Notes
## Rules that must always hold
1. **Things.** Every object is in exactly one hand or on one surface. Nothing vanishes, and nothing appears unless you buy it.
2. **Hands.** Nobody carries more than two things.
3. **What people know.** Nobody knows where a thing has gone unless they saw it there, or watched you move what they remembered it on. People watch a thing or a piece of furniture being moved if they're at home and awake in the room where it ends up. Whatever they remembered lying where that piece stood, rightly or wrongly, they then remember where it stands, though a memory that a searcher has ruled out stays ruled out. A move never reveals what's hidden on the piece, or changes a memory of a thing in a hand. Lifting, Esc, a refused move, a purchase and a sale tell nobody anything.
4. **Searching.** People search first where they last saw a thing.
5. **Freeing a hand.** Someone who needs a free hand uses the nearest surface that has room. Nobody frees one hand by giving up the only glasses or mug that their errand needs.
6. **The score.** Your score is the time spent searching before leaving the house, and nothing else.
7. **Furniture.** You can't wall anyone or anything in.
8. **Trouble spots.** Every tick of your score is on exactly one line of the trouble spots, under its own week and thing, and stays there.
9. **Looking and stopping.** Looking, stopping, closing the help and asking whether to quit change nothing in the house. The same seed, purchases, sales and moves, at the same ticks, give the same game.
10. **The end of a week.** At any speed, the clock never passes the end of a week until you let it.
11. **Money.** You never pay for something that you didn't get, a sale pays its price once, and a refusal changes nothing.
12. **Seeing storage.** Nobody counts a hook, tray or shelf as searched without having seen what's on it. Whoever is awake in its room as a tick begins sees that before moving, and whoever wakes or walks in sees it as the tick ends. So a piece that's set down and taken away again within one pause shows nobody anything.
13. **The door.** Two people never answer it at once. A ring is for whoever is already answering, or else for the nearest person who's free, and otherwise nobody hears it. Free means that they aren't leaving, out, in bed or on the way there as the tick begins, and don't start to leave in it. Whoever hears it sets off, and misses their dinner or cooking if that starts in the same tick. At a second ring, someone who's still on the way carries on, and someone on the doormat starts their time there again.

## Other rules that a player would notice
### Time and chance
- A day runs from 06:45 to 22:45, and the night is skipped.
- The house that's left alone has the same timetable and seed. Its chance events part from yours once you change something.

### Furniture
- Hooks and shelves need a wall. Nothing may stand in or beside a doorway, or on a seat or a mat.
- Selling works whenever buying does, unless you're lifting something. The shelf that you start with sells like any other.

### Remembering
- On the first morning, everyone knows where everything is. After that, coming across a thing counts as seeing it.
- People know where the furniture is and whether it has room, but remember a thing by where it lay. So moving a table misleads those who didn't watch, and someone who remembers a thing on a piece that's been sold looks first where it stood.
- A doorway belongs to one of its two rooms, and "nearest" always means by the shortest walk.

### Searching
- Someone who goes out leaves all but their own two things at home.
- The scored search starts on the doormat, and ends when both things are in hand. The walk back isn't counted, and nor is a search for something to use at home. Two missing things share the blame evenly.
- At home, people use whichever glasses, phone or keys they last saw nearest.
- After the places where they last saw a thing, people check hooks, trays and shelves, and then the other surfaces, nearest first. They go through each once, even if it's moved meanwhile, unless they remember or see something that they want there. So they do go through a table again if it's set down on the cell where they remember something else.
- Someone who turns away from a surface part way through has to start it again. But if it was moved, the time that they'd spent on it still counts when they get back to it in that search, whether or not they watched.
- Someone who's making for a piece that's sold, or searching it, goes on to another surface, unless they remember their thing there. One that's bought in its place counts as not yet searched.
- Someone who's leaving goes without after an hour, or once they've looked everywhere. A search at home is dropped after 20 minutes, or once all the ones that they know of turn out to be in use. One that was in use counts again as soon as they see it lying somewhere.

### Putting things down
- To free one hand, people put down what they've held longer, except that they keep glasses to read, whoever owns them, and a mug to make tea. With two pairs or two mugs, the one held longer goes. Of two surfaces that are equally near, a hook comes first, then a tray, then a shelf.
- Someone who tidies, and sometimes someone who has finished with a thing, puts it away on the free hook, tray or shelf nearest the front door. With no room on any, they go on carrying it.
- The diary says that a tidier "picks up" a thing, and only that they tidy it "away" once it's on a hook, tray or shelf. What they put down first, to free their hands, is "left", even on a shelf.

### Trouble spots
- A scored tick is counted by where the thing that it's blamed on was before anyone's turn. The first that fits applies: "In a hand", "In plain sight" (on a hook, tray or shelf), "Not moved yet" (nobody has ever picked it up), or a trouble spot.
- A spot is the cell where whoever last put the thing down came to need the hand, before walking to any surface. It keeps their reason, in the diary's words. Leaving things behind to go out counts as needing a hand, and two things put down for one need share a spot. Someone who's interrupted on the way to a surface has a new need. A spot stays on its cell, whatever furniture is moved, bought or sold.
- The view opens on the latest week in which the clock has run, or on "All weeks" once the game is over. It stays on its week as the clock runs.
- A spot with no time isn't listed. On a tie, the one higher on the map comes first, and then the one further left.
- A listed spot's number covers whatever is on its cell. A `?` on that cell moves to the number's right.
- With the view open and the cursor on any spot that has time, listed or not, the status line names the thing and reason that together cost most. Ties go to the lower number key, and then to the reason that's first in the alphabet.

### The status line, stops and keys
- The status line shows one message at a time, until the next key: why something was refused, what was sold, or the whole house's times for the week that has just ended. The week's times replace any other, and a sale names the room where the piece last stood. The key that closes the report takes away a sale, but not a refusal. With no message, the line says what's being lifted, or else what's at the cursor.
- A week's stop comes before Monday's first tick. Whatever was lifted or followed stays so. Only Space ends the stop, and it closes the view.
- The key that closes the help or the report does nothing else, even if it's `w` or Space, unless it's `q` or the report's `r`.
- From the first tick until the game is over, `q` asks in the status line, and closes the help if that's showing. Any key but `y`, even `q` or `Y`, only takes the question away, though Ctrl-Z also suspends. Before the first tick, once the game is over, or while the terminal is too small, `q` quits at once. Ctrl-C always does.
- The clock stops while the terminal is too small.
- Playing again uses the next seed.

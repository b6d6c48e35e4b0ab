# Notes
## Open questions
- Should someone who hears the doorbell just as their dinner or cooking starts go to it afterward? The ticket only says that they set off for the door. Here they miss it, and take up a pastime, as does anyone who's called away from the table or the stove a step later.

## Rules that must always hold
1. Every object is in exactly one hand or on one surface. Nothing vanishes, and nothing appears unless I buy it.
2. Nobody carries more than two things.
3. Nobody knows where a thing has gone unless they saw it there, or watched me move what they remembered it on. Moving furniture tells nothing to anyone who's asleep, out, or outside the room where it's set down, and never reveals what's hidden on it.
4. People search first where they last saw a thing.
5. Someone who needs a free hand uses the nearest surface that has room. Nobody frees one hand by giving up the only glasses or mug that their errand needs.
6. My score is the time spent searching before leaving the house, and nothing else.
7. I can't wall anyone or anything in, and I never pay for something that I didn't get.
8. Every step of my score is on exactly one line of the trouble spots, under its own week and thing, and stays there.
9. Looking, stopping, closing the help and asking whether to quit change nothing in the house: the same seed, purchases, sales and moves, at the same steps, give the same game.
10. At any speed, the clock never passes the end of a week until I let it.
11. A sale pays its price once, and a refusal changes nothing.
12. Nobody counts a hook, tray or shelf as searched without having seen what's on it.
13. Two people never answer the door at once.

## Other rules that a player would notice
- A step takes 15 seconds. A day runs from 06:45 to 22:45, and the night is skipped.
- You start with $30, and get $20 at the start of each later week.
- An empty hook, tray or shelf sells for two thirds of its price, even the one that you start with. One with anything on it can't be sold, and nor can tables or spares. Selling works whenever buying does, except while you're lifting something.
- Until the next key, the status line says what was sold, by the room where it last stood, unless a week's stop comes first.
- Someone who remembers a thing on a piece that's been sold still looks first where it stood. Anyone else who was making for it, or searching it, goes on to another surface. One that's bought in its place counts as not yet searched.
- On the first morning, everyone knows where everything is. After that, coming across a thing counts as seeing it, whether or not they watched it being moved.
- Whoever is awake in a room as a step begins sees what's on its hooks, trays and shelves before moving. Someone who wakes or walks in sees that as the step ends. A piece that's set down and taken away again within one pause shows nobody what's on it.
- Each person needs their own two things to go out, and leaves anything else at home.
- The scored search starts on the doormat, and ends when both things are in hand. The walk back isn't counted, and nor is a search for something to use at home. Two missing things share the blame evenly.
- After the places where they last saw a thing, people check hooks, trays and shelves, and then the other surfaces, nearest first. They go through each once, even if it's moved meanwhile, unless they remember or see something that they want there. So they do go through a table again if it's set down on the cell where they remember something else.
- Someone who's leaving goes without after an hour, or once they've looked everywhere. A search at home is dropped after 20 minutes, or once all the ones that they know of turn out to be in use. One that was in use counts again as soon as they see it lying somewhere.
- People watch someone move a thing if they're awake in the same room. Doorways belong to one of their two rooms.
- People watch me move furniture if they're at home and awake in the room where it's set down. Whatever they remembered lying where it stood, rightly or wrongly, they then remember where it stands. A memory of a thing in a hand stays as it was, and one that a searcher has ruled out stays ruled out. Lifting, Esc, a refused move, a purchase and a sale tell nobody anything.
- Someone who turns away from a surface part way through has to start it again. But if it was moved, the time that they'd spent on it still counts when they get back to it in that search, whether or not they watched.
- People know where the furniture is and whether it has room, but remember a thing by where it lay. So moving a table misleads those who didn't watch, and a spare is unknown until it's seen.
- At home, people use whichever glasses, phone or keys they last saw nearest. Only its owner takes a thing out of someone's hand.
- To free one hand, people put down what they've held longer, except that they keep glasses to read, whoever owns them, and a mug to make tea. With two pairs or two mugs, the one held longer goes. Of two surfaces that are equally near, a hook comes first, then a tray, then a shelf.
- Putting away is different from freeing a hand. Someone who tidies, and sometimes someone who has finished with a thing, takes it to the free hook, tray or shelf nearest the front door.
- The diary says that a tidier "picks up" a thing, and only that they tidy it "away" once it's on a hook, tray or shelf. With no room in any, they go on carrying it. What they put down first, to free their hands, is "left", even on a shelf.
- A ring at the door is for whoever is already answering, or else for the nearest person. It passes over anyone who starts to leave in that step, and anyone who's leaving, out, in bed or on the way there as it begins. If nobody is free, nobody hears it.
- Whoever hears it sets off, even if their dinner or cooking starts in that step. At a new ring, someone who's still on the way carries on, and someone who has got to the doormat starts their time there again.
- Hooks and shelves need a wall. Nothing may stand in or beside a doorway, on a seat or a mat, or on a person.
- The house that's left alone has the same timetable and seed. Its chance events part from yours once you change something, so one week's comparison is partly luck.
- A scored step is counted by where the thing that it's blamed on was as the step began, before anyone's turn. The first that fits applies: "In a hand", "In plain sight" (on a hook, tray or shelf), "Not moved yet" (nobody has ever picked it up), or a trouble spot. With spares, it goes by the one that's the shortest walk from the doormat, or the oldest on a tie.
- A trouble spot is the cell where whoever last put the thing down stood when they came to need the hand, before walking to any surface. It keeps their reason, in the diary's words. Leaving things behind to go out counts as needing a hand, and two things put down for one need share a spot. Someone who's interrupted on the way to a surface has a new need. A spot stays on its cell, whatever furniture is moved, bought or sold.
- The view of trouble spots opens on the latest week in which the clock has run, or on "All weeks" once the game is over. It stays on its week as the clock runs. `[`, `]` and Tab do nothing while it's closed.
- It lists the five worst spots that have any steps. On a tie, the one higher on the map comes first, and then the one further left. Each time is rounded down to minutes by itself, so the lines may add up to less than the total.
- A listed spot's number covers whatever is on its cell. A `?` on that cell moves to the number's right.
- With the view open and the cursor on any spot that has steps, listed or not, the status line names the thing and reason that together cost most. Ties go to the lower number key, and then to the reason that's first in the alphabet. Lifting and refusals keep their messages.
- When each of weeks 1 to 7 ends, the game pauses before Monday's first step, with the allowance paid and the view open on that week. Until the next key, the status line gives the whole house's times, in place of any other message. Whatever was lifted or followed stays so. Only Space ends the stop, and it closes the view.
- The key that closes the help or the report does nothing else, even if it's `w` or Space, unless it's `q` or the report's `r`.
- From the first step until the game is over, `q` asks in the status line, and closes the help if that's showing. Only `y` quits. Any other key, even `q` or `Y`, only takes the question away, though Ctrl-Z also suspends as usual. Before the first step, once the game is over, or while the terminal is too small, `q` quits at once. Ctrl-C always does.
- The clock stops while the help or that question is showing, or the terminal is too small. Playing again uses the next seed.

# Let the Wind Dig

This is a game in a web page. A city lies under the sand, and you have no shovels, only a survey of its walls and a cart of reed fences. A fence traps sand and starves the ground behind it, so the wind digs there. You have a year to uncover as many rooms as you can, without letting your dunes bury your camp.

## A first game

You need Stet, and node 22.15 or later. Run this command in the project's folder:

    stet run --watch

1. Open http://127.0.0.1:8080. The first of the three digs, The Last Inn, is all under sand.
2. Press "Ask the foreman". A 16 m fence goes up west of the inn, which leaves 34 of 50 m in the cart.
3. Press "Start the seasons". A dune grows round the fence, and the ground beyond it is laid bare.
4. Let the year play to day 360, which takes about 25 seconds. You find the Camel stalls on day 110, the Fodder store on day 125, the Well house on day 128 and the Kitchen on day 185. The page says "You found 4 rooms. Find 6 for the next star."

You can see any day as a time-lapse, as a plan of everything glimpsed, or as a map of where the city's sand went. The weather is the same each time, so press "Change the fences" and try for more. Drag on the sand to plant a fence across the wind, about fifteen meters upwind of the rooms. Drag a fence or its ends to move it, and choose a season under the map to plan from there. "How to play" lists the keys.

## The rules

The rules in bold must always hold.

### Sand, rooms and the camp

- **Sand moves in whole slabs, and every slab is on the map or counted across its border.** Sand blows in at the upwind edge, and is counted once it's over the map. Any slab in a pile may be the one that moves.
- **Wind never lifts sand from a sheltered spot.** A spot is sheltered if, at dawn, a standing fence rises out of it, or a standing fence or dune n cells upwind is more than n slabs higher. Walls shelter nothing. Sheltered sand may still slide down a steep slope, by up to two slabs a day and never to bare ground.
- A pile holds at most 255 slabs, and the wind leaves a slab that would land on a full one. The tallest that any search has raised is 32.
- **A room is discovered only after its whole floor stays bare for the required days in a row,** which is 7, 10 or 14 by the dig. Days count from evening to evening, and one slab starts the count again. A room stays discovered if it's buried later.
- The camp is lost when its sand averages 10 slabs, however deep any one part lies. That ends the year, and no room counts toward stars. From 7.5 slabs the gauge's figure is red, though its bar stays gold.
- A year runs from day 0, and can't be changed once it's started. It scores only when it's played or skipped to its end.

### Fences

- A fence is at least 2 m long, rounded up to whole meters, and can't cross the camp.
- It stands for an unbroken run of seasons, from dawn on day 1, 91, 181 or 271, before shelter is judged. Its top is 12 slabs above the sand then on each cell, and 255 at most. It keeps that top, and stops working where it's buried. Where standing fences share a cell, the highest counts.
- **Putting up or taking down a fence moves no sand.** One that has come down shelters nothing, and gives back all its reed, buried or not.
- **In no season do the standing fences take more reed than the cart holds.** A new fence can take what's left in its season. It stands to the year's end, or stops before the first season that hasn't the reed.
- Removing a fence takes it down from this season on. Clear does that to every fence, even those that go up later.
- Moving or stretching a fence removes it and plants a new one, which lasts no longer. Putting it back where it was changes nothing.
- "Keep up" makes a fence that comes down before winter stand to the year's end, with the same ends, first season and top. That's one step of Undo, in the season being planned. **The fence gives the very year that it would have given if it had never come down, and no other fence changes.** If a later season hasn't the reed, nothing changes, and the page names the first such season.

### Planning

- A dig opens on spring, and "Change the fences" returns to the season last planned. The map shows the evening before the season, with its fences and the ground that's sheltered from its wind.
- **Changing the fences from one season on never changes an earlier day, and the desert that you plan on is the one that the year then has.**
- No change is allowed, not even Undo, until the season's desert is ready, or if the camp is buried before the season begins. The year can still be started. After a burial the map shows that evening and its fences, but the cart and the list are the chosen season's, and later fences stay in the plan.
- The foreman is offered only when no season has a fence. Asking the foreman, or pressing "Put those fences back" for your best year's, replaces the whole plan and shows spring.
- Undo and Redo show the season of their change, which is spring for a whole plan. Opening another dig empties them.
- The browser keeps each dig's fences and best year, with their seasons. Fences that were saved without seasons stand all year.
- Tabs share each dig's fences. A change in one shows in the others and empties their Undo, but each keeps its season, and a year on show keeps its own fences.

### The screen

- **The map shows the day and the plan that the page says it does,** even after the browser resets its graphics. Each view draws the fences that stand on that day, with spring's on day 0.
- The whole map fits the screen's height in its true shape, and always leaves at least 44 px each way where a swipe scrolls. On a phone, the gauges and the list of fences come straight under the seasons.
- **Scrolling or zooming never changes the plan.** One finger that lands on the map plants where it's drawn, at any zoom, and two zoom the page.
- A second finger on the map lets go of the fence in hand, with no message and no step of Undo, and no finger plants until all have lifted. One that lands off the map ends a drag only if the two then pinch.
- In the panel beside the map, only the first click of a double click or double tap counts. Each press of a key counts.
- "Start the seasons" stays at the foot of the screen while its panel is in view. The page scrolls the focused control clear of it, both when that takes the focus and when the plan changes.

## What's proved and what's only tested

**Sand.** It's proved that a year begins with the dig's own sand, that the slabs add up every evening, and that the figures for the city's sand count what's there. A slab is counted across the border only if the wind could have carried it so. That the wind moves any sand at all is only tested, as are where slabs land, how piles mix, and that fences dig.

**Shelter.** It's proved that shelter and fences' tops follow the rules above, that a fence has no gaps, and that a day's wind is within 45 degrees of its season's. Sand on the map moves only by sliding down a steep step, or by blowing from an open spot that had sand at dawn, and the wind takes at most one slab a day from each. Fences move none, and no sheltered spot is laid bare.

**Rooms and scores.** It's proved that a room is discovered on the first day that the rule allows, that the bare days and the share glimpsed are right, and that a year is lost just when the camp first averages 10 slabs. A lost year scores nothing, and any other scores its rooms. Each star takes just its target, and only a higher score replaces that dig's best. Each dig's own numbers, and that its three stars can be won, are only tested.

**Plans.** It's proved that no plan overdraws a cart, has a fence under 2 m or crosses the camp, and that a press picks up the nearest fence within reach. Removing, clearing and keeping up change the plan as the rules say, and planting or moving a fence loses no other. A fair fence's acceptance, its seasons and its cutting to the reed that's left are proved only as separate steps. That a drag follows them, plants where it's drawn and takes down a fence that it moves is only tested, partly against a model.

**Seasons.** It's proved that changing one season's fences leaves the earlier evenings alone, and that the desert that you plan on is the year's own. Working out a year always ends and never panics, unless memory runs out.

**Saves.** It's proved that saving touches one dig's record alone, that a plan is refused just when another has been saved unseen, and that a saved plan that breaks no rule is accepted whole. Old saves and two tabs at once are only tested.

**The page** is only tested, including that it gives the rules the right dig, season and fences. Tests play by mouse, touch and keyboard, on screens from 320 to 1920 px wide, and read back figures, lists and pixels. Scripts try the built site's worker, colors, pinches, double taps and graphics resets.

Apart from working out a year, the proofs cover only steps that finish, and don't rule out a panic. They don't say whether a slab that moves is one of the city's. They also share small definitions with the code, which are only tested: the grid and its headings, a cell's depth, the calendar, each day's luck, a fence's seasons and ends, a season's reed, and looking up a record. A dig's targets and an area's bounds are checked as they're made.

## Known limits

- The game has only been tried in Chromium, with emulated touch and never a real phone. Stet's pages are experimental.
- If a save can't be read, every dig starts afresh with no notice. The text is kept under "expedition.unread", but the page offers no way back to it.
- If two tabs save within a few milliseconds, one change may be lost, even on different digs. A tab that's still running a version without seasons may drop them from every plan.
- "Keep up" is offered even where it will be refused for lack of reed.
- A tap that slips by a pixel can move a fence, and so change the year.
- On a phone of 390 by 664 or 360 by 640, "Start the seasons" can cover the reed gauge until you scroll. At 390 by 800, a notice covers most of that button while it shows. At 320 px wide, the page scrolls sideways by 21 px.
- Enlarged text on a very short, zoomed screen can leave the focus partly hidden.
- On a phone, a browser without `reading-flow` reads the story first, and tabs to the rooms before the fences.
- With high contrast forced on a dark theme, the plan's swatches are all black, and the chosen season's name is black on dark gray.
- While the Pace menu has the focus, the keys P, comma, period and ? do nothing.
- The dunes' shading is smoothed over nearby cells and days, so it's no measurement. Which cells are bare comes from the day on show alone.

## The code

    stet test --scripts  # runs the tests, which need Chromium
    stet prove           # proves the claims
    stet release         # writes the site to site/dist

| In site/src | What it holds |
|-|-|
| grid, sand, shelter, weather, dice, flight, desert | The desert and one day's wind, after Werner's slab model of dunes |
| fence, plan, draft | Fences, their seasons, and picking them up |
| dig, digs/, year, outlook, discovery, findings, whereabouts, records | The three cities, a year's run, and what comes of it |
| expedition, planning, replay, commands | The page's state, where `replay.phase` says whether the player is planning or watching |
| scene | The year, day and fences that are on show in any phase |
| views/, views/input/, paint/ | The markup, the handling of pointer, fingers and keys, and the drawing |

A test is beside the module that it's about. The subjects that span several have their own files, which are keeping_up, undo, tabs, saving and layout. They all share helpers.tests, and the scripts in test/ all drive the browser through chromium.py.

A worker runs the whole year in about a second, and the page then replays it. A season's desert comes from the same code, stopped at its eve, and is kept while it's still right.

The page uses Stet's look, icons, dialog, tabs, toasts, tooltips, shortcuts and extra/undo. It leaves extra/zoomable, since a drag on the map plants a fence and can't also pan. It leaves extra/data_table, since its lists are short, with nothing to sort or filter.

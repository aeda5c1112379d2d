# Let the Wind Dig

A game in a web page. A city lies under the sand, and you have no shovels, only a survey of its walls and a cartload of reed fences. A fence traps sand and starves the ground behind it, so the wind digs there. Place your fences, start the seasons, and hope that the dunes you've raised don't walk onto your camp.

    stet run --watch    # serves it at http://127.0.0.1:8080
    stet test --scripts # the page tests and the scripts need Chromium
    stet prove
    stet release        # writes the site to site/dist

It's written in Stet, whose pages are experimental. It has only been tried in Chromium.

## How to play

1. Choose one of the three digs, and read its winds under the map.
2. Drag on the sand to plant a fence across the wind, about fifteen meters upwind of the rooms. Drag a fence or its ends to move it. The keyboard works too, and "How to play" lists the keys.
3. Choose a later season under the map, to see the sand as it will lie by then. Plant, move or remove fences from that season on. "Keep up", in the list of fences, makes one that comes down early stand to the year's end.
4. Start the seasons. You can pause or rewind, and see any day as a **time-lapse**, as a **plan** of everything glimpsed so far, or as a **map** of where the sand that covered the city has gone.
5. Change the fences and try again. The weather is the same each time. The browser keeps your fences, and the best year that you've played or skipped to its end.

## Its rules

The brief, SPEC.md, gives the first three.

- **Sand moves in whole slabs, and every slab is on the map or counted across its border.**
- **Wind never lifts sand from a sheltered spot.** A spot is sheltered if a standing fence rises out of it, or if a standing fence or a dune that's n cells upwind is more than n slabs higher. That's judged each dawn. Sand may still slide out of shelter down a steep slope, by up to two slabs a day and never to bare ground, since that's gravity and not wind.
- **A room is discovered only after its floor stays bare for the required days in a row,** which is 7, 10 or 14 by the dig. Every cell of the floor has to be bare from one evening to the next, and one slab starts the count again. A room stays discovered if it's buried later.
- The camp is lost when its sand averages 10 slabs. Only the average counts, however deep a part of it lies. That ends the year, and no room counts toward stars.
- A year counts only once it's played or skipped to its end. Planning never records a score.
- A pile holds at most 255 slabs, and the wind leaves a slab where it is if it would land on a full one. The tallest that a search of some 2,000 plans raised was 32.
- Plans and best plans are saved with their seasons. Fences that were saved before they had seasons stand all year.
- Tabs share each dig's fences. A change in one shows in the others, and starts their Undo afresh, but each stays on the season that it was planning. A year that's on show keeps the fences that it was run with.

The walls are too low to shelter anything. Each pile is taken to be well mixed, so any of its slabs may be the one that moves. The desert beyond the border feeds sand to the upwind edge, and a slab is counted in once it comes over the map.

### Fences

- A fence stands for an unbroken run of seasons. It goes up at dawn on day 1, 91, 181 or 271, before shelter is judged, 12 slabs above the sand then on each of its cells, and 255 at most. It keeps that top, and stops working where it's buried. Where standing fences share a cell, the highest top counts.
- **Putting up or taking down a fence moves no sand.** One that has come down shelters nothing.
- **In no season do the standing fences take more reed than the cart holds.** A fence that comes down gives back all its reed, buried or not.
- A fence is at least 2 m long, and can't cross the camp. Its length is rounded up to whole meters.
- The year runs from day 0, and can't be changed while it's on show. Each view draws the fences that stand on the day shown, with spring's on day 0.

### Planning a season

A dig opens on spring, and "Change the fences" returns to the season last planned. The map shows the evening before the season, with that season's fences and the ground that they and the dunes shelter from its wind.

- **Changing the fences from one season on never changes an earlier day, and the desert that you plan on is the one that the year then has.**
- A new fence can take the reed that's left in the season. It stands to the year's end, but stops before the first season whose cart it would overdraw.
- Removing a fence takes it down from this season on. Clear does that to every fence, including those that go up later.
- Moving or stretching a fence removes it and plants a new one, which lasts no longer than the old would have. Putting it down where it was changes nothing.
- Each listed fence that comes down before winter has "Keep up", which makes it stand to the year's end. It keeps its ends, its first season and its top, however deep it's buried. That's a change in the season being planned, and one step of Undo.
- **A fence that's kept up gives the very year that it would have given if it had never come down. Keeping it up changes no other fence,** not even the one that was planted by moving it.
- If a later season hasn't the reed, "Keep up" changes nothing, and the page names the first such season.
- The foreman, who's offered only when no season has a fence, and "Put those fences back" replace the whole plan, and show spring.
- Undo and Redo show the season of their change, which is spring if it replaced the whole plan. Opening another dig empties them.
- No change is allowed until the season's desert is ready, nor if the camp is buried before the season begins. That goes for Undo, Redo and replacing the whole plan too. The year can still be started.
- If the camp is buried first, the map shows that evening, with the fences that stood then. The reed gauge and the list are still the chosen season's, and later fences stay in the plan.
- On a phone, the gauges and the list of fences come straight under the season buttons, ahead of the story and the goals.

### Handling and seeing the map

- The whole map fits within the screen's height, in its true shape. However far the page is scrolled, there's room off the map, at least 44 px each way, where a swipe scrolls.
- **Scrolling or zooming never changes the plan.** One finger plants where it's drawn, at any zoom, so long as it lands on the map. Two fingers zoom the page, as they do off it.
- When a second finger lands on the map, any fence in hand is let go, with no message and no step of Undo. No finger plants or moves a fence until they've all lifted. A second finger that lands off the map ends a drag only if the two then pinch.
- **The map shows the day and the plan that the page says it does.** After the browser resets its graphics, it's painted again with no press.
- In the panel beside the map, a double click or a double tap presses a button once, and its second click never presses one that has slid under the pointer. Each press of a key counts, however quick.
- "Start the seasons" stays at the foot of the screen while its panel is in view. The page scrolls so that it covers no part of a control that takes the keyboard's focus, or that has it when the plan changes.

## What's proved

**The count of slabs** (sand, flight, desert, year, whereabouts)
- A year begins with the dig's own sand. On every evening, the slabs on the map and those counted out add up to those at the start and those counted in.
- A slab is counted out only if the wind could have carried it to the border without passing over shelter. It's counted in only if the wind could have carried it like that from beyond the upwind border to where it ends up.
- The figures for the city's sand that's on the city, in the camp, in the desert and over the border each count the slabs that are there, and add up to the whole of it.

**Shelter** (shelter, fence, weather, desert, year)
- The shelter that's found is just what the rule above describes.
- Each slab that moves on the map is either blown downwind from a spot that was open and had sand at dawn, or slides to the next cell down a step of more than two slabs. The wind lifts at most one slab a day from each spot.
- Each evening of a year comes from the one before by those moves and the sand that blows in, and nothing else, under that day's wind and the fences that stand in its season. So putting up or taking down a fence moves no sand. On no day is a sheltered spot laid bare.
- A day's wind is within an eighth of a circle of its season's.
- A fence stands only on its own cells and in its own seasons, and its cells run from end to end with no gap.
- A fence's top is 12 slabs above the sand on the evening before it went up, and 255 at most. Where standing fences share a cell, the highest top counts.

**Rooms and the score** (discovery, year, findings, records)
- A room is discovered on the first day by which its floor has been bare for the dig's required days, and otherwise never. The wind lifts nothing from ground that was bare at dawn, and a slide never uncovers ground, so a slab can't come and go between two evenings.
- "Bare for N days" is the whole of the present spell. A cell counts as glimpsed from the first evening when it's bare, and 100% means every cell of the city.
- A year ends on the first evening when the camp's sand averages 10 slabs, and only such a year is lost. Otherwise it runs for all 360 days.
- A lost year scores nothing, and any other scores the rooms discovered. Each star is earned just when the score reaches its target.
- Saving a score or a plan changes one dig's record and no other's, and only a higher score replaces the best.
- Saving a plan is refused just when the saved one is no longer the one that the tab last saw.

**Plans** (plan, fence, draft, year)
- In no season does a plan take more reed than its cart holds. It has no fence under 2 m, or with a cell in its camp. Saved fences that break no rule all come back.
- A press picks up the nearest of the season's fences within reach. On an end it takes that end, and midway it takes the whole fence.
- Planting or moving a fence leaves every other fence in the plan as it was. Putting one back where it was changes nothing.
- Removing a fence gives back all its reed from that season on, and clearing leaves no fence from that season on.
- Keeping a fence up makes winter its last season, and changes nothing else about it or any other fence. It's refused, with nothing changed, just when a season hasn't the reed, and the first such season is named.
- Taking a fence down in a later season than its first, and then keeping it up, gives the very year that it would have given standing to winter.

Three more rules are proved only as separate steps. That a drag on the map follows them is only tested.
- A fence that breaks no rule is accepted.
- A new fence stands from the season being planned to winter, or to the last season of the one that was moved. It stops sooner only before a season that hasn't the reed for it.
- A fence that's too long for the reed is cut back along its own cells, to just the meters that are left.

**Earlier days** (fence, plan, draft, year, outlook)
- Planting, moving, stretching, removing, clearing and keeping up leave the earlier seasons' fences as they were. Two plans with the same fences before a season have the same sand on every evening up to its eve.
- The desert that you plan on is the one that the year then has on the evening before the season, or on the day when the camp is buried if that's sooner. Every earlier evening matches too, even when the page reuses a desert that it worked out before.

**Working out a year never panics and always ends,** for any dig and any fences, unless memory runs out. That no pile outgrows its byte rests on a check before every landing, and not on how dunes behave.

### Where the proofs stop

- They say what the wind may do, and not that it does anything. A desert where nothing moved would meet them.
- They follow every change to a cell's depth, but not whether the slab that moves is one of the city's.
- They take the dig, the season and the fences as given. That the page passes the right ones, and shows the answers, is only tested.
- Apart from working out a year, nothing is proved free of panics, and the other rules are proved only for steps that finish.
- They share a few small definitions with the code, which are only tested: a cell's depth, column and row, the map's bounds, which cells an area has, the steps of the eight headings, each day's luck, the year's length, which season a day is in, whether a fence stands in a season, adding up a season's reed, whether two fences have the same ends, and looking up a dig's record.

## What's only tested

- That the wind does move sand, and with what chances: where slabs land, how piles mix, and that fences build dunes and dig behind them.
- That a fence's cells keep close to its line, that a drag plants it where it was drawn, that moving one takes the old one down, and that Delete removes the right one. Random changes in every season, keeping up among them, are compared with a model.
- Each dig's own numbers, such as its 7, 10 or 14 days. Doing nothing earns no star, the foreman's plan earns one, and three can be won.
- All that the page shows and does, including which season it shows, that planning records no score, and that fences can't be changed while a desert is on its way, after the camp is buried or once the year has begun. Page tests play all three digs by pointer, and plan a season by touch and keyboard too. They read back the page's figures, its lists and pixels of its maps.
- That "Keep up" is offered for the right fences, acts on its own row's, is one step of Undo and leaves the focus in the list.
- That a phone of 390 by 800 shows the map, the gauges and a fence's row together, and that the plan's streets have a contrast of 3 with open ground and with walls. The scale's backing on the sand map is read back, but that it's readable was only judged by eye.
- That the map fits and leaves room to swipe, on screens from 320 by 240 to 1920 by 800, and that three phones turned sideways can get to the controls.
- That a pinch zooms, and that only one finger's drag on the map changes the plan. test/pinch_zoom.py and test/stray_touches.py try that on the built site, with Chromium's emulated touch and not a real phone's.
- That every view of the map comes back, pixel for pixel, when test/graphics_reset.py restarts Chromium's graphics process.
- That a double click on a button that changes the list of fences counts once, and so does a double tap on Remove.
- That Tab and Shift+Tab show each of the panel's controls clear of "Start the seasons", on six screens, and that Undo and Redo never push the focus behind it.
- That saves keep their seasons, and that those from before seasons still open.
- That tabs keep in step. Two play at once against a model.
- That a season's desert and a year get through a real worker, and that the page says so and can try again if the worker won't load. test/worker.py plays the temple on the built site.

On a phone, the panel is reordered by its styles. A browser without `reading-flow` still reads the story first, and tabs to the rooms before the fences.

A browser has no lock on its storage, so if two tabs save within a few milliseconds, one change may be lost. A tab that's still running the page from before seasons drops them from every plan if it saves. If what's saved can't be read, as after an edit by hand, every dig starts afresh with no notice. A dig's targets and an area's bounds are checked as they're made, wherever that isn't proved.

The dunes' shading is smoothed over nearby cells and days, so it's a picture and not a measurement. Which cells are bare comes from the day on show alone.

## The code

The program is all in site/src.

| Where | What |
|-|-|
| grid, sand, shelter, weather, dice, flight, desert | The desert and one day's wind, after Werner's slab model of dunes |
| fence, plan, draft | Fences, their seasons, and picking them up |
| dig, digs/, year, discovery, findings, whereabouts, records | The three cities, a year's run, and what comes of it |
| outlook | The year as far as the season being planned |
| expedition, planning, replay, scene, commands | The page's state |
| views/, paint/ | The markup, and the drawing on the canvases |

A year is worked out all at once in a worker, in about a second, and the page then replays it. A season's desert comes from the same code, stopped at its eve. It's kept while it's still right, so changing that season, or going back to an earlier one, needs no wait.

The page uses Stet's look, icons, dialog, tabs, toasts, tooltips, shortcuts and extra/undo. It leaves extra/zoomable, since dragging on the map plants fences and can't also pan it, and a pinch zooms the whole page. It leaves extra/data_table, since the rooms and the ledger are short lists in a narrow panel, with nothing to sort or filter.

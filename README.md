# Let the Wind Dig

A game in a web page. A city lies under the sand, and you have no shovels, only a survey of its walls and a cartload of reed fences. A fence traps sand and starves the ground behind it, so the wind digs there. Place your fences, start the seasons, and hope that the dunes you've raised don't walk onto your camp.

    stet run --watch    # serves it at http://127.0.0.1:8080
    stet test           # the page tests need Chromium
    stet prove
    stet release        # writes the site to site/dist

It's written in Stet, whose pages are experimental. It has only been tried in Chromium.

## How to play

1. Choose one of the three digs, and read its winds under the map.
2. Drag on the sand to plant a fence across the wind, about fifteen meters upwind of the rooms. Drag a fence or its ends to move it. The keyboard works too, and "How to play" lists the keys.
3. Start the seasons. You can pause or rewind, and see any day as a **time-lapse**, as a **plan** of everything glimpsed so far, or as a **map** of where the sand that covered the city has gone.
4. Change the fences and try again. The weather is the same each time. The browser keeps your fences and your best year.

## Its rules

The brief, SPEC.md, gives the first three.

- **Sand moves in whole slabs, and every slab is on the map or counted across its border.**
- **Wind never lifts sand from a sheltered spot.** A spot is sheltered if a fence stands out of it, or if a fence or a dune that's n cells upwind is more than n slabs higher. That's judged each dawn. A steep slope still slides in shelter, since that's gravity and not wind.
- **A room is discovered only after its floor stays bare for the required days in a row,** which is 7, 10 or 14 by the dig. Every cell of the floor has to be bare from one evening to the next, and one slab starts the count again. A room stays discovered if it's buried later.
- Fences can't take more reed than the cart holds, or cross the camp. They can't be moved once the year has begun, and they stop working where they're buried.
- The camp is lost when its sand averages 10 slabs. That ends the year, and no room counts toward stars.

The walls are too low to shelter anything. Each pile is taken to be well mixed, so any of its slabs may be the one that moves. The desert beyond the border feeds sand to the upwind edge.

## What's proved

- On every evening, the slabs on the map and those counted out add up to those at the start and those counted in (sand.stet, year.stet). The four figures for the city's sand add up to the whole of it (whereabouts.stet).
- The shelter that's found is just what the rule above describes (shelter.stet). Given a day's wind and fences, no slab is lifted from a sheltered spot, and no spot loses more than one slab to the wind (desert.stet).
- A room is discovered on the first day by which its floor has been bare for long enough, and otherwise never (discovery.stet, year.stet). The wind lifts nothing from ground that was bare at dawn, and a slide never uncovers ground, so a slab can't come and go between two evenings.
- A plan never takes more reed than the cart holds, and has no fence with a cell in the camp. A fence that fits is never refused (plan.stet). Working out which cells a fence covers is only tested.
- A year is marked as lost if the camp was buried on any of its evenings, and then it scores nothing (year.stet, findings.stet). Adding up the camp's sand is only tested.

The proofs are about calls that finish. They don't rule out a panic.

## What's only tested

- That each day is given the right wind and fences, where slabs land, that a slab is counted out only when it reaches the border, and that fences build dunes and dig behind them.
- That on each dig, doing nothing earns no star, the foreman's plan earns one, and three can be won.
- All that the page shows and does. Page tests drive it by pointer, touch and keyboard, and read back its figures, its lists and pixels of its maps.

The dunes' shading is smoothed over nearby cells and days, so it's a picture and not a measurement. Which cells are bare comes from the day on show alone.

## The code

It's all in site/src.

| Where | What |
|-|-|
| grid, sand, shelter, weather, dice, flight, desert | The desert and one day's wind, after Werner's slab model of dunes |
| fence, plan, draft | Fences, and picking them up |
| dig, digs/, year, discovery, findings, whereabouts, records | The three cities, a year's run, and what comes of it |
| expedition, planning, replay, commands | The page's state |
| views/, paint/ | The markup, and the drawing on the canvases |

A year is worked out all at once in a worker, in about a second, and the page then replays it.

The page uses Stet's look, icons, dialog, tabs, toasts, tooltips, shortcuts and extra/undo. It leaves extra/zoomable, since dragging on the map plants fences and can't also pan it. It leaves extra/data_table, since the rooms and the ledger are short lists in a narrow panel, with nothing to sort or filter.

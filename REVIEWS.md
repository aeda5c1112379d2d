# Reviews

## 2027-01-09, at cb81368

Two bugs, both in the layout. None was found in the sand, the rooms, the score or the plans.

### Bugs

**1. On a phone that's turned sideways, the map traps the player, and trying to scroll plants fences.**
- Input: a touch screen of 800 by 390, at the inn. Plant (24,14) to (24,30), and scroll down by 200 px, which is on the way to the seasons. Swipe up from pixel (500,330) to (500,80), and then down from (600,60) to (600,330).
- Right answer: the player can always scroll on to the seasons and "Start the seasons", or back to Undo, without changing the plan. The game is meant to be played by touch on a phone.
- What it did: the map, 488 px tall, fills the screen with no control in view, and neither swipe moves the page. They plant and save fences of 31 m and 3 m, which empty the cart. Swipes in the 10 px margins count as the map's too, even at the screen's very edge. A reload comes back to the same place, with those fences and no Undo. From the page's top, a slow swipe on the heading gets only 113 px down, and the seasons begin at 650. The ways out seem to be turning the phone upright, or swiping on an error message. This was Chromium's touch emulation, and not a real phone.

**2. The keyboard's focus goes behind "Start the seasons", so "Keep up" and Remove are pressed blind.** This one is small.
- Input: a window of 1366 by 650, at the inn. Plant eight short fences in spring, Clear in autumn, and choose summer. With the page at its top, Tab through the list.
- Right answer: the focused button is in view, so that the player can see which fence Enter will change. The ticket has "Keep up" work by keyboard.
- What it did: "Keep up" and Remove for fences 3 and 4 take the focus while "Start the seasons" covers them, and the page doesn't scroll until fence 5.

### For the owner to decide

README.md names the first three.
- **A save that can't be read loses every dig's fences and stars, with no notice.** Seen with its last three characters cut off. The text is kept under "expedition.unread", but the page offers no way back to it.
- **Two tabs that save at the same instant lose one change,** even on different digs. A script did that 12 times out of 12. A person is unlikely to.
- **"Keep up" is offered where a later season hasn't the reed,** and then refuses with a message. That's README.md's open question.
- A double click on Remove takes down two fences, since the next row moves under the pointer. Undo brings them back.
- On a phone of 390 by 664 or 360 by 640, "Start the seasons" covers the reed gauge in autumn until the page is scrolled. The ticket only asks for 390 by 800.

### What was tried

All of it was on the built site, in Chromium.
- Some 2,900 random steps by mouse on all three digs, against a separate model of the plans and the desert: planting, moving, stretching, removing, keeping up (74 times, 39 of them short of reed), Clear, Undo, Redo, seasons and reloads. They included 89 whole years, five with the camp buried. The saved plan, the list, both gauges, each room's state, the share glimpsed, the ledger and the best score always matched.
- Double taps on "Keep up" and "Change the fences", a drag that ends off the map, and shortcuts after the focused button is disabled. None did harm.
- Two tabs, with one changing the plan while the other plans winter or runs a year, and then getting the best plan back. All was as README.md says.
- Storage that's full or blocked, and going offline. The page says so each time.
- A tab from before seasons (9f26c65, built with today's Stet) beside a new one. It refused to save and said so, so the loss that README.md warns of wasn't seen.
- The temple with 160 fences, where winter's desert and the year each take about 0.6 s, and 60 quick changes of season.

## 2027-01-09, a second look, at 3480b73

This looked where the first didn't: at what the maps draw, the time-lapse, and what a browser can do to an open page. It found one new bug, in the drawing. The code hasn't changed, so the two above are still open.

### Bug

**3. After the browser resets its graphics, the map is blank, and then shows the uncovered city as sand.**
- Input: at the inn, plant (24,14) to (24,30), start the seasons, and choose autumn. Have the browser restart its graphics process, which a driver's reset or a shortage of memory can do. Here it was forced, by sending Chromium the DevTools command `Browser.crashGpuProcess`. Wait a few seconds, and play on to day 187.
- Right answer: the map as it was, with the Kitchen's floor, its walls and the streets laid bare. The browser gives the canvases back, and tells the page so. SPEC.md's time-lapse shows the streets being exposed, and README.md says that which cells are bare comes from the day on show.
- What it did: all three canvases stayed empty, with no message. Playing brought back the dunes and the fence, but not the ground. So every bare cell is the color of sand, and "Kitchen" is announced over what looks like a buried room. Switching views, skipping and Replay don't bring the city back, but "Change the fences" does. A reset while planning leaves no dunes, survey or fences, even 30 s later, and autumn's desert then lacks its bare ground too. No saved work is lost.

### For the owner to decide

- **A pinch on the map plants a fence, and doesn't zoom.** At 390 by 800, where a cell is under 4 px, spreading two fingers planted and saved 15 m. A pinch off the map does zoom. Undo takes the fence back.
- **A tap that slips by 1 px can move a fence.** On that phone, such a tap on the foreman's fence in autumn took it down and planted a new one a meter east, which changed the year. A real phone may filter out so small a slip.
- **A look at another dig empties Undo,** so a plan that was just cleared can't be had back, unless it's the best one. README.md says that only of a change in another tab.
- With high contrast forced on a dark theme, the six swatches in the plan's legend are all black, and the chosen season's name is black on dark gray.
- While the Pace menu has the focus, the keys P, comma, period and ? do nothing.
- The camp's bar stays gold even at 10 slabs, and only its figure turns red. The code's comment says that the gauge turns red.
- At 320 px wide, the row of digs makes the page scroll sideways by 21 px. At 390 by 800, a notice such as "Drag out a fence at least 2 m long" covers most of "Start the seasons" while it shows.
- README.md says that only the camp's average counts. At the inn, (37,29) to (17,53), cleared and planted again each season, sees out the year, though the model has 20 slabs on one of the camp's cells.

### What was tried

All of it was on the built site, in Chromium, with touch emulated.
- 980 random steps by mouse, touch and keyboard on all three digs, with keys pressed in the middle of a drag, and the slider, views and seasons used in any order. After each, the canvases were read cell by cell against a separate model: bare ground, the plan of what's glimpsed, the sand map's dots and their colors, the shelter's dots, and the fences' ends. All matched.
- The camp buried on days 180, 181, 270 and 360 exactly. Planning and the verdict were right each time.
- README.md's gap about the tallest pile. In the model, 2,024 plans, about half of them planted again each season, raised 32 slabs at most. That's above its 23, and far below 255.
- Leaving and coming Back while a year plays, while it's worked out, and after another tab's change. Restarting the browser. A worker that's 4 s late while digs are switched, and a login page served in its place. None did harm.
- Shortcuts with the guide open, Caps Lock, a Russian layout, and held keys.
- 100 years in one tab, which kept memory to about 4 MB of heap, and the fast pace on a processor slowed six times, which kept time.

# Reviews

## 2027-01-09, at cb81368

Two bugs, both in the layout. None was found in the sand, the rooms, the score or the plans.

### Bugs

**1. On a phone that's turned sideways, the map traps the player, and trying to scroll plants fences.**
- Input: a touch screen of 800 by 390, at the inn. Plant (24,14) to (24,30), and scroll down by 200 px, which is on the way to the seasons. Swipe up from pixel (500,330) to (500,80), and then down from (600,60) to (600,330).
- Right answer: the player can always scroll on to the seasons and "Start the seasons", or back to Undo, without changing the plan. The game is meant to be played by touch on a phone.
- What it did: the map, 488 px tall, fills the screen with no control in view, and neither swipe moves the page. They plant and save fences of 31 m and 3 m, which empty the cart. Swipes in the 10 px margins count as the map's too, even at the screen's very edge. A reload comes back to the same place, with those fences and no Undo. From the page's top, a slow swipe on the heading gets only 113 px down, and the seasons begin at 650. The ways out seem to be turning the phone upright, or swiping on an error message. This was Chromium's touch emulation, and not a real phone.

**2. The keyboard's focus goes behind "Start the seasons", so "Keep up" and Remove are pressed blind.** This one is small.
- Input: a window of 1366 by 650, at the inn. Plant eight short fences in spring, Clear in autumn, and choose summer. With the page at its top, Tab through the list.
- Right answer: the focused button is in view, so that the player can see which fence Enter will change. The ticket has "Keep up" work by keyboard.
- What it did: "Keep up" and Remove for fences 3 and 4 take the focus while "Start the seasons" covers them, and the page doesn't scroll until fence 5.

### For the owner to decide

README.md names the first three.
- **A save that can't be read loses every dig's fences and stars, with no notice.** Seen with its last three characters cut off. The text is kept under "expedition.unread", but the page offers no way back to it.
- **Two tabs that save at the same instant lose one change,** even on different digs. A script did that 12 times out of 12. A person is unlikely to.
- **"Keep up" is offered where a later season hasn't the reed,** and then refuses with a message. That's README.md's open question.
- A double click on Remove takes down two fences, since the next row moves under the pointer. Undo brings them back.
- On a phone of 390 by 664 or 360 by 640, "Start the seasons" covers the reed gauge in autumn until the page is scrolled. The ticket only asks for 390 by 800.

### What was tried

All of it was on the built site, in Chromium.
- Some 2,900 random steps by mouse on all three digs, against a separate model of the plans and the desert: planting, moving, stretching, removing, keeping up (74 times, 39 of them short of reed), Clear, Undo, Redo, seasons and reloads. They included 89 whole years, five with the camp buried. The saved plan, the list, both gauges, each room's state, the share glimpsed, the ledger and the best score always matched.
- Double taps on "Keep up" and "Change the fences", a drag that ends off the map, and shortcuts after the focused button is disabled. None did harm.
- Two tabs, with one changing the plan while the other plans winter or runs a year, and then getting the best plan back. All was as README.md says.
- Storage that's full or blocked, and going offline. The page says so each time.
- A tab from before seasons (9f26c65, built with today's Stet) beside a new one. It refused to save and said so, so the loss that README.md warns of wasn't seen.
- The temple with 160 fences, where winter's desert and the year each take about 0.6 s, and 60 quick changes of season.

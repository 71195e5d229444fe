# Reviews

## 2027-01-09, of commit 0614084

One small bug, in reading a stroke. No proved rule was broken.

### Bug: a stroke that stays on a cable can move it to other trenches

**Input.** In a window of 1280 by 800, turn the trawlers off and clear the ocean. Then:

1. One trench at a time, lay New York–Miami by Baltimore, Abaco and Providence, New York–Bermuda by Hudson and Kelvin, and Bermuda–Miami by Hatteras and Blake.
2. Link New York–Miami. It's Protected.
3. Press "Move this cable" on the first cable, and trace that cable with the mouse, through these pixels: (478, 292), (484, 335), (490, 377), (500, 419), (503, 434), (494, 446), (483, 451), (469, 445), (440, 445), (413, 445). Each is within 3 pixels of the middle of the cable, which is some 13 wide.

**The right answer.** Nothing changes. TICKET.md and README.md say "Drawing the course that it already has does nothing", and README.md says that a cable "settles into the trenches nearest to your stroke".

**What it did.** The cable moved to Baltimore and Blake, from 2,806 km to 1,992. New York–Miami became Exposed, and still was after a reload.

With that cable alone in the ocean, all 18 strokes that ran 2 or 3 pixels west of its middle moved it, and so did one of 9 along its very middle. In the test runner, each of the 232 courses of up to four trenches (counting both directions) was traced 30 times with the Cable tool. With a wobble of 3 pixels, 9 were misread at least once, and with one of 6 pixels, 22 were. Those take two sides of a triangle, such as Blake and Abaco, or Tore and Nazaré, and were given the third side. A stroke through the junctions themselves gave New York–Miami its right course.

### For the owner to decide

README.md allows each of these. All were seen on the page, starting from the opening network.

1. **A move gives up backups without asking.** This is README.md's open question. Move Penzance–Lisbon to Whittard, Tore and Setúbal: New York–Lisbon and Fortaleza–Lisbon become Exposed. No message says so, and the cable's details hide the list of states. In the test runner, of the 105 moves of an opening cable to a course of up to six trenches, 32 expose a connection that was Protected.
2. **Moving a cable back doesn't always undo that.** Link Azores–Lisbon, move Fortaleza–Dakar to Romanche, Sierra Leone and Cayar, and move it back to Romanche and Gambia. Dakar–Penzance was Protected and stays Exposed, while Azores–Lisbon is now Protected.
3. **"Link it again" looks like an undo, but isn't one.** Link Azores–Lisbon, remove New York–Penzance, and press "Link it again". It was Protected, and comes back with No route.
4. **In a broken ocean, laying a cable can leave others At risk.** The ticket accepts that for changing strands. Cut Rockall, and lay Reykjavík–St John's by Denmark, Reykjanes, Mid-Ocean and Flemish. Reykjavík–Penzance comes back on, and four Protected connections become At risk.
5. **Raising a cable reorders the list.** Raise New York–St John's, and Reykjavík–St John's jumps from last to first.

### What else was tried, and held

- 11,685 random orders, cuts and repairs through the built page's buttons, in Chromium. After each, a separate checker went over the saved routes, the sharing, the capacity, the marks and the totals.
- 37,500 more random steps in the test runner, with a save and a rebuild after each. None panicked, and no whole ocean was planned differently after its rebuild.
- The search that has no bound on its time, on 30 cables laid to give it some 26,000 routes that can't be backed up. The link took 0.9 s.
- Double clicks on "Move this cable" and on the lists, in five windows. A stroke that's let go over the panel. Escape from the chart, a switch and the help.
- Two tabs, with a change during the other's move, while it's frozen, and while it's away before Back. Full storage, which gives a notice.

A real GPU and a real touch screen weren't tried.

## 2027-01-09, second review, of commit fec0c1b

This one looked at the keyboard, touch, small windows and remedies, on the built page in Chromium. It found three bugs, all in the page and none in the rules. The bug above is still open.

### Bug 1: on a zoomed chart, Tab slides every name off its city

**Input.** Open the page in a window of 1280 by 800. Press `l` for the Link tool, `+` once, and Tab once.

**The right answer.** Each name stays beside its city. The names are the keyboard's way to choose a city, and the help offers `+` for zooming.

**What it did.** All the names jumped 435 pixels west, and the chart stayed where it was. "Azores", "Las Palmas" and "Dakar" lay in open sea, "Lisbon" lay on the islands of the Azores, and the lamps of Bermuda, St John's and San Juan had no name beside them. Tabbing on to Cayenne put the names 314 pixels north of their cities. After three presses of `+`, they were up to 1,618 pixels out.

Tabbing past all 14 cities to the panel leaves the names 435 pixels out. Escape and the Anchor tool don't put them back, and zooming out does.

### Bug 2: trenches that were chosen one at a time are dropped when a city is chosen

**Input.** On the opening network, take the Cable tool. Choose Penzance, and press "Goban Canyon". The panel still asks "From Penzance to which city?", so choose Lisbon.

**The right answer.** A cable that begins in the Goban Canyon, such as Goban, King's, Theta and Nazaré, or else a refusal. The trench was chosen by name, and README.md says that a cable that's waiting for its next trench or city is cancelled only by Escape, another tool or a tap on open sea.

**What it did.** With no message, it laid a cable by Whittard and Nazaré. That's the very course of the Penzance–Lisbon cable that's there already, so one cut breaks both. It's the same by mouse, keyboard and touch. The same steps after "Move this cable" on Penzance–Lisbon end the move with nothing changed and nothing said.

In the test runner, Azores, Pico and then Lisbon gave Gloria and Setúbal, and Cayenne, Amazon and then San Juan gave Demerara and Anegada. Other choices are kept: Reykjavík, Denmark and then Penzance does go by Denmark.

### Bug 3: on a small phone, the news of one cut hides cities

**Input.** In a touch window of 375 by 553, open San Juan–Azores and cut the Kane Fracture.

**The right answer.** README.md says "The news of one cut covers no city or name while the chart is unmoved". The only phone that it's measured on is 390 by 800.

**What it did.** The news, at just two lines under its headline, hid Reykjavík and Qaqortoq, both lamps and names. With the phone on its side, it lay over the name of St John's at 667 by 375, and of New York at 750 by 342. It covered no name in 12 other windows, from 360 by 640 to 1920 by 950.

### For the owner to decide

1. **The trawlers, which are on after every load, spoil a move from the keyboard.** Left alone for ten minutes in the test runner, the ocean was broken for 47% of the time, and whole for 16 seconds at a stretch. On the page, the move of the ticket's case 2, at one choice every 3 seconds, was refused at its last trench, and all five trenches had to be chosen again. The ticket asks for that refusal. Should trawlers stay away while a move is being drawn?
2. **A click on a city's name cancels what's half made.** With the Link tool, click Bermuda's lamp, and then the middle of the words "New York". That counts as open sea, so the link is dropped.
3. **A drag between two cities can link a third.** With the Link tool, tap Bermuda, and then drag from the Azores to Lisbon. That links Bermuda–Lisbon.
4. **The list forgets its order.** Sort it by State, open a connection, and press "All connections". It's unsorted again.

### What else was tried, and held

- Remedies at full size, against a separate search, in 158 random whole oceans of 16 to 30 cables and 12 or 24 connections. For all 2,767 connections that had no backup, the page agreed on whether there's a remedy, and on its length and its promise. The reason that it gave was right for all 1,530 that were exposed.
- 321 of those remedies were carried out. Each kept its promise, added just the strand-km that it should, and cost nobody a route or a backup.
- Chromium's emulated touch: a tap that slips up to 8 pixels across a cable opens it and doesn't cut it, a pinch over a cable cuts nothing, and a move outlasts turning the phone in mid-stroke.
- A double click on "Add the strands", and on each of 24 rows in three windows. Scrolling the help by keys.

A real GPU, a real touch screen and other browsers weren't tried.

# Reviews

## 2027-01-09, of commit 0614084

One small bug, in reading a stroke. No proved rule was broken.

### Bug: a stroke that stays on a cable can move it to other trenches

**Input.** In a window of 1280 by 800, turn the trawlers off and clear the ocean. Then:

1. One trench at a time, lay New York–Miami by Baltimore, Abaco and Providence, New York–Bermuda by Hudson and Kelvin, and Bermuda–Miami by Hatteras and Blake.
2. Link New York–Miami. It's Protected.
3. Press "Move this cable" on the first cable, and trace that cable with the mouse, through these pixels: (478, 292), (484, 335), (490, 377), (500, 419), (503, 434), (494, 446), (483, 451), (469, 445), (440, 445), (413, 445). Each is within 3 pixels of the middle of the cable, which is some 13 wide.

**The right answer.** Nothing changes. TICKET.md and README.md say "Drawing the course that it already has does nothing", and README.md says that a cable "settles into the trenches nearest to your stroke".

**What it did.** The cable moved to Baltimore and Blake, from 2,806 km to 1,992. New York–Miami became Exposed, and still was after a reload.

With that cable alone in the ocean, all 18 strokes that ran 2 or 3 pixels west of its middle moved it, and so did one of 9 along its very middle. In the test runner, each of the 232 courses of up to four trenches (counting both directions) was traced 30 times with the Cable tool. With a wobble of 3 pixels, 9 were misread at least once, and with one of 6 pixels, 22 were. Those take two sides of a triangle, such as Blake and Abaco, or Tore and Nazaré, and were given the third side. A stroke through the junctions themselves gave New York–Miami its right course.

### For the owner to decide

README.md allows each of these. All were seen on the page, starting from the opening network.

1. **A move gives up backups without asking.** This is README.md's open question. Move Penzance–Lisbon to Whittard, Tore and Setúbal: New York–Lisbon and Fortaleza–Lisbon become Exposed. No message says so, and the cable's details hide the list of states. In the test runner, of the 105 moves of an opening cable to a course of up to six trenches, 32 expose a connection that was Protected.
2. **Moving a cable back doesn't always undo that.** Link Azores–Lisbon, move Fortaleza–Dakar to Romanche, Sierra Leone and Cayar, and move it back to Romanche and Gambia. Dakar–Penzance was Protected and stays Exposed, while Azores–Lisbon is now Protected.
3. **"Link it again" looks like an undo, but isn't one.** Link Azores–Lisbon, remove New York–Penzance, and press "Link it again". It was Protected, and comes back with No route.
4. **In a broken ocean, laying a cable can leave others At risk.** The ticket accepts that for changing strands. Cut Rockall, and lay Reykjavík–St John's by Denmark, Reykjanes, Mid-Ocean and Flemish. Reykjavík–Penzance comes back on, and four Protected connections become At risk.
5. **Raising a cable reorders the list.** Raise New York–St John's, and Reykjavík–St John's jumps from last to first.

### What else was tried, and held

- 11,685 random orders, cuts and repairs through the built page's buttons, in Chromium. After each, a separate checker went over the saved routes, the sharing, the capacity, the marks and the totals.
- 37,500 more random steps in the test runner, with a save and a rebuild after each. None panicked, and no whole ocean was planned differently after its rebuild.
- The search that has no bound on its time, on 30 cables laid to give it some 26,000 routes that can't be backed up. The link took 0.9 s.
- Double clicks on "Move this cable" and on the lists, in five windows. A stroke that's let go over the panel. Escape from the chart, a switch and the help.
- Two tabs, with a change during the other's move, while it's frozen, and while it's away before Back. Full storage, which gives a notice.

A real GPU and a real touch screen weren't tried.

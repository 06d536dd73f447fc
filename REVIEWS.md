# Reviews

## 2027-01-09, at e84791c

I read the rules, the town and the page, and played the page in Chromium. In a scratch copy I also
ran the town's code through about 80,000 random plays: building, closing, digging, orders, clears
and undos. Those compared an undo with never having cleared, and the cards with what then happened.
I tried towns of about 40 slabs, and windows from 320 × 568 up.

The program never panicked or hung. On the page, the ledger added up, and the record and the seam
that I checked were right. I didn't try a real GPU or a real touch screen.

Tiles are (column, row), from 0. The cases start from the opening town, with the council dismissed
unless they say otherwise, and each step is done while paused.

### Bugs

Both were seen on the page.

**1. Clearing a pour and undoing at once, with the clock paused, can give it a seam for good.**

- At 10:03, close the bridges at (22, 7) and (20, 16). At 10:10, clear Ball court 2 at (8, 18), and
  press "Undo clear".
- It should say "Pouring until 11:31" again, and end with no seam, as it does if it's never cleared.
  No time has passed, and TICKET.md says that it carries on "with the loads and bookings that it
  had".
- It ends with a seam, and Car park 3 gains nothing:

  | | Ball court 2 | Car park 3 |
  |-|-|-|
  | Before the clear | Pouring until 11:31 | Seam ahead: a pause of 55 min |
  | After the clear | | Seam ahead: a pause of 25 min |
  | After the undo | Seam ahead: a pause of 113 min | Seam ahead: a pause of 173 min |
  | In the end | 1 seam | 1 seam |

- README.md's limit, that another running pour "keeps the trucks that it's been booked since",
  doesn't cover this. Car park 3 loses its new bookings too, and waits longer than before the clear.
- One closure is enough for the seam. At 10:03, close (22, 7), clear (8, 18) and undo. Ball court 2
  goes from "Pouring until 11:31" to "Seam ahead: a pause of 39 min", and gets it. Here the limit
  does apply, and Car park 3 is spared its own seam, but the ticket makes no such exception.

**2. Choosing a plant just before a set start can leave the slab unbooked, and two hours later than
it need be.**

- At 14:00, outline (15, 17) to (16, 19) and set it for 15:15. Outline (6, 13) to (13, 15) for
  16:00, and (9, 3) to (12, 6) for 15:00. At 15:05, make the first, Café terrace 4, "Amber only".
- README.md says that a slab with a set time is booked at once, "as soon after as they can", and
  that the earliest set time comes first. The trucks can start it at 16:44, with the other two
  unmoved. Putting it on hold and back to 15:15, still at 15:05, gives just that.
- Its card says "Waiting for trucks" until 15:50, and then "Booked to start at 18:46, asked for
  15:15", which is when it starts. Helipad 5, whose set time is later, is poured first.
- The limit that "the start goes by the loads that are out" doesn't explain it, since none of the
  loads that were out is poured.

### For the owner to decide

- **The council soon builds on a cleared slab's ground, and undo can't help then.** With the council
  on, clear Market square 1 at 10:03, and play to 10:35, which takes 13 seconds. The council has
  outlined a slab there, and undo says "Something has been built there.". Clearing that slab
  replaces the offer, so Market square 1 is lost for good. Cleared at 10:00, its ground was built on
  within 30 seconds in 95 of 100 towns. This follows the ticket, but it leaves little of "no time
  limit". Should the council keep off that ground?
- **With the clock running, even a quick undo often leaves a seam.** With the council on and no road
  closed, I cleared slab 2 or 3 at each minute from 10:01 to 11:25. It got a seam in 7 of 170 cases
  if the undo came 0.1 seconds later, 32 of 168 after a second, and 85 of 163 after three. Loads are
  lost at a nearby yard, or a bare slab sets off with its trucks. README.md's limits allow both.
  Should clearing a running pour pause the clock?
- **A begun pour can lose its bookings to a set start too,** though the first open question in
  README.md speaks only of a bare slab. At 10:03, outline (16, 5) to (17, 6), and set it for 10:15.
  At 10:10, clear (16, 9) and undo. Car park 3 now pours until 12:28, and not 12:17. In some random
  plays, such an undo also sent good concrete back.
- **The missed rescue that README.md lists is still there.** `expect_undo_to_be_sound(9373)`, in
  town/opening.tests, finds a spare truck that would have saved a seam.
- **At 320 pixels wide,** the right edges of "Undo clear" and "Clear" are cut off. Both can still be
  read. The ticket asks only for 390.

## 2027-01-09, at 7235c0b

The last review went mostly into undoing and set starts, so I looked elsewhere: which plant gets a
pour, long drives, long play, the keys and the pointer, and what the panel shows in small windows.
The code hasn't changed since, so its findings stand, and I don't repeat them.

On the page, in Chromium, I tried an 8 × 8 slab, five plants, a town with everything cleared, typing
in the selects, two-finger taps and double clicks. In a scratch copy I ran the town's code through
about 11,000 random plays with large slabs, closures and redrawn roads, and left 30 towns to the
council for 60 days each. Nothing panicked or hung, the ledger added up in the long runs, and no pour
that said "Pouring until" got a seam unless something was changed. I didn't try a real GPU or a real
touch screen.

Tiles and cases are given as in the last review.

### Bugs

All three were seen on the page.

**1. A slab can wait hours for trucks while a plant that could pour it stands idle.**

- At 14:00, outline (6, 12) to (13, 15), and make it "Cobalt only". Then outline (25, 9) to
  (27, 13), which is Helipad 5, and give it no order.
- It should be booked at once, to start at 14:39. Amber is 30 tiles away, and none of its five
  trucks has anything on the board. README.md says that "an idle plant takes on a pour if its trucks
  can keep up with pauses of ten minutes, which for a long pour is within 36 tiles". They can: made
  "Amber only", it starts at 14:39, and ends with pauses of 8 minutes and no seam.
- With "Any plant", its card says "Waiting for trucks" beside Amber's five empty rows, and later
  "Booked to start at 16:55", which is when it starts. So allowing more plants makes it 2 hours and
  16 minutes later. With two "Cobalt only" slabs ahead, the town's code lost almost four hours.
- It can happen with no orders too, though seldom. At 14:00, outline (7, 12) to (13, 14), and then
  (0, 3) to (1, 9). The second is booked for 15:40, and for 14:39 if it's made "Cobalt only".

**2. A double click on "Undo clear" can take away a plant or a road, which can't be undone.**

- At 14:00, clear Market square 1. With Look, drag the map so that the Amber plant is behind "Undo
  clear", and pick Clear again. Click the button twice, a tenth of a second apart, without moving
  the pointer.
- The slab should come back, and nothing else should change. Both clicks were meant for the button,
  which is there to mend a slip of Clear, and an undo works "only once".
- The slab comes back, and the second click clears the Amber plant, which was behind the button. Its
  five trucks leave the board, with no message and nothing to undo.
- The map has to have been moved or zoomed, as it is after a tap on any card. With the whole town
  shown, there's no tile behind the button.

**3. On a phone, tapping a finished slab seems to do nothing.**

- At 390 × 844, with the page just opened, tap Market square 1 at (8, 9) with Look.
- Its record should come into view. The hint says "tap a slab for its record", and so does
  README.md. Tapping an unfinished slab does scroll the panel to its card.
- Nothing that's on the screen changes. The panel stays at its top, and the record opens 219 pixels
  below the bottom of the window. Finished slabs are the ones with a whole record to read.
- It also happens at 1420 × 720 once the town has five plants, where the record opens behind the
  council's switch and only the top of the card shows. And on the phone, with seven slabs listed, a
  tap on the last card sent it and its whole table above the top of the panel.

### For the owner to decide

- **A pump keeps to a busy plant's side of a slab, while another plant could pour from the other
  side.** At 10:03, close (11, 7) and (21, 16). Outline (8, 4) to (9, 6), and then (10, 4) to
  (12, 6). The second says "Waiting for trucks", and starts at 12:47. Made "Cobalt only", its pump
  moves two tiles, past the barrier, and it's booked for 11:12. README.md gives this limit only for
  rescues. Should the pump of a waiting slab go where there are trucks?
- **On a small phone that's held sideways, the town is the size of a stamp.** It's 76 × 51 pixels at
  740 × 360, and 91 × 61 at 667 × 375, with two labels over much of it. At 740 × 360 the panel has
  room for just one card, and tapping a slab leaves its order out of view. At 683 × 325, which is a
  laptop's window zoomed to 200%, the town is 42 × 28. It's 304 × 203 at 844 × 390, the only such
  window that's tested.
- **After a start is chosen, P doesn't pause.** The select keeps the focus, so P opens its list
  while the clock runs on. The digits go to the list too, and pick no tool.
- **The arrows don't move the map until it has the focus,** as when the page has just opened, or
  after the key 1. README.md says only that they move it.

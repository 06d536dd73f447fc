# Reviews

## 2027-01-09, at e84791c

I read the rules, the town and the page, and played the page in Chromium. In a scratch copy I also
ran the town's code through about 80,000 random plays: building, closing, digging, orders, clears
and undos. Those compared an undo with never having cleared, and the cards with what then happened.
I tried towns of about 40 slabs, and windows from 320 × 568 up.

The program never panicked or hung. On the page, the ledger added up, and the record and the seam
that I checked were right. I didn't try a real GPU or a real touch screen.

Tiles are (column, row), from 0. The cases start from the opening town, with the council dismissed
unless they say otherwise, and each step is done while paused.

### Bugs

Both were seen on the page.

**1. Clearing a pour and undoing at once, with the clock paused, can give it a seam for good.**

- At 10:03, close the bridges at (22, 7) and (20, 16). At 10:10, clear Ball court 2 at (8, 18), and
  press "Undo clear".
- It should say "Pouring until 11:31" again, and end with no seam, as it does if it's never cleared.
  No time has passed, and TICKET.md says that it carries on "with the loads and bookings that it
  had".
- It ends with a seam, and Car park 3 gains nothing:

  | | Ball court 2 | Car park 3 |
  |-|-|-|
  | Before the clear | Pouring until 11:31 | Seam ahead: a pause of 55 min |
  | After the clear | | Seam ahead: a pause of 25 min |
  | After the undo | Seam ahead: a pause of 113 min | Seam ahead: a pause of 173 min |
  | In the end | 1 seam | 1 seam |

- README.md's limit, that another running pour "keeps the trucks that it's been booked since",
  doesn't cover this. Car park 3 loses its new bookings too, and waits longer than before the clear.
- One closure is enough for the seam. At 10:03, close (22, 7), clear (8, 18) and undo. Ball court 2
  goes from "Pouring until 11:31" to "Seam ahead: a pause of 39 min", and gets it. Here the limit
  does apply, and Car park 3 is spared its own seam, but the ticket makes no such exception.

**2. Choosing a plant just before a set start can leave the slab unbooked, and two hours later than
it need be.**

- At 14:00, outline (15, 17) to (16, 19) and set it for 15:15. Outline (6, 13) to (13, 15) for
  16:00, and (9, 3) to (12, 6) for 15:00. At 15:05, make the first, Café terrace 4, "Amber only".
- README.md says that a slab with a set time is booked at once, "as soon after as they can", and
  that the earliest set time comes first. The trucks can start it at 16:44, with the other two
  unmoved. Putting it on hold and back to 15:15, still at 15:05, gives just that.
- Its card says "Waiting for trucks" until 15:50, and then "Booked to start at 18:46, asked for
  15:15", which is when it starts. Helipad 5, whose set time is later, is poured first.
- The limit that "the start goes by the loads that are out" doesn't explain it, since none of the
  loads that were out is poured.

### For the owner to decide

- **The council soon builds on a cleared slab's ground, and undo can't help then.** With the council
  on, clear Market square 1 at 10:03, and play to 10:35, which takes 13 seconds. The council has
  outlined a slab there, and undo says "Something has been built there.". Clearing that slab
  replaces the offer, so Market square 1 is lost for good. Cleared at 10:00, its ground was built on
  within 30 seconds in 95 of 100 towns. This follows the ticket, but it leaves little of "no time
  limit". Should the council keep off that ground?
- **With the clock running, even a quick undo often leaves a seam.** With the council on and no road
  closed, I cleared slab 2 or 3 at each minute from 10:01 to 11:25. It got a seam in 7 of 170 cases
  if the undo came 0.1 seconds later, 32 of 168 after a second, and 85 of 163 after three. Loads are
  lost at a nearby yard, or a bare slab sets off with its trucks. README.md's limits allow both.
  Should clearing a running pour pause the clock?
- **A begun pour can lose its bookings to a set start too,** though the first open question in
  README.md speaks only of a bare slab. At 10:03, outline (16, 5) to (17, 6), and set it for 10:15.
  At 10:10, clear (16, 9) and undo. Car park 3 now pours until 12:28, and not 12:17. In some random
  plays, such an undo also sent good concrete back.
- **The missed rescue that README.md lists is still there.** `expect_undo_to_be_sound(9373)`, in
  town/opening.tests, finds a spare truck that would have saved a seam.
- **At 320 pixels wide,** the right edges of "Undo clear" and "Clear" are cut off. Both can still be
  read. The ticket asks only for 390.

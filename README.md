# Keep the Pour Going

This is a toy town by a river, which runs in a browser. Mixer trucks carry concrete from batching
plants to slabs. Concrete expires an hour after it's mixed, and a pause of over 20 minutes in a pour
leaves a seam for good. So a dispatcher books a whole chain of trips before each pour begins.

You outline slabs, place plants, and draw or close roads, and watch those chains take the strain.
Every load leaves a band in the color of its plant's sand. Left alone, the council orders slabs and
digs up roads, and the dog finds the wet concrete.

## Pour a first slab

Run `stet run` in this folder, and open http://127.0.0.1:8080 in a browser that has WebGPU.

1. Press Pause, beside the clock. At the foot of the panel, switch off "Let the council order slabs
   and dig roads".
2. Pick Slab. The slab that's labeled "3" has a street along its top. Across that street, between
   the houses and the river, drag out one that's 3 tiles wide and 4 tall and touches the street. The
   hint says "3 × 4 tiles is 48 m³, or 6 loads."
3. Let go. The panel gets a card that's marked "yours", and says "Booked to start at" and a time.
4. Press Fast. Within half a minute, the card says "48 / 48 m³" and "No seams".

Pour another, and close a road ahead of its trucks to see whether the dispatcher can save it. The
panel lists six things to try.

## What's proved

`stet prove` proves these rules. The town can change its concrete, bookings, orders and clock only
through the methods of `Works`, in site/src/rules, and the claims cover any method that's added.

- **A pour starts only when it's fully booked.** Its whole volume has to be in a drum and due to be
  poured before it expires, or have a truck and a loading time still to come. A chain of trips that
  keeps these rules and brings just what's lacking is never refused. Spare loads can be booked only
  for a slab that's begun, and only as much as it has room for.
- **A pour that has started takes the concrete that it needs,** unless the load has expired, the
  order rules it out, or the dispatcher has sent it back.
- **Every pour keeps to its order.** Nothing is booked, mixed or placed for a slab that's held. No
  unit is placed before the set time, or comes from a plant that's ruled out. The order can be
  changed until the first unit is placed, and after that only to "Any plant".
- **A booking is for a truck that exists, at its own plant.** It holds that truck for the loading,
  the drive, any wait that's booked, the pour, as long a drive back, and the wash, and the pour ends
  before the load expires. A late load still holds its truck for the pour and the wash, unless it's
  sent back.
- **No truck or loading bay is booked twice at once.** A load is mixed only at its booked time, into
  an empty truck. It's refused then only if that truck is overdue from its last trip.
- **Expired concrete is never poured.** Its age counts from its loading time, which nothing changes,
  by a clock that only moves forward.
- **Every unit mixed is carried, placed or returned.** A unit leaves a drum only by being poured or
  washed out, and no slab holds more than its volume. What's poured stays as it is until the slab is
  broken up, and even then counts as placed.
- **A slab that's brought back has the concrete, the seams and the order that it had.** It comes
  back only once, and its concrete isn't counted twice. A load that was going back before the clear
  is never recalled, and a recalled load keeps its age.
- **A seam lies exactly where the gap was exceeded,** between two units that were placed more than
  20 minutes apart.
- **The bands record every load that's poured.** Each unit keeps its trip and its truck, and a new
  band begins at each load and each seam, and nowhere else.
- **Allowing more plants never makes a planned start later,** with a set time or without, given the
  same trucks, drives and bookings. This one is in site/src/town/planner.stet.

The proofs know nothing of roads or of the screen. They take the town's word for how long a drive
is, where a truck is, and when it will pour and finish washing. They don't rule out a panic, and
they don't stop the town from swapping its `Works` for an earlier one, as an undo at once does.

## What's only tested

The rules in the next section are only tested, by `stet test`. So are the hour, the 20 minutes and
the other times that the proofs take from timing.stet. In particular, nothing proves that the
dispatcher chooses well, since it can cancel a booking or send a good load back at any time. Nor is
it proved that it gives the planner the right trucks, and books what that proposes. Each chain
that's proposed, and each time that's forecast, is checked against the proved rules as the program
runs, and one that broke them would be a panic.

- The town is played at random, with building, closures, orders, clears and undos, while an
  inspector checks every tick. Rescues are compared with every trip that any truck could make, and
  queues and undos with a town that went the other way.
- Fingerprints pin the bookings of three towns over two days.
- The page is used in Chromium, by mouse, finger and keyboard, in windows from a phone's up. The
  tests read back the panel, and look at the picture's pixels. The splash under the hose is checked
  only among the shapes that are sent to be drawn. Seams are also drawn on the CPU, for slabs of
  every shape. The page has only been run on Chromium's software GPU.

## The rules and their limits

The spec leaves these open, and the owner has settled them. A pour is *running* once its first load
is mixed, unless all that's mixed is lost. It's *begun* once its first unit is placed, and until
then its slab is *bare*. A unit is a cubic meter.

### The town

- A day lasts about ten minutes. Nothing is saved, so a reload loses all that you've built.
- You can outline slabs, draw roads and bridges, close roads, throw the dog's ball, and place up to
  five plants, with five trucks each. Clear takes away slabs, roads, trees and plants.
- The council's roadworks can't be opened, so draw a way round them. It lets its own old slabs grow
  over to make room, and never touches yours. A slab that's held, or whose set time is still to
  come, doesn't keep it from ordering others.
- The trucks on the map are the ones that can be booked. They enter only open roads, wash out at
  their own plant, and pour at their slab's pump, one at a time. They queue at pumps and barriers,
  but otherwise pass through each other, so traffic never makes one late.
- A pump that's cut off or too far from a plant moves once no truck is pouring at it, if another of
  the slab's roads is near enough. It doesn't move toward free or spare trucks. So a slab can wait
  for a busy plant when another could pour it sooner from its other side, unless you name that one.
- The dog leaves prints only in concrete that's been poured and is still soft.

### Who gets trucks

- Running pours get trucks first. Next come slabs with a set time, earliest first and then by
  number. The rest are booked round those.
- A new pour is booked if its trucks can keep up with pauses of ten minutes, which for a long pour
  is within 36 tiles of a plant. "As soon as possible" is looked for in steps of ten minutes, so
  booking it again later, with any order, can find a start that's a little sooner.
- While the roads don't change and no pour is cleared, every trip pours and ends at the very ticks
  that were booked, with no seams. Whatever changes, no truck misses a loading time or outstays its
  booking, and a pour starts on drives that fit the roads.
- A pour is booked again when a truck runs late, a booking is lost or a drive changes. One with a
  seam ahead also is whenever the land or any truck's times change. It slows to pauses of up to 20
  minutes if that saves a seam. One that's fully booked, with no seam or queue ahead, is never given
  a chain that has a seam.
- What a held-up load won't pour in time is booked again at once, from any allowed plant that can
  reach the slab. If both loads get through, what's left over is returned.
- A slab isn't begun while a seam is foreseen. Its first truck waits, or its loads go back and it's
  booked afresh. If the land is then left alone, it gets no seam, and trucks are free within a
  minute of when the board says.
- Once the roads reopen, every slab is finished, or truly says what holds it up.

### Rescues

When a begun slab has a seam ahead, spare trucks from any allowed plant are booked to pour before
the late load. They're looked for at once, and each time that the pour is booked again for that
seam. A truck or a loading time is spare if no other running pour has booked it, so slabs that are
waiting give theirs up. The late load still pours what there's room for and hasn't expired. Later
bookings shrink to match, and the rest is returned, even if that's the whole load.

If the roads then stay as they are, the pour gets no seam that one spare truck could have prevented,
within these limits:

- Nothing extra is mixed unless the rest of the pour can be booked too, and ends with fewer seams.
  Putting a seam off isn't enough.
- Every other running pour keeps its trucks and its times, even if it could manage without. So no
  rescue is sent if the late truck would then queue into its next trip for one.
- Where it takes several loads, all but the last are full ones from within 39 tiles, picked one at a
  time at an even rhythm. So it can miss a bridge of several part loads, from trucks that are each
  free only briefly. The last load can be of any size, and from any distance.
- It moves just one of the slab's own bookings before the pause, which has to be next to a seam. It
  can miss a rescue that only brings forward the booking after the pause, though that was seen just
  once in 15,000 random towns.
- If the pump is cut off while a truck is pouring, the search waits until it has moved.
- It trusts the forecast, which can be up to a minute out about a queue, as where the pump is at a
  plant's own gate.

If an older load would expire behind a fresher one, the fresher truck waits short of the pump and
lets it by. It does so only to save a seam, and not once it has begun to pour. Nor does it if
another running pour would then get a seam, end later or lose concrete that's on its way.

### Orders

Every unfinished slab, yours or the council's, has an order with two settings, at the top of its
record.

**Start** is "As soon as possible", "On hold", or any quarter hour in the next 24 hours. With "Hold
my new slabs" switched on, those that you outline begin held.

- A slab with a set time is booked at once, to place its first unit at exactly that time. A truck
  that comes early waits, and a first load may be mixed early if the bay is taken. If the trucks
  can't manage it, the slab is booked as soon after as they can, however far ahead that is. It never
  moves the bookings of a slab that comes before it.
- That search picks one truck at a time, at each of three rhythms. If a time fails, it skips ahead
  by as long as a load was late, and by at least a minute. So it can be a minute later than need be,
  and can miss a start that only fits between other bookings.
- A set start keeps its trucks, unless they're needed first, its drives or its order change, or it
  can start sooner. While nothing is late and no road, plant or order changes, it starts no later
  than its card says, whatever is outlined or cleared. So when a clear frees trucks, a slab moves up
  only as far as it can without putting back a set start.
- Once a load is mixed, the start goes by the loads that are out. No spare truck is sent ahead of a
  late first load, or to meet a time that's been brought forward.

**Plant** is "Any plant", or one of the town's. Only a named plant's trucks serve the slab, and its
pump goes by that plant alone. If the plant is cleared, a new one that takes its name serves the
slab. When a begun pour is opened to "Any plant", a rescue is looked for at once.

**Changing an order** sends back the loads that are mixed if the slab is put on hold, if it's given
a time later than its booked start, or if their plant is now ruled out. They count as returned, and
any others go on. If a slab has a set time after the change, it's booked at once. If that can't be
done round the loads that it has left, or none of them would be poured, it gives them up. It then
starts as soon as holding it and setting it again would allow.

### Cards

- A held slab says "On hold", whatever else it lacks. Otherwise one with no road says "Needs a road
  beside it", and after that, one in a town with no plant says that it needs one.
- A slab with a named plant says "Amber only". Its holdups are "Needs the Amber plant", "No open
  road from Amber" and "Too far from Amber".
- A set start that's a minute or more late says "Booked to start at 14:23, asked for 14:15". One on
  the next day adds "tomorrow", and one that's further off adds "on day 3".
- An unfinished slab's card gives its seams in words, and isn't green if it has any.
- A begun slab's card adds "Another plant could save it" if "Any plant" would save a seam, by a
  rescue that would be found at once, or once the pump has moved. A pour whose rest can't be booked
  counts as having a seam ahead. The dispatcher never makes that choice for you.
- Cards, labels and the board answer an order, a rescue or an undo at once, even while paused.

### Undoing Clear

Clear breaks up a slab at once, without asking or pausing the clock. "Undo clear" then shows beside
the clock, and until it's used, the town runs just as if there were no undo.

- It brings back every slab that the last such tap or drag broke up, yours or the council's, with
  its place, number, name, paw prints and record. Roads, trees and plants stay cleared.
- The offer has no time limit, and can be taken once. With nothing to undo, there's no button, and
  the keys do nothing. A slab that's growing over is never offered, whoever clears it, and doesn't
  end the offer.
- If a road, a plant or a slab now stands on any of that ground, even one of the council's, nothing
  comes back. The page says "Something has been built there.", and the offer stays.

**An undo at once** has every pour go on just as if you had never cleared, even one that the clear
helped. That's so if the clock hasn't moved, no slab has been outlined, and no road, plant or order
has changed, even by the same drag. Trees, the ball and the panel's switches don't count.

**After any other undo,** an unfinished slab carries on where it left off, with what's left of its
loads and bookings.

- Its pause has gone on counting, and may leave a seam.
- A truck that's taking a load home turns round, even with part of one. The load is lost once the
  truck has reached its yard, or if it would expire first. The record counts all that went back.
- The slab gets its old bookings only if it can have them all, they still fit the roads, and no load
  is late. Otherwise it's booked afresh. As at any change to the land, a waiting slab's pump may
  move, and a set start that's late may move up.
- Another running pour keeps the trucks that it's been booked since, and one that's on time is
  neither moved nor given a seam. A load that would make one of those trucks late goes home. A bare
  slab gives up its loads if it has lost the trucks to follow them.
- A slab with a set time keeps the start that its card gives, even if the clear is what let it move
  up. It loses that only to a begun pour that would otherwise have a seam ahead.

### The page

- The picture and the panel show what's really there, with each seam in its place and no other.
- Drag, scroll or pinch to look closer. With the whole town shown, no tile is under a control.
  Picking a tool doesn't shift the map, and nor does "Undo clear".
- Tap a slab, or its card, for its record. The panel scrolls to show the card, with its order or its
  first load, clear of the council's switch. It then stays where you leave it.
- The keys 1 to 7 pick the tools, P pauses, F hurries, 0 shows the whole town, and Ctrl+Z or Cmd+Z
  undoes a clear. The arrows move the map, or aim the tool that's held. Enter then does what the
  pointer would, at each end if the tool is one that's dragged.
- The keys go to whatever has the focus, so the arrows don't move the map until that has it. An
  order's settings keep the focus as the clock runs, so after a start is chosen, P and the digits go
  to its list.
- For half a second after "Undo clear" is pressed, a click or tap in its place does nothing,
  whatever tool is held. Nor does the map take a second click on a toast's button, or on a choice in
  a list that was covering it. The rest of the map answers as usual.
- On a small phone that's held sideways, the whole town is only about 76 × 51 pixels, and the panel
  has room for one card. At 320 pixels wide, the edges of "Undo clear" and "Clear" are cut off.

## The code

| In site/src | |
|-|-|
| rules/ | the slab, its order, the diary and the ledger, in whole numbers, with their claims |
| town/ | the land, the trucks, the council and the dog. Start with world.stet, and then dispatcher.stet, which says who gets trucks |
| picture/ | the shaders and models. Start with scene.stet, and then solid.stet |
| page/ | the page's state, keys, pointer, controls and panel |

The page uses Stet's look, icons, gestures, shortcuts, menus, toasts, tooltips and data table. It
leaves extra/zoomable, which scales markup, since the shaders draw the town afresh at each zoom. It
leaves widgets/dialog, since a slab's record goes in the panel, where it doesn't hide the pour. And
it leaves widgets/combobox, since typing "16" in the Start select already finds 16:00. "Undo clear"
isn't a toast's button, since a toast can be dismissed, and the offer has to stay.

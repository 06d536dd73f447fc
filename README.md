# Keep the Pour Going

A small town by a river, where mixer trucks carry concrete from batching plants to slabs. Concrete
expires an hour after it's mixed, and a pause of over 20 minutes in a pour leaves a seam for good.
So the dispatcher books a whole chain of trips before each pour begins, down to washing out, and
books it again when a closed road strains it, with spare trucks ahead of a late load if that saves a
seam. Every load leaves a band in the color of its plant's sand. Left alone, the council orders
slabs and digs up roads, and the dog finds the wet concrete.

It's drawn by WebGPU. A day lasts about ten minutes, and nothing is saved between visits.

    stet run      # serves it at http://127.0.0.1:8080
    stet prove    # proves the claims
    stet test     # runs the tests, some of them in Chromium

## What you can do

- **Outline slabs**, **draw roads** and bridges, and **place plants**, up to five with five trucks
  each. **Clear** takes any of those away, and **Undo clear** brings a slab back.
- **Close a road**, and watch the board and the chains of loads give way. The council's roadworks
  can't be opened, so draw a way round them.
- **Throw the ball** for the dog.
- **Tap a slab**, or its card, for the record of its loads, and to **order its pour** for a time or
  from a plant. The panel scrolls to show its card, with its order or its first load, and then stays
  where you leave it. Drag, scroll or pinch to look closer.

The keys 1 to 7 pick the tools, P pauses, F hurries and 0 shows the whole town. The arrows move
the map, or aim the tool that's held, and Enter uses it, at each end if it's one that's dragged.
Ctrl+Z or Cmd+Z undoes the clearing of a slab.

The panel lists six things to try, and has a switch that dismisses the council. The council lets its
own old slabs grow over to make room, and never touches yours.

## The rules

The spec leaves these open, and the owner has settled them.

- **A bare slab gives up its loads to avoid a seam,** since a seam is for good.
- **Trucks pass through each other.** They queue at pumps and barriers, but traffic never makes one
  late.
- **A load doesn't expire behind a fresher one,** where letting it go first would save a seam and
  harm no other running pour. The fresher truck waits short of the pump, and lets it by.
- **A town isn't saved.** A reload loses all that the player has built.

### Undoing Clear

Clear breaks up a slab at once, without asking. A button, "Undo clear", then shows beside the clock,
and works while paused too. Until it's used, the town runs just as if there were no undo.

- It brings back every slab that the tap or drag broke up, yours or the council's. Each is in its
  old place, with its number, name, order, bands, seams, paw prints and record. Cards, labels and
  the board answer at once.
- If the clock hasn't moved, the tap or drag took no road or plant, and you've changed nothing
  since, every pour goes on just as if you had never cleared. Even a pour or a set start that the
  clear helped goes back to what it had. A change is one to a road, a plant or an order, or a new
  slab. Trees, the ball and the panel's switches don't count.
- Otherwise an unfinished one carries on where it left off, with the loads and bookings that it had,
  within the limits on undoing below.
- Roads, trees and plants stay cleared.
- Only the last tap or drag that broke up a slab can be undone, and only once. The offer has no time
  limit. With nothing to undo, there's no button, and the keys do nothing.
- A slab that the council lets grow over is never offered, and doesn't end the offer.
- If a road, a plant or a slab now stands on any of that ground, nothing comes back. The page says
  "Something has been built there.", and the offer stays.
- For half a second after the button is pressed, a click or tap in its place does nothing, whatever
  tool is held. The rest of the map answers as usual. Nor does the map take a second click on a
  toast's button, or on a choice in a list that was covering it.

### Orders

Every unfinished slab, yours or the council's, has an order with two settings, at the top of its
record. Whatever the order, a pour starts only when it's fully booked, with no seam ahead.

**Start** is "As soon as possible", "On hold", or any quarter hour in the next 24 hours.

- A held slab has no bookings, and says "On hold" whatever else it lacks. With "Hold my new slabs"
  switched on, those that you outline begin held.
- A slab with a set time is booked at once, to place its first unit at exactly that time. A truck
  that comes early waits. If the trucks can't manage it, the slab is booked as soon after as they
  can, and says "Booked to start at 14:23, asked for 14:15". A start on the next day adds
  "tomorrow".
- Running pours get trucks first. Next come slabs with a set time, earliest first and then by
  number. The rest are booked round those.
- While nothing is late and no road, plant or order changes, a slab that's booked for a set time
  starts no later than its card says, whatever is outlined meanwhile.
- A slab that's held, or whose set time is still to come, doesn't keep the council from ordering
  others.

**Plant** is "Any plant", or one of the town's.

- With the same pump and the same trucks free, "Any plant" never books a slab to start later than
  naming one plant would, with a set time or without.
- Only that plant's trucks serve the slab, in rescues too, and its pump goes by that plant alone.
  The card says "Amber only".
- Its holdups are "Needs the Amber plant", "No open road from Amber" and "Too far from Amber", after
  "Needs a road beside it". A new plant that takes the name serves it.
- If a begun slab has a seam ahead that "Any plant" would save, its card adds "Another plant could
  save it". The dispatcher never makes that choice for you.

**Changing an order** is free until the slab's first unit is placed.

- Loads that are already mixed go back, and count as returned, if the slab is put on hold, if it's
  given a time later than its booked start, or if their plant is now ruled out. Others go on, like
  any loads for a bare slab.
- A slab with a set time is booked at once after a change of plant too. If that can't be done round
  the loads that it has left, or none of them would be poured, it gives them up. It then starts as
  soon as holding it and setting it again would allow. The same goes for a time that's set while
  loads are out.
- Once it's begun, the only change is to "Any plant", and a rescue is then looked for at once.

### Proved

These are in site/src/rules. The town can change the ledger, the diary of bookings, the clock, a
slab or its order only through the methods of `Works`, and the claims cover any method that's added
later.

- **A pour starts only when it's fully booked.** A slab takes its first unit only if its whole
  volume is either in a drum and due to be poured before it expires, or has a truck and a loading
  time still to come. A chain of trips that keeps these rules and brings just what's lacking is
  never refused. Spare loads can be booked only for a slab that's begun, and only as much as it has
  room for.
- **A pour that has started takes the concrete that it needs,** unless the load has expired, the
  order rules it out, or the dispatcher has sent it back.
- **Every pour keeps to its order.** Nothing is booked, mixed or placed for a slab while it's held.
  No unit is placed before its slab's set time, or comes from a plant that's ruled out. The order
  can be changed until the first unit is placed, and after that only to "Any plant".
- **A booking is for a truck that exists, at its own plant.** It holds that truck for the loading,
  the drive, any wait that's booked, the pour, as long a drive back, and the wash, and the pour ends
  before the load expires. A load that runs late still holds its truck for the pour and the wash,
  unless it's sent back.
- **No truck or loading bay is booked twice at once.** A load is mixed only at its booked time, into
  an empty truck. It's refused then only if that truck is overdue from its last trip.
- **Expired concrete is never poured.** No unit in a slab was over an hour old when it was placed.
  Its age counts from its trip's loading time, which nothing changes, by a clock that only moves
  forward, a tick at a time.
- **Every unit mixed is carried, placed or returned.** A unit leaves a drum only by being poured or
  washed out, and no slab holds more than its volume. What's poured stays as it is until the slab is
  broken up, and even then counts as placed.
- **A slab that's brought back has the concrete and the order that it had,** with every unit and
  seam unchanged. It comes back only once, and its concrete isn't counted twice. A load that was
  already going back before the clear is never recalled, and a recalled load keeps its age.
- **A seam lies exactly where the gap was exceeded:** between two units that were placed more than
  20 minutes apart, and nowhere else.
- **The bands record every load that's poured.** Each unit keeps the trip and truck that it came in.
  A new band begins at each load and each seam, and nowhere else.

One more is in site/src/town/planner.stet.

- **Allowing more plants never makes a planned start later.** Given the same trucks, drives and
  diary, if one plant alone gets a chain for a new pour, all the plants together get one that starts
  no later, with a set time or without. That the dispatcher gives the planner the right trucks, and
  books what it proposes, is only tested.

### Where the proofs stop

- **They don't say that the dispatcher chooses well.** It can cancel a booking or send a good load
  back at any time, even once a pour has begun. So it's only tested that it finds a chain, starts on
  time with no seam ahead, rescues a pour, and finishes it.
- **They don't say that an undone pour carries on as it would have.** Which slabs come back, and
  their places, names, paw prints, loads and bookings, are only tested.
- **They know nothing of roads or of the screen.** They take the town's word for how long a drive
  is, where a truck is, when it will pour, and when it has finished washing. What the picture and
  the panel show is only tested.
- They're about calls that return, so they don't rule out a panic.
- They take the hour, the 20 minutes and the other times from timing.stet. Tests pin those.
- They're about one `Works`, and don't stop the town from swapping its own for another. An undo at
  once does that: it goes back to the one from before the clear, earlier in the same tick.

### Checked as it runs

Each chain that the planner proposes, and each new time that's forecast for a truck, is checked
against the rules above. One that broke them would be a panic.

### Only tested

Here "any plant" and "any truck" mean those that the slab's order allows.

- An idle plant takes on a pour if its trucks can keep up with pauses of ten minutes, which for a
  long pour is within 36 tiles. A pour that's in trouble slows to pauses of up to 20, if that saves
  a seam.
- While the roads don't change and no pour is cleared, every trip pours and ends at the very ticks
  that were booked, and there are no seams.
- A pour is booked again when a truck runs late, a booking is lost or a drive changes, and when a
  seam is foreseen and the land or any truck's times have changed. Running pours get trucks first,
  and one that's fully booked, with no seam or queue ahead, isn't given a chain that has a seam.
- A slab isn't begun while a seam is foreseen. Its first truck waits, or its loads go back and it's
  booked afresh. If the land is then left alone, it gets no seam, and trucks are free within a
  minute of when the board says.
- What a held-up load won't pour in time is booked again at once, from any plant that can reach the
  slab. If both loads get through, what's left over is returned.
- When a begun slab has a seam ahead, spare trucks from any plant are booked to pour before the late
  load. They're looked for as soon as the seam is foreseen, and whenever the land or a truck's times
  change. A truck or loading time is spare if no other running pour has booked it, so slabs that are
  waiting give theirs up. A pause of exactly 20 minutes is in time.
- The late load still pours what there's room for and hasn't expired. Later bookings shrink to
  match, and the rest is returned, even if that's the whole load. Nothing extra is mixed unless it
  saves a seam. The card and the board show the new order at once.
- If the roads then stay as they are, a pour gets no seam that one spare truck could have prevented,
  within the limits below. The test tries every trip that any truck could make.
- An older load goes ahead of a fresher one where that saves a seam and harms no other pour. Roads
  are closed and opened at random, and each such pair of loads is played out both ways.
- Rescuing one slab leaves every other running pour its trucks and its times, and so never gives it
  a seam. While nothing is late, no spare truck is sent.
- Through random building, clearing and closing, the trucks on the map are the ones that can be
  booked, and none misses a loading time or outstays its booking. They enter only open roads, wash
  out at their plant, and pour only at their slab's pump, one at a time. The drives that a pour
  starts on fit the roads. Once those reopen, every slab is finished, or truly says what holds it
  up.
- The rest of the rules of orders: when a set start is booked and whose trucks it takes, which loads
  go back, where the pump stands, what the council does and what the cards say. Set starts are
  followed through random outlining and clearing, and orders are changed at random among closures.
  A change of plant is compared with holding the slab and setting it again.
- With no orders given, two days of three towns are booked and poured just as before there were any.
- Until an undo, two days of three towns whose pours are being cleared go just as before there was
  one, apart from starts that one plant can make sooner.
- Clearing only slabs, and undoing before anything else happens, changes no pour. Random towns are
  run on beside ones that were never cleared.
- The rest of the rules of undoing Clear. Slabs are cleared and brought back at random, among
  closures and orders, and after a change no other pour that's on time is moved or given a seam. The
  button works by pointer, touch or keyboard, covers no tile, and doesn't shift the map. A double
  click on it, or on any other control that then goes, doesn't reach the map.
- A slab that's tapped comes into view in the panel, clear of the council's switch, in a wide window
  and a phone's.
- An order can be given by pointer or keyboard in a wide window and a phone's, and neither setting
  loses the focus as the clock runs.
- A pump that's cut off or too far from a plant moves once no truck is pouring at it, if another of
  the slab's roads is near enough.
- Unless it's held, a slab with no road beside it says so, and otherwise one in a town with no plant
  says that it needs one. An unfinished slab's card gives its seams in words, and isn't green if it
  has any.
- With the whole town shown, no tile is under the clock, the toolbar or the hints, in windows from a
  phone's up. Picking a tool doesn't shift the map.
- Each tool does by the keyboard what it does by the pointer.
- Paw prints are left only in concrete that's been poured and is still soft.
- Each seam is drawn in its place, and no other is. The shader is run on the CPU for slabs of every
  shape and direction, and in Chromium for three slabs.
- The rest of the picture and the panel show what's really there. site/src/app.tests looks for the
  roads, plants, trucks, bands, prints, animals and night, and reads back the page's figures. The
  splash under the hose is checked among the shapes that are sent to be drawn, and not in pixels.

The page has only been run on Chromium's software GPU.

### Limits on undoing

The town doesn't wait for an undo. So once the clock has moved or something has changed, some of
what a pour had may have gone.

- Clear doesn't pause the clock. The pause in a pour goes on counting while the slab is away, and if
  it passes 20 minutes, there's a seam.
- The council may build on cleared ground, and the slab can't come back then.
- A slab that you clear while it's growing over isn't offered.
- A truck that's taking a load home turns round, even with part of one. The load is lost once the
  truck has reached its yard, or if it would expire first. The slab's record counts all that went
  back.
- The slab gets its old bookings only if it can have them all, they still fit the roads, and no load
  is late. Otherwise it's booked afresh. As at any change to the land, a waiting slab's pump may
  move, and a set start that's late may move up.
- Another running pour keeps the trucks that it's been booked since. A load that would make one of
  them late goes home. A bare slab gives up its loads if it has lost the trucks to follow them.
- A slab with a set time also keeps the start that its card gives, even if the clear is what let it
  move up, and the slab that's brought back is booked round it. The exception is a begun pour that
  would otherwise have a seam ahead. That one is late, and gets trucks first.

### Limits on choosing a plant

- A pump doesn't move to find free trucks. So a slab can wait for a busy plant, when another could
  pour it sooner from its other side. Naming that plant moves the pump.
- Orders are compared at the moment of booking. "As soon as possible" is looked for in steps of ten
  minutes, so booking it again later, with any order, can find a start that's a little sooner.

### Limits on set times

- There's no limit on how far ahead a start is looked for. The pour has to keep pauses of ten
  minutes, like any new one.
- The search picks one truck at a time, at each of three rhythms. If the set time fails, it skips
  ahead by as long as a load was late, and by at least a minute. So it can be a minute later than
  need be, and can miss a start that only fits between other bookings.
- A start that's within the minute that was asked for doesn't say "asked for". One that's two or
  more days off says "on day 3".
- It never moves the bookings of a running pour, or of a slab whose time comes first. To be on time,
  a first load may be mixed early and wait, if the bay is taken.
- A slab keeps the trucks that it's booked, unless they're needed first, its drives or its order
  change, or it can start sooner. When clearing a slab frees trucks, another moves up only as far as
  it can without putting back a set start.
- Once a load is mixed, the start goes by the loads that are out. No spare truck is sent ahead of a
  late first load, or to meet a time that's been brought forward.

### Limits on rescues

- A rescue is sent only if the rest of the pour can be booked too, and ends with fewer seams. It
  isn't sent just to put a seam off.
- Where it takes several loads, all but the last are full ones from within 39 tiles, picked one at a
  time at an even rhythm. So it can miss a bridge of several part loads, from trucks that are each
  free only briefly. The last load, or the only one, can be of any size and from any distance.
- It never moves another running pour's bookings, even if that pour could manage. So it isn't sent
  if the late truck would then queue into its next trip for one.
- Of the slab's own bookings before the pause, it moves just one, which has to be next to a seam.
- It can miss a rescue that only brings the booking after the pause forward, to a time that's in
  reach of both its neighbors. That was seen once in 15,000 random towns.
- It goes by where the pump stands, and doesn't move it nearer to a spare truck. If the pump is cut
  off while a truck is pouring, the search waits until it has moved.
- It trusts the forecast, which can be up to a minute out about a queue, as where the pump is at a
  plant's own gate.
- A truck gives way to an older load only to save a seam, and not once it has begun to pour. Another
  pour counts as harmed if it would get a seam, end later or lose concrete that's on its way.
- "Another plant could save it" goes by the rescue that would be found at once, or once the pump has
  moved. A pour whose rest can't be booked at all counts as having a seam ahead.

### Limits of the page

- On a small phone that's held sideways, the whole town is only about 76 × 51 pixels, and the panel
  has room for one card. At 320 pixels wide, the edges of "Undo clear" and "Clear" are cut off.
- The keys go to whatever has the focus. After a start is chosen, P and the digits go to its list,
  and the arrows don't move the map until it has the focus.

## The code

| In site/src | |
|-|-|
| rules/ | the slab, its order, the diary and the ledger, in whole numbers, with their claims |
| town/ | the land, the dispatcher with its timetable, queues and rescues, the drivers, the council and the dog. Start with world.stet |
| picture/ | the shaders and models. Start with scene.stet, and then solid.stet |
| page/ | the page's state, controls and panel |

The page uses Stet's look, icons, gestures, shortcuts, menus, toasts, tooltips and data table. It
leaves extra/zoomable, which scales markup, since the shaders draw the town afresh at each zoom. It
leaves widgets/dialog, since a slab's record goes in the panel, where it doesn't hide the pour. And
it leaves widgets/combobox, since typing "16" in the Start select already finds 16:00. "Undo
clear" isn't a toast's button, since a toast can be dismissed, and the offer has to stay.

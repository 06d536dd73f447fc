# Keep the Pour Going

A small town by a river, where mixer trucks carry concrete from batching plants to slabs. Concrete
expires an hour after it's mixed, and a pause of over 20 minutes in a pour leaves a seam for good.
So the dispatcher books a whole chain of trips before each pour begins, down to washing out, and
books it again when a closed road strains it. Every load leaves a band in the color of its plant's
sand. Left alone, the council orders slabs and digs up roads, and the dog finds the wet concrete.

It's drawn by WebGPU. A day lasts about ten minutes, and nothing is saved between visits.

    stet run      # serves it at http://127.0.0.1:8080
    stet prove    # proves the claims
    stet test     # runs the tests, some of them in Chromium

## What you can do

- **Outline slabs**, **draw roads** and bridges, and **place plants**, up to five with five trucks
  each. **Clear** takes any of those away.
- **Close a road**, and watch the board and the chains of loads give way. The council's roadworks
  can't be opened, so draw a way round them.
- **Throw the ball** for the dog.
- **Tap a slab** for the record of its loads. Drag, scroll or pinch to look closer.

The keys 1 to 7 pick the tools, P pauses, F hurries and 0 shows the whole town. The panel lists six
things to try, and has a switch that dismisses the council. The council lets its own old slabs grow
over to make room, and never touches yours.

## The rules

These are proved, in site/src/rules. No other code can write the ledger, the diary or a slab.

- **A pour starts only when it's fully booked.** A slab takes its first unit only if its whole
  volume is either good concrete in a drum, or has a truck and a loading time still to come.
- **No truck or loading bay is booked twice at once.** A load is mixed only at its booked time, and
  only into a truck that has been washed out.
- **Expired concrete is never poured.** No unit in a slab was over an hour old when it was placed,
  and no slab holds more than its volume.
- **Every unit mixed is carried, placed or returned.** What was in a slab that has been broken up
  still counts as placed.
- **A seam lies exactly where the gap was exceeded:** between two units that were placed more than
  20 minutes apart, and nowhere else.

Those proofs are about calls that return, so they don't rule out a panic. They take the town's word
for where a truck is. So all of this is only tested:

- The planner finds a chain when there are trucks enough, and a new one has no pause of over ten
  minutes. Each chain is checked as it's booked.
- With no closures, loads are poured at the very ticks that were booked, and leave no seams.
- Trucks enter only open roads, and pour only at their slab's pump, one at a time. After random
  building, clearing and closing, every slab is finished once the roads reopen, or says what holds
  it up.
- Paw prints are left only in concrete that's been poured and is still soft.
- The picture and the panel show what's really there. site/src/app.tests looks for the roads,
  plants, trucks, bands, seams, prints, animals and night, and reads back the page's figures.

Trucks queue at pumps and barriers, but otherwise pass through each other. The page has only been
run on Chromium's software GPU.

## The code

| In site/src | |
|-|-|
| rules/ | the slab, the diary and the ledger, in whole numbers, with their claims |
| town/ | the land, the dispatcher, the drivers, the council and the dog. Start with world.stet |
| picture/ | the shaders and models. Start with scene.stet, and then solid.stet |
| page/ | the page's state, controls and panel |

The page uses Stet's look, icons, gestures, shortcuts, toasts, tooltips and data table. It leaves
extra/zoomable, which scales markup, since the shaders draw the town afresh at each zoom. It also
leaves widgets/dialog, since a slab's record goes in the panel, where it doesn't hide the pour.

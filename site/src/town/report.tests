import ../rules/timing { hour }
import ./dispatcher
import ./samples { one_street, plot, quiet_afternoon, run_for, tile }

// Six loads for a slab whose gate is nine tiles from the plant.
fn town_after(ticks: Int) -> Town {
  var town = one_street()
  _ = town.outline_slab(plot(11, 6, 4, 3), true) catch _ { panic("no room") }
  run_for(edit town, ticks)
  town
}

// The status, and a letter for each link, with a bar for a seam.
fn summary(town: Town) -> (Text, Text) {
  card = cards_in(town)[0]
  (
    card.status,
    card.links.map(link => "{if link.has_seam { "|" } else { "" }}{link.state.name[..1]}").join(""),
  )
}

test "a pour is reported from its booking to its end" {
  expect summary(town_after(1)) == ("Booked to start at 00:18", "rbbbbb")

  // Loads start 15.5 minutes apart, and the last takes 10.5.
  expect summary(town_after(40 * minute)) == ("Pouring until 01:46", "pprbbb")
  expect summary(town_after(3 * hour)) == ("No seams", "pppppp")
}

test "a closure shows as missing loads, then as a seam that's foreseen, and then as one that's made" {
  var town = town_after(35 * minute)
  town.toggle_closure(tile(8, 5))
  run_for(edit town, 30 * minute)
  expect summary(town) == ("No open road from a plant", "ppmmmm")
  expect cards_in(town)[0].mood == :strained

  // The last unit was at 00:44:15, and the truck at the barrier is five minutes away.
  town.toggle_closure(tile(8, 5))
  dispatcher.review(edit town)
  expect summary(town) == ("Seam ahead: a pause of 26 min", "pp|rbbb")
  run_for(edit town, 3 * hour)
  expect summary(town) == ("1 seam", "pp|pppp")
}

test "a bare slab whose second load is far behind waits for it, and shows no seam ahead" {
  var town = one_street()
  _ = town.outline_slab(plot(11, 6, 2, 2), true)
  town.pave(tile(0, 5).path_to(tile(0, 0)) + tile(0, 0).path_to(tile(16, 4)))
  run_for(edit town, 17 * minute)
  town.toggle_closure(tile(6, 5))
  run_for(edit town, 5 * minute)
  expect summary(town) == ("Waiting for a late load", "rr")
  run_for(edit town, 2 * hour)
  expect summary(town) == ("No seams", "pp") and town.works.returned == 0
}

type Minutes = Int where 0 <= it <= 70

test "whatever else a card says, it gives the slab's seams, and isn't green if there are any" (
  spells: [Minutes; 6],
) {
  set_time_limit(3m)
  var town = town_after(20 * minute)
  for spell in spells {
    town.toggle_closure(tile(8, 5))
    for _ in 0..spell {
      run_for(edit town, minute)
      (card, seams) = (cards_in(town)[0], town.slab(1).seams())
      expect card.status.starts_with(if seams == 1 { "1 seam" } else { "{seams} seams" })
        == (seams > 0)
      if seams > 0 { expect card.mood is :scarred | :strained }
    }
  }
}

test "with no plant in town a slab needs one, unless it has no road either" {
  var town = quiet_afternoon()
  for _, built in copy town.plants { town.clear(built.plot.tiles()[0]) }
  for outline in [plot(17, 3, 3, 4), plot(1, 0, 3, 3)] { _ = town.outline_slab(outline, true) }
  dispatcher.review(edit town)
  expect cards_in(town)[..2].map(card => card.status) == ["Needs a plant", "Needs a road beside it"]
}

test "a start gives its day only if it has a set time, and what was asked only if that differs" {
  now = 23 * hour
  for (starts_at, set_time, text) in [
    (day, none, "00:00"),
    (day + 3, some(day), "00:00 tomorrow"),
    (day + minute, some(day - 15 * minute), "00:01 tomorrow, asked for 23:45"),
    (day - minute, some(day - 15 * minute), "23:59, asked for 23:45"),
    (2 * day + hour, some(day + 22 * hour), "01:00 on day 3, asked for 22:00"),
  ] {
    expect booked_text(starts_at, set_time, now) == "Booked to start at {text}"
  }
}

// How each pour is going, in the words and figures that the page shows.
import shading { Vec2, vec2 }
import ../rules/order { Start }
import ../rules/slab { Slab }
import ../rules/timing { allowed_gap, clock_text, day, drum_units, minute }
import ./forecast
import ./orders
import ./planner
import ./plant
import ./site { Holdup, Site }
import ./town { Town }

pub type Mood = steady | waiting | strained | flawless | scarred

pub type LinkState = poured | rolling | booked | missing

// One load of a chain. `has_seam` is for a seam just before it, whether made or foreseen.
pub data Link { state: LinkState, plant: Int = 0, has_seam: Bool = false }

// What the panel and the map say of a slab. `pause` is how long it's been since the last unit,
// while its pour is begun and unfinished.
pub data Card {
  key id: Int,
  title: Text,
  label_at: Vec2,
  is_players: Bool,
  placed: Int,
  volume: Int,
  pause: Int?,
  mood: Mood,
  status: Text,
  only_plant: Int?,
  could_be_saved: Bool,
  links: List<Link>,
}

pub fn Card.is_finished(self) -> Bool { @placed == @volume }

// Those that are unfinished come first, and then the rest from the newest back.
pub fn cards_in(town: Town) -> List<Card> {
  town.sites
    .map((_, site) => card_for(site, town))
    .sorted_by(card => (card.is_finished(), if card.is_finished() { -card.id } else { card.id }))
}

fn card_for(site: Site, town: Town) -> Card {
  slab = town.slab(site.id)
  pause = if slab.is_finished() {
    none
  } else {
    slab.last_placed_at().map(last => town.now() - last)
  }

  (mood, status) = if slab.is_finished() {
    verdict(slab, site)
  } else {
    with_seams(outlook(site, pause else 0, town), slab.seams())
  }

  Card {
    id: site.id,
    title: site.purpose.title,
    label_at: label_place(site),
    is_players: site.is_players,
    placed: slab.units.size,
    volume: slab.volume,
    pause,
    mood,
    status,
    only_plant: if slab.is_finished() { none } else { town.order_of(site.id).plant },
    could_be_saved: orders.could_any_plant_save(site.id, town),
    links: links_of(site.id, town),
  }
}

// A label is on the slab's southern edge, unless it would hide the truck at the pump there.
fn label_place(site: Site) -> Vec2 {
  to_edge = vec2(0, site.plot.size().y / 2 - 0.2)
  is_gate_south = site.inward() is some(inward) and inward.y < 0
  if is_gate_south { site.plot.center() - to_edge } else { site.plot.center() + to_edge }
}

fn verdict(slab: Slab, site: Site) -> (Mood, Text) {
  paws = if site.prints.is_empty() {
    ""
  } else {
    ", and {site.prints.size.with_noun("paw print", "paw prints")}"
  }

  if slab.seams() == 0 {
    (:flawless, "No seams{paws}")
  } else {
    (:scarred, "{slab.seams().with_noun("seam", "seams")}{paws}")
  }
}

// A pour that has a seam never looks steady again.
fn with_seams(going: (Mood, Text), seams: Int) -> (Mood, Text) {
  if seams == 0 { return going }
  (mood, status) = going
  (
    if mood == :strained { mood } else { :scarred },
    "{seams.with_noun("seam", "seams")} so far. {status}",
  )
}

fn outlook(site: Site, pause: Int, town: Town) -> (Mood, Text) {
  is_running = town.is_running(site.id)
  if site.holdup is some(holdup) {
    only = town.order_of(site.id).plant.map(id => plant.names[id])
    return (if is_running { :strained } else { :waiting }, explain(holdup, only))
  }

  if forecast.must_wait_to_begin(site.id, town) { return (:strained, "Waiting for a late load") }

  chain = forecast.chain_for(site.id, town)
  worst = max(forecast.worst_pause(site.id, town), pause)
  if worst > allowed_gap {
    return (:strained, "Seam ahead: a pause of {minutes(worst)} min")
  }

  if is_running and units_missing(site.id, town) > 0 { return (:strained, "A load is held up") }

  first = chain.first() else return (:waiting, "Waiting for the dispatcher")
  if not town.slab(site.id).is_begun() {
    return (:steady, booked_text(first.pour_at, town.order_of(site.id).set_time(), town.now()))
  }

  (:steady, "Pouring until {clock_text(chain[chain.size - 1].last_unit_at())}")
}

fn booked_text(starts_at: Int, set_time: Int?, now: Int) -> Text {
  asked_for = set_time else return "Booked to start at {clock_text(starts_at)}"
  booked = "Booked to start at {time_text(starts_at, now)}"
  if starts_at < asked_for + minute {
    booked
  } else {
    "{booked}, asked for {clock_text(asked_for)}"
  }
}

// The time of day, and which day if it's a later one.
fn time_text(tick: Int, now: Int) -> Text {
  if tick / day <= now / day { return clock_text(tick) }
  "{clock_text(tick)} {if tick / day == now / day + 1 { "tomorrow" } else { "on day {tick / day + 1}" }}"
}

// `only` is the name of the one plant that may serve the slab, if its order has one.
table explain(holdup: Holdup, only: Str?) -> Text {
  :held        | _          => "On hold"
  :no_road     | _          => "Needs a road beside it"
  :no_plant    | none       => "Needs a plant"
  :no_plant    | some(name) => "Needs the {name} plant"
  :cut_off     | none       => "No open road from a plant"
  :cut_off     | some(name) => "No open road from {name}"
  :too_far     | none       => "Too far: needs a nearer plant"
  :too_far     | some(name) => "Too far from {name}"
  :trucks_busy | _          => "Waiting for trucks"
}

pub fn start_text(start: Start, now: Int) -> Text {
  match start {
    :soon => "As soon as possible"
    :held => "On hold"
    :at(tick) => time_text(tick, now)
  }
}

pub fn plant_text(only: Int?) -> Text {
  if only is some(id) { "{plant.names[id]} only" } else { "Any plant" }
}

// This rounds up, so that a pause which leaves a seam never reads as the 20 minutes that's allowed.
pub fn minutes(ticks: Int) -> Int { ticks.ceil_div(minute) }

// The units that aren't placed, and that no trip is expected to bring.
fn units_missing(id: Int, town: Town) -> Int {
  expected = forecast.chain_for(id, town).sum(trip => Int(trip.units))
  town.slab(id).volume - town.slab(id).units.size - expected
}

fn links_of(id: Int, town: Town) -> List<Link> {
  slab = town.slab(id)
  var links = slab.bands().map(band => Link {
    state: :poured,
    plant: plant.of_truck(band.first.truck),
    has_seam: band.first.has_seam,
  })

  // The truck at the pump is still in the chain, but already has its band, unless a seam will split
  // it.
  chain = forecast.chain_for(id, town)
  pauses = planner.pauses_in(chain, slab.last_placed_at() else chain.first()?.pour_at else 0)
  for i, trip in chain {
    has_band = trip.is_under_way and town.works.loads[trip.truck].trip == slab.units.last()?.trip
    if has_band and pauses[i] <= allowed_gap { continue }

    links.push(Link {
      state: if trip.is_under_way { :rolling } else { :booked },
      plant: trip.plant,
      has_seam: slab.is_begun() and pauses[i] > allowed_gap,
    })
  }

  links + List.filled(units_missing(id, town).ceil_div(drum_units), Link { state: :missing })
}

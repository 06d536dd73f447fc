// What's worth telling the player, and the things that they're invited to try.
import ../rules/slab { Slab }
import ../rules/timing { clock_text }
import ./dog
import ./plant
import ./report
import ./site { Site }
import ./world { World }

pub data News { text: Text, is_good: Bool = false }

pub table Feat | task: Str {
  own_slab     | "Pour a slab of your own"
  own_seam     | "Close roads until a slab gets a seam"
  paw_prints   | "Throw the ball across wet concrete"
  three_sands  | "Get three plants' concrete into one slab"
  five_pours   | "Keep five pours going at once"
  giant        | "Pour an 8 × 8 slab without a seam"
}

// What happened in the tick that's just been played.
pub fn latest(world: World) -> List<News> {
  town = world.town
  var news = town.sites.filter_map((id, site) => slab_news(site, town.slab(id), town.now()))
  for truck in town.trucks {
    if truck.job == :returning
        and truck.since == town.now()
        and town.works.loads[truck.number].units > 0
        and town.site_of(truck) is not none {
      news.push(News { text: "Truck {truck.number} can't pour its load, and is taking it back." })
    }
  }

  for _, site in town.sites {
    if site.prints.size == 1 and has_fresh_print(site, town.now()) {
      news.push(News { text: "{dog.name} is in the wet concrete of {site.name()}!" })
    }
  }

  if town.roadworks is some(roadworks) and roadworks.since == town.now() {
    news.push(News {
      text: "The council has dug up a road until {clock_text(roadworks.until)}. Draw a way round!",
    })
  }

  news
}

fn slab_news(site: Site, slab: Slab, now: Int) -> News? {
  if slab.last_placed_at() != now { return none }
  if has_fresh_seam(slab, now) {
    pause = report.minutes(now - slab.units[slab.units.size - 2].placed_at)
    return News { text: "{site.name()} has a seam, after a pause of {pause} minutes." }
  }

  if site.is_players and is_flawless(slab) {
    News { text: "{site.name()} is finished without a seam.", is_good: true }
  } else {
    none
  }
}

fn has_fresh_seam(slab: Slab, now: Int) -> Bool {
  slab.units.last() is some(unit) and unit.placed_at == now and unit.has_seam
}

fn has_fresh_print(site: Site, now: Int) -> Bool { site.prints.last()?.made_at == now }

fn is_flawless(slab: Slab) -> Bool { slab.is_finished() and slab.seams() == 0 }

// Whether the tick that's just been played has done a feat. A seam counts only if the player has
// closed a road since that slab was begun.
pub fn Feat.is_done(self, world: World) -> Bool {
  town = world.town
  if self == :five_pours {
    return town.sites.count((id, _) => town.is_running(id) and town.slab(id).is_begun()) >= 5
  }

  town.sites.any((id, site) => {
    slab = town.slab(id)
    match self {
      :own_slab => site.is_players and slab.is_finished()
      :own_seam =>
        has_fresh_seam(slab, town.now()) and world.closed_road_at >= slab.units[0].mixed_at
      :paw_prints => world.dog.is_after_ball and has_fresh_print(site, town.now())
      :three_sands => slab.last_placed_at() == town.now()
        and Set.of(slab.units.map(unit => plant.of_truck(unit.truck))).size >= 3
      :giant => site.plot.width == 8 and site.plot.height == 8 and is_flawless(slab)
      :five_pours => false
    }
  })
}

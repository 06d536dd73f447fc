// The town's dog, who roams, swims, chases a ball, and can't always resist wet concrete.
import math { tau }
import random { Rng }
import shading { Vec2, direction, vec2 }
import ../rules/timing { minute }
import ./grid { Tile }
import ./site { PawPrint }
import ./spread { Spread }
import ./town { Town }

pub const name = "Biscuit"

// Concrete takes a print for this long after it's placed.
const soft_time = 75 * minute

const stride: F32 = 0.19
const patience = 70 * minute

// The dog runs to `goal` from the tick `sets_off_at`. `was_at` is where it was a tick ago.
pub data Dog {
  at: Vec2,
  was_at: Vec2,
  facing: Vec2 = vec2(1, 0),
  goal: Vec2,
  sets_off_at: Int = 0,
  is_after_ball: Bool = false,
}

pub fn Dog.new(at: Vec2) -> Dog { Dog { at, was_at: at, goal: at } }

pub fn Dog.throw_ball(edit self, to: Vec2, now: Int) {
  (@goal, @sets_off_at, @is_after_ball) = (to, now, true)
}

pub fn Dog.step(edit self, edit town: Town, edit rng: Rng) {
  @was_at = @at
  if town.now() < @sets_off_at { return }
  if (@goal - @at).length() < stride * 2 or town.now() > @sets_off_at + patience {
    @is_after_ball = false
    @sets_off_at = town.now() + rng.between(6, 30) * minute
    @goal = next_goal(@at, town, edit rng)
    return
  }

  // It weaves a little, and always turns the same way to get round a building.
  weave = (F32(town.now() % 1000) * 0.3).sin() * 0.4
  wish = (@goal - @at).normalize_or_zero().rotate(direction(weave))
  turns = List.filled_by(16, k => wish.rotate(direction(F32(k) / 16 * tau)))
  @facing = turns.first_where(
    turn => can_walk(@at + turn * stride, town) and can_walk(@at + turn * 0.4, town)
  ) else wish
  @at += @facing * stride
  @leave_print(edit town)
}

fn can_walk(at: Vec2, town: Town) -> Bool {
  town.land.at(Tile.under(at)) != :built or town.site_at(Tile.under(at)) is not none
}

fn next_goal(from: Vec2, town: Town, edit rng: Rng) -> Vec2 {
  if rng.chance(0.16) and far_side_of_pour(from, town) is some(goal) and can_walk(goal, town) {
    return goal
  }

  // It stays off the pours otherwise, and drifts back toward the middle of town.
  middle = vec2(F32(grid.columns), F32(grid.rows)) / 2
  goal = from.mix(middle, 0.12) + direction(F32(rng.float()) * tau) * F32(rng.between(2, 6))
  way = List.filled_by(20, k => from.mix(goal, F32(k + 1) / 20))
  is_trespass = not is_on_pour(from, town) and way.any(at => is_on_pour(at, town))
  if is_trespass or not can_walk(goal, town) { from } else { goal }
}

fn is_on_pour(at: Vec2, town: Town) -> Bool {
  town.site_at(Tile.under(at)) is some(id) and town.is_running(id)
}

// A point that can only be reached by way of the nearest pour's freshest concrete.
fn far_side_of_pour(from: Vec2, town: Town) -> Vec2? {
  pours = town.sites.values().filter(site => town.is_pouring_at(site.id))
  nearest = try pours.min_by(site => (site.plot.center() - from).length().to_int_clamped(0, 99))
  slab = town.slab(nearest.id)
  fresh = Spread.of(nearest).front_at(F32(slab.units.size) / F32(slab.volume), 0)
  fresh + (fresh - from).normalize_or_zero() * 3
}

fn Dog.leave_print(self, edit town: Town) {
  paw = @at + @facing.perpendicular() * (if town.now() % 2 == 0 { 0.075 } else { -0.075 })
  id = town.site_at(Tile.under(paw)) else return
  if is_soft(paw, id, town) {
    town.sites[id].prints.push(PawPrint { at: paw, facing: @facing, made_at: town.now() })
  }
}

fn is_soft(at: Vec2, site: Int, town: Town) -> Bool {
  (spread, slab) = (Spread.of(town.sites[site]), town.slab(site))
  number = (spread.share_at(at) * F32(slab.volume)).to_int_clamped(0, slab.volume - 1)
  unit = slab.units.get(number) else return false
  spread.distance_to(at) < -0.06 and town.now() - unit.placed_at <= soft_time
}

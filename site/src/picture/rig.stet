// Where each truck is drawn. The town moves trucks from tile to tile, and a rig glides after its
// truck, which rounds off the corners.
import math { pi, tau }
import shading { Vec2, direction, exp, mix, modulo, saturate, vec2 }
import ../rules/timing { loading_time, ticks_per_tile }
import ../town/town { Town }
import ../town/truck { Truck }
import ./stage { Pose }
import ./yard

// Trucks keep to the right, this far from the middle of the road.
const lane: F32 = 0.2

// How many ticks a rig lags by.
const lag: F32 = 1.3

// `spin` counts the turns of the drum.
pub data Rig { at: Vec2, angle: F32, spin: F32 = 0 }

pub fn Rig.pose(self) -> Pose { Pose { at: @at, facing: direction(@angle) } }

pub fn Rig.at_pose(pose: Pose) -> Rig {
  Rig { at: pose.at, angle: pose.facing.y.atan2(pose.facing.x) }
}

pub fn Rig.follow(edit self, target: Pose, ticks: F32, turns_a_tick: F32) {
  share = 1 - exp(-ticks / lag)
  @at = @at.mix(target.at, share)
  @angle += (modulo(Rig.at_pose(target).angle - @angle + pi, tau) - pi) * share
  @spin = modulo(@spin + turns_a_tick * ticks, 1)
}

// Where a truck should be, when `fraction` of the present tick has passed.
pub fn target_of(truck: Truck, town: Town, fraction: F32) -> Pose {
  lot = yard.pose_of(town.plants[truck.plant])
  elapsed = F32(town.now() - truck.since) + fraction
  match truck.job {
    :parked => in_yard(lot, way_in(truck.stall), 99)
    :loading => in_yard(lot, way_out(truck.stall), elapsed)
    :washing => in_yard(lot, way_in(truck.stall), elapsed)
    :delivering | :returning => on_road(truck, lot, fraction)
    :pouring => at_pump(truck, town) else on_road(truck, lot, fraction)
  }
}

fn on_road(truck: Truck, lot: Pose, fraction: F32) -> Pose {
  (from, to) = (if truck.progress == 0 { truck.behind } else { truck.tile }, truck.next)
  facing = (to.center() - from.center()).normalize() else lot.facing

  // Where it goes next isn't known yet, so it's shown making the move of the tick just past.
  ticks = F32(truck.progress) - (if truck.is_held_up { 0 } else { 1 - fraction })
  Pose { at: truck.tile.center(), facing }.moved(ticks / F32(ticks_per_tile), lane)
}

// A truck pulls in alongside the slab, with its chute next to the pump.
fn at_pump(truck: Truck, town: Town) -> Pose? {
  inward = try (try town.site_of(truck)).inward()
  came_by = truck.tile.center() - truck.behind.center()
  facing = inward.perpendicular() * (if inward.perpendicular().dot(came_by) < 0 { -1 } else { 1 })
  Pose { at: truck.tile.center() + inward * 0.27 + facing * 0.45, facing }
}

// A place in the yard's frame that a truck reaches at a tick, and which way it faces there.
data Waypoint { tick: F32, at: Vec2, angle: F32 }

// The truck is under the hopper between these ticks of its loading.
const filling_starts: F32 = 14
const filling_ends: F32 = 26

pub fn is_filling(truck: Truck, now: Int) -> Bool {
  truck.job == :loading and filling_starts <= F32(now - truck.since) <= filling_ends
}

fn way_out(stall: Int) -> [Waypoint; 7] {
  home = yard.stall(stall)
  [
    Waypoint { tick: 0, at: home, angle: -pi / 2 },
    Waypoint { tick: 4, at: vec2(home.x, 0.3), angle: -pi / 2 - 0.3 * F32(stall) },
    Waypoint { tick: 9, at: vec2(-0.7, -0.55), angle: -pi / 2 },
    Waypoint { tick: filling_starts - 1, at: yard.bay, angle: 0 },
    Waypoint { tick: filling_ends, at: yard.bay, angle: 0 },
    Waypoint { tick: 31, at: vec2(1.3, -0.7), angle: 0.6 },
    Waypoint { tick: F32(loading_time), at: vec2(2.4, -0.4), angle: 0 },
  ]
}

// The truck drives past its stall, and reverses in.
fn way_in(stall: Int) -> [Waypoint; 4] {
  home = yard.stall(stall)
  [
    Waypoint { tick: 0, at: vec2(2.3, -0.5), angle: -pi },
    Waypoint { tick: 3, at: vec2(1.6, -0.3), angle: -pi - 0.3 },
    Waypoint { tick: 9, at: vec2(home.x, -0.1), angle: -pi / 2 - 0.3 },
    Waypoint { tick: 15, at: home, angle: -pi / 2 },
  ]
}

fn in_yard(lot: Pose, way: [Waypoint], tick: F32) -> Pose {
  leg = way.find_where(point => point.tick > tick) else way.size - 1
  (from, to) = (way[leg - 1], way[leg])
  share = saturate((tick - from.tick) / (to.tick - from.tick))
  at = from.at.mix(to.at, share)
  Pose {
    at: lot.point(at.x, at.y),
    facing: direction(mix(from.angle, to.angle, share)).rotate(lot.facing),
  }
}

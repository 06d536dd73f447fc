// Closes roads and opens them again, for the player and for the council.
part of town

// A road that the council has closed, which nobody else can open.
pub data Roadworks { tile: Tile, since: Int, until: Int }

pub fn Town.toggle_closure(edit self, tile: Tile) {
  if @roadworks?.tile == tile { fail Refusal.roadworks }
  match @land.at(tile) {
    :road => @set_cover(tile, :closed_road)
    :closed_road => @set_cover(tile, :road)
    else => return
  }
}

pub fn Town.start_roadworks(edit self, tile: Tile, until: Int) {
  @set_cover(tile, :closed_road)
  @roadworks = Roadworks { tile, since: @now(), until }
}

// Opens the road again, if it's time.
pub fn Town.finish_roadworks(edit self) {
  if @roadworks is some(roadworks) and @now() >= roadworks.until {
    @set_cover(roadworks.tile, :road)
    @roadworks = none
  }
}

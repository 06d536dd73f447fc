// The dispatcher's board.
import ../rules/timing { clock_text, hour }
import ../town/board_layout { span }
import ./game

fn percent(ticks: Int) -> F64 { F64(ticks) * 100.0 / F64(span) }

pub view Board() {
  live now = game.world.town.now()
  live marks =
    List.filled_by(3, k => (@now / hour + 1 + k) * hour).filter(mark => mark - @now < span)

  <section aria-label="The dispatcher's board">
    <h2>
      "Trucks"
      <small class="legend plant-0">
        <i class="leg-load"></i>
        "load"
        <i class="leg-drive"></i>
        "drive"
        <i class="leg-pour"></i>
        "pour"
        <i class="leg-wash"></i>
        "wash"
      </small>
    </h2>
    <div class="board" role="img" aria-label="The trips that each truck is booked for">
      for mark in @marks {
        <span class="mark" style.left="{percent(mark - @now)}%">{clock_text(mark)}</span>
      }
      for row in game.board {
        <div class="lane plant-{row.plant}">
          <b>{row.truck}</b>
          for i, bar in row.bars key i {
            <i
              class="leg-{bar.leg.name}"
              style.left="{percent(bar.from)}%"
              style.width="{percent(bar.to - bar.from)}%"
            >
              if bar.leg == :pour { {bar.slab} }
              if bar.leg == :stuck { "cut off by a closure" }
            </i>
          }
        </div>
      }
    </div>
  </section>
}

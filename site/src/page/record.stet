// The record of one slab: a ticket for each load that went into it.
import fields { Fields }
import extra/data_table { Table, column }
import ../rules/slab { Band }
import ../rules/timing { clock_text }
import ../town/plant
import ../town/report
import ./game

// `age` is how old the concrete was when it was first poured. That and `pause` are in minutes.
data Ticket {
  load: Int,
  truck: Int,
  units: Int,
  poured: Text,
  age: Int,
  pause: Int,
  has_seam: Bool,
}

Ticket is Fields

fn ticket_for(band: Band, load: Int) -> Ticket {
  Ticket {
    load,
    truck: band.first.truck,
    units: band.units,
    poured: clock_text(band.first.placed_at),
    age: report.minutes(band.first.placed_at - band.first.mixed_at),
    pause: report.minutes(band.pause),
    has_seam: band.first.has_seam,
  }
}

pub view Record(id: Int) {
  live bands = game.world.town.works.slabs.get(id)?.bands() else []
  live tickets = List.filled_by(@bands.size, k => ticket_for(@bands[k], k + 1))
  live returned = game.world.town.sites.get(id)?.returned else 0
  live columns = [
    column("load", "#", sortable: false, width: 48),
    column("truck", "Truck", sortable: false, width: 48),
    column("units", "m³", sortable: false, width: 48),
    column("poured", "Poured", sortable: false, width: 48, numeric: true),
    column("age", "Age", sortable: false, width: 48),
    column("pause", "Pause", sortable: false, width: 68),
  ]
  live table = data_table.table(@tickets, ticket => "{ticket.load}", @columns, is_paged: false)

  <div class="record">
    <Table
      table={@table}
      label="Loads"
      empty="Nothing has been poured yet."
      cards={false}
      cell={Cell}
    />
    <small>
      "Ages and pauses are in minutes."
      if @returned > 0 { " {@returned} m³ couldn't be poured, and went back." }
    </small>
  </div>
}

view Cell(ticket: Ticket, field: Text) {
  match field {
    "load" => "{ticket.load}"
    "truck" => <span class="truck plant-{plant.of_truck(ticket.truck)}">{ticket.truck}</span>
    "units" => "{ticket.units}"
    "poured" => "{ticket.poured}"
    "age" => "{ticket.age}"
    else => if ticket.has_seam {
      <strong class="late">"seam {ticket.pause}"</strong>
    } else {
      {ticket.pause}
    }
  }
}

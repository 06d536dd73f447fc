// The dispatcher says who gets trucks, and in what order. A slab is booked round those before it:
//
// 1. Running pours, oldest first. Each keeps its bookings unless they're strained.
// 2. Rescues, for running pours that have a seam ahead.
// 3. Slabs that are waiting for a set time, earliest first and then by number.
// 4. After an undo, any other slab that it brought back, if that can have its old bookings.
// 5. All the rest, by number.
import ../rules/diary { Trip }
import ../rules/timing { indefinitely, minute }
import ./booking
import ./drivers
import ./forecast
import ./queue
import ./set_starts
import ./survey
import ./town { Change, Town }

const retry_time = 5 * minute

// The `slabs` that are still to be served once the running pours have been, in turn. If the town
// `is_shaken`, by a change or by a truck's new times, they've had to give up their bookings. Those
// with a set time had been `promised` some, which `is_binding` if nothing is late, and no road,
// plant or order has changed.
data Waiting { slabs: List<Int>, is_shaken: Bool, promised: Map<Int, List<Trip>>, is_binding: Bool }

// Moves the town on by one tick.
pub fn step(edit town: Town) {
  review(edit town)
  town.works.tick()
  drivers.step(edit town)
}

// The bookings are looked over once a minute, and whenever something has changed.
pub fn review(edit town: Town) {
  change = survey.update(edit town)
  if change == :nothing and town.now() % minute != 0 { return }
  settle_queues(change, edit town)
  waiting = serve_running_pours(change, edit town)
  serve_set_starts(waiting, edit town)
  serve_the_rest(waiting, edit town)
}

// The same, once slabs have been brought back and surveyed. `old_chains` has the bookings of those
// that would otherwise come last.
pub fn review_after_undo(old_chains: Map<Int, List<Trip>>, edit town: Town) {
  settle_queues(:ground, edit town)
  waiting = serve_running_pours(:ground, edit town)
  serve_set_starts(waiting, edit town)
  for id, chain in old_chains { _ = booking.book_as_before(id, chain, edit town) }
  serve_the_rest(waiting, edit town)
}

// Whether a slab only gets the trucks that running pours and set starts leave.
pub fn comes_last(slab: Int, town: Town) -> Bool {
  not town.is_running(slab) and town.order_of(slab).set_time() is none
}

// Who gives way at a pump is judged by the running pours alone, so only those are booked on trial.
fn settle_queues(change: Change, edit town: Town) {
  queue.let_older_loads_first(edit town, tried => {
    var trial = copy tried
    _ = serve_running_pours(change, edit trial)
    trial
  })
}

fn serve_running_pours(change: Change, edit town: Town) -> Waiting {
  retimed = forecast.update(edit town)
  is_shaken = change != :nothing or not retimed.is_empty()
  unfinished = town.sites.keys().filter(id => not town.slab(id).is_finished())
  running = unfinished.filter(id => town.is_running(id))
  waiting = unfinished
    .filter(id => not town.is_running(id))
    .sorted_by(id => (town.order_of(id).set_time() else indefinitely, id))
  strained = running.filter(
    id => retimed.has(id)
      or booking.is_strained(id, town)
      or (is_shaken and forecast.is_seam_ahead(id, town))
  )

  promised = set_starts.bookings_of(waiting, town)
  if is_shaken {
    for id in waiting { town.works.cancel(id) }
  }

  for id in strained { booking.book_rest(id, edit town) }
  if is_shaken { send_spares(running, edit town) }

  // The trucks of a slab that's been cleared are retimed too, but they aren't late.
  is_binding = change != :supply and not town.sites.any((id, _) => retimed.has(id))
  Waiting { slabs: waiting, is_shaken, promised, is_binding }
}

// This comes after every running pour has its bookings, so that a rescue takes nothing that one of
// them needs. A rescue can free trucks, so the others then get another look.
fn send_spares(running: [Int], edit town: Town) {
  loop {
    var is_any_saved = false
    for id in running {
      if booking.save_seam(id, edit town) { is_any_saved = true }
    }

    if not is_any_saved { return }
  }
}

fn serve_set_starts(waiting: Waiting, edit town: Town) {
  if waiting.is_shaken {
    set_starts.book(waiting.promised, waiting.is_binding, edit town)
  }
}

// Each slab that's still unbooked is tried, though only now and then while nothing changes.
fn serve_the_rest(waiting: Waiting, edit town: Town) {
  if not waiting.is_shaken and town.now() % retry_time != 0 { return }
  unbooked = waiting.slabs.filter(id => town.works.shortfall(id) > 0)
  for id in unbooked { booking.book_pour(id, edit town) }
}

part of days

// A sound day's samples are in order, and on that day.
pub proof fn stays_in_its_day(day: Day, layout: Layout) {
  require day.is_sound(layout)
  claim times.is_rising(day.moments(layout.grid))
  claim every moment in day.moments(layout.grid) { times.is_on_day(moment, day.number) }

  stays_in_its_slots(day.stretches, layout.grid, layout.grid.first_slot(day.number))
}

proof fn stays_in_its_slots(stretches: [Stretch], grid: Grid, first_slot: Int) {
  spec last_slot = first_slot + slots_in(stretches) - 1
  claim times.is_rising(moments_in(stretches, grid, first_slot))
  claim every moment in moments_in(stretches, grid, first_slot) {
    first_slot * grid.step <= moment - grid.phase <= last_slot * grid.step
  }

  if stretches.size > 0 {
    stays_in_its_slots(stretches[..stretches.size - 1], grid, first_slot)
  }
}

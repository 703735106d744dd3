part of days

// A sound day's samples are in order, and on that day.
pub proof fn stays_in_its_day(day: Day, layout: Layout) {
  require day.is_sound(layout)
  claim times.is_rising(day.moments(layout.grid))
  claim every moment in day.moments(layout.grid) { times.is_on_day(moment, day.number) }

  stays_in_its_slots(day.stretches, layout.grid, layout.grid.first_slot(day.number))
}

proof fn stays_in_its_slots(stretches: [Stretch], grid: Grid, first_slot: Int) {
  spec last_slot = first_slot + slots_in(stretches) - 1
  claim times.is_rising(moments_in(stretches, grid, first_slot))
  claim every moment in moments_in(stretches, grid, first_slot) {
    first_slot * grid.step <= moment - grid.phase <= last_slot * grid.step
  }

  if stretches.size > 0 {
    stays_in_its_slots(stretches[..stretches.size - 1], grid, first_slot)
  }
}

// A stretch that ends on a whole stride can take in one that's like it, and gains just its samples.
proof fn carries_on(last: Stretch, next: Stretch, both: Stretch) {
  require last.content == next.content and next.content == both.content
  require last.stride == next.stride and next.stride == both.stride
  require last.size % last.stride == 0, both.size == last.size + next.size
  claim both.flags() == last.flags() + next.flags()
  claim every grid: Grid {
    every start: Int {
      both.moments(grid, start) == last.moments(grid, start) + next.moments(grid, start + last.size)
    }
  }

  prove both.sample_count() == last.sample_count() + next.sample_count()
  prove every grid: Grid {
    every start: Int {
      both.moments(grid, start) == last.moments(grid, start) + next.moments(grid, start + last.size)
    }
  } by {
    joined_slots(last.sample_count(), next.sample_count(), last.stride, grid, start)
  }
}

proof fn joined_slots(count: Int, more: Int, stride: Int, grid: Grid, start: Int) {
  require count >= 0, more >= 0
  claim spaced(count + more, stride, grid, start)
    == spaced(count, stride, grid, start) + spaced(more, stride, grid, start + count * stride)

  spec whole = spaced(count + more, stride, grid, start)
  spec rest = spaced(more, stride, grid, start + count * stride)
  prove every k in 0..more { whole[count + k] == rest[k] }
}

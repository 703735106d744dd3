// Series for the tests of several modules to share.
import math { tau }
import random
import ./metrics
import ./numbers { Value }
import ./times { Step, Time }

// Five days of traffic, every ten minutes, with an outage at noon on the third.
pub fn traffic() -> metrics.Series {
  var rng = random.new(8)
  moments: List<Time> = List.filled_by(5 * 144, i => i * 600)
  values: List<Value> = moments.map(moment => {
    level = 1000.0 - 500.0 * (tau * F64(moment) / F64(times.day)).cos()
    is_out = 60 * times.hour <= moment < 61 * times.hour
    (if is_out { 20.0 * rng.float() } else { level + 30.0 * rng.normal() }).to_int_clamped(0, 5000)
  })

  metrics.Series { name: "requests", moments, values }
}

// Two weeks of orders by the hour, in office hours, and at weekends in the evening.
pub fn orders() -> metrics.Series {
  var rng = random.new(9)
  moments: List<Time> = List.filled_by(14 * 24, i => i * times.hour)
  values: List<Value> = List.filled_by(14 * 24, i => {
    opens = if times.weekday_of(i / 24) < 5 { 9 } else { 15 }
    if opens <= i % 24 < opens + 8 {
      List.filled_by(20, _ => Int(rng.chance(0.1))).sum()
    } else {
      0
    }
  })

  metrics.Series { name: "orders", moments, values }
}

// The pieces that generated series are made of.
pub type Piece =
  | gap(u8)
  | flat(u8, u8)
  | plateau(u8, Power)
  | noisy(u8, u8)
  | rare(u8, u8)
  | wild(Value)

pub type Power = Int where 0 <= it <= 14

pub table Pace | step: Step {
  second       | 1
  minute       | 60
  odd          | 4099
  hourly       | times.hour
  daily        | times.day
  monthly      | 30 * times.day + 1
}

pub fn made_of(pieces: [Piece], pace: Pace, start: i32, is_count: Bool) -> metrics.Series {
  var series = metrics.Series { name: "x" }, moment = Int(start), rng = random.new(start)
  for piece in pieces {
    values: List<Int> = match piece {
      :gap(size) => {
        moment += pace.step * size
        []
      }
      :flat(size, level) => List.filled(size, Int(level))
      :plateau(size, power) => List.filled(size, Int(10).pow(power))
      :noisy(size, level) => List.filled_by(size, _ => 4 * Int(level) + rng.below(Int(level) + 2))
      :rare(size, level) =>
        List.filled_by(4 * Int(size), _ => Int(rng.chance(0.2)) * rng.between(1, Int(level) + 1))
      :wild(value) => [if is_count { value.abs() % 100_000_000_000_001 } else { value }]
    }

    for value in values {
      series.moments.push(moment)
      series.values.push(value)
      moment += pace.step
    }
  }

  series
}

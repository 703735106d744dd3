// Series and helpers for the tests of several modules to share.
import math { tau }
import random
import ./metrics
import ./numbers { Value }
import ./times { Step, Time }

pub const monday = 1_767_571_200  // 2026-01-05

// A drawn step, in minutes.
pub type Minutes = Int where 5 <= it <= 15

pub fn number(cell: Str) -> Int { cell.to_int() else panic("the cell is a whole number") }

// Returns a series with a sample at each of the moments, which `value_at` is given in order.
pub fn series_at(name: Str, moments: [Time], value_at: fn(Int) -> Int) -> metrics.Series {
  metrics.Series { name, moments, values: moments.map(moment => value_at(moment)) }
}

// The same, at each step in the first `length` seconds of 1970.
pub fn series_every(
  name: Str,
  step: Step,
  length: Int,
  value_at: fn(Int) -> Int,
) -> metrics.Series {
  series_at(name, List.filled_by(length.ceil_div(step), i => i * step), value_at)
}

// Five days of traffic, every ten minutes, with an outage at noon on the third.
pub fn traffic() -> metrics.Series {
  var rng = random.new(8)
  series_every("requests", 600, 5 * times.day, moment => {
    level = 1000.0 - 500.0 * (tau * F64(moment) / F64(times.day)).cos()
    is_out = 60 * times.hour <= moment < 61 * times.hour
    (if is_out { 20.0 * rng.float() } else { level + 30.0 * rng.normal() }).to_int_clamped(0, 5000)
  })
}

// Two weeks of orders by the hour, in office hours, and at weekends in the evening.
pub fn orders() -> metrics.Series {
  var rng = random.new(9)
  series_every("orders", times.hour, 2 * times.week, moment => {
    opens = if times.weekday_of(moment / times.day) < 5 { 9 } else { 15 }
    if opens <= times.hour_of(moment) < opens + 8 {
      List.filled_by(20, _ => Int(rng.chance(0.1))).sum()
    } else {
      0
    }
  })
}

// The pieces that generated series are made of.
pub type Piece =
  | gap(u8)
  | flat(u8, u8)
  | plateau(u8, Power)
  | noisy(u8, u8)
  | rare(u8, u8)
  | wild(Value)

pub type Power = Int where 0 <= it <= 14

pub table Pace | step: Step {
  second       | 1
  minute       | 60
  odd          | 4099
  hourly       | times.hour
  daily        | times.day
  monthly      | 30 * times.day + 1
}

pub fn made_of(pieces: [Piece], pace: Pace, start: i32, is_count: Bool) -> metrics.Series {
  var series = metrics.Series { name: "x" }, moment = Int(start), rng = random.new(start)
  for piece in pieces {
    values: List<Int> = match piece {
      :gap(size) => {
        moment += pace.step * size
        []
      }
      :flat(size, level) => List.filled(size, Int(level))
      :plateau(size, power) => List.filled(size, Int(10).pow(power))
      :noisy(size, level) => List.filled_by(size, _ => 4 * Int(level) + rng.below(Int(level) + 2))
      :rare(size, level) =>
        List.filled_by(4 * Int(size), _ => Int(rng.chance(0.2)) * rng.between(1, Int(level) + 1))
      :wild(value) => [if is_count { value.abs() % 100_000_000_000_001 } else { value }]
    }

    for value in values {
      series.moments.push(moment)
      series.values.push(value)
      moment += pace.step
    }
  }

  series
}

// Two weeks of sessions by the quarter hour, with one wild reading, and a surge on the sixth day.
pub const sessions: List<Int> = [
  62, 58, 61, 64, 62, 65, 66, 65, 65, 69, 71, 69, 70, 75, 71, 71, 78, 70, 75, 70, 73, 78, 77, 73,
  74, 75, 72, 76, 79, 71, 70, 74, 73, 76, 72, 71, 70, 68, 70, 66, 70, 67, 67, 64, 62, 67, 63, 63,
  60, 64, 59, 55, 58, 56, 50, 53, 54, 53, 50, 48, 50, 46, 51, 47, 45, 45, 45, 45, 44, 45, 46, 46,
  43, 43, 44, 45, 46, 42, 50, 45, 51, 45, 46, 48, 49, 49, 52, 48, 55, 52, 57, 54, 53, 58, 63, 59,
  60, 60, 60, 61, 61, 62, 66, 70, 69, 69, 70, 68, 71, 70, 74, 75, 75, 74, 76, 73, 74, 74, 73, 73,
  73, 74, 71, 79, 75, 74, 75, 73, 74, 73, 73, 67, 73, 70, 70, 69, 68, 69, 65, 66, 63, 63, 67, 65,
  61, 61, 58, 53, 57, 55, 52, 49, 55, 53, 52, 49, 49, 51, 47, 48, 45, 47, 44, 45, 45, 47, 46, 44,
  45, 45, 45, 43, 47, 46, 46, 51, 46, 49, 45, 52, 48, 48, 50, 50, 50, 55, 56, 55, 55, 58, 57, 58,
  62, 59, 60, 64, 63, 63, 65, 66, 66, 69, 70, 72, 68, 71, 72, 68, 71, 74, 70, 75, 77, 72, 78, 82,
  74, 74, 74, 69, 72, 76, 73, 75, 73, 72, 73, 69, 71, 70, 67, 65, 66, 72, 69, 67, 63, 63, 62, 63,
  61, 55, 60, 59, 55, 54, 55, 52, 53, 52, 50, 48, 54, 47, 49, 47, 47, 43, 44, 43, 48, 44, 43, 47,
  46, 48, 46, 45, 44, 49, 46, 45, 47, 47, 51, 54, 49, 52, 49, 51, 51, 54, 55, 56, 55, 57, 57, 60,
  59, 61, 64, 62, 67, 60, 64, 69, 67, 66, 68, 73, 74, 69, 71, 71, 76, 73, 75, 75, 74, 74, 77, 75,
  73, 75, 72, 75, 74, 72, 70, 78, 73, 76, 70, 72, 74, 71, 68, 64, 65, 68, 67, 66, 64, 63, 63, 61,
  61, 60, 56, 59, 60, 60, 55, 53, 50, 53, 53, 48, 51, 48, 46, 48, 46, 45, 45, 45, 43, 50, 48, 43,
  46, 45, 45, 49, 47, 44, 45, 43, 48, 48, 48, 48, 49, 51, 55, 52, 52, 54, 56, 58, 58, 57, 60, 58,
  57, 60, 63, 60, 67, 65, 67, 66, 65, 68, 70, 68, 71, 69, 69, 70, 74, 71, 75, 74, 73, 75, 79, 77,
  77, 74, 72, 77, 77, 75, 75, 75, 73, 72, 74, 72, 67, 70, 69, 65, 71, 71, 63, 66, 63, 63, 61, 61,
  63, 60, 57, 56, 54, 55, 52, 56, 48, 52, 49, 49, 48, 47, 50, 50, 44, 44, 49, 49, 47, 41, 47, 43,
  46, 43, 45, 44, 46, 44, 46, 44, 47, 47, 53, 50, 45, 50, 54, 51, 51, 53, 57, 57, 59, 55, 57, 57,
  60, 62, 60, 64, 68, 63, 65, 67, 68, 65, 71, 70, 70, 71, 76, 70, 73, 73, 76, 75, 76, 75, 80, 75,
  75, 74, 76, 74, 75, 77, 75, 73, 75, 73, 75, 72, 71, 69, 71, 70, 69, 66, 68, 64, 62, 63, 67, 59,
  59, 58, 59, 57, 55, 55, 58, 50, 182, 184, 181, 187, 49, 51, 49, 48, 48, 47, 48, 47, 42, 44, 46,
  47, 44, 44, 43, 46, 46, 46, 44, 48, 47, 46, 49, 50, 45, 51, 51, 50, 50, 52, 55, 53, 53, 59, 57,
  60, 55, 62, 63, 65, 62, 63, 66, 67, 67, 66, 71, 70, 71, 68, 71, 72, 72, 71, 72, 71, 75, 78, 74,
  81, 78, 78, 76, 75, 72, 74, 73, 74, 73, 74, 72, 67, 70, 70, 70, 67, 66, 69, 66, 69, 65, 65, 61,
  63, 57, 58, 56, 57, 55, 54, 55, 50, 52, 54, 50, 49, 49, 47, 47, 47, 46, 45, 44, 46, 42, 46, 44,
  48, 47, 46, 45, 45, 45, 45, 42, 47, 49, 48, 52, 50, 48, 47, 51, 51, 55, 54, 58, 55, 55, 54, 59,
  62, 60, 62, 60, 63, 65, 67, 67, 65, 65, 69, 68, 70, 72, 70, 72, 71, 74, 72, 74, 76, 77, 74, 77,
  76, 75, 76, 75, 75, 74, 73, 72, 72, 72, 70, 71, 75, 69, 72, 68, 67, 72, 65, 70, 63, 62, 62, 62,
  60, 60, 60, 58, 57, 55, 54, 55, 50, 54, 51, 53, 49, 49, 50, 51, 45, 46, 49, 46, 46, 47, 46, 46,
  47, 46, 46, 44, 42, 44, 49, 46, 48, 47, 47, 49, 48, 46, 51, 54, 53, 55, 53, 55, 56, 59, 59, 54,
  61, 59, 61, 59, 64, 64, 64, 67, 69, 70, 71, 71, 69, 68, 72, 71, 75, 73, 75, 71, 75, 73, 74, 75,
  76, 75, 74, 75, 73, 74, 77, 72, 71, 69, 72, 74, 73, 73, 72, 67, 71, 67, 64, 66, 69, 64, 65, 61,
  60, 59, 58, 60, 60, 54, 55, 54, 53, 54, 53, 53, 50, 52, 50, 49, 44, 44, 45, 47, 49, 47, 42, 44,
  47, 42, 42, 48, 48, 44, 45, 46, 47, 48, 50, 47, 47, 52, 49, 49, 55, 52, 56, 53, 52, 57, 55, 59,
  59, 59, 56, 61, 65, 63, 62, 66, 70, 67, 70, 66, 69, 71, 72, 72, 72, 74, 74, 73, 74, 4294967295,
  77, 71, 77, 75, 77, 74, 76, 72, 79, 74, 71, 72, 73, 69, 71, 70, 68, 73, 70, 66, 68, 67, 65, 66,
  61, 62, 60, 58, 62, 59, 56, 60, 56, 56, 56, 52, 51, 55, 52, 47, 47, 47, 48, 46, 46, 47, 43, 50,
  46, 46, 45, 45, 46, 45, 47, 45, 44, 46, 49, 46, 49, 50, 47, 53, 50, 49, 51, 52, 51, 54, 53, 56,
  57, 58, 58, 59, 59, 62, 61, 63, 64, 64, 66, 73, 68, 70, 72, 68, 76, 74, 71, 72, 70, 71, 78, 76,
  74, 75, 75, 76, 73, 77, 74, 73, 73, 74, 71, 73, 72, 72, 72, 74, 73, 71, 68, 71, 65, 66, 62, 65,
  65, 58, 63, 61, 60, 57, 56, 58, 57, 55, 51, 53, 50, 50, 52, 53, 49, 50, 47, 41, 45, 47, 49, 47,
  42, 45, 44, 43, 41, 43, 45, 48, 45, 44, 48, 47, 46, 51, 49, 52, 49, 49, 50, 49, 53, 54, 59, 55,
  62, 59, 59, 57, 62, 60, 64, 65, 62, 67, 66, 72, 66, 66, 66, 71, 75, 72, 70, 73, 74, 75, 74, 75,
  73, 75, 72, 72, 78, 77, 75, 75, 73, 73, 72, 75, 73, 71, 71, 69, 69, 70, 68, 69, 68, 70, 66, 67,
  59, 60, 65, 63, 59, 58, 60, 54, 54, 54, 54, 53, 52, 48, 50, 49, 48, 48, 47, 44, 45, 43, 42, 44,
  47, 47, 46, 46, 44, 45, 48, 45, 47, 53, 44, 49, 51, 48, 49, 47, 49, 54, 52, 53, 53, 53, 53, 56,
  59, 59, 61, 59, 59, 60, 62, 65, 63, 66, 66, 66, 69, 66, 71, 65, 71, 73, 72, 73, 74, 74, 74, 75,
  74, 74, 75, 74, 77, 78, 76, 74, 72, 74, 73, 75, 73, 75, 69, 69, 68, 70, 66, 71, 67, 66, 67, 63,
  64, 61, 62, 58, 57, 60, 57, 52, 54, 53, 53, 56, 53, 52, 46, 49, 52, 51, 50, 45, 51, 46, 46, 48,
  44, 45, 46, 44, 46, 44, 45, 48, 50, 45, 45, 49, 46, 50, 48, 52, 48, 52, 52, 52, 55, 54, 57, 58,
  56, 59, 58, 60, 61, 62, 63, 61, 67, 66, 67, 69, 66, 72, 71, 73, 73, 72, 70, 73, 74, 70, 76, 74,
  76, 76, 77, 74, 75, 72, 76, 77, 74, 72, 74, 73, 74, 71, 70, 67, 68, 73, 68, 67, 67, 64, 63, 64,
  63, 60, 64, 61, 59, 58, 57, 56, 55, 51, 55, 49, 54, 50, 47, 50, 50, 46, 49, 49, 47, 41, 46, 44,
  48, 45, 42, 45, 44, 46, 45, 44, 45, 45, 45, 44, 49, 48, 52, 49, 51, 50, 51, 51, 54, 57, 57, 55,
  54, 56, 58,
]

// Eight days of orders by the quarter hour, without the hour from noon on the third.
pub const quarterly_orders: List<Int> = [
  35, 39, 26, 45, 50, 29, 25, 24, 21, 45, 55, 38, 23, 34, 53, 54, 43, 37, 31, 26, 36, 33, 21, 36,
  37, 32, 30, 39, 38, 43, 25, 58, 41, 44, 52, 35, 31, 35, 50, 37, 25, 55, 39, 20, 38, 56, 39, 52,
  32, 46, 47, 58, 38, 47, 48, 30, 34, 39, 36, 22, 25, 22, 49, 37, 53, 54, 50, 41, 29, 32, 24, 46,
  32, 48, 37, 31, 42, 47, 57, 40, 55, 32, 40, 26, 23, 34, 37, 57, 59, 35, 27, 41, 31, 38, 49, 21,
  22, 42, 25, 38, 40, 21, 40, 38, 40, 29, 46, 59, 24, 38, 59, 32, 48, 38, 28, 36, 44, 58, 30, 41,
  56, 20, 43, 22, 49, 30, 43, 43, 38, 56, 26, 48, 33, 47, 33, 27, 23, 23, 23, 30, 58, 29, 58, 22,
  54, 51, 57, 35, 40, 22, 27, 53, 38, 46, 32, 50, 32, 35, 48, 46, 51, 22, 34, 46, 48, 35, 47, 33,
  51, 32, 22, 22, 36, 36, 35, 53, 33, 34, 46, 36, 29, 40, 23, 40, 56, 27, 56, 45, 22, 51, 44, 25,
  47, 33, 56, 30, 41, 38, 50, 40, 46, 53, 33, 37, 41, 45, 51, 24, 37, 32, 22, 45, 59, 28, 37, 23,
  30, 49, 56, 50, 45, 44, 33, 20, 33, 30, 20, 59, 36, 27, 45, 44, 34, 55, 23, 32, 30, 58, 41, 55,
  50, 53, 48, 21, 25, 22, 58, 27, 51, 55, 36, 58, 28, 22, 43, 25, 53, 20, 39, 42, 24, 25, 54, 49,
  44, 33, 39, 44, 34, 51, 45, 26, 24, 27, 59, 43, 52, 47, 46, 48, 24, 32, 39, 50, 47, 27, 55, 30,
  43, 30, 31, 29, 40, 51, 41, 36, 54, 20, 30, 20, 39, 27, 54, 27, 51, 58, 50, 53, 24, 53, 35, 46,
  38, 42, 34, 31, 20, 23, 59, 40, 54, 49, 56, 39, 52, 48, 59, 59, 48, 45, 29, 36, 58, 43, 41, 28,
  47, 25, 58, 29, 59, 31, 38, 43, 32, 56, 42, 59, 25, 24, 45, 31, 41, 43, 40, 31, 39, 21, 58, 21,
  53, 25, 42, 26, 30, 31, 57, 51, 56, 24, 27, 31, 50, 34, 59, 39, 45, 58, 35, 51, 34, 39, 43, 34,
  40, 54, 53, 48, 45, 52, 45, 40, 38, 48, 46, 57, 20, 36, 31, 54, 49, 55, 59, 43, 45, 44, 59, 21,
  29, 52, 24, 49, 42, 58, 39, 25, 36, 50, 34, 50, 58, 24, 29, 35, 24, 39, 28, 23, 30, 45, 57, 59,
  55, 54, 36, 21, 53, 35, 30, 26, 33, 22, 40, 25, 27, 37, 23, 38, 59, 31, 29, 46, 28, 25, 55, 43,
  20, 55, 29, 52, 46, 29, 33, 39, 50, 52, 24, 44, 30, 30, 36, 52, 45, 54, 39, 45, 41, 30, 44, 23,
  47, 21, 37, 21, 39, 29, 25, 30, 27, 58, 20, 34, 34, 55, 20, 50, 54, 31, 48, 44, 41, 31, 53, 57,
  32, 26, 50, 59, 42, 39, 46, 58, 22, 33, 36, 57, 57, 39, 50, 41, 25, 35, 40, 26, 22, 58, 40, 53,
  50, 42, 25, 31, 22, 51, 53, 54, 58, 35, 22, 32, 24, 41, 58, 28, 39, 27, 52, 52, 20, 24, 34, 59,
  37, 59, 21, 22, 20, 50, 29, 33, 43, 35, 42, 39, 44, 58, 45, 22, 31, 46, 51, 24, 52, 52, 39, 55,
  38, 33, 47, 40, 31, 33, 21, 50, 47, 37, 41, 46, 46, 40, 59, 33, 36, 37, 52, 25, 21, 45, 36, 58,
  38, 28, 59, 40, 25, 30, 59, 25, 33, 36, 33, 51, 27, 41, 20, 49, 56, 33, 30, 25, 35, 53, 26, 27,
  40, 38, 56, 57, 29, 24, 31, 21, 31, 33, 36, 22, 57, 40, 41, 58, 43, 30, 30, 33, 23, 23, 30, 23,
  36, 51, 26, 32, 28, 45, 50, 58, 54, 51, 54, 40, 43, 47, 45, 22, 22, 31, 29, 42, 34, 38, 35, 43,
  56, 32, 59, 42, 44, 43, 54, 27, 34, 32, 42, 31, 54, 33, 21, 21, 27, 32, 38, 40, 54, 51, 22, 39,
  45, 30, 28, 44, 59, 49, 42, 42, 20, 48, 28, 48, 21, 46, 33, 27, 41, 38, 58, 55, 23, 25, 50, 30,
  53, 23, 31, 59, 35, 58, 41, 58, 21, 21, 44, 47, 34, 57, 28, 59, 22, 28, 31, 58, 38, 34, 47, 40,
  54, 43, 30, 42, 54, 56, 42, 36, 58, 41, 54, 22, 54, 29, 43, 56, 32, 51, 50, 27,
]

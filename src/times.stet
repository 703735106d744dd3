// Times, as whole seconds since 1970 began. Days run from midnight to midnight in UTC.
import time

pub const hour = 3600
pub const day = 24 * hour
pub const week = 7 * day

// RFC 3339 covers the years 0 to 9999.
pub const earliest = -62_167_219_200
pub const latest = 253_402_300_799

pub type Time = Int where earliest <= it <= latest

// A day, counted from the first of 1970.
pub type DayNumber = Int where earliest / day <= it <= latest / day

// An hour of the day.
pub type Hour = Int where 0 <= it < 24

// The seconds from one sample to the next.
pub type Step = Int where 1 <= it <= latest - earliest

// How a file spells its times: as 2026-03-01T09:30:00Z, or as 1772357400.
pub type Style = calendar | unix

// The times from `from` up to, but not including, `to`.
pub data Window { from: Time = earliest, to: Int = latest + 1 }

pub spec fn Window.has(self, moment: Int) -> Bool { @from <= moment < @to }

pub spec fn Window.touches(self, number: Int) -> Bool {
  @from < (number + 1) * day and number * day < @to
}

pub spec fn Window.is_day(self, number: Int) -> Bool {
  @from == number * day and @to == (number + 1) * day
}

pub spec fn is_on_day(moment: Int, number: Int) -> Bool {
  number * day <= moment < (number + 1) * day
}

pub spec fn is_rising(moments: [Int]) -> Bool {
  every j in 0..moments.size {
    every i in 0..j { moments[i] < moments[j] }
  }
}

// The moments that are before a limit come first.
pub proof fn count_below(moments: [Int], limit: Int) {
  require is_rising(moments)
  claim every i, moment in moments {
    (moment < limit) == (i < moments.count(each => each < limit))
  }
}

pub fn Window.of_day(number: DayNumber) -> Window {
  Window { from: number * day, to: (number + 1) * day }
}

pub fn Window.of_days(first: DayNumber, last: DayNumber) -> Window {
  Window { from: first * day, to: (last + 1) * day }
}

pub fn Window.within(self, other: Window) -> Window {
  Window { from: max(@from, other.from), to: min(@to, other.to) }
}

// Returns the window that many seconds later, as far as it's then in the years 0 to 9999.
pub fn Window.moved(self, seconds: Int) -> Window {
  claim every moment: Int {
    result.has(moment) == (earliest <= moment <= latest and @has(moment - seconds))
  }

  from = Time.of(max(@from + seconds, earliest)) else return Window { to: earliest }
  Window { from, to: min(@to + seconds, latest + 1) }
}

pub fn Window.whole_days(self) -> Window {
  Window { from: @from.round_down(day), to: @to.round_up(day) }
}

// Returns the start and end of the part of `moments`, which are in order, that's in the window.
pub fn Window.span_in(self, moments: [Time]) -> (Int, Int) {
  claim 0 <= result.0 <= result.1 <= moments.size
  claim if is_rising(moments) {
    every i, moment in moments { @has(moment) == (result.0 <= i < result.1) }
  }

  start = moments.partition_point(moment => moment < @from)
  (start, start + moments[start..].partition_point(moment => moment < @to))
}

pub fn day_of(moment: Time) -> DayNumber { moment.floor_div(day) }

// Monday is 0.
pub fn weekday_of(day_number: Int) -> Int { (day_number + 3).floor_mod(7) }

pub fn hour_of(moment: Int) -> Hour { moment.floor_mod(day) / hour }

pub fn style_of(text: [u8]) -> Style {
  if text.to_int() is none { :calendar } else { :unix }
}

// Reads Unix seconds, an RFC 3339 timestamp, or a date with an optional time of day in UTC. Returns
// none for anything else, including a time that's between two seconds.
pub fn parse(text: [u8]) -> Time? {
  if text.to_int() is some(seconds) { return Time.of(seconds) }
  moment = try (time.parse(text) else parse_without_zone(text))
  if moment.micros() % 1_000_000 != 0 { return none }
  Time.of(moment.seconds())
}

fn parse_without_zone(text: [u8]) -> Moment? {
  date = try time.Date.parse(text.first_items(10))
  if text.size == 10 { return date.start_of_day() }
  if text.get(10) is not some('T' | ' ') { return none }
  date.at(try time.TimeOfDay.parse(text[11..]))
}

// Reads `now`, alone or with one offset, as in now-30d. Returns none for anything else, including
// a time outside the years 0 to 9999.
pub fn parse_relative(text: [u8], now: Moment) -> Time? {
  offset = try text.strip_prefix("now")
  Time.of(now.seconds() + if offset.is_empty() { 0 } else { try parse_offset(offset) })
}

// Reads a sign and a length, as seconds.
fn parse_offset(text: [u8]) -> i128? {
  sign = match try text.first() {
    '+' => 1
    '-' => -1
    else => return none
  }

  sign * try parse_length(text[1..])
}

// Reads a whole number and a unit, as seconds.
pub fn parse_length(text: [u8]) -> i128? {
  unit = try seconds_in(try text.last())
  i128(try text[..text.size - 1].parse_digits(10)) * unit
}

table seconds_in(unit: u8) -> Int? {
  's'  => 1
  'm'  => 60
  'h'  => hour
  'd'  => day
  'w'  => week
  else => none
}

// Writes times, and remembers the latest date, which a whole day's rows share.
pub type Writer { style: Style, day_number: Int? = none, date: Text = "" }

pub fn Writer.new(style: Style) -> Writer { Writer { style } }

pub fn Writer.write(edit self, edit output: List<u8>, moment: Time) {
  if @style is :unix { return output.extend_number(moment, 10) }
  if @day_number != day_of(moment) {
    @day_number = day_of(moment)
    @date = "{time.date(Moment.from_seconds(moment))}"
  }

  second = moment.floor_mod(day)
  [h1, h2] = two_digits(second / hour)
  [m1, m2] = two_digits(second / 60 % 60)
  [s1, s2] = two_digits(second % 60)
  output.extend(@date)
  output.extend(['T', h1, h2, ':', m1, m2, ':', s1, s2, 'Z'])
}

fn two_digits(n: Int) -> [u8; 2] { ['0' + u8(n / 10), '0' + u8(n % 10)] }

pub fn text(moment: Time, style: Style = :calendar) -> Text {
  var output = List<u8>(), writer = Writer(style)
  writer.write(edit output, moment)
  output.into_text_lossy()
}

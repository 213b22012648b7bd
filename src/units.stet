// Times and depths, and how they're read and printed.
import time

pub type Seconds = Int

// What a clock shows, in seconds since 1970. Clocks here have no time zone.
pub type Time = Int

pub type Centimeters = Int

// A depth below the surface. No dive computer works below 1,000 m.
pub type Depth = Int where 0 <= it <= 100_000

pub const minute = 60
pub const hour = 60 * minute
pub const day = 24 * hour

// At the surface, a change in air pressure can make a sensor read a little below zero.
const lowest_reading = -200

pub table DepthUnit | centimeters: F64 {
  meters            | 100.0
  feet              | 30.48
}

// Reads a time such as 2027-01-04 08:00 or 2027-01-04T08:00:10.
pub fn parse_time(text: Str) -> Time? {
  (date_text, rest) = if text.has('T') { text.cut('T') } else { text.cut(' ') }
  date = try time.Date.parse(date_text)
  time_of_day = try time.TimeOfDay.parse(try rest)
  date.day_number() * day + time_of_day.ms_since_midnight() / 1000
}

// Reads a depth that has a decimal point or a decimal comma.
pub fn parse_depth(text: Str, unit: DepthUnit) -> Depth? {
  number = try text.replace(",", ".").to_float()
  centimeters = try (number * unit.centimeters).round().to_int(low: lowest_reading)
  Depth.of(max(centimeters, 0))
}

pub fn date_text(at: Time) -> Text { "{time.date(Moment.from_seconds(at))}" }

pub fn time_of_day_text(at: Time) -> Text {
  since_midnight = at.floor_mod(day)
  "{(since_midnight / hour).zero_pad(2)}:{(since_midnight % hour / minute).zero_pad(2)}"
}

pub fn time_text(at: Time) -> Text { "{date_text(at)} {time_of_day_text(at)}" }

pub fn depth_text(depth: Centimeters) -> Text {
  decimeters = (depth + 5) / 10
  "{decimeters / 10}.{decimeters % 10} m"
}

// Prints a length of time to the nearest minute.
pub fn minutes_text(length: Seconds) -> Text {
  minutes = (length + minute / 2) / minute
  if minutes < 60 { "{minutes} min" } else { "{minutes / 60} h {(minutes % 60).zero_pad(2)} min" }
}

// Prints a length of time to the second.
pub fn seconds_text(length: Seconds) -> Text {
  parts = [
    (length / day, "d"),
    (length % day / hour, "h"),
    (length % hour / minute, "min"),
    (length % minute, "s"),
  ]
  shown = parts.filter(part => part.0 > 0).map(((count, unit)) => "{count} {unit}")
  if shown.is_empty() { "0 s" } else { shown.join(" ") }
}

test parse_time {
  "1970-01-02 00:01"          => 86_460
  "1970-01-01T01:00:10"       => 3610
  "1970-02-30 08:00"          => none
  "1970-01-01"                => none
  "1970-01-01T01:00:10+02:00" => none
}

test parse_depth {
  "18.25", :meters => 1825
  "18,2", :meters  => 1820
  "100", :feet     => 3048
  "-0.3", :meters  => 0
  "-18", :meters   => none
  "1001", :meters  => none
  "NaN", :meters   => none
}

expect time_text(-60) == "1969-12-31 23:59"
expect depth_text(1995) == "20.0 m"
expect minutes_text(3569) == "59 min" and minutes_text(3570) == "1 h 00 min"
expect seconds_text(day + 61) == "1 d 1 min 1 s" and seconds_text(0) == "0 s"

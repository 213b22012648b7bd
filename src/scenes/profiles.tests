// The depths of dives that several subjects use, in meters, for samples that are 30 seconds apart.

pub const to_5_m = "2 3.5 5*13 2.5 0"
pub const to_10_m = "2 6 10*15 7.5 5 2.5 0"
pub const to_28_m = "2 8.5 15 21.5 28*9 25.1 22.2 19.4 16.5 13.6 10.8 7.9 5*3 2.5 0"

pub const slope = "19.3 19.2 19.1 19 18.9 18.8 18.7 18.6 18.4 18.3 18.2 18.1 18 15 12 9 6 3 0"
pub const to_20_m = "2 6.5 11 15.5 20 19.9 19.8 19.7 19.6 19.4 {slope}"

// A level dive with a safety stop.
pub fn flat(meters: Int, minutes: Int = 45) -> Text {
  "2 {ramp(2, meters, 4)} {meters}*{2 * minutes - 20} {ramp(meters, 5, 8)} 5*6 2.5 0"
}

// The depths, in meters, of a diver who takes these many steps to reach `to`.
fn ramp(from: Int, to: Int, steps: Size) -> Text {
  depths = List.filled_by(steps, at => {
    tenths = (from * steps + (to - from) * (at + 1)).mul_div(10, steps, :half_even)
      else panic("not a depth")
    "{tenths / 10}.{tenths % 10}"
  })

  depths.join(" ")
}

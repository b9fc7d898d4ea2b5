// The time of day. The island has no mornings: each day runs from 1 pm to 10 pm, and the next one
// follows at once.

pub const hour = 3600
pub const length = 9 * hour

// The hour on a 24-hour clock, such as 15.5 for half past three.
pub fn hour_at(now: Int) -> F64 { 13.0 + F64(now % length) / F64(hour) }

// The share of its popularity that a park has at this time.
pub fn demand(now: Int) -> F64 {
  rising = 0.45 + (hour_at(now) - 13.0) * 0.35
  falling = 1.0 - (hour_at(now) - 17.5) * 0.28
  min(rising, falling).clamp(0.3, 1.0)
}

pub fn clock_text(now: Int) -> Text {
  minutes = now % length / 60
  "Day {now / length + 1}, {minutes / 60 + 1}:{(minutes % 60).zero_pad(2)} pm"
}

pub fn duration_text(seconds: Int) -> Text {
  minutes = seconds / 60
  if minutes < 60 { "{minutes} min" } else { "{minutes / 60} h {minutes % 60} min" }
}

expect clock_text(0) == "Day 1, 1:00 pm"
expect clock_text(length - 1) == "Day 1, 9:59 pm"
expect clock_text(length + 2 * hour + 300) == "Day 2, 3:05 pm"
expect (duration_text(3599), duration_text(3720)) == ("59 min", "1 h 2 min")
expect (demand(0), demand(3 * hour), demand(8 * hour)) == (0.45, 1.0, 0.3)

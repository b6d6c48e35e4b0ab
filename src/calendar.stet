// Game time. It's counted in ticks, each long enough to walk one cell, and skips the night.

pub const seconds_per_tick = 15
pub const ticks_per_minute = 60 / seconds_per_tick

// A day runs from 06:45 to 22:45.
const dawn = 6 * 60 + 45
pub const ticks_per_day = 16 * 60 * ticks_per_minute
pub const ticks_per_week = 7 * ticks_per_day

pub table Weekday | title: Str {
  monday          | "Mon"
  tuesday         | "Tue"
  wednesday       | "Wed"
  thursday        | "Thu"
  friday          | "Fri"
  saturday        | "Sat"
  sunday          | "Sun"
}

// The first week is 0.
pub fn week(tick: Size) -> Size { tick / ticks_per_week }

pub fn weekday(tick: Size) -> Weekday { Weekday.all[tick / ticks_per_day % 7] }

// The time on the clock as one number, such as 745 for 07:45.
pub fn time_of_day(tick: Size) -> Int {
  minutes = dawn + tick % ticks_per_day / ticks_per_minute
  minutes / 60 * 100 + minutes % 60
}

pub fn time_text(tick: Size) -> Text {
  time = time_of_day(tick)
  "{(time / 100).zero_pad(2)}:{(time % 100).zero_pad(2)}"
}

pub fn clock_text(tick: Size) -> Text { "{weekday(tick).title} {time_text(tick)}" }

// A length of time, in whole minutes.
pub fn duration_text(ticks: Int) -> Text {
  minutes = ticks / ticks_per_minute
  if minutes < 60 { "{minutes}m" } else { "{minutes / 60}h{(minutes % 60).zero_pad(2)}m" }
}

expect clock_text(0) == "Mon 06:45" and clock_text(60) == "Mon 07:00"
expect clock_text(ticks_per_day - 1) == "Mon 22:44" and clock_text(ticks_per_day) == "Tue 06:45"
expect week(ticks_per_week - 1) == 0 and week(ticks_per_week) == 1
expect clock_text(ticks_per_week - 1) == "Sun 22:44" and clock_text(ticks_per_week) == "Mon 06:45"
expect duration_text(239) == "59m" and duration_text(260) == "1h05m"

// The city's time. At the usual speed there are 60 ticks a second, so a day lasts four minutes.

pub const ticks_per_hour = 600
pub const ticks_per_day = 24 * ticks_per_hour

// Ticks are counted from the midnight that begins the first day.
pub type Tick = Int

// From 0 up to 24.
pub fn hour_of_day(tick: Tick) -> F64 { F64(tick.floor_mod(ticks_per_day)) / F64(ticks_per_hour) }

pub fn day(tick: Tick) -> Int { tick / ticks_per_day + 1 }

pub fn time_text(tick: Tick) -> Text {
  minutes = tick % ticks_per_day * 60 / ticks_per_hour
  "{(minutes / 60).zero_pad(2)}:{(minutes % 60).zero_pad(2)}"
}

expect time_text(ticks_per_day + 7 * ticks_per_hour + 59) == "07:05"
expect day(ticks_per_day - 1) == 1 and day(ticks_per_day) == 2

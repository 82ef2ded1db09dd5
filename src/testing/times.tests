// Dates, periods and the scenes' clock. It starts on Monday 2027-03-01, just after 09:00 UTC, which
// is 03:00 at the office.
import time { Date }
import server/scenarios { move_clock }
import ../calendar { Period }

pub fn date(text: Str) -> Date { Date.parse(text) else panic("that's a date") }

pub fn period(start: Str, end: Str) -> Period {
  starts_at = time.parse(start) else panic("that's a time")
  Period { starts_at, ends_at: time.parse(end) else panic("that's a time") }
}

// Takes times on the office's clock in winter, such as "2027-03-02T10:00".
pub fn local_period(start: Str, end: Str) -> Period { period("{start}:00-06:00", "{end}:00-06:00") }

pub fn monday(from: Str = "10:00", until: Str = "11:00") -> Period {
  local_period("2027-03-01T{from}", "2027-03-01T{until}")
}

pub fn tuesday(from: Str = "10:00", until: Str = "12:00") -> Period {
  local_period("2027-03-02T{from}", "2027-03-02T{until}")
}

pub fn move_clock_to(moment: Str) {
  move_clock((time.parse(moment) else panic("that's a time")) - Clock.now())
}

// Takes a time on the office's clock, such as "08:00".
pub fn on_monday_at(clock: Str) { move_clock_to("2027-03-01T{clock}:00-06:00") }

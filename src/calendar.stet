// Assignments are instants, but weekly hours, blocked dates and expiry dates go by the local clock.
// This module turns the first into the second.
import json { Json }
import sql { Row }
import time { Date }
import zone { Zone }

// ## Weekly hours

pub type Weekday = monday | tuesday | wednesday | thursday | friday | saturday | sunday
pub Weekday is Json
pub Weekday is Row

pub const minutes_per_day = 1440

// Counted from midnight on the local clock. The largest is the midnight that ends the day.
pub type Minute = Int where 0 <= it <= minutes_per_day

// Hours in which an interpreter works each week. They include `from` and not `until`.
pub data Window { weekday: Weekday, from: Minute, until: Minute }

pub Window is Row {
  from as "from_minute"
  until as "until_minute"
}

// The part of one local day that an assignment takes.
pub data Stretch { day: Date, weekday: Weekday, from: Minute, until: Minute }

pub spec fn works_at(hours: [Window], weekday: Weekday, minute: Int) -> Bool {
  any window in hours {
    window.weekday == weekday and window.from <= minute < window.until
  }
}

pub spec fn works_throughout(hours: [Window], stretch: Stretch) -> Bool {
  every minute in stretch.from..stretch.until { works_at(hours, stretch.weekday, minute) }
}

// Windows may touch or overlap, and be in any order.
pub fn covers(hours: [Window], stretch: Stretch) -> Bool {
  claim result == works_throughout(hours, stretch)

  var reached = stretch.from
  while reached < stretch.until {
    // Each pass jumps to the end of a window, so no minute before `reached` is left uncovered.
    invariant every minute in stretch.from..reached { works_at(hours, stretch.weekday, minute) }

    next = hours.first_where(window => {
      window.weekday == stretch.weekday and window.from <= reached < window.until
    }) else return false

    reached = next.until
  }

  true
}

// ## Assignments

// An unbroken time for which an interpreter is needed. It includes its start and not its end.
pub data Period { starts_at: Moment, ends_at: Moment }
  where starts_at < ends_at, "has to end after it starts"

pub Period is Json, Row

// When a request needs its interpreter, such as three days of a trial or one night on a ward.
pub type Assignment {
  pub readonly periods: List<Period>,
  pub readonly stretches: List<Stretch>,
  pub readonly first_day: Date,
  pub readonly last_day: Date,
}
  claim every stretch in @stretches { @first_day <= stretch.day <= @last_day }

pub fn Assignment.new(periods: [Period], local: Zone) -> Assignment {
  require not periods.is_empty()
  claim result.periods == periods
  claim any stretch in result.stretches { stretch.day == result.last_day }

  stretches = periods.flat_map(period => stretches_of(period, local))
  first = stretches.min_by(stretch => stretch.day) else panic("a period takes some of a day")
  last = stretches.max_by(stretch => stretch.day) else panic("a period takes some of a day")
  Assignment { periods: copy periods, first_day: first.day, last_day: last.day, stretches }
}

// Cuts a period at each midnight and each change of the clocks. A minute that it begins or ends in
// counts in full.
fn stretches_of(period: Period, local: Zone) -> List<Stretch> {
  end = period.ends_at.round_up(1m)
  var stretches = List<Stretch>(), at = period.starts_at.round_down(1m)
  while at < end {
    clock = local.to_local(at)
    from = clock.time.hour * 60 + clock.time.minute
    var next = min(end, at + 1m * (minutes_per_day - from))
    if local.next_change(at) is some(change) { next = min(next, change.round_up(1m)) }

    weekday = Weekday.all[clock.date.weekday() - 1]
    stretches.push(Stretch { day: clock.date, weekday, from, until: from + (next - at) / 1m })
    at = next
  }

  stretches
}

// Assignments are instants, but weekly hours, blocked dates and expiry dates go by the local clock.
// This module turns the first into the second.
import json { Json }
import sql { Row }
import time { Date }
import zone { Zone }

// ## Weekly hours

pub type Weekday = monday | tuesday | wednesday | thursday | friday | saturday | sunday
pub Weekday is Json
pub Weekday is Row

pub const minutes_per_day = 1440

// Counted from midnight on the local clock. The largest is the midnight that ends the day.
pub type Minute = Int where 0 <= it <= minutes_per_day

// Hours in which an interpreter works each week. They include `from` and not `until`.
pub data Window { weekday: Weekday, from: Minute, until: Minute }

pub Window is Row {
  from as "from_minute"
  until as "until_minute"
}

// The part of one local day that an assignment takes.
pub data Stretch { day: Date, weekday: Weekday, from: Minute, until: Minute }

pub spec fn works_at(hours: [Window], weekday: Weekday, minute: Int) -> Bool {
  any window in hours {
    window.weekday == weekday and window.from <= minute < window.until
  }
}

pub spec fn works_throughout(hours: [Window], stretch: Stretch) -> Bool {
  every minute in stretch.from..stretch.until { works_at(hours, stretch.weekday, minute) }
}

// Windows may touch or overlap, and be in any order.
pub fn covers(hours: [Window], stretch: Stretch) -> Bool {
  claim result == works_throughout(hours, stretch)

  var reached = stretch.from
  while reached < stretch.until {
    // Each pass jumps to the end of a window, so no minute before `reached` is left uncovered.
    invariant every minute in stretch.from..reached { works_at(hours, stretch.weekday, minute) }

    next = hours.first_where(window => {
      window.weekday == stretch.weekday and window.from <= reached < window.until
    }) else return false

    reached = next.until
  }

  true
}

// ## Assignments

// An unbroken time for which an interpreter is needed. It includes its start and not its end.
pub data Period { starts_at: Moment, ends_at: Moment }
  where starts_at < ends_at, "has to end after it starts"

pub Period is Json, Row

pub spec fn is_during(periods: [Period], moment: Moment) -> Bool {
  any period in periods { period.starts_at <= moment < period.ends_at }
}

// Returns the parts of the periods that are still to come.
pub fn time_left(periods: [Period], now: Moment) -> List<Period> {
  claim every moment: Moment {
    is_during(result, moment) == (now <= moment and is_during(periods, moment))
  }

  periods.filter_map(period => {
    if period.ends_at <= now { return none }
    Period { starts_at: max(period.starts_at, now), ends_at: period.ends_at }
  })
}

// When a request needs its interpreter, such as three days of a trial or one night on a ward.
pub type Assignment {
  pub readonly periods: List<Period>,
  pub readonly stretches: List<Stretch>,
  pub readonly last_day: Date,
}
  claim every stretch in @stretches { stretch.day <= @last_day }

// `moment` is the start of a minute that the period takes some of.
spec fn takes(period: Period, moment: Moment) -> Bool {
  starts_minute(moment)
    and period.starts_at.micros() < moment.micros() + 60_000_000
    and moment < period.ends_at
}

spec fn starts_minute(moment: Moment) -> Bool { moment.micros() % 60_000_000 == 0 }

spec fn minute_shown(local: Zone, moment: Moment) -> Int {
  clock = local.to_local(moment).time
  clock.hour * 60 + clock.minute
}

spec fn clock_shows(local: Zone, moment: Moment, day: Date, minute: Int) -> Bool {
  local.to_local(moment).date == day and minute_shown(local, moment) == minute
}

spec fn includes(stretch: Stretch, local: Zone, moment: Moment) -> Bool {
  local.to_local(moment).date == stretch.day
    and stretch.from <= minute_shown(local, moment) < stretch.until
}

spec fn reaches(period: Period, local: Zone, day: Date) -> Bool {
  any moment: Moment { takes(period, moment) and local.to_local(moment).date == day }
}

// The period takes some of the stretch's day, and each of its minutes.
spec fn is_part_of(stretch: Stretch, period: Period, local: Zone) -> Bool {
  reaches(period, local, stretch.day)
    and Int(stretch.weekday) + 1 == stretch.day.weekday()
    and every minute in stretch.from..stretch.until {
      any moment: Moment {
        takes(period, moment) and clock_shows(local, moment, stretch.day, minute)
      }
    }
}

// Dates only run from the year 0 to 9999, and a zone's clock may be days away from UTC.
fn is_in_calendar(period: Period) -> Bool {
  month = 31 * 24 * 3_600_000
  time.min_millis + month <= period.starts_at.ms()
    and period.ends_at.ms() <= time.max_millis - month
}

pub fn Assignment.new(periods: [Period], local: Zone) -> Assignment {
  require not periods.is_empty(), periods.all(is_in_calendar)
  claim result.periods == periods
  claim any stretch in result.stretches { stretch.day == result.last_day }

  // The stretches have each minute that the local clock shows during a period, and no other.
  claim every period in periods {
    every moment: Moment {
      if takes(period, moment) {
        any stretch in result.stretches { includes(stretch, local, moment) }
      }
    }
  }

  claim every stretch in result.stretches {
    any period in periods { is_part_of(stretch, period, local) }
  }

  // The harm to a patient: the work runs on past the day through which credentials are checked.
  claim every period in periods {
    every moment: Moment {
      if takes(period, moment) { local.to_local(moment).date <= result.last_day }
    }
  }

  // The harm to an interpreter: they're asked for a credential on a day when there's no work.
  claim any period in periods { reaches(period, local, result.last_day) }

  stretches = periods.flat_map(period => stretches_of(period, local))
  last = stretches.max_by(stretch => stretch.day) else panic("a period takes some of a day")
  Assignment { periods: copy periods, last_day: last.day, stretches }
}

// The local days that it takes some of.
pub fn Assignment.days(self) -> List<Date> {
  claim every day: Date {
    result.has(day) == any stretch in @stretches { stretch.day == day }
  }

  Set.of(@stretches.map(stretch => stretch.day)).keys()
}

spec fn works_when(hours: [Window], local: Zone, moment: Moment) -> Bool {
  any window in hours {
    Int(window.weekday) + 1 == local.to_local(moment).date.weekday()
      and window.from <= minute_shown(local, moment) < window.until
  }
}

// Says whether weekly hours cover each minute that a period takes some of.
pub fn covers_period(hours: [Window], period: Period, local: Zone) -> Bool {
  require is_in_calendar(period)
  claim result == every moment: Moment {
    if takes(period, moment) { works_when(hours, local, moment) }
  }

  stretches = stretches_of(period, local)
  prove every stretch in stretches {
    every moment: Moment {
      if includes(stretch, local, moment) {
        works_when(hours, local, moment)
          == works_at(hours, stretch.weekday, minute_shown(local, moment))
      }
    }
  }

  stretches.all(stretch => covers(hours, stretch))
}

// Cuts a period at each midnight and each change of the clocks. A minute that it begins or ends in
// counts in full.
fn stretches_of(period: Period, local: Zone) -> List<Stretch> {
  require is_in_calendar(period)
  claim every moment: Moment {
    if takes(period, moment) {
      any stretch in result { includes(stretch, local, moment) }
    }
  }

  claim every stretch in result { is_part_of(stretch, period, local) }

  end = period.ends_at.round_up(1m)
  var stretches = List<Stretch>(), at = period.starts_at.round_down(1m)
  while at < end {
    invariant starts_minute(at) and period.starts_at.round_down(1m) <= at <= end
    invariant every moment: Moment {
      if takes(period, moment) and moment < at {
        any stretch in stretches { includes(stretch, local, moment) }
      }
    }

    // Nothing has been added that the period doesn't take.
    invariant every stretch in stretches { is_part_of(stretch, period, local) }

    clock = local.to_local(at)
    from = clock.time.hour * 60 + clock.time.minute
    var next = min(end, at + 1m * (minutes_per_day - from))
    if local.next_change(at) is some(change) { next = min(next, change.round_up(1m)) }

    weekday = Weekday.all[clock.date.weekday() - 1]
    stretch = Stretch { day: clock.date, weekday, from, until: from + (next - at) / 1m }

    prove takes(period, at) and reaches(period, local, stretch.day)

    // The clocks don't change before `next`, so they show each minute in turn.
    prove every minute in from..stretch.until {
      any moment: Moment {
        takes(period, moment) and clock_shows(local, moment, stretch.day, minute)
      }
    } by {
      spec shown_at = at + 1m * (minute - from)
      prove takes(period, shown_at)

      // The zone's own claim on `next_change` gives this.
      prove local.offset_at(shown_at) == local.offset_at(at)
      prove clock_shows(local, shown_at, stretch.day, minute)
    }

    stretches.push(stretch)
    at = next
  }

  stretches
}

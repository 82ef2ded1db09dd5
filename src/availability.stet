// An interpreter's own weekly hours, blocked dates, travel margin, phone number and bookings.
import error
import json { Json }
import sql { Row }
import time { Date, TimeOfDay }
import server/db { Page, Tx }
import server/http
import server/owned
import server/row
import server/verbs { Verbs }
import ./access { BookedPeriod, Interpreter }
import ./calendar { Minute, Period, Weekday, Window }
import ./candidate { TravelMinutes, leaves_margin }
import ./people { Phone }

pub fn add_routes(edit router: http.Router<Text>) {
  router.read("GET /me", show_profile)
  router.change("PUT /me/phone", set_phone)
  router.change("PUT /me/travel_margin", set_travel_margin)
  router.read("GET /me/bookings", list_bookings)
  router.read("GET /me/hours", show_hours)
  router.change("PUT /me/hours", set_hours)
  router.read("GET /me/blocked_dates", list_blocked_dates)
  router.change("PUT /me/blocked_dates/:day", block_date)
  router.change("DELETE /me/blocked_dates/:day", unblock_date)
}

// ## The profile

data Profile is Json, Row { id: Text, name: Text, phone: Text, travel_minutes: Int }

fn show_profile(me: Interpreter) -> Profile {
  row.required(
    db.one<Profile>("select id, name, phone, travel_minutes from {access.own_profile(me)}")
  )
}

data PhoneChange is Json { phone: Phone }

fn set_phone(me: Interpreter, edit tx: Tx, change: PhoneChange) {
  tx.must_change("update {access.own_profile(me)} set phone = {change.phone}")
}

// ## Bookings, and the margin between them

fn list_bookings(me: Interpreter, paging: owned.Wanted<100>) -> Page<BookedPeriod> {
  upcoming = access.own_booked_periods(me).where("ends_at > now()")
  db.page<BookedPeriod>(upcoming, "starts_at", paging.page())
}

data Margin is Json { travel_minutes: TravelMinutes }

fn set_travel_margin(me: Interpreter, edit tx: Tx, margin: Margin) {
  now = Clock.now()
  visits = tx.all<Visit>("""
    select request_id, starts_at, ends_at
    from {access.own_booked_time(me, now - 1m * margin.travel_minutes)} booked order by ends_at, starts_at
    """)

  // A booking from before worked time counted may already be too close, so a margin can always
  // fall.
  current = row.required(tx.one<Int>("select travel_minutes from {access.own_profile(me)}"))
  if margin.travel_minutes > current and not has_room_for(visits, margin.travel_minutes, now) {
    fail error.conflict(
      "Two of your bookings are closer together than that.",
      code: "bookings_too_close",
    )
  }

  tx.must_change("update {access.own_profile(me)} set travel_minutes = {margin.travel_minutes}")
}

data Visit is Row { request_id: Int, period: Period }

// They're in the order that they end. Those that have begun may overlap, as when someone is booked
// again for a request that they had worked some of.
spec fn are_in_order(visits: [Visit], now: Moment) -> Bool {
  every first in 0..visits.size {
    every later in first + 1..visits.size {
      (a, b) = (visits[first].period, visits[later].period)
      a.ends_at <= if a.starts_at <= now and b.starts_at <= now { b.ends_at } else { b.starts_at }
    }
  }
}

// Any two visits for different requests leave the margin, unless the visit that follows the first
// has already begun.
spec fn leave_margins(visits: [Visit], travel_minutes: Int, now: Moment) -> Bool {
  every first in 0..visits.size {
    every later in first + 1..visits.size {
      if visits[first].request_id != visits[later].request_id
          and visits[first + 1].period.starts_at > now {
        leaves_margin(visits[first].period, visits[later].period, travel_minutes)
      }
    }
  }
}

// Says whether each journey that's still to come has its margin. The visits are in the order that
// they end, so only neighbors matter. No margin applies between one request's periods, even if the
// request is moved between them.
fn has_room_for(visits: [Visit], travel_minutes: TravelMinutes, now: Moment) -> Bool {
  claim if result and are_in_order(visits, now) { leave_margins(visits, travel_minutes, now) }

  // A margin is only refused over a journey that's still to come.
  claim result or any at in 1..visits.size {
    visits[at - 1].request_id != visits[at].request_id
      and visits[at].period.starts_at > now
      and not leaves_margin(visits[at - 1].period, visits[at].period, travel_minutes)
  }

  for at in 1..visits.size {
    (last, next) = (visits[at - 1], visits[at])
    is_journey_ahead = last.request_id != next.request_id and next.period.starts_at > now
    if is_journey_ahead and candidate.clash(last.period, next.period, travel_minutes) {
      return false
    }
  }

  true
}

// ## Weekly hours

// A time from "00:00" to "24:00".
data ClockTime { minute: Minute }

ClockTime is Shown {
  fn text(self) -> Text { "{(@minute / 60).zero_pad(2)}:{(@minute % 60).zero_pad(2)}" }
}

ClockTime is FromText {
  misfit = "must be a time from 00:00 to 24:00"
  fn read(text: Str) -> ClockTime? {
    if text == "24:00" { return ClockTime { minute: calendar.minutes_per_day } }
    if text.size != "HH:MM".size { return none }
    clock = try TimeOfDay.parse(text)
    ClockTime { minute: clock.hour * 60 + clock.minute }
  }
}

data Hours is Json { weekday: Weekday, from: ClockTime, until: ClockTime }
  where from.minute < until.minute, "has to end after it starts, so split a night at 24:00"

type WeekOfHours = List<Hours> where it.size <= 100, "must have at most 100 items"
data Week is Json { hours: WeekOfHours }

fn show_hours(me: Interpreter) -> Week {
  windows = db.all<Window>("select weekday, from_minute, until_minute from {access.own_hours(me)}")
  hours = windows
    .sorted_by(window => (Int(window.weekday), window.from, window.until))
    .map(window => Hours {
      weekday: window.weekday,
      from: ClockTime { minute: window.from },
      until: ClockTime { minute: window.until },
    })

  Week { hours }
}

// Replaces the whole week.
fn set_hours(me: Interpreter, edit tx: Tx, week: Week) {
  windows = week.hours.map(hours => {
    Window { weekday: hours.weekday, from: hours.from.minute, until: hours.until.minute }
  })

  tx.execute("delete from {access.own_hours(me)}")
  _ = tx.insert_all(access.own_hours(me), windows)
}

// ## Blocked dates

const max_blocked_dates = 10_000

data Blocked is Json, Row { day: Date }

fn list_blocked_dates(me: Interpreter, paging: owned.Wanted<1000>) -> Page<Blocked> {
  db.page<Blocked>(access.own_blocked_dates(me).read_only(), "day", paging.page())
}

fn block_date(me: Interpreter, edit tx: Tx, day: Date) {
  blocked = access.own_blocked_dates(me)
  tx.execute(
    "insert into {blocked} (day) values ({day}) on conflict (interpreter_id, day) do nothing"
  )
  if row.required(tx.one<Int>("select count(*) from {blocked}")) > max_blocked_dates {
    fail error.conflict("You have too many blocked dates. Remove some old ones.", code: "full")
  }
}

fn unblock_date(me: Interpreter, edit tx: Tx, day: Date) {
  tx.must_change("delete from {access.own_blocked_dates(me)} where day = {day}")
}

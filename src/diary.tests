// Plays one Monday on the server and on a plain model, which shares no code with it. Unlike in
// model.tests, the clock moves, so bookings are made and canceled before, during and after the
// work.
import json { Json }
import server/scenarios { move_clock }
import ./main { with_server }
import ./testing/account_calls { Person }
import ./testing/interpreter_calls { put_daily_hours, put_margin }
import ./testing/scenes { hired, open_office }
import ./testing/staff_calls {
  available, cancel_booking, listed_bookings, opened, post_booking, post_contact, post_offers,
  put_place,
}
import ./testing/times { monday, on_monday_at }

with scenarios

// Times are in minutes from midnight. Periods and margins go by half hours, and the clock stops
// between those, so it doesn't matter that a call takes a moment.
data Span { from: Int, until: Int }

const wanted: List<List<Span>> = [
  [Span { from: 540, until: 780 }],
  [Span { from: 540, until: 600 }, Span { from: 720, until: 780 }],
  [Span { from: 600, until: 630 }],
  [Span { from: 660, until: 720 }],
  [Span { from: 810, until: 840 }],
]

type Index = Int where 0 <= it <= 4
type HalfHours = Int where 0 <= it <= 2
type HalfHourOfWork = Int where 18 <= it <= 28

// Ann, who's certified, may refuse a request. Staff offer the request that they have in mind for
// Bo, who's registered. They try to book her, and then him. Time passes, her request is moved, a
// request's booking is canceled, and Ann sets her margin. Last, she drops a half hour from her
// weekly hours, just while staff look at what's at risk.
data Turn {
  refuse: Index?,
  for_ann: Index,
  for_bo: Index,
  wait: HalfHours,
  cancel: Index,
  margin: HalfHours,
  off: HalfHourOfWork,
}

type Turns = List<Turn> where 3 <= it.size <= 6

const ann = 0
const bo = 1

data Booking { id: Int, who: Int, request: Int, busy_with: Int?, canceled_at: Int? = none }
data Held { booking: Booking, span: Span }

data Day {
  now: Int = 525,
  margins: List<Int> = [0, 0],
  refused: Set<Int> = Set(),  // by Ann
  bookings: List<Booking> = [],
  offered_at: Map<(Int, Int), Int> = Map(),  // by person and request
}

// All of their live bookings, and what was over of the others when they were canceled.
fn Day.held(self, who: Int) -> List<Held> {
  @bookings.filter(booking => booking.who == who).flat_map(booking => {
    wanted[booking.request]
      .map(span => Span { ..span, until: min(span.until, booking.canceled_at else span.until) })
      .filter(span => span.from < span.until)
      .map(span => Held { booking, span })
  })
}

// Returns the ids of their bookings that are in the way of a request, from some time on.
fn Day.in_the_way(self, who: Int, request: Int, since: Int = 0) -> List<Int> {
  margin = @margins[who]
  @held(who)
    .filter(
      held => held.booking.request != request and wanted[request].any(span => {
        span.until > since
          and max(span.from, since) < held.span.until + margin
          and held.span.from < span.until + margin
      })
    )
    .map(held => held.booking.id)
}

fn Day.find_live(self, request: Int) -> Int? {
  @bookings.find_where(booking => booking.request == request and booking.canceled_at is none)
}

// Returns the code of the refusal, or none if they may be booked.
fn Day.denial(self, who: Int, request: Int) -> Str? {
  if @find_live(request) is not none { return "not_open" }
  if wanted[request].all(span => span.until < @now) { return "ended" }
  if not @in_the_way(who, request).is_empty() { return "already_booked" }
  if @refused.has(request) {
    return if who == ann { "has_refused" } else { none }
  }

  if who == bo and @in_the_way(ann, request).is_empty() { return "higher_tier_available" }
  if who == bo and @in_the_way(ann, request, @now).is_empty() { return "higher_tier_free_for_rest" }
  none
}

fn Day.to_offer(self, request: Int) -> List<Int> {
  [ann, bo].filter(who => {
    is_recent = @offered_at.get((who, request)) is some(at) and @now - at < 60
    @denial(who, request) is none and not is_recent
  })
}

// Returns the booking of Ann's that the auditor should be told of, if Bo is booked now.
fn Day.busy_with(self, request: Int) -> Int? {
  @in_the_way(ann, request, @now).min() else @in_the_way(ann, request).min()
}

fn Day.busy_canceled(self) -> List<Int> {
  canceled = @bookings.filter(booking => booking.canceled_at is not none)
  @bookings
    .filter(booking => canceled.any(other => booking.busy_with == some(other.id)))
    .map(booking => booking.id)
    .reversed()
}

// For each period that's still to start, she has to be able to come from wherever she was last.
fn Day.fits_margin(self, margin: Int) -> Bool {
  all_held = @held(ann)
  all_held.filter(next => next.span.from > @now).all(next => {
    earlier = all_held.filter(held => held.span.until <= next.span.from)
    last = earlier.max_by(held => held.span.until) else return true
    last.booking.request == next.booking.request or last.span.until + margin <= next.span.from
  })
}

fn Day.at_risk(self, off: Span) -> List<Int> {
  @bookings
    .filter(booking => {
      left = wanted[booking.request].filter(span => span.until > @now)
      is_missed = left.any(span => max(span.from, @now) < off.until and off.from < span.until)
      booking.who == ann
        and booking.canceled_at is none
        and not left.is_empty()
        and (is_missed or @refused.has(booking.request))
    })
    .map(booking => booking.id)
    .reversed()
}

fn Day.listing(self, request: Int) -> Text {
  name_of = ["ann", "bo"]
  tiers = [ann, bo].map(who => if @in_the_way(who, request).is_empty() { name_of[who] } else { "" })
  "{tiers.join("/")}/"
}

data Entry is Json { busy_with: Int? }

fn clock(minutes: Int) -> Text { "{(minutes / 60).zero_pad(2)}:{(minutes % 60).zero_pad(2)}" }

fn put_hours_without(person: Person, off: Span) {
  windows = [(0, off.from), (off.until, 1440)].map(((from, until)) => {
    json.object()
      .put("weekday", "monday")
      .put("from", clock(from))
      .put("until", clock(until))
      .finish()
  })

  expect person.client.put("/me/hours", `{"hours":[` + windows.join(",") + "]}").status() == 204
}

fn play(turns: [Turn]) {
  with_server(() => {
    office = open_office()
    sam = office.scheduler
    people = [hired(office, "ann", :certified), hired(office, "bo", :registered)]
    ids = wanted.map(spans => {
      opened(sam, spans.map(span => monday(clock(span.from), clock(span.until))))
    })

    var day = Day {}
    on_monday_at(clock(day.now))
    for turn in turns {
      if turn.refuse is some(request) {
        expect post_contact(sam, ids[request], people[ann].id, :refused).status() == 201
        day.refused.add(request)
      }

      offers = post_offers(sam, ids[turn.for_bo])
      if day.denial(bo, turn.for_bo) is some(code) and (code == "not_open" or code == "ended") {
        expect offers.text_at("code") == code
      } else {
        reached = day.to_offer(turn.for_bo)
        expect offers.json_at("offered") == json.encode(reached.map(who => copy people[who].id))
        for who in reached { day.offered_at[(who, turn.for_bo)] = day.now }
      }

      for who, request in [turn.for_ann, turn.for_bo] {
        reply = post_booking(sam, ids[request], people[who])
        if day.denial(who, request) is some(code) {
          expect reply.text_at("code") == code
        } else {
          expect reply.status() == 201
          busy_with = if who == bo { day.busy_with(request) } else { none }
          day.bookings.push(Booking { id: reply.int_at("id"), who, request, busy_with })
        }
      }

      if turn.wait > 0 {
        day.now += 30 * turn.wait
        on_monday_at(clock(day.now))

        // It runs a little fast, so that an offer from two half hours ago is over an hour old.
        move_clock(1s * (day.now - 525) / 30)
      }

      moved = put_place(sam, ids[turn.for_ann], "Room {day.now}")
      is_over = wanted[turn.for_ann].all(span => span.until < day.now)
      expect if is_over { moved.text_at("code") == "ended" } else { moved.status() == 204 }

      if day.find_live(turn.cancel) is some(at) {
        cancel_booking(sam, day.bookings[at].id)
        day.bookings[at].canceled_at = day.now
      }

      fits = day.fits_margin(30 * turn.margin)
      expect put_margin(people[ann], 30 * turn.margin).status() == if fits { 204 } else { 409 }
      if fits { day.margins[ann] = 30 * turn.margin }

      for request, id in ids { expect available(sam, id) == day.listing(request) }
      expect listed_bookings(sam, "busy_canceled=true") == day.busy_canceled()

      off = Span { from: 30 * turn.off, until: 30 * turn.off + 30 }
      put_hours_without(people[ann], off)
      expect listed_bookings(sam, "at_risk=true") == day.at_risk(off)
      expect put_daily_hours(people[ann], "09:00", "17:00").status() == 204
    }

    for booking in day.bookings {
      entries = json.decode<List<Entry>>(sam.get("/bookings/{booking.id}").json_at("passed_over"))
      expect entries
        == if booking.who == bo { [Entry { busy_with: booking.busy_with }] } else { [] }
    }
  })
}

test "the server agrees with a plain model of a day that passes" (turns: Turns) {
  set_time_limit(5m)
  play(turns)
}

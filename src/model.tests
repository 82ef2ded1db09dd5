// Runs generated actions on the server and on a plain model of SPEC.md, which shares no code with
// it. The proofs cover the decisions, and this covers the SQL that feeds them.
import json
import server/scenarios { Reply, TestClient, checkpoint, move_clock }
import ./candidate { Answer, Tier }
import ./main { with_server }
import ./testing/interpreter_calls {
  answer, own_offers, post_answer, put_credential, put_daily_hours, put_margin,
}
import ./testing/mailbox { mail_since }
import ./testing/scenes { hired, open_office }
import ./testing/staff_calls {
  available, cancel_booking, listed_bookings, listed_requests, move_lines, move_to, opened,
  place_in_review, place_of, post_booking, post_contact, post_offers,
}
import ./testing/times { local_period }
import ./testing/account_calls { disable }

with scenarios

// There are three interpreters and three requests, and a day is one in March 2027.
type Index = Int where 0 <= it <= 2
type Day = Int where 1 <= it <= 3
type Room = Int where 4 <= it <= 6
type MarginHours = Int where 0 <= it <= 2

type Action =
  | book(person: Index, request: Index)
  | answer(person: Index, request: Index, answer: Answer)
  | refuse_all(person: Index)
  | offer(request: Index)
  | reply(person: Index, request: Index, accepts: Bool)
  | let_hour_pass
  | cancel(request: Index)
  | relocate(request: Index, room: Room)
  | set_expiry(person: Index, tier: Tier, day: Day)
  | remove_credential(person: Index, tier: Tier)
  | add_other_language(person: Index, tier: Tier)
  | block(person: Index, day: Day)
  | set_margin(person: Index, hours: MarginHours)
  | work_mornings(person: Index)
  | disable(person: Index)

type Actions = List<Action> where it.size <= 12
type LaterActions = List<Action> where it.size <= 4

data Slot { day: Int, from: Int, until: Int }

const names: [Str] = ["ann", "bo", "cy"]

const wanted: List<List<Slot>> = [
  [Slot { day: 2, from: 10, until: 12 }],
  [Slot { day: 2, from: 13, until: 14 }],
  [Slot { day: 2, from: 11, until: 12 }, Slot { day: 3, from: 10, until: 11 }],
]

data Person {
  expiry_days: List<Int>,  // for each tier, from the highest, or 0 if they don't have it
  is_active: Bool = true,
  blocked: List<Int> = [],
  works_until: Int = 17,
  margin: Int = 0,
  refusals: List<Int?> = [none, none, none],  // for each request, the id in the log
  refused_rooms: List<Text> = ["", "", ""],
  own_acceptances: List<Int?> = [none, none, none],  // each that's their last portal answer
  answers: List<Answer> = [:no_answer, :no_answer, :no_answer],
  offered_at: List<Int?> = [none, none, none],  // the hour of each request's latest offer
}

fn Person.log(edit self, request: Int, answer: Answer, id: Int, room: Text) {
  if answer == :no_answer { return }
  if answer == :refused { @refused_rooms[request] = room }
  @answers[request] = answer
  @refusals[request] = if answer == :refused { id } else { none }
}

data Booking { id: Int, who: Int, place: Int }

data Model {
  people: List<Person>,
  booked: List<Booking?> = [none, none, none],
  rooms: List<List<Int>> = [[4], [4], [4]],  // each that a request has had, in order
  hour: Int = 0,
  mail: List<Text> = [],
}

fn last_day(request: Int) -> Int { wanted[request].map(slot => slot.day).max() else 0 }

fn Person.has_blocked(self, request: Int) -> Bool {
  wanted[request].any(slot => @blocked.has(slot.day))
}

fn Model.is_booked(self, who: Int, request: Int) -> Bool { @booked[request]?.who == some(who) }

fn Model.room(self, request: Int) -> Text {
  "Courtroom {@rooms[request].last() else panic("it was opened for one")}"
}

fn Model.moves_of(self, request: Int) -> List<Text> {
  had = @rooms[request]
  List.filled_by(
    had.size - 1,
    at => "Courtroom {had[at]} > Courtroom {had[at + 1]} by sam@example.com",
  )
}

fn too_close(first: Int, second: Int, margin: Int) -> Bool {
  wanted[first].any(a => wanted[second].any(b => {
    a.day == b.day and a.from < b.until + margin and b.from < a.until + margin
  }))
}

// Returns the first thing, apart from their credentials, that keeps them from a request.
fn Model.obstacle(self, who: Int, request: Int) -> Str? {
  person = @people[who]
  if not person.is_active { return "account_disabled" }
  if person.has_blocked(request) { return "date_blocked" }
  if wanted[request].any(slot => slot.until > person.works_until) { return "outside_hours" }
  for other in 0..3 {
    if other != request and @is_booked(who, other) and too_close(request, other, person.margin) {
      return "already_booked"
    }
  }

  none
}

// Returns their tier's place, from 0 for certified, or none if they aren't available.
fn Model.place(self, who: Int, request: Int) -> Int? {
  if @obstacle(who, request) is not none { return none }
  @people[who].expiry_days.find_where(day => last_day(request) <= day)
}

fn Model.has_refused(self, who: Int, request: Int) -> Bool {
  @people[who].refusals[request] is not none
}

fn Model.may_book(self, who: Int, request: Int) -> Bool {
  place = @place(who, request) else return false
  if @booked[request] is not none or @has_refused(who, request) { return false }
  [0, 1, 2].all(
    other => (@place(other, request) else place) >= place or @has_refused(other, request)
  )
}

// Returns those whom an offer should reach, by tier and then by name.
fn Model.to_offer(self, request: Int) -> List<Int> {
  [0, 1, 2]
    .filter(who => {
      person = @people[who]
      @may_book(who, request)
        and person.answers[request] != :accepted
        and person.offered_at[request] != some(@hour)
    })
    .sorted_by(who => @place(who, request) else 0)
}

fn Model.status_of_reply(self, who: Int, request: Int) -> Int {
  if not @people[who].is_active { return 401 }
  if @is_booked(who, request) { return 204 }
  if @people[who].offered_at[request] is none { return 404 }
  if @booked[request] is none { 204 } else { 409 }
}

// A request's id is one more than its index, and they start in the order 0, 2, 1.
fn Model.offers_of(self, who: Int) -> Text {
  person = @people[who]
  [0, 2, 1]
    .filter(request => person.offered_at[request] is not none and @booked[request] is none)
    .map(request => "{request + 1} {person.answers[request].name}")
    .join(", ")
}

fn Model.accepted(self) -> List<Int> {
  [2, 1, 0]
    .filter(request => {
      @booked[request] is none and @people.any(person => person.answers[request] == :accepted)
    })
    .map(request => request + 1)
}

fn Model.fits_margin(self, who: Int, margin: Int) -> Bool {
  [(0, 1), (0, 2), (1, 2)].all(((a, b)) => {
    not @is_booked(who, a) or not @is_booked(who, b) or not too_close(a, b, margin)
  })
}

fn Model.credential_line(self, who: Int, place: Int) -> Text {
  "{names[who]} {Tier.all[place].name} 2027-03-0{@people[who].expiry_days[place]}"
}

fn Person.refusal_line(self, request: Int) -> Text {
  overruled = if @own_acceptances[request] is some(id) { " over {id}" } else { "" }
  "refused {@refusals[request] else 0} {@refused_rooms[request]}{overruled}"
}

// What an auditor should read: a line for whoever was booked, and one for each who was passed over.
fn Model.review(self, request: Int, booking: Booking) -> List<Text> {
  var lines: List<Text> = [@credential_line(booking.who, booking.place)]
  for who, person in @people {
    higher = person.expiry_days[..booking.place]
    if higher.find_where(day => last_day(request) <= day) is some(place) {
      reason = @obstacle(who, request) else person.refusal_line(request)
      lines.push("{@credential_line(who, place)} {reason}")
    } else if higher.find_where(day => day > 0) is some(place) {
      lines.push("{@credential_line(who, place)} credential_expired")
    }
  }

  lines
}

// A booking is at risk if anything would now stop it from being made on the same credential.
// Returns the ids, from the newest.
fn Model.at_risk(self) -> List<Int> {
  ids = [0, 1, 2].filter_map(request => {
    booking = try @booked[request]
    who = booking.who
    has_lapsed = @people[who].expiry_days[booking.place] < last_day(request)
    if has_lapsed or @obstacle(who, request) is not none or @has_refused(who, request) {
      booking.id
    } else {
      none
    }
  })

  ids.sorted().reversed()
}

fn Model.listing(self, request: Int) -> Text {
  var tiers = List.filled(3, List<Text>())
  for who, name in names {
    if @place(who, request) is some(place) { tiers[place].push(name) }
  }

  tiers.map(tier => tier.join(" ")).join("/")
}

fn credential_in(reply: Reply, prefix: Str) -> Text {
  ["interpreter_name", "tier", "expires_on"]
    .map(field => reply.text_at("{prefix}{field}"))
    .join(" ")
}

fn read_review(client: TestClient, booking_id: Int) -> List<Text> {
  reply = client.get("/bookings/{booking_id}")
  var lines: List<Text> = [credential_in(reply, "")]
  for at in 0..reply.int_at("passed_over.size") {
    entry: Text = "passed_over.{at}."
    var reason = reply.text_at("{entry}reason")
    if reason == "refused" { reason.add(" {reply.int_at("{entry}refusal.id")}") }
    if reply.json_at("passed_over.{at}").contains("refused_place") {
      reason.add(" {reply.text_at("{entry}refused_place")}")
    }

    if reply.json_at("passed_over.{at}").contains("own_acceptance") {
      reason.add(" over {reply.int_at("{entry}own_acceptance.id")}")
    }

    lines.push("{credential_in(reply, entry)} {reason}")
  }

  lines
}

test "the server agrees with a plain model" (actions: Actions, later: LaterActions) {
  set_time_limit(5m)
  with_server(() => {
    office = open_office()
    sam = office.scheduler
    expect office.admin.put("/languages/vi", `{"name":"Vietnamese"}`).status() == 204
    people = [0, 1, 2].map(who => hired(office, names[who], Tier.all[who], "2027-03-03"))

    // The model leaves out credentials in another language, since they should change nothing.
    for who, person in people {
      expect put_credential(person, Tier.all[who], "2030-01-01", "vi").status() == 204
    }

    ids = wanted.map(slots => opened(sam, slots.map(slot => {
      local_period("2027-03-0{slot.day}T{slot.from}:00", "2027-03-0{slot.day}T{slot.until}:00")
    })))

    var model = Model {
      people: List.filled_by(3, who => Person {
        expiry_days: List.filled_by(3, place => if place == who { 3 } else { 0 }),
      }),
    }

    // Each run offers every request and tries every booking, from the lowest tier up, and then
    // moves one and changes things under them.
    var reviews = Map<Int, List<Text>>(), booked_rooms = Map<Int, Text>()
    closing = List.filled_by(9, at => Action.book(person: 2 - at % 3, request: at / 3))
      + [Action.relocate(request: 0, room: 5)]
    offers = List.filled_by(3, request => Action.offer(request))
    since = checkpoint()
    for action in offers[..2] + actions + offers[1..] + closing + later {
      mailed = model.mail.size
      match action {
        :book(who, request) => {
          is_allowed = model.may_book(who, request)
          reply = post_booking(sam, ids[request], people[who])
          expect reply.status() == if is_allowed { 201 } else { 409 }
          if is_allowed and model.place(who, request) is some(place) {
            booking = Booking { id: reply.int_at("id"), who, place }
            reviews[booking.id] = model.review(request, booking)
            booked_rooms[booking.id] = model.room(request)
            model.booked[request] = booking
            model.mail.push("{names[who]}: You're booked for request {ids[request]}")
          }
        }
        :answer(who, request, answer) => {
          reply = post_contact(sam, ids[request], people[who].id, answer)
          expect reply.status() == 201
          model.people[who].log(request, answer, reply.int_at("id"), model.room(request))
        }
        :refuse_all(who) => {
          for request, id in ids {
            reply = post_contact(sam, id, people[who].id, :refused)
            expect reply.status() == 201
            model.people[who].log(request, :refused, reply.int_at("id"), model.room(request))
          }
        }
        :offer(request) => {
          (reply, reached) = (post_offers(sam, ids[request]), model.to_offer(request))
          if model.booked[request] is none {
            expect reply.json_at("offered") == json.encode(reached.map(who => copy people[who].id))
          } else {
            expect reply.text_at("code") == "not_open"
          }

          for who in reached {
            model.people[who].offered_at[request] = model.hour
            model.mail.push("{names[who]}: You're offered request {ids[request]}")
          }
        }
        :reply(who, request, accepts) => {
          answer = if accepts { Answer.accepted } else { Answer.refused }
          status = model.status_of_reply(who, request)
          expect post_answer(people[who], ids[request], answer).status() == status
          if status == 204 {
            if model.is_booked(who, request)
                and not accepts
                and not model.has_refused(who, request) {
              model.mail.push("sam: The interpreter has withdrawn from request {ids[request]}")
            }

            log = sam.get("/requests/{ids[request]}/contacts")
            id = log.int_at("items.{log.int_at("items.size") - 1}.id")
            model.people[who].log(request, answer, id, model.room(request))
            model.people[who].own_acceptances[request] = if accepts { id } else { none }
          }
        }
        :let_hour_pass => {
          move_clock(1h)
          model.hour += 1
        }
        :cancel(request) => if model.booked[request].take() is some(booking) {
          model.mail.push(
            "{names[booking.who]}: Your booking for request {ids[request]} is canceled"
          )
          booking_id = sam.get("/requests/{ids[request]}").int_at("booking_id")
          cancel_booking(sam, booking_id)
        }
        :relocate(request, room) => {
          move_to(sam, ids[request], "Courtroom {room}")
          if model.room(request) != "Courtroom {room}" {
            model.rooms[request].push(room)
            if model.booked[request] is some(booking) and model.people[booking.who].is_active {
              model.mail.push(
                "{names[booking.who]}: The place has changed for request {ids[request]}"
              )
            }
          }
        }
        :disable(who) => {
          disable(office.admin, people[who].id)
          model.people[who].is_active = false
        }
        // The rest are an interpreter's own, and one who's disabled is signed out.
        :set_expiry(who, _, _)
              | :remove_credential(who, _)
              | :add_other_language(who, _)
              | :block(who, _)
              | :set_margin(who, _)
              | :work_mornings(who) if not model.people[who].is_active => {
          expect people[who].client.get("/me").status() == 401
        }
        :set_expiry(who, tier, day) => {
          expect put_credential(people[who], tier, "2027-03-0{day}").status() == 204
          model.people[who].expiry_days[Int(tier)] = day
        }
        :remove_credential(who, tier) => {
          had_it = replace(edit model.people[who].expiry_days[Int(tier)], 0) > 0
          expect people[who].client.delete("/me/credentials/es/{tier.name}").status()
            == if had_it { 204 } else { 404 }
        }
        :add_other_language(who, tier) => {
          expect put_credential(people[who], tier, "2030-01-01", "vi").status() == 204
        }
        :block(who, day) => {
          expect people[who].client.put("/me/blocked_dates/2027-03-0{day}", "").status() == 204
          model.people[who].blocked.push(day)
        }
        :set_margin(who, hours) => {
          fits = model.fits_margin(who, hours)
          expect put_margin(people[who], hours * 60).status() == if fits { 204 } else { 409 }
          if fits { model.people[who].margin = hours }
        }
        :work_mornings(who) => {
          expect put_daily_hours(people[who], "09:00", "12:00").status() == 204
          model.people[who].works_until = 12
        }
      }

      if model.mail.size > mailed { expect mail_since(since) == model.mail.sorted() }
    }

    expect mail_since(since) == model.mail.sorted()
    expect listed_requests(sam, "accepted=true") == model.accepted()
    for who, person in people {
      if model.people[who].is_active { expect own_offers(person) == model.offers_of(who) }
    }

    for request, id in ids {
      expect available(sam, id) == model.listing(request)
      expect place_of(sam, id) == model.room(request)
      expect move_lines(sam, id) == model.moves_of(request)
    }

    for id, room in booked_rooms { expect place_in_review(sam, id) == room }
    for id, lines in reviews { expect read_review(sam, id) == lines }
    expect listed_bookings(sam, "at_risk=true") == model.at_risk()
  })
}

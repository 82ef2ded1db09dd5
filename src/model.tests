// Runs generated actions on the server and on a plain model of SPEC.md, which shares no code with
// it. The proofs cover the decisions, and this covers the SQL that feeds them.
import server/scenarios
import ./availability { put_daily_hours, put_margin }
import ./bookings { post_booking }
import ./candidate { Answer, Tier }
import ./contacts { post_contact }
import ./credentials { put_credential }
import ./main { open_office, with_server }
import ./requests { local_period, opened }
import ./roster { available, hired }

with scenarios

// There are three interpreters and three requests, and a day is one in March 2027.
type Index = Int where 0 <= it <= 2
type Day = Int where 1 <= it <= 3
type MarginHours = Int where 0 <= it <= 2

type Action =
  | book(person: Index, request: Index)
  | answer(person: Index, request: Index, answer: Answer)
  | refuse_all(person: Index)
  | cancel(request: Index)
  | set_expiry(person: Index, tier: Tier, day: Day)
  | block(person: Index, day: Day)
  | set_margin(person: Index, hours: MarginHours)
  | work_mornings(person: Index)

type Actions = List<Action> where it.size <= 12

data Slot { day: Int, from: Int, until: Int }

const names: [Str] = ["ann", "bo", "cy"]

const wanted: List<List<Slot>> = [
  [Slot { day: 2, from: 10, until: 12 }],
  [Slot { day: 2, from: 13, until: 14 }],
  [Slot { day: 2, from: 11, until: 12 }, Slot { day: 3, from: 10, until: 11 }],
]

data Person {
  expiry_days: List<Int>,  // for each tier, from the highest
  blocked: List<Int> = [],
  works_until: Int = 17,
  margin: Int = 0,
  refused: [Bool; 3] = [false; 3],
}

data Model { people: List<Person>, booked: List<Int?> = [none, none, none] }

fn too_close(first: Int, second: Int, margin: Int) -> Bool {
  wanted[first].any(a => wanted[second].any(b => {
    a.day == b.day and a.from < b.until + margin and b.from < a.until + margin
  }))
}

// Returns their tier's place, from 0 for certified, or none if they aren't available.
fn Model.place(self, who: Int, request: Int) -> Int? {
  person = @people[who]
  slots = wanted[request]
  if slots.any(slot => person.blocked.has(slot.day) or slot.until > person.works_until) {
    return none
  }

  for other in 0..3 {
    if other != request
        and @booked[other] == some(who)
        and too_close(request, other, person.margin) {
      return none
    }
  }

  person.expiry_days.find_where(day => slots.all(slot => slot.day <= day))
}

fn Model.may_book(self, who: Int, request: Int) -> Bool {
  place = @place(who, request) else return false
  if @booked[request] is not none or @people[who].refused[request] { return false }
  [0, 1, 2].all(
    other => (@place(other, request) else place) >= place or @people[other].refused[request]
  )
}

fn Model.fits_margin(self, who: Int, margin: Int) -> Bool {
  [(0, 1), (0, 2), (1, 2)].all(((a, b)) => {
    @booked[a] != some(who) or @booked[b] != some(who) or not too_close(a, b, margin)
  })
}

fn Model.listing(self, request: Int) -> Text {
  var tiers = List.filled(3, List<Text>())
  for who, name in names {
    if @place(who, request) is some(place) { tiers[place].push(name) }
  }

  tiers.map(tier => tier.join(" ")).join("/")
}

test "the server agrees with a plain model" (actions: Actions) {
  set_time_limit(5m)
  with_server(() => {
    office = open_office()
    sam = office.scheduler
    people = [0, 1, 2].map(who => hired(office, names[who], Tier.all[who], "2027-03-03"))
    ids = wanted.map(slots => opened(sam, slots.map(slot => {
      local_period("2027-03-0{slot.day}T{slot.from}:00", "2027-03-0{slot.day}T{slot.until}:00")
    })))

    var model = Model {
      people: List.filled_by(3, who => Person {
        expiry_days: List.filled_by(3, place => if place == who { 3 } else { 0 }),
      }),
    }

    // Each run ends by trying every booking, from the lowest tier up.
    closing = List.filled_by(9, at => Action.book(person: 2 - at % 3, request: at / 3))
    for action in actions + closing {
      match action {
        :book(who, request) => {
          is_allowed = model.may_book(who, request)
          expect post_booking(sam, ids[request], people[who]).status()
            == if is_allowed { 201 } else { 409 }
          if is_allowed { model.booked[request] = who }
        }
        :answer(who, request, answer) => {
          expect post_contact(sam, ids[request], people[who].id, answer).status() == 201
          if answer != :no_answer { model.people[who].refused[request] = answer == :refused }
        }
        :refuse_all(who) => {
          for id in ids {
            expect post_contact(sam, id, people[who].id, :refused).status() == 201
          }

          model.people[who].refused = [true; 3]
        }
        :cancel(request) => if model.booked[request].take() is not none {
          booking_id = sam.get("/requests/{ids[request]}").int_at("booking_id")
          expect sam.post("/bookings/{booking_id}/cancel", "").status() == 204
        }
        :set_expiry(who, tier, day) => {
          expect put_credential(people[who], tier, "2027-03-0{day}").status() == 204
          model.people[who].expiry_days[Int(tier)] = day
        }
        :block(who, day) => {
          expect people[who].client.put("/me/blocked_dates/2027-03-0{day}", "").status() == 204
          model.people[who].blocked.push(day)
        }
        :set_margin(who, hours) => {
          fits = model.fits_margin(who, hours)
          expect put_margin(people[who], hours * 60).status() == if fits { 204 } else { 409 }
          if fits { model.people[who].margin = hours }
        }
        :work_mornings(who) => {
          expect put_daily_hours(people[who], "09:00", "12:00").status() == 204
          model.people[who].works_until = 12
        }
      }
    }

    for request, id in ids { expect available(sam, id) == model.listing(request) }
  })
}

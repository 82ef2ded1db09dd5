// Plays drawn histories of two requests, and works out from each what a review should say of every
// refusal. The reviews are read at the end, so nothing later may have changed them.
import json { Json }
import server/scenarios { TestClient, move_clock }
import ./candidate { Answer }
import ./main { with_server }
import ./testing/account_calls { Person }
import ./testing/interpreter_calls { answer }
import ./testing/rules { broken_rule }
import ./testing/scenes { Court, open_court }
import ./testing/staff_calls { booked, cancel_booking, move_to, offered, opened, post_contact }

with scenarios

type Index = Int where 0 <= it <= 1
type Room = Int where 4 <= it <= 6

// In minutes. It stands for transactions that overlap, whose times needn't be in their true order.
type Skew = Int where -1 <= it <= 1

// To book, staff log a refusal for whoever has none, book a lower tier, and cancel that again.
type Step =
  | in_portal(request: Index, person: Index, accepts: Bool)
  | by_phone(request: Index, person: Index, answer: Answer)
  | relocate(request: Index, room: Room, skew: Skew)
  | book(request: Index)

type Steps = List<Step> where 4 <= it.size <= 16

data Said is Json { id: Int }
data Entry is Json { refusal: Said?, own_acceptance: Said?, refused_place: Text? }

// What one person has said of one request.
data History { refusal: Said? = none, own_acceptance: Said? = none, place: Text? = none }

fn last_logged(client: TestClient, request_id: Int) -> Said {
  log = json.decode<List<Said>>(client.get("/requests/{request_id}/contacts").json_at("items"))
  log.last() else panic("something was just logged")
}

// Logs it as the route does, or else as it did before it saved a refusal's place.
fn log_call(court: Court, request_id: Int, person: Person, given: Answer, is_old: Bool) -> Said {
  if is_old {
    broken = broken_rule("""
      insert into contact (request_id, interpreter_id, method, answer, note, logged_by)
      values ({request_id}, {person.id}, 'call', {given}, '', {person.id})
      """)
    expect broken is none
  } else {
    expect post_contact(court.sam, request_id, person.id, given).status() == 201
  }

  last_logged(court.sam, request_id)
}

// Only the times can place an old refusal, so then they're true.
test "a review has each refusal's history as it stood at the booking" (steps: Steps, is_old: Bool) {
  set_time_limit(5m)
  with_server(() => {
    court = open_court()
    (sam, people, ids) = (court.sam, [court.ann, court.cy], [1, opened(court.sam)])
    for id in ids { expect offered(sam, id).size == 2 }

    var histories = List.filled(2, [History {}, History {}]), reviews = Map<Int, List<Entry>>()
    var places: List<Text> = ["Courtroom 4", "Courtroom 4"]
    for step in steps + [Step.book(0), Step.book(1), Step.relocate(request: 0, room: 6, skew: -1)] {
      match step {
        :in_portal(request, who, accepts) => {
          answer(people[who], ids[request], if accepts { :accepted } else { :refused })
          said = last_logged(sam, ids[request])
          histories[request][who] = if accepts {
            History { own_acceptance: said }
          } else {
            History { refusal: said, place: places[request] }
          }
        }
        :by_phone(request, who, given) => {
          said = log_call(court, ids[request], people[who], given, is_old)
          edit history = histories[request][who]
          if given == :accepted { history.refusal = none }
          if given == :refused {
            history = History { ..history, refusal: said, place: places[request] }
          }
        }
        :relocate(request, room, skew) => {
          off_by = if is_old { 0s } else { 1m * skew }
          places[request] = "Courtroom {room}"
          move_clock(off_by)
          move_to(sam, ids[request], places[request])
          move_clock(0s - off_by)
        }
        :book(request) => {
          var entries = List<Entry>()
          for who, person in people {
            edit history = histories[request][who]
            if history.refusal is none {
              history.refusal = log_call(court, ids[request], person, :refused, is_old)
              history.place = places[request]
            }

            entries.push(Entry {
              refusal: history.refusal,
              own_acceptance: history.own_acceptance,
              refused_place: history.place,
            })
          }

          booking_id = booked(sam, ids[request], court.bo)
          reviews[booking_id] = entries
          cancel_booking(sam, booking_id)
        }
      }
    }

    for id, entries in reviews {
      expect json.decode<List<Entry>>(sam.get("/bookings/{id}").json_at("passed_over")) == entries
    }
  })
}

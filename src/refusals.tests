// Plays drawn histories of two requests, and works out from each what a review should say of every
// refusal. The reviews are read at the end, so nothing later may have changed them.
import json { Json }
import server/scenarios { TestClient }
import ./answers { answer }
import ./audit { cancel }
import ./bookings { post_booking }
import ./candidate { Answer }
import ./contacts { post_contact }
import ./main { with_server }
import ./offers { Court, offered, open_court }
import ./requests { opened }

with scenarios

type Index = Int where 0 <= it <= 1

// To book, staff log a refusal for whoever has none, book a lower tier, and cancel that again.
type Step =
  | in_portal(request: Index, person: Index, accepts: Bool)
  | by_phone(request: Index, person: Index, answer: Answer)
  | book(request: Index)

type Steps = List<Step> where 4 <= it.size <= 16

data Said is Json { id: Int }
data Entry is Json { refusal: Said, own_acceptance: Said? }

// What one person has said of one request.
data History { refusal: Said? = none, own_acceptance: Said? = none }

fn last_logged(client: TestClient, request_id: Int) -> Said {
  log = json.decode<List<Said>>(client.get("/requests/{request_id}/contacts").json_at("items"))
  log.last() else panic("something was just logged")
}

test "a review has each refusal's history as it stood at the booking" (steps: Steps) {
  set_time_limit(5m)
  with_server(() => {
    Court { sam, ann, bo, cy, .. } = open_court()
    (people, ids) = ([ann, cy], [1, opened(sam)])
    for id in ids { expect offered(sam, id).size == 2 }

    var histories = List.filled(2, [History {}, History {}]), reviews = Map<Int, List<Entry>>()
    for step in steps + [Step.book(0), Step.book(1)] {
      match step {
        :in_portal(request, who, accepts) => {
          answer(people[who], ids[request], if accepts { :accepted } else { :refused })
          said = last_logged(sam, ids[request])
          histories[request][who] = if accepts {
            History { own_acceptance: said }
          } else {
            History { refusal: said }
          }
        }
        :by_phone(request, who, given) => {
          said = Said { id: post_contact(sam, ids[request], people[who].id, given).int_at("id") }
          if given == :accepted { histories[request][who].refusal = none }
          if given == :refused { histories[request][who].refusal = said }
        }
        :book(request) => {
          var entries = List<Entry>()
          for who, person in people {
            edit history = histories[request][who]
            refusal = history.refusal
              else Said { id: post_contact(sam, ids[request], person.id, :refused).int_at("id") }
            history.refusal = refusal
            entries.push(Entry { refusal, own_acceptance: history.own_acceptance })
          }

          booking_id = post_booking(sam, ids[request], bo).int_at("id")
          reviews[booking_id] = entries
          cancel(sam, booking_id)
        }
      }
    }

    for id, entries in reviews {
      expect json.decode<List<Entry>>(sam.get("/bookings/{id}").json_at("passed_over")) == entries
    }
  })
}

// Calls that staff make. Those named post_ and put_ return the reply, whatever it is, and most
// others expect the call to succeed.
import json { Json }
import server/scenarios { Reply, TestClient }
import ../calendar { Period }
import ../candidate { Answer, Tier }
import ../contacts
import ../requests { Added }
import ./account_calls { Person }
import ./times { tuesday }

// ## Requests

pub fn post_request(client: TestClient, periods: [Period], language: Str = "es") -> Reply {
  body = json.object().put("language", language).put("place", "Courtroom 4").put("periods", periods)
  client.post("/requests", body.finish())
}

pub fn opened(client: TestClient, periods: [Period] = [tuesday()]) -> Int {
  post_request(client, periods).int_at("id")
}

pub fn post_cancel_request(client: TestClient, request_id: Int) -> Reply {
  client.post("/requests/{request_id}/cancel", "")
}

pub fn cancel_request(client: TestClient, request_id: Int) {
  expect post_cancel_request(client, request_id).status() == 204
}

pub fn listed_requests(client: TestClient, query: Str) -> List<Int> {
  json.decode<List<Added>>(client.get("/requests?{query}").json_at("items")).map(item => item.id)
}

data Named is Json { name: Text }

// Returns the names in each tier, from the highest, as in "ann bo//cy".
pub fn available(client: TestClient, request_id: Int) -> Text {
  reply = client.get("/requests/{request_id}/available")
  groups = Tier.all.map(tier => json.decode<List<Named>>(reply.json_at(tier.name)))
  groups.map(group => group.map(person => copy person.name).join(" ")).join("/")
}

// ## Calls and offers

pub fn post_contact(
  client: TestClient,
  request_id: Int,
  interpreter_id: Str,
  answer: Answer,
) -> Reply {
  body =
    json.object().put("interpreter_id", interpreter_id).put("method", "call").put("answer", answer)
  client.post("/requests/{request_id}/contacts", body.put("note", "by phone").finish())
}

// Returns a line for each entry, such as "ann call refused sam@example.com".
pub fn log_lines(client: TestClient, request_id: Int) -> List<Text> {
  items = client.get("/requests/{request_id}/contacts").json_at("items")
  json.decode<List<contacts.Entry>>(items).map(entry => {
    "{entry.interpreter_name} {entry.method.name} {entry.answer.name} {entry.logged_by}"
  })
}

pub fn post_offers(client: TestClient, request_id: Int) -> Reply {
  client.post("/requests/{request_id}/offers", "")
}

// Offers a request, and returns the ids of those whom it reached.
pub fn offered(client: TestClient, request_id: Int) -> List<Text> {
  reply = post_offers(client, request_id)
  expect reply.status() == 200
  json.decode<List<Text>>(reply.json_at("offered"))
}

// ## Bookings

pub fn post_booking(client: TestClient, request_id: Int, person: Person) -> Reply {
  client.post(
    "/requests/{request_id}/booking",
    json.object().put("interpreter_id", person.id).finish(),
  )
}

// Tries a booking, and returns its tier, or else the code of its refusal.
pub fn outcome(client: TestClient, request_id: Int, person: Person) -> Text {
  reply = post_booking(client, request_id, person)
  reply.text_at(if reply.status() == 201 { "tier" } else { "code" })
}

// Returns the booking's id.
pub fn booked(client: TestClient, request_id: Int, person: Person) -> Int {
  post_booking(client, request_id, person).int_at("id")
}

// Books someone for a new request, and returns the booking's id.
pub fn opened_and_booked(client: TestClient, person: Person, periods: [Period]) -> Int {
  booked(client, opened(client, periods), person)
}

pub fn post_cancel_booking(client: TestClient, booking_id: Int) -> Reply {
  client.post("/bookings/{booking_id}/cancel", "")
}

pub fn cancel_booking(client: TestClient, booking_id: Int) {
  expect post_cancel_booking(client, booking_id).status() == 204
}

// Returns the ids of the bookings that a query lists, from the newest.
pub fn listed_bookings(client: TestClient, query: Str) -> List<Int> {
  reply = client.get("/bookings?{query}")
  List.filled_by(reply.int_at("items.size"), at => reply.int_at("items.{at}.id"))
}

// ## Moves

pub fn put_place(client: TestClient, request_id: Int, place: Str) -> Reply {
  client.put("/requests/{request_id}/place", json.object().put("place", place).finish())
}

pub fn move_to(client: TestClient, request_id: Int, place: Str) {
  expect put_place(client, request_id, place).status() == 204
}

pub fn place_of(client: TestClient, request_id: Int) -> Text {
  client.get("/requests/{request_id}").text_at("place")
}

// Returns a line for each, such as "Courtroom 4 > Courtroom 7 by sam@example.com".
pub fn move_lines(client: TestClient, request_id: Int, query: Str = "") -> List<Text> {
  reply = client.get("/requests/{request_id}/moves?{query}")
  List.filled_by(reply.int_at("items.size"), at => {
    [from, to, by] = ["from", "to", "moved_by"].map(field => reply.text_at("items.{at}.{field}"))
      else panic("there are three")
    "{from} > {to} by {by}"
  })
}

pub fn place_in_review(client: TestClient, booking_id: Int) -> Text {
  client.get("/bookings/{booking_id}").text_at("request.place")
}

// Returns the review's own place, and then the one that was refused.
pub fn places_in_review(client: TestClient, booking_id: Int) -> Text {
  review = client.get("/bookings/{booking_id}")
  "{review.text_at("request.place")}, refused {review.text_at("passed_over.0.refused_place")}"
}

// Calls that an interpreter makes for themselves.
import json { Json }
import server/scenarios { Reply }
import ../calendar { Weekday }
import ../candidate { Answer, Tier }
import ./account_calls { Person }

pub fn put_credential(holder: Person, tier: Tier, expires_on: Str, language: Str = "es") -> Reply {
  body = json.object().put("expires_on", expires_on).finish()
  holder.client.put("/me/credentials/{language}/{tier.name}", body)
}

// Sets the same hours for every day of the week.
pub fn put_daily_hours(person: Person, from: Str, until: Str) -> Reply {
  days = Weekday.all.map(weekday => {
    json.object().put("weekday", weekday).put("from", from).put("until", until).finish()
  })

  person.client.put("/me/hours", `{"hours":[` + days.join(",") + "]}")
}

pub fn put_margin(person: Person, minutes: Int) -> Reply {
  person.client.put("/me/travel_margin", json.object().put("travel_minutes", minutes).finish())
}

pub fn post_answer(person: Person, request_id: Int, answer: Answer, note: Str? = none) -> Reply {
  var body = json.object().put("answer", answer)
  if note is some(text) { body = body.put("note", text) }
  person.client.post("/me/requests/{request_id}/answer", body.finish())
}

pub fn answer(person: Person, request_id: Int, given: Answer) {
  expect post_answer(person, request_id, given).status() == 204
}

data Offer is Json { request_id: Int, answer: Answer }

// Returns each one's request and their answer, as in "1 refused, 2 no_answer".
pub fn own_offers(person: Person, query: Str = "") -> Text {
  json.decode<List<Offer>>(person.client.get("/me/offers?{query}").json_at("items"))
    .map(offer => "{offer.request_id} {offer.answer.name}")
    .join(", ")
}

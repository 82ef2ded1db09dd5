import server/scenarios { Reply, TestClient }
import ./calendar { period }
import ./main { open_office, with_server }
import ./people { joined }

with scenarios

// Takes times on the office's clock in winter, such as "2027-03-02T10:00".
pub fn local_period(start: Str, end: Str) -> Period { period("{start}:00-06:00", "{end}:00-06:00") }

pub fn monday(from: Str = "10:00", until: Str = "11:00") -> Period {
  local_period("2027-03-01T{from}", "2027-03-01T{until}")
}

pub fn tuesday(from: Str = "10:00", until: Str = "12:00") -> Period {
  local_period("2027-03-02T{from}", "2027-03-02T{until}")
}

pub fn post_request(client: TestClient, periods: [Period], language: Str = "es") -> Reply {
  body = json.object().put("language", language).put("place", "Courtroom 4").put("periods", periods)
  client.post("/requests", body.finish())
}

pub fn opened(client: TestClient, periods: [Period] = [tuesday()]) -> Int {
  post_request(client, periods).int_at("id")
}

test "a request keeps its periods in order, and its last day is a local one" {
  with_server(() => {
    sam = open_office().scheduler
    id = opened(sam, [local_period("2027-03-04T20:00", "2027-03-04T22:00"), tuesday()])
    shown = sam.get("/requests/{id}")
    expect shown.text_at("periods.0.starts_at") == "2027-03-02T16:00:00.000Z"
    expect shown.text_at("ends_at") == "2027-03-05T04:00:00.000Z"
    expect shown.text_at("last_day") == "2027-03-04"
    expect sam.get("/requests").text_at("items.0.opened_by") == "sam@example.com"
    expect sam.get("/requests/{id + 1}").status() == 404
  })
}

test "a request needs a listed language, and a time that makes sense" {
  with_server(() => {
    sam = open_office().scheduler
    expect post_request(sam, [tuesday()], "xx").status() == 422
    expect post_request(sam, []).status() == 400
    expect post_request(sam, [tuesday(), tuesday("11:59", "13:00")]).status() == 400
    expect post_request(sam, [local_period("2027-02-01T10:00", "2027-02-01T11:00")]).status() == 400
    expect post_request(sam, [local_period("2027-03-02T10:00", "2028-03-03T10:00")]).status() == 400
    expect post_request(sam, [local_period("9999-12-30T10:00", "9999-12-31T10:00")]).status() == 400

    empty = `{"starts_at":"2027-03-02T10:00:00Z","ends_at":"2027-03-02T10:00:00Z"}`
    expect sam.post("/requests", `{"language":"es","place":"Ward 2","periods":[` + empty + "]}")
        .status()
      == 400

    expect post_request(sam, [local_period("2027-03-01T02:00", "2027-03-01T04:00")]).status() == 201
    expect post_request(sam, [local_period("9998-12-31T10:00", "9998-12-31T17:59")]).status() == 201
  })
}

test "an auditor reads requests but opens none, and an interpreter does neither" {
  with_server(() => {
    office = open_office()
    id = opened(office.scheduler)
    (al, ann) = (joined(office.admin, "al", :auditor), joined(office.admin, "ann", :interpreter))
    expect al.client.get("/requests/{id}").status() == 200
    expect post_request(al.client, [tuesday()]).status() == 403
    expect ann.client.get("/requests/{id}").status() == 403
    expect post_request(ann.client, [tuesday()]).status() == 403
  })
}

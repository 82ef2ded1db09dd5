import server/scenarios { move_clock }
import ./calendar { Period }
import ./main { with_server }
import ./testing/interpreter_calls { put_credential, put_daily_hours, put_margin }
import ./testing/scenes { hired, open_office }
import ./testing/staff_calls { available, opened, outcome, post_contact }
import ./testing/times { local_period, tuesday }
import ./testing/account_calls { disable, enable }

with scenarios

test "each available interpreter is listed once, at their tier on the last day" {
  with_server(() => {
    office = open_office()
    sam = office.scheduler
    for (name, expires_on) in [("bo", "2027-03-02"), ("ann", "2027-03-03")] {
      _ = put_credential(hired(office, name, :certified, expires_on), :screened, "2030-01-01")
    }

    _ = hired(office, "cy", :registered, "2027-03-02")
    expect available(sam, opened(sam)) == "ann bo/cy/"

    id = opened(sam, [tuesday(), local_period("2027-03-03T10:00", "2027-03-03T12:00")])
    expect available(sam, id) == "ann//bo"
    listed = sam.get("/requests/{id}/available")
    expect listed.text_at("certified.0.email") == "ann@example.com"
    expect listed.text_at("certified.0.phone") == "555-0100"
  })
}

test "hours, blocked dates, a disabled account and another language each leave someone out" {
  with_server(() => {
    office = open_office()
    sam = office.scheduler
    ann = hired(office, "ann", :certified)
    _ = office.admin.put("/languages/vi", `{"name":"Vietnamese"}`)
    _ = put_credential(hired(office, "bo", :screened), :certified, "2030-01-01", "vi")
    id = opened(sam, [tuesday("09:00", "17:00")])
    expect available(sam, id) == "ann//bo"
    expect available(sam, opened(sam, [tuesday("16:00", "17:01")])) == "//"

    _ = ann.client.put("/me/blocked_dates/2027-03-02", "")
    expect available(sam, id) == "//bo"
    _ = ann.client.delete("/me/blocked_dates/2027-03-02")
    expect available(sam, id) == "ann//bo"
    disable(office.admin, ann.id)
    expect available(sam, id) == "//bo"
    enable(office.admin, ann.id)
    expect available(sam, id) == "ann//bo"
  })
}

test "a night needs hours on both sides of midnight, and neither day blocked" {
  with_server(() => {
    office = open_office()
    (sam, ann) = (office.scheduler, hired(office, "ann", :certified))
    id = opened(sam, [local_period("2027-03-02T22:00", "2027-03-03T02:00")])
    _ = put_daily_hours(ann, "20:00", "24:00")
    expect available(sam, id) == "//"
    _ = put_daily_hours(ann, "00:00", "24:00")
    expect available(sam, id) == "ann//"
    _ = ann.client.put("/me/blocked_dates/2027-03-03", "")
    expect available(sam, id) == "//"
  })
}

fn on_day(day: Int, from: Str, until: Str) -> Period {
  local_period("2027-03-0{day}T{from}", "2027-03-0{day}T{until}")
}

test "the longest margin counts before and after each period, and frees the lower tiers" {
  with_server(() => {
    office = open_office()
    sam = office.scheduler
    (ann, bo) = (hired(office, "ann", :certified), hired(office, "bo", :registered))
    expect put_margin(ann, 1440).status() == 204
    expect outcome(sam, opened(sam, [on_day(5, "12:00", "13:00")]), ann) == "certified"

    (earlier, later) = (on_day(2, "10:00", "11:00"), on_day(8, "10:00", "11:00"))
    others: [Period] = each([], [earlier], [later], [earlier, later])
    expect available(sam, opened(sam, others + [on_day(4, "11:00", "12:00")])) == "ann/bo/"
    expect available(sam, opened(sam, others + [on_day(4, "11:00", "12:01")])) == "/bo/"
    expect available(sam, opened(sam, others + [on_day(6, "13:00", "14:00")])) == "ann/bo/"

    too_soon = opened(sam, others + [on_day(6, "12:59", "14:00")])
    expect available(sam, too_soon) == "/bo/"
    expect outcome(sam, too_soon, ann) == "already_booked"
    expect outcome(sam, too_soon, bo) == "registered"
  })
}

test "a blocked date counts on each day of a request, and not between them" {
  with_server(() => {
    office = open_office()
    (sam, ann) = (office.scheduler, hired(office, "ann", :certified))
    id = opened(sam, [3, 5, 7].map(day => on_day(day, "10:00", "11:00")))
    for day in 2..=8 {
      expect ann.client.put("/me/blocked_dates/2027-03-0{day}", "").status() == 204
      expect available(sam, id) == if day is 3 | 5 | 7 { "//" } else { "ann//" }
      expect ann.client.delete("/me/blocked_dates/2027-03-0{day}").status() == 204
    }
  })
}

test "the list has each person's latest acceptance or refusal, and when they were last contacted" {
  with_server(() => {
    office = open_office()
    (sam, ann) = (office.scheduler, hired(office, "ann", :certified))
    (id, other) = (opened(sam), opened(sam))
    _ = post_contact(sam, other, ann.id, :accepted)
    unasked = sam.get("/requests/{id}/available")
    expect unasked.text_at("certified.0.answer") == "no_answer"
    expect not unasked.contains("last_contact_at")

    calls: [Answer] = [:no_answer, :accepted, :no_answer, :refused, :no_answer, :accepted]
    answers: [Answer] = [:no_answer, :accepted, :accepted, :refused, :refused, :accepted]
    for at, given in calls {
      move_clock(1m)
      _ = post_contact(sam, id, ann.id, given)
      listed = sam.get("/requests/{id}/available")
      expect listed.text_at("certified.0.answer") == answers[at].name
      expect listed.text_at("certified.0.last_contact_at")
        == sam.get("/requests/{id}/contacts").text_at("items.{at}.logged_at")
    }
  })
}

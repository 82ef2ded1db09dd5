import server/scenarios
import ./main { with_server }
import ./testing/account_calls { joined }
import ./testing/rules { broken_rule }
import ./testing/scenes { hired, open_office }
import ./testing/staff_calls { opened, post_contact }

with scenarios

test "each call is logged with who made it, and a refusal is for one request" {
  with_server(() => {
    office = open_office()
    (sam, ann) = (office.scheduler, hired(office, "ann", :certified))
    (id, other) = (opened(sam), opened(sam))
    expect post_contact(sam, id, ann.id, :no_answer).status() == 201
    expect sam.get("/requests/{id}/available").json_at("certified.0.has_refused") == "false"
    expect post_contact(sam, id, ann.id, :refused).status() == 201
    expect sam.get("/requests/{id}/available").json_at("certified.0.has_refused") == "true"
    expect sam.get("/requests/{other}/available").json_at("certified.0.has_refused") == "false"

    log = sam.get("/requests/{id}/contacts")
    expect log.text_at("items.0.answer") == "no_answer"
      and log.text_at("items.1.answer") == "refused"
    expect log.text_at("items.1.logged_by") == "sam@example.com"
    expect sam.get("/requests/{other}/contacts").json_at("items") == "[]"
  })
}

test "only a scheduler logs a call, and it has to name a request and an interpreter" {
  with_server(() => {
    office = open_office()
    (sam, ann) = (office.scheduler, hired(office, "ann", :certified))
    (al, id) = (joined(office.admin, "al", :auditor), opened(sam))
    expect post_contact(al.client, id, ann.id, :refused).status() == 403
    expect post_contact(ann.client, id, ann.id, :refused).status() == 403
    expect post_contact(sam, id, al.id, :refused).status() == 422
    expect post_contact(sam, id + 1, ann.id, :refused).status() == 404
  })
}

test "the database keeps the log as it was written" {
  with_server(() => {
    office = open_office()
    ann = hired(office, "ann", :certified)
    _ = post_contact(office.scheduler, opened(office.scheduler), ann.id, :no_answer)
    expect broken_rule("update interpreter set phone = ''") is none
    expect broken_rule("update contact set answer = 'refused'") == "contact_is_final"
    expect broken_rule("delete from contact") == "contact_is_kept"
  })
}

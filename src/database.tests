// No route should break these rules, so the tests send what a faulty one might.
import sql
import server/scenarios { wait }
import ./approval { Reason }
import ./candidate { Tier }
import ./main { with_server }
import ./testing/account_calls { Person }
import ./testing/interpreter_calls { put_credential, put_margin }
import ./testing/rules { broken_rule }
import ./testing/scenes { hired, open_office }
import ./testing/staff_calls {
  booked, cancel_booking, cancel_request, opened, opened_and_booked, post_booking, post_contact,
}
import ./testing/times { date, local_period, monday, move_clock_to, on_monday_at, tuesday }

with scenarios

test "a request changes only by being moved or canceled, and keeps the periods that it was opened with" {
  with_server(() => {
    office = open_office()
    _ = office.admin.put("/languages/vi", `{"name":"Vietnamese"}`)
    id = opened(office.scheduler)
    wait(1s)

    expect broken_rule("update request set place = 'Ward 2'") == "new_place_is_on_record"
    changes: [sql.Statement] = [
      "update request set language = 'vi'",
      "update request set starts_at = starts_at - interval '1 hour'",
      "update request set ends_at = ends_at + interval '1 hour'",
      "update request set days = array[date '2027-03-03']",
      "update request set opened_at = now()",
      "update request set opened_by = (select id from st_member where id <> opened_by)",
    ]
    for change in changes {
      expect broken_rule(change) == "request_is_only_moved_or_canceled"
    }

    expect broken_rule("update period set ends_at = ends_at - interval '1 hour'")
      == "period_is_final"
    expect broken_rule("delete from period") == "period_is_kept"
    expect broken_rule("insert into period values ({id}, '2027-03-09 16:00Z', '2027-03-09 17:00Z')")
      == "period_comes_with_request"

    expect broken_rule("update request set canceled_by = opened_by, canceled_at = now()") is none
    expect broken_rule("update request set canceled_by = null, canceled_at = null")
      == "request_is_only_moved_or_canceled"
  })
}

test "a request is never deleted, even if nothing refers to it" {
  with_server(() => {
    id = opened(open_office().scheduler)
    added = broken_rule("""
      insert into request (language, place, starts_at, ends_at, days, opened_by)
      select language, place, starts_at, ends_at, days, opened_by from request
      """)
    expect added is none
    expect broken_rule("delete from request where id <> {id}") == "request_is_kept"
  })
}

test "a request, a call or a booking can't be given an earlier date" {
  with_server(() => {
    office = open_office()
    (ann, id) = (hired(office, "ann", :certified), opened(office.scheduler))
    age = each(1s, 0s)
    broken = [
      broken_rule("""
        insert into request (language, place, starts_at, ends_at, days, opened_by, opened_at)
        select language, place, starts_at, ends_at, days, opened_by, now() - {age} from request
        """),
      broken_rule("""
        insert into contact (request_id, interpreter_id, method, answer, note, logged_by, logged_at)
        values ({id}, {ann.id}, 'call', 'accepted', '', {ann.id}, now() - {age})
        """),
      broken_rule("""
        insert into booking (request_id, interpreter_id, tier, expires_on, booked_by, booked_at)
        values ({id}, {ann.id}, 'certified', '2030-01-01', {ann.id}, now() - {age})
        """),
    ]

    expect broken.filter_map(rule => rule).join(" ")
      == if age == 0s {
        ""
      } else {
        "request_is_dated_now contact_is_dated_now booking_is_dated_now"
      }
  })
}

test "a cancellation can't be given another time, in a row that's changed or one that's added" {
  with_server(() => {
    office = open_office()
    (ann, id) = (hired(office, "ann", :certified), opened(office.scheduler))
    expect post_booking(office.scheduler, id, ann).status() == 201
    other = opened(office.scheduler, [tuesday("14:00", "15:00")])
    age = each(1us, -1us, 0s)
    broken = [
      broken_rule("update booking set canceled_by = booked_by, canceled_at = now() - {age}"),
      broken_rule("""
        update request set canceled_by = opened_by, canceled_at = now() - {age} where id = {id}
        """),
      broken_rule("""
        insert into booking (request_id, interpreter_id, tier, expires_on, booked_by, canceled_by, canceled_at)
        values ({other}, {ann.id}, 'certified', '2030-01-01', {ann.id}, {ann.id}, now() - {age})
        """),
      broken_rule("""
        insert into request (language, place, starts_at, ends_at, days, opened_by, canceled_by, canceled_at)
        select language, place, starts_at, ends_at, days, opened_by, opened_by, now() - {age} from request
        """),
    ]

    expect broken.filter_map(rule => rule).join(" ")
      == if age == 0s {
        ""
      } else {
        "booking_is_canceled_now request_is_canceled_now new_booking_is_canceled_now new_request_is_canceled_now"
      }
  })
}

test "nobody is added to a booking's reasons later, and nobody in it is renamed" {
  with_server(() => {
    office = open_office()
    sam = office.scheduler
    (ann, bo, id) = (hired(office, "ann", :certified), hired(office, "bo", :screened), opened(sam))
    _ = post_contact(sam, id, ann.id, :refused)
    booking_id = booked(sam, id, bo)

    cy = hired(office, "cy", :certified)
    added = broken_rule("""
      insert into passed_over (booking_id, interpreter_id, tier, expires_on, reason)
      values ({booking_id}, {cy.id}, 'certified', '2030-01-01', 'outside_hours')
      """)
    expect added == "passed_over_comes_with_booking"

    for person in [ann, bo] {
      expect broken_rule("update interpreter set name = 'Di' where id = {person.id}")
        == "name_in_booking_is_final"
    }

    expect broken_rule("update interpreter set name = 'Di' where id = {cy.id}") is none
    expect broken_rule("update interpreter set phone = ''") is none
  })
}

// Saves a booking that passes over each of `others`, and cites that contact as their refusal.
fn rule_against_booking(
  request_id: Int,
  person: Person,
  tier: Tier = :certified,
  expires_on: Str = "2030-01-01",
  others: [(Person, Int)] = [],
) -> Text? {
  (ids, refusal_ids) = (others.map(((other, _)) => copy other.id), others.map(((_, id)) => id))
  broken_rule("""
    with added as (
      insert into booking (request_id, interpreter_id, tier, expires_on, booked_by)
      values ({request_id}, {person.id}, {tier}, {date(expires_on)}, {person.id}) returning id),
    reasons as (
      insert into passed_over (booking_id, interpreter_id, tier, expires_on, reason, refusal_id)
      select added.id, other.id, 'certified', '2030-01-01', 'refused', other.refusal_id
      from added, unnest({ids}::text[], {refusal_ids}::bigint[]) other (id, refusal_id))
    update language set name = name
    """)
}

test "the database itself refuses a double booking" {
  with_server(() => {
    office = open_office()
    sam = office.scheduler
    (ann, bo) = (hired(office, "ann", :certified), hired(office, "bo", :certified))
    _ = put_margin(ann, 30)
    id = opened(sam)
    expect rule_against_booking(id, ann) is none
    expect rule_against_booking(id, bo) == "duplicate"  // by the index booked_once
    expect rule_against_booking(opened(sam, [tuesday("12:29", "13:00")]), ann)
      == "booking_leaves_margin"
    expect rule_against_booking(opened(sam, [tuesday("09:00", "09:31")]), ann)
      == "booking_leaves_margin"
  })
}

test "the database itself keeps the margin from work that was done, and from no other canceled time" {
  with_server(() => {
    office = open_office()
    (sam, ann) = (office.scheduler, hired(office, "ann", :certified))
    _ = put_margin(ann, 30)
    hearing = opened(sam, [monday("10:00", "13:00"), monday("15:00", "16:00")])
    booking_id = booked(sam, hearing, ann)
    move_clock_to("2027-03-01T11:59:59-06:00")
    cancel_booking(sam, booking_id)

    rule = "booking_leaves_margin_from_work"
    expect rule_against_booking(opened(sam, [monday("12:29", "14:00")]), ann) == rule
    expect rule_against_booking(opened(sam, [monday("09:00", "09:31"), tuesday()]), ann) == rule
    around = opened(sam, [monday("09:00", "09:30"), monday("12:30", "16:00")])
    expect rule_against_booking(each(around, hearing), ann) is none
  })
}

test "the database lets a booking change only by being canceled" {
  with_server(() => {
    office = open_office()
    _ = post_booking(office.scheduler, opened(office.scheduler), hired(office, "ann", :screened))
    expect broken_rule("update booking set tier = 'certified'") == "booking_is_only_canceled"
    expect broken_rule("delete from booking") == "booking_is_kept"
    expect broken_rule("update booking set canceled_by = booked_by, canceled_at = now()") is none
    expect broken_rule("update booking set canceled_by = null, canceled_at = null")
      == "booking_is_only_canceled"
  })
}

test "a booking needs a live request, and a credential in its language that lasts through it" {
  with_server(() => {
    office = open_office()
    _ = office.admin.put("/languages/vi", `{"name":"Vietnamese"}`)
    (sam, ann) = (office.scheduler, hired(office, "ann", :screened, "2027-03-02"))
    _ = put_credential(ann, :certified, "2027-03-02", "vi")
    trial = opened(sam, [tuesday(), local_period("2027-03-03T10:00", "2027-03-03T12:00")])
    (canceled, id) = (opened(sam), opened(sam))
    cancel_request(sam, canceled)

    expect rule_against_booking(canceled, ann, :screened, "2027-03-02")
      == "booking_is_for_live_request"
    expect rule_against_booking(trial, ann, :screened, "2027-03-02")
      == "booking_has_credential_for_its_days"
    expect rule_against_booking(trial, ann, :screened, "2027-03-03")
      == "booking_has_credential_for_its_days"
    expect rule_against_booking(id, ann, :certified, "2027-03-02")
      == "booking_has_credential_for_its_days"
    expect rule_against_booking(id, ann, :screened, "2027-03-02") is none
  })
}

test "a booking's credential has to last through its own days, which are then final" {
  with_server(() => {
    office = open_office()
    (ann, id) = (hired(office, "ann", :certified, "2027-03-02"), opened(office.scheduler))
    choices: List<List<Text>> = [[], ["2027-03-03", "2027-03-02"], ["2027-03-01"]]
    broken = choices.map(days => broken_rule("""
      insert into booking (request_id, interpreter_id, tier, expires_on, days, booked_by)
      values ({id}, {ann.id}, 'certified', '2027-03-02', {days.map(day => date(day))}::date[], {ann.id})
      """))
    expect broken[0] == "constraint" and broken[1] == "booking_has_credential_for_its_days"
    expect broken[2] is none
    expect broken_rule("update booking set days = null") == "booking_keeps_its_days"
  })
}

test "a booking has to list each holder of a higher credential, and cite only their own refusals" {
  with_server(() => {
    office = open_office()
    (higher, lower) =
      each((Tier.certified, Tier.registered), (:certified, :screened), (:registered, :screened))
    (sam, ann, bo) = (office.scheduler, hired(office, "ann", higher), hired(office, "bo", lower))
    (id, other) = (opened(sam), opened(sam))
    expect rule_against_booking(id, bo, lower) == "booking_lists_higher_tiers"

    not_refusals = [
      post_contact(sam, id, ann.id, :no_answer),
      post_contact(sam, other, ann.id, :refused),
      post_contact(sam, id, bo.id, :refused),
    ]
    for reply in not_refusals {
      expect rule_against_booking(id, bo, lower, others: [(ann, reply.int_at("id"))])
        == "booking_cites_real_refusals"
    }

    refusal_id = post_contact(sam, id, ann.id, :refused).int_at("id")
    expect rule_against_booking(id, bo, lower, others: [(ann, refusal_id)]) is none
  })
}

// Saves a booking of Bo, which passes over Ann for this reason, and cites that booking of hers.
fn rule_against_citing(
  request_id: Int,
  bo: Person,
  ann: Person,
  busy_with: Int?,
  reason: Reason = :already_booked,
) -> Text? {
  broken_rule("""
    with added as (
      insert into booking (request_id, interpreter_id, tier, expires_on, booked_by)
      values ({request_id}, {bo.id}, 'registered', '2030-01-01', {bo.id}) returning id)
    insert into passed_over (booking_id, interpreter_id, tier, expires_on, reason, busy_with)
    select id, {ann.id}, 'certified', '2030-01-01', {reason}, {busy_with}::bigint from added
    """)
}

test "someone who was busy has to be cited with a booking of their own that was in the way" {
  with_server(() => {
    office = open_office()
    sam = office.scheduler
    (ann, bo) = (hired(office, "ann", :certified), hired(office, "bo", :registered))
    cy = hired(office, "cy", :registered)
    _ = put_margin(ann, 30)
    id = opened(sam, [monday("10:00", "11:00"), monday("14:00", "15:00")])

    // Hers for the same request is canceled after it has begun, and another before.
    unbegun = opened_and_booked(sam, ann, [monday("14:00", "15:00")])
    cancel_booking(sam, unbegun)
    same_request = booked(sam, id, ann)
    on_monday_at("10:10")
    cancel_booking(sam, same_request)

    clear = opened_and_booked(sam, ann, [monday("09:00", "09:30"), monday("11:30", "13:30")])
    in_margin = opened_and_booked(sam, ann, [monday("15:29", "16:00")])
    anothers = opened_and_booked(sam, cy, [monday("14:00", "16:00")])
    for wrong in [unbegun, same_request, clear, anothers] {
      expect rule_against_citing(id, bo, ann, wrong) == "booking_cites_real_bookings"
    }

    expect rule_against_citing(id, bo, ann, none) == "constraint"
    expect rule_against_citing(id, bo, ann, in_margin, :outside_hours) == "constraint"
    expect rule_against_citing(id, bo, ann, in_margin) is none
    expect broken_rule("update passed_over set busy_with = {clear} where busy_with is not null")
      == "passed_over_is_final"
  })
}

// Records a move of request 1, and gives a request its new place.
fn rule_against_move(
  from_place: Str,
  to_place: Str,
  new_place: Str? = none,
  request_id: Int = 1,
  last_booking_id: Int? = none,
  age: Duration = 0s,
) -> Text? {
  broken_rule("""
    with added as (
      insert into move (request_id, from_place, to_place, last_booking_id, moved_by, moved_at)
      select id, {from_place}, {to_place}, {last_booking_id}::bigint, opened_by, now() - {age}
      from request where id = 1 returning id)
    update request set place = {new_place else to_place}, last_move_id = (select id from added)
    where id = {request_id}
    """)
}

test "a place changes only with a true record of the move, which is then final" {
  with_server(() => {
    sam = open_office().scheduler
    expect opened(sam) == 1
    expect rule_against_move("Ward 1", "Ward 2") == "new_place_is_on_record"
    expect rule_against_move("Courtroom 4", "Ward 2", "Ward 3") == "new_place_is_on_record"
    expect rule_against_move("Ward 2", "Courtroom 4") == "new_place_is_on_record"
    expect rule_against_move("Courtroom 4", "Courtroom 4") == "constraint"
    expect rule_against_move("Courtroom 4", "Ward 2", age: 1us) == "move_is_dated_now"
    expect rule_against_move("Courtroom 4", "Ward 2", request_id: opened(sam))
      == "move_is_carried_out"

    made_up = broken_rule("""
      insert into move (request_id, from_place, to_place, moved_by)
      select id, 'Ward 2', place, opened_by from request
      """)
    expect made_up == "move_is_carried_out"

    expect rule_against_move("Courtroom 4", "Ward 2") is none
    expect rule_against_move("Ward 2", "Courtroom 4") is none
    for id in [1, 2] {
      reused = broken_rule(
        "update request set place = 'Ward 2', last_move_id = (select min(id) from move) where id = {id}"
      )
      expect reused == "new_place_is_on_record"
    }

    expect broken_rule("update move set moved_at = now()") == "move_is_final"
    expect broken_rule("delete from move where to_place = 'Ward 2'") == "move_is_kept"

    // Two rules refuse any change to a canceled request, and this is the first.
    cancel_request(sam, 1)
    expect rule_against_move("Courtroom 4", "Ward 2") == "request_is_canceled_now"
  })
}

test "a move has to cite its request's latest booking, even a canceled one" {
  with_server(() => {
    office = open_office()
    (sam, ann) = (office.scheduler, hired(office, "ann", :certified))
    expect opened(sam) == 1
    for _ in 0..2 { cancel_booking(sam, booked(sam, 1, ann)) }
    anothers = opened_and_booked(sam, ann, [tuesday()])
    for wrong in [none, some(1), some(anothers)] {
      expect rule_against_move("Courtroom 4", "Ward 2", last_booking_id: wrong)
        == "move_cites_last_booking"
    }

    expect rule_against_move("Courtroom 4", "Ward 2", last_booking_id: 2) is none
  })
}

test "a contact can only be given the place that its request has" {
  with_server(() => {
    office = open_office()
    (ann, id) = (hired(office, "ann", :certified), opened(office.scheduler))
    broken = ["Ward 2", "Courtroom 4"].map(place => broken_rule("""
      insert into contact (request_id, interpreter_id, method, answer, note, logged_by, place)
      values ({id}, {ann.id}, 'call', 'refused', '', {ann.id}, {place})
      """))
    expect broken[0] == "contact_has_true_place" and broken[1] is none
    expect broken_rule("update contact set place = 'Ward 2'") == "contact_is_final"
  })
}

// Starts the server on rows that an earlier build could have saved, and this one would refuse to.
import sql
import server/db
import server/scenarios { TestClient, checkpoint, start }
import ./database { Migrations }
import ./main { with_server_on }
import ./testing/account_calls { disable, joined }
import ./testing/interpreter_calls { answer, put_margin }
import ./testing/mailbox { mail_since }
import ./testing/rules { broken_rule }
import ./testing/scenes { open_office }
import ./testing/staff_calls {
  cancel_booking, listed_bookings, listed_requests, move_lines, move_to, opened, outcome,
  place_in_review, place_of, places_in_review,
}
import ./testing/times { monday, on_monday_at }

with scenarios

// Each is the last release that could save one set of the rows below.
type Release =
  | before_worked_time    // It let a cancellation be backdated, and freed the time that was worked.
  | before_refused_place  // It saved neither a refusal's place nor a booking's days.

// Code can't read a step's name. But steps are only added at the end, so a count stays right.
fn steps_of(release: Release) -> [db.Step] {
  match release {
    :before_worked_time => Migrations.steps[..37]    // The next is booking_is_canceled_now.
    :before_refused_place => Migrations.steps[..57]  // The next is create_handover.
  }
}

// Ann's margin is 30. Her hearing was canceled at 12:00, and she was then booked for a request that
// had one period during it, and another at 12:10. Her invitation is still open, so she can join.
const old_rows: [Sql] = [
  """
    insert into st_member (id, name, login_name, role, stamp, login)
      values ('ann', 'ann@example.com', 'ann@example.com', 10, 'unset$', 'invited');
    insert into language values ('es', 'Spanish');
    insert into interpreter values ('ann', 'ann', '', true, 30);
    insert into credential values ('ann', 'es', 'certified', '2030-01-01');
    insert into weekly_hours values ('ann', 'monday', 0, 1440);
    insert into request (language, place, starts_at, ends_at, days, opened_by) values
      ('es', 'Courtroom 4', '2027-03-01 09:00-06', '2027-03-01 17:00-06', '\{2027-03-01}', 'ann'),
      ('es', 'Ward 2', '2027-03-01 11:00-06', '2027-03-01 13:00-06', '\{2027-03-01}', 'ann');
    insert into period values
      (1, '2027-03-01 09:00-06', '2027-03-01 17:00-06'),
      (2, '2027-03-01 11:00-06', '2027-03-01 11:55-06'),
      (2, '2027-03-01 12:10-06', '2027-03-01 13:00-06');
    insert into booking (request_id, interpreter_id, tier, expires_on, booked_by)
      values (1, 'ann', 'certified', '2030-01-01', 'ann');
    update booking set canceled_by = 'ann', canceled_at = '2027-03-01 12:00-06';
    insert into booking (request_id, interpreter_id, tier, expires_on, booked_by)
      values (2, 'ann', 'certified', '2030-01-01', 'ann')
    """,
  // Bo was then passed over as busy, in an entry that names no booking.
  """
    insert into st_member (id, name, login_name, role, stamp) values ('bo', 'bo', 'bo', 10, 'unset$');
    insert into interpreter values ('bo', 'bo', '', true, 0);
    insert into passed_over values (2, 'bo', 'certified', '2030-01-01', 'already_booked', null)
    """,
  // Ann had accepted her hearing.
  """
    insert into contact (request_id, interpreter_id, method, answer, note, logged_by)
      values (1, 'ann', 'message', 'accepted', '', 'bo')
    """,
  // Two first admins had been added.
  """
    insert into st_member (id, name, login_name, role, stamp)
      values ('cy', 'cy', 'cy', 41, 'unset$'), ('di', 'di', 'di', 41, 'unset$')
    """,
]

fn with_old_rows(scene: fn()) {
  with_server_on(steps_of(:before_worked_time), old_rows, scene)
}

test "an old cancellation keeps its worked time, and a booking that's too close to it stands" {
  with_old_rows(() => {
    office = open_office()
    (sam, ann) = (office.scheduler, joined(office.admin, "ann", :interpreter))
    on_monday_at("12:05")
    expect sam.get("/requests/2").text_at("status") == "booked"
    expect outcome(sam, opened(sam, [monday("09:00", "10:00"), monday("15:00", "16:00")]), ann)
      == "already_booked"

    expect put_margin(ann, 31).text_at("code") == "bookings_too_close"
    expect put_margin(ann, 30).status() == 204 and put_margin(ann, 20).status() == 204
  })
}

test "an old entry for someone who was busy still names no booking" {
  with_old_rows(() => {
    sam = open_office().scheduler
    review = sam.get("/bookings/2")
    expect review.text_at("passed_over.0.reason") == "already_booked"
    expect not review.contains("busy_with") and listed_bookings(sam, "busy_canceled=true") == []
  })
}

test "a new first admin replaces each one that an earlier build added" {
  with_old_rows(() => {
    admin = open_office().admin
    disable(admin, "cy")
    expect admin.put("/staff/di/role", `{"role":"auditor"}`).status() == 204
  })
}

test "an old call counts as an answer, and an old booking can be answered and mailed about" {
  with_old_rows(() => {
    office = open_office()
    (sam, ann) = (office.scheduler, joined(office.admin, "ann", :interpreter))
    expect listed_requests(sam, "accepted=true") == [1]

    since = checkpoint()
    answer(ann, 2, :accepted)
    cancel_booking(sam, 2)
    expect mail_since(since) == ["ann: Your booking for request 2 is canceled"]
  })
}

test "an old request can be moved, and its old booking is mailed and keeps its place in a review" {
  with_old_rows(() => {
    office = open_office()
    (sam, _ann) = (office.scheduler, joined(office.admin, "ann", :interpreter))
    expect move_lines(sam, 2) == []

    since = checkpoint()
    for id in [1, 2] { move_to(sam, id, "Ward 3") }
    expect mail_since(since) == ["ann: The place has changed for request 2"]
    expect place_of(sam, 1) == "Ward 3" and place_of(sam, 2) == "Ward 3"
    expect place_in_review(sam, 1) == "Courtroom 4" and place_in_review(sam, 2) == "Ward 2"
  })
}

// Ann accepted in the portal, and a call was logged as her refusal at 10:01. A minute later the
// request moved to Courtroom 7, and Bo was booked. Some rules are off, so that rows can be
// backdated.
const old_review: Sql = """
  alter table contact disable trigger user;
  alter table move disable trigger user;
  insert into st_member (id, name, login_name, role, stamp)
    select name, name || '@example.com', name, 10, 'unset$' from unnest(array['ann', 'bo']) name;
  insert into language values ('es', 'Spanish');
  insert into interpreter values ('ann', 'ann', '', true, 0), ('bo', 'bo', '', true, 0);
  insert into credential
    values ('ann', 'es', 'certified', '2030-01-01'), ('bo', 'es', 'screened', '2030-01-01');
  insert into weekly_hours select id, day, 0, 1440 from interpreter, unnest(array['thursday', 'friday']) day;
  insert into request (language, place, starts_at, ends_at, days, opened_by)
    values ('es', 'Courtroom 7', '2027-03-11 10:00-06', '2027-03-11 11:00-06', '\{2027-03-11}', 'bo');
  insert into period select id, starts_at, ends_at from request;
  insert into contact (request_id, interpreter_id, method, answer, note, logged_by, logged_at) values
    (1, 'ann', 'portal', 'accepted', '', 'ann', '2027-02-26 10:00Z'),
    (1, 'ann', 'call', 'refused', '', 'bo', '2027-02-26 10:01Z');
  insert into move (request_id, from_place, to_place, moved_by, moved_at)
    values (1, 'Courtroom 4', 'Courtroom 7', 'bo', '2027-02-26 10:02Z');
  with added as (
    insert into booking (request_id, interpreter_id, tier, expires_on, booked_by)
    values (1, 'bo', 'screened', '2030-01-01', 'bo') returning id)
  insert into passed_over select id, 'ann', 'certified', '2030-01-01', 'refused', 2 from added
  """

fn with_old_review(changes: Sql, scene: fn(TestClient)) {
  rules_on: Sql = "alter table contact enable trigger user; alter table move enable trigger user"
  inserts = [old_review, changes, rules_on]
  with_server_on(steps_of(:before_refused_place), inserts, () => scene(open_office().scheduler))
}

test "an old review has the acceptance that was overruled, and the place that was refused" {
  with_old_review("select 1", sam => {
    expect sam.get("/bookings/1").text_at("passed_over.0.own_acceptance.logged_at")
      == "2027-02-26T10:00:00.000Z"
    expect places_in_review(sam, 1) == "Courtroom 7, refused Courtroom 4"
  })
}

test "an old refusal is placed by the times, against the moves in the order that they were made" {
  (changes, refused): (Sql, Str) = each(
    ("update move set moved_at = '2027-02-26 10:00:59.999999Z'", "Courtroom 7"),
    ("update move set moved_at = '2027-02-26 10:01:00.000001Z'", "Courtroom 4"),
    (
      """
        insert into move (request_id, from_place, to_place, moved_by, moved_at) values
          (1, 'Courtroom 7', 'Ward 2', 'bo', '2027-02-26 10:01:30Z'),
          (1, 'Ward 2', 'Courtroom 7', 'bo', '2027-02-26 10:00:30Z')
        """,
      "Courtroom 4",
    ),
  )
  with_old_review(changes, sam => {
    expect places_in_review(sam, 1) == "Courtroom 7, refused {refused}"
  })
}

test "an old refusal that has just the same time as a move is of the new place" {
  with_old_review("update move set moved_at = '2027-02-26 10:01Z'", sam => {
    expect places_in_review(sam, 1) == "Courtroom 7, refused Courtroom 7"
  })
}

test "a move after a booking came after the old refusal that it cites, whatever the times say" {
  with_old_review("update move set moved_at = '2027-02-26 09:00Z', last_booking_id = 1", sam => {
    cancel_booking(sam, 1)
    expect sam.post("/requests/1/booking", `{"interpreter_id":"bo"}`).status() == 201
    move_to(sam, 1, "Courtroom 9")
    expect places_in_review(sam, 1) == "Courtroom 4, refused Courtroom 4"
    expect places_in_review(sam, 2) == "Courtroom 7, refused Courtroom 4"
  })
}

test "an old booking keeps its request's days under another clock" {
  with_old_review("insert into blocked_date values ('bo', '2027-03-12')", sam => {
    start(["TIME_ZONE=Pacific/Kiritimati"])
    expect sam.get("/bookings/1").text_at("request.last_day") == "2027-03-11"
    expect listed_bookings(sam, "at_risk=true") == []
    expect broken_rule("update blocked_date set day = '2027-03-11'") is none
    expect listed_bookings(sam, "at_risk=true") == [1]
  })
}

// The tables, and how accounts are kept in them.
import server/db
import server/db_rules
import server/idempotency_sql
import server/jobs_sql
import server/members
import server/members_sql
import server/session_sql

pub const accounts: members_sql.Accounts = members_sql.Accounts {
  options: members.Options { names: :confirmed_emails },
}

pub type Migrations {}

// At startup the server runs any of these that it hasn't run before. To change a table, add a step
// at the end, and never edit one that has run.
pub Migrations is db.Schema {
  steps = [
    // Another app has another id, so neither starts on the other's database.
    db.app_id("690971c48d520714"),
    members_sql.create_table,
    session_sql.create_table,
    idempotency_sql.create_table,
    jobs_sql.create_calls_table,
    members_sql.create_reset_table,
    db.step(
      "create_interpreter",
      """
        create table interpreter (
          id text primary key references st_member,
          name text not null,
          phone text not null,
          is_active boolean not null default true,
          travel_minutes integer not null default 0 check (travel_minutes between 0 and 1440))
        """,
    ),
    db.step(
      "create_language",
      "create table language (code text primary key, name text not null unique)",
    ),
    db.step(
      "create_credential",
      """
        create table credential (
          interpreter_id text not null references interpreter,
          language text not null references language,
          tier text not null check (tier in ('certified', 'registered', 'screened')),
          expires_on date not null,
          primary key (interpreter_id, language, tier));
        create index credential_by_language on credential (language)
        """,
    ),
    db.step(
      "create_availability",
      """
        create table weekly_hours (
          interpreter_id text not null references interpreter,
          weekday text not null,
          from_minute integer not null,
          until_minute integer not null,
          check (0 <= from_minute and from_minute < until_minute and until_minute <= 1440));
        create index weekly_hours_by_interpreter on weekly_hours (interpreter_id);
        create table blocked_date (
          interpreter_id text not null references interpreter,
          day date not null,
          primary key (interpreter_id, day))
        """,
    ),
    // A request's starts_at, ends_at and local days sum up its periods.
    db.step(
      "create_request",
      """
        create table request (
          id bigserial primary key,
          language text not null references language,
          place text not null,
          starts_at timestamptz not null,
          ends_at timestamptz not null,
          days date[] not null,
          opened_by text not null references st_member,
          opened_at timestamptz not null default now());
        create table period (
          request_id bigint not null references request,
          starts_at timestamptz not null,
          ends_at timestamptz not null check (ends_at > starts_at),
          primary key (request_id, starts_at));
        create index period_by_end on period (ends_at)
        """,
    ),
    db.step(
      "create_contact",
      """
        create table contact (
          id bigserial primary key,
          request_id bigint not null references request,
          interpreter_id text not null references interpreter,
          method text not null check (method in ('call', 'message')),
          answer text not null check (answer in ('accepted', 'refused', 'no_answer')),
          note text not null,
          logged_by text not null references st_member,
          logged_at timestamptz not null default now());
        create index contact_by_request on contact (request_id, id)
        """,
    ),
    db_rules.on_update("contact_is_final", "contact", "false"),
    db_rules.on_delete("contact_is_kept", "contact", "false"),
    // A booking and those whom it passed over have copies of the credentials as they were then.
    db.step(
      "create_booking",
      """
        create table booking (
          id bigserial primary key,
          request_id bigint not null references request,
          interpreter_id text not null references interpreter,
          tier text not null,
          expires_on date not null,
          booked_by text not null references st_member,
          booked_at timestamptz not null default now(),
          canceled_by text references st_member,
          canceled_at timestamptz,
          check ((canceled_by is null) = (canceled_at is null)));
        create unique index booked_once on booking (request_id) where canceled_at is null;
        create index booking_by_request on booking (request_id, id);
        create index booking_by_interpreter on booking (interpreter_id, id);
        create table passed_over (
          booking_id bigint not null references booking,
          interpreter_id text not null references interpreter,
          tier text not null,
          expires_on date not null,
          reason text not null,
          refusal_id bigint references contact,
          check ((reason = 'refused') = (refusal_id is not null)),
          primary key (booking_id, interpreter_id))
        """,
    ),
    db_rules.on_insert(
      "booking_leaves_margin",
      "booking",
      """
        not exists (
          select 1 from booking other
          join interpreter on interpreter.id = other.interpreter_id
          join period taken on taken.request_id = other.request_id
          join period wanted on wanted.request_id = new.request_id
          where other.interpreter_id = new.interpreter_id
            and other.id <> new.id and other.canceled_at is null
            and greatest(wanted.starts_at, taken.starts_at) - least(wanted.ends_at, taken.ends_at)
              < interpreter.travel_minutes * interval '1 minute')
        """,
    ),
    db.step(
      "add_request_cancellation",
      """
        alter table request
          add column canceled_by text references st_member,
          add column canceled_at timestamptz,
          add check ((canceled_by is null) = (canceled_at is null))
        """,
    ),
    db_rules.on_update(
      "booking_is_only_canceled",
      "booking",
      """
        old.canceled_at is null
          and (new.id, new.request_id, new.interpreter_id, new.tier, new.expires_on, new.booked_by, new.booked_at)
            = (old.id, old.request_id, old.interpreter_id, old.tier, old.expires_on, old.booked_by, old.booked_at)
        """,
    ),
    db_rules.on_delete("booking_is_kept", "booking", "false"),
    db_rules.on_update("passed_over_is_final", "passed_over", "false"),
    db_rules.on_delete("passed_over_is_kept", "passed_over", "false"),
    db.step("index_request_by_end", "create index request_by_end on request (ends_at)"),
    db.step(
      "add_credential_reminded_on",
      """
        alter table credential add column reminded_on date;
        create index credential_by_expiry on credential (expires_on)
        """,
    ),
    db_rules.on_update(
      "request_is_only_canceled",
      "request",
      """
        old.canceled_at is null
          and (new.id, new.language, new.place, new.starts_at, new.ends_at, new.days, new.opened_by, new.opened_at)
            = (old.id, old.language, old.place, old.starts_at, old.ends_at, old.days, old.opened_by, old.opened_at)
        """,
    ),
    db_rules.on_delete("request_is_kept", "request", "false"),
    db_rules.on_update("period_is_final", "period", "false"),
    db_rules.on_delete("period_is_kept", "period", "false"),
    // now() is when the transaction began. So these rules rule out both a false date, and a row
    // that's added to a request or a booking by a later transaction.
    db_rules.on_insert("request_is_dated_now", "request", "new.opened_at = now()"),
    db_rules.on_insert("contact_is_dated_now", "contact", "new.logged_at = now()"),
    db_rules.on_insert("booking_is_dated_now", "booking", "new.booked_at = now()"),
    db_rules.on_insert(
      "period_comes_with_request",
      "period",
      "exists (select 1 from request where request.id = new.request_id and opened_at = now())",
    ),
    db_rules.on_insert(
      "passed_over_comes_with_booking",
      "passed_over",
      "exists (select 1 from booking where booking.id = new.booking_id and booked_at = now())",
    ),
    // An invitation that's sent again may correct a name.
    db_rules.on_update(
      "name_in_booking_is_final",
      "interpreter",
      """
        new.name = old.name
          or not exists (select 1 from booking where booking.interpreter_id = old.id)
            and not exists (select 1 from passed_over where passed_over.interpreter_id = old.id)
        """,
    ),
    // The approval is proved only of the facts that were loaded. These check the saved booking
    // against the tables themselves.
    db_rules.on_insert(
      "booking_is_for_live_request",
      "booking",
      "exists (select 1 from request where request.id = new.request_id and request.canceled_at is null)",
    ),
    db_rules.on_insert(
      "booking_has_credential",
      "booking",
      """
        exists (
          select 1 from request
          join credential on credential.language = request.language
          where request.id = new.request_id and credential.interpreter_id = new.interpreter_id
            and credential.tier = new.tier and credential.expires_on = new.expires_on
            and credential.expires_on >= all(request.days))
        """,
    ),
    db_rules.on_insert(
      "booking_lists_higher_tiers",
      "booking",
      """
        new.tier = 'certified' or not exists (
          select 1 from request
          join credential on credential.language = request.language
          where request.id = new.request_id
            and (credential.tier = 'certified' or credential.tier = 'registered' and new.tier = 'screened')
            and not exists (
              select 1 from passed_over
              where passed_over.booking_id = new.id and passed_over.interpreter_id = credential.interpreter_id))
        """,
    ),
    db_rules.on_insert(
      "booking_cites_real_refusals",
      "booking",
      """
        not exists (
          select 1 from passed_over
          join contact on contact.id = passed_over.refusal_id
          where passed_over.booking_id = new.id
            and (contact.request_id, contact.interpreter_id, contact.answer)
              <> (new.request_id, passed_over.interpreter_id, 'refused'))
        """,
    ),
    // A cancellation's time has to be true, even in a row that's added as canceled.
    db_rules.on_update(
      "booking_is_canceled_now",
      "booking",
      "new.canceled_at is null or new.canceled_at = now()",
    ),
    db_rules.on_update(
      "request_is_canceled_now",
      "request",
      "new.canceled_at is null or new.canceled_at = now()",
    ),
    db_rules.on_insert(
      "new_booking_is_canceled_now",
      "booking",
      "new.canceled_at is null or new.canceled_at = now()",
    ),
    db_rules.on_insert(
      "new_request_is_canceled_now",
      "request",
      "new.canceled_at is null or new.canceled_at = now()",
    ),
    db_rules.on_insert(
      "booking_leaves_margin_from_work",
      "booking",
      """
        not exists (
          select 1 from booking other
          join interpreter on interpreter.id = other.interpreter_id
          join period worked on worked.request_id = other.request_id
          join period wanted on wanted.request_id = new.request_id
          where other.interpreter_id = new.interpreter_id
            and other.request_id <> new.request_id and worked.starts_at < other.canceled_at
            and greatest(wanted.starts_at, worked.starts_at) - least(wanted.ends_at, worked.ends_at, other.canceled_at)
              < interpreter.travel_minutes * interval '1 minute')
        """,
    ),
    // Older entries have none, so the check is only for new ones.
    db.step(
      "add_passed_over_busy_with",
      """
        alter table passed_over
          add column busy_with bigint references booking,
          add check ((reason = 'already_booked') = (busy_with is not null)) not valid;
        create index passed_over_by_busy_with on passed_over (busy_with) where busy_with is not null
        """,
    ),
    db_rules.on_insert(
      "booking_cites_real_bookings",
      "booking",
      """
        not exists (
          select 1 from passed_over
          join interpreter on interpreter.id = passed_over.interpreter_id
          where passed_over.booking_id = new.id and passed_over.busy_with is not null
            and not exists (
              select 1 from booking busy
              join period taken on taken.request_id = busy.request_id
              where busy.id = passed_over.busy_with and busy.interpreter_id = passed_over.interpreter_id
                and busy.request_id <> new.request_id
                and case when busy.canceled_at <= taken.starts_at then false else
                  tstzrange(
                    taken.starts_at - interpreter.travel_minutes * interval '1 minute',
                    least(taken.ends_at, busy.canceled_at) + interpreter.travel_minutes * interval '1 minute')
                  && (select range_agg(tstzrange(wanted.starts_at, wanted.ends_at))
                    from period wanted where wanted.request_id = new.request_id) end))
        """,
    ),
    // Our statements can't read a member's role, so this lists those who have the first admin's.
    db.step(
      "create_first_admin",
      """
        create table first_admin (id text primary key references st_member);
        insert into first_admin select id from st_member where role = 41
        """,
    ),
    db.step(
      "index_contact_by_interpreter",
      "create index contact_by_interpreter on contact (interpreter_id, request_id, id)",
    ),
    db.step(
      "add_contact_offer",
      """
        alter table contact
          drop constraint contact_method_check,
          add constraint contact_method_check check (method in ('call', 'message', 'offer')),
          add constraint offer_is_no_answer check (method <> 'offer' or answer = 'no_answer')
        """,
    ),
    db.step(
      "add_contact_portal",
      """
        alter table contact
          drop constraint contact_method_check,
          add constraint contact_method_check check (method in ('call', 'message', 'offer', 'portal')),
          add constraint portal_answer_is_own
            check (method <> 'portal' or logged_by = interpreter_id and answer <> 'no_answer')
        """,
    ),
    // last_booking_id is the request's latest booking at the time, live or not. It tells which
    // bookings came before the move, which the times of overlapping transactions can't.
    db.step(
      "create_move",
      """
        create table move (
          id bigserial primary key,
          request_id bigint not null references request,
          from_place text not null,
          to_place text not null check (to_place <> from_place),
          last_booking_id bigint references booking,
          moved_by text not null references st_member,
          moved_at timestamptz not null default now());
        create index move_by_request on move (request_id, id);
        alter table request add column last_move_id bigint references move
        """,
    ),
    db_rules.on_update("move_is_final", "move", "false"),
    db_rules.on_delete("move_is_kept", "move", "false"),
    db_rules.on_insert("move_is_dated_now", "move", "new.moved_at = now()"),
    db_rules.on_insert(
      "move_cites_last_booking",
      "move",
      "new.last_booking_id is not distinct from (select max(id) from booking where booking.request_id = new.request_id)",
    ),
    // Between them, these two pair each change of place with one new move, and each move with a
    // change.
    db_rules.on_insert(
      "move_is_carried_out",
      "move",
      "exists (select 1 from request where request.id = new.request_id and last_move_id = new.id)",
    ),
    db_rules.on_update(
      "new_place_is_on_record",
      "request",
      """
        new.place = old.place and new.last_move_id is not distinct from old.last_move_id
          or exists (
            select 1 from move
            where move.id = new.last_move_id and move.id > coalesce(old.last_move_id, 0)
              and move.request_id = new.id and from_place = old.place and to_place = new.place)
        """,
    ),
    db_rules.on_update(
      "request_is_only_moved_or_canceled",
      "request",
      """
        old.canceled_at is null
          and (new.id, new.language, new.starts_at, new.ends_at, new.days, new.opened_by, new.opened_at)
            = (old.id, old.language, old.starts_at, old.ends_at, old.days, old.opened_by, old.opened_at)
        """,
    ),
    db_rules.drop("request_is_only_canceled"),
    // Each is a try at a mail that the relay was given, and hasn't answered.
    db.step(
      "create_handover",
      """
        create table handover (
          id bigserial primary key,
          job_id text not null,
          account_id text not null,
          request_id bigint not null,
          handed_at timestamptz not null default now());
        create index handover_by_account on handover (account_id, request_id)
        """,
    ),
    // It's where the request was. Offers and older entries have none.
    db.step("add_contact_place", "alter table contact add column place text"),
    db_rules.on_insert(
      "contact_has_true_place",
      "contact",
      "new.place is null or new.place = (select place from request where request.id = new.request_id)",
    ),
    // They differ from the request's if the zone has changed since it was opened. Older bookings
    // have none.
    db.step(
      "add_booking_days",
      "alter table booking add column days date[] check (cardinality(days) > 0)",
    ),
    db_rules.on_update(
      "booking_keeps_its_days",
      "booking",
      "new.days is not distinct from old.days",
    ),
    db_rules.on_insert(
      "booking_has_credential_for_its_days",
      "booking",
      """
        exists (
          select 1 from request
          join credential on credential.language = request.language
          where request.id = new.request_id and credential.interpreter_id = new.interpreter_id
            and credential.tier = new.tier and credential.expires_on = new.expires_on
            and credential.expires_on >= all(coalesce(new.days, request.days)))
        """,
    ),
    db_rules.drop("booking_has_credential"),
  ]
}

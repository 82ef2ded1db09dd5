# Interpreter Qualification Portal

An HTTP service on Postgres for booking court and hospital interpreters. Interpreters keep their
availability and credentials current, and are mailed before one lapses. Schedulers may book a lower
tier only once everyone available above it has refused, and auditors can see why they did.
NOTES.md has the open questions, and the choices made where SPEC.md is silent.

## Running it
Build it with `stet build`, and give it an empty database on Postgres 14 or later in `DATABASE_URL`.

    export TIME_ZONE=America/Chicago SMTP=log MAIL_FROM=portal@example.com
    export ADMIN_EMAIL=admin@example.com ADMIN_PASSWORD='choose a long one'
    tmp/main

| Setting | |
|-|-|
| `TIME_ZONE` | The clock that all hours and dates go by. Don't change it once there are requests |
| `SMTP` | The relay's `HOST:PORT`, or `log` to print mail while you try it out |
| `SMTP_LOGIN` | `user:password@HOST`, if the relay needs a login |
| `ADMIN_EMAIL`, `ADMIN_PASSWORD` | The first admin, who invites everyone else |
| `HOST`, `PORT`, `HOSTS` | Where it listens (127.0.0.1:8080 by default), and the names that it answers to |

With curl and jq, list a language and invite an interpreter:

    api() { curl -s "127.0.0.1:8080$3" -X "$2" -H "Authorization: Bearer $1" ${4:+--json "$4"}; }
    log_in() { curl -s 127.0.0.1:8080/login --json "{\"email\": \"$1\", \"password\": \"$2\"}" | jq -r .token; }
    admin=$(log_in admin@example.com 'choose a long one')
    api "$admin" PUT /languages/es '{"name": "Spanish"}'
    id=$(api "$admin" POST /interpreters '{"email": "ann@example.com", "name": "Ann"}' | jq -r .id)

Set `code` to the code in her mail, which is in the server's log. She fills in her details, and is booked:

    curl -s 127.0.0.1:8080/password/reset --json "{\"code\": \"$code\", \"password\": \"her own secret\"}"
    ann=$(log_in ann@example.com 'her own secret')
    api "$ann" PUT /me/credentials/es/registered '{"expires_on": "2036-01-31"}'
    api "$ann" PUT /me/hours '{"hours": [{"weekday": "monday", "from": "09:00", "until": "17:00"}]}'
    api "$admin" POST /requests '{"language": "es", "place": "Courtroom 4", "periods":
      [{"starts_at": "2035-01-08T10:00:00-06:00", "ends_at": "2035-01-08T12:00:00-06:00"}]}'
    api "$admin" GET /requests/1/available
    api "$admin" POST /requests/1/contacts "{\"interpreter_id\": \"$id\", \"method\": \"call\", \"answer\": \"accepted\"}"
    api "$admin" POST /requests/1/booking "{\"interpreter_id\": \"$id\"}"
    api "$admin" GET /bookings/1

## Routes
A scheduler may do all that an auditor may, and an admin all that a scheduler may. A list has
`items`, and a `next` to pass as `?after=` if there are more. A write may have an `Idempotency-Key`
header, so that a retry gets the first reply.

| Who | Route | Body or query |
|-|-|-|
| Anyone | `POST /login` | `email`, `password`. The reply has a bearer `token` |
| | `POST /password/forgot`, `POST /password/reset` | `email`; then the mailed `code` and a `password` |
| | `GET /healthz` | |
| Signed in | `POST /password` | `old_password`, `password`. Every session ends, and the reply has a new `token` |
| | `POST /logout`, `GET /languages` | |
| Interpreter | `GET /me`, `GET /me/bookings` | |
| | `PUT /me/phone`, `PUT /me/travel_margin` | `phone`; `travel_minutes` |
| | `GET` or `PUT /me/hours` | `hours`, each with a `weekday`, `from` and `until` |
| | `GET /me/blocked_dates`, `PUT` or `DELETE /me/blocked_dates/:day` | |
| | `GET /me/credentials`, `PUT` or `DELETE /me/credentials/:language/:tier` | `expires_on`. A tier is `certified`, `registered` or `screened` |
| Auditor | `GET /requests`, `GET /requests/:id` | `?status=` `open`, `booked` or `canceled` |
| | `GET /requests/:id/available`, `GET /requests/:id/contacts` | |
| | `GET /bookings` | `?lower_tier=true`, `?at_risk=true`, `?request_id=` |
| | `GET /bookings/:id` | `passed_over` says why each holder of a higher credential wasn't used |
| Scheduler | `POST /requests` | `language`, `place`, and `periods`, each with `starts_at` and `ends_at` |
| | `POST /requests/:id/contacts` | `interpreter_id`, `method` (`call` or `message`), `answer` (`accepted`, `refused` or `no_answer`), optional `note` |
| | `POST /requests/:id/booking` | `interpreter_id`. A 409's `code` says why not, as in `higher_tier_available` |
| | `POST /requests/:id/cancel`, `POST /bookings/:id/cancel` | |
| Admin | `POST /interpreters`, `POST /staff` | `email`, `name`, optional `phone`; `email`, `role` |
| | `GET /accounts`, `PUT /accounts/:id/active`, `PUT /staff/:id/role` | `is_active`; `role` |
| | `PUT /languages/:code` | `name` |

## What makes sure of it
**Proved,** given the interpreters' records and the assignment's local days and hours:
- A booking is approved only if every available interpreter of a higher tier has refused.
- Its tier is the highest at which that interpreter's credential lasts through the last day.
- That interpreter is available: active, within their weekly hours, on no blocked date, and clear of
  their other bookings by their travel margin.
- A booking that meets those rules is never denied approval, unless that interpreter has refused.
- An approval lists, for the auditor, everyone who has a higher credential, even an expired one.
- A credential with no reminder yet is due one on any of its last 60 days. One is due in its last
  week if none has gone that week, and none is due twice in a day or after it has expired.

**Checked by the database at each commit,** whichever route or copy of the server writes: a request
has at most one live booking, and a new booking leaves the interpreter's margin. Logged calls,
bookings and their reasons can't be edited or deleted, except that a booking can be canceled.

**Only tested:** loading those records and saving the booking (also against a plain model, and in
races), turning times into local days and hours, the list by tier, why each was passed over, the check
on a larger margin, who may see and change what, signing in, and finding and mailing the reminders.
test/full_size.py runs two copies of the built server with 5,000 interpreters.

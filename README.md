# Interpreter Qualification Portal

Courts and hospitals have to use the most qualified interpreter that they can get. There are three
tiers: a certified interpreter comes before a registered one, who comes before someone who has only
been screened for the language. This portal holds an office to that rule, and keeps the evidence.

- **Interpreters** keep their weekly hours, blocked dates and credentials current, and answer offers.
  They're mailed before a credential lapses, and about their offers, bookings, moves and cancellations.
- **Schedulers** open a request for a language, a place and a time, ask those who are available, and book
  one. They can book a lower tier only once everyone who's available above it has refused.
- **Auditors** read a booking's review, which says why each interpreter of a higher tier wasn't used.
- **Admins** invite everyone else, and list the languages.

It's an HTTP service that speaks JSON, and keeps its data in Postgres. NOTES.md has the rules that must
always hold, and the choices that were made where SPEC.md is silent.

## Trying it
You need bash, curl 7.82 or later, and jq. Build the portal with `stet build`. Then set `DATABASE_URL` to
an empty database on Postgres 14 or later, or run `kit/bin/with-database bash` for a shell that has one.
Paste the blocks below in order. Each line that starts with `#>` is what the command above it prints.

Start the server. With `SMTP=log`, it writes its mail to its log, and sends none.

```sh
export PORT=${PORT:-8080} TIME_ZONE=America/Chicago SMTP=log MAIL_FROM=portal@example.com
export ADMIN_EMAIL=admin@example.com ADMIN_PASSWORD='choose a long one'
tmp/main > server.log 2>&1 &
server=$!
curl -s --retry 30 --retry-delay 1 --retry-connrefused -o /dev/null "127.0.0.1:$PORT/healthz"
```

`api` makes a call with someone's token. `accept_invitation` takes the code from someone's mail, chooses
their password, and prints their token.

```sh
api() { curl -s "127.0.0.1:$PORT$3" -X "$2" ${1:+-H "Authorization: Bearer $1"} ${4:+--json "$4"}; }
log_in() { api '' POST /login "{\"email\": \"$1\", \"password\": \"$2\"}" | jq -r .token; }
accept_invitation() {
  until code=$(grep -A9 "to \"$1\"" server.log | grep -m1 -E 'mail: +\w{32}$'); do sleep 0.1; done
  api '' POST /password/reset "{\"code\": \"${code##* }\", \"password\": \"a secret of their own\"}"
  log_in "$1" 'a secret of their own'
}
```

The admin lists Spanish, and invites two interpreters, a scheduler and an auditor.

```sh
admin=$(log_in admin@example.com 'choose a long one')
api "$admin" PUT /languages/es '{"name": "Spanish"}'
ann_id=$(api "$admin" POST /interpreters '{"email": "ann@example.com", "name": "Ann"}' | jq -r .id)
ann=$(accept_invitation ann@example.com)
bo_id=$(api "$admin" POST /interpreters '{"email": "bo@example.com", "name": "Bo"}' | jq -r .id)
bo=$(accept_invitation bo@example.com)
api "$admin" POST /staff '{"email": "sam@example.com", "role": "scheduler"}' > /dev/null
scheduler=$(accept_invitation sam@example.com)
api "$admin" POST /staff '{"email": "al@example.com", "role": "auditor"}' > /dev/null
auditor=$(accept_invitation al@example.com)
```

Ann is certified, Bo is registered, and both work on Mondays.

```sh
api "$ann" PUT /me/credentials/es/certified '{"expires_on": "2036-01-31"}'
api "$bo" PUT /me/credentials/es/registered '{"expires_on": "2036-01-31"}'
mondays='{"hours": [{"weekday": "monday", "from": "09:00", "until": "17:00"}]}'
api "$ann" PUT /me/hours "$mondays"
api "$bo" PUT /me/hours "$mondays"
```

The scheduler opens a request for a hearing on a Monday, and sees who is available.

```sh
api "$scheduler" POST /requests '{"language": "es", "place": "Courtroom 4", "periods":
  [{"starts_at": "2035-01-08T10:00:00-06:00", "ends_at": "2035-01-08T12:00:00-06:00"}]}' | jq .id
#> 1
api "$scheduler" GET /requests/1/available | jq -c 'map_values(map(.name))'
#> {"certified":["Ann"],"registered":["Bo"],"screened":[]}
```

Booking Bo is denied, since Ann is available and hasn't refused.

```sh
api "$scheduler" POST /requests/1/booking "{\"interpreter_id\": \"$bo_id\"}" | jq -r .code
#> higher_tier_available
```

The scheduler calls Ann, and logs her refusal. Now Bo can be booked.

```sh
api "$scheduler" POST /requests/1/contacts "{\"interpreter_id\": \"$ann_id\",
  \"method\": \"call\", \"answer\": \"refused\", \"note\": \"She is at a conference.\"}" > /dev/null
api "$scheduler" POST /requests/1/booking "{\"interpreter_id\": \"$bo_id\"}" | jq -c .
#> {"id":1,"tier":"registered"}
```

Later, the auditor asks why a lower tier was used. The last line stops the server.

```sh
api "$auditor" GET /bookings/1 |
  jq -c '.passed_over[] | [.interpreter_name, .tier, .reason, .refusal.note, .refusal.logged_by]'
#> ["Ann","certified","refused","She is at a conference.","sam@example.com"]
kill $server
```

Instead of calling, a scheduler can mail an offer to everyone who could be booked, with
`POST /requests/:id/offers`. Each of them then accepts or refuses with `POST /me/requests/:id/answer`.

## Settings
Any number of copies of the server can share one database.

| Setting | What it gives |
|-|-|
| `DATABASE_URL` | The database. The server makes its own tables, and brings them up to date as it starts |
| `TIME_ZONE` | The clock that all hours and dates go by. If you correct it, open requests are judged by the new clock, and bookings keep their days |
| `SMTP` | The relay's `HOST:PORT`, or `log` to print mail while you try it out |
| `SMTP_LOGIN` | `user:password@HOST`, if the relay needs a login |
| `ADMIN_EMAIL`, `ADMIN_PASSWORD` | The first admin, who invites everyone else |
| `HOST`, `PORT`, `HOSTS` | Where it listens (127.0.0.1:8080 by default), and the names that it answers to |

## When an admin leaves
The first admin can disable any other, with `PUT /accounts/:id/active`. To replace the first admin:
1. Restart the server with a new `ADMIN_PASSWORD`, and an `ADMIN_EMAIL` that has no account or
   invitation. Any other address adds nobody, and changes no role or password.
2. Sign in as the new one. Each earlier first admin is now an ordinary admin, and still has access.
3. Find them in `GET /accounts`, and disable or demote them.

After you disable an admin, look through `GET /accounts`. The invitations that they sent still work,
even one to be an admin, so disable any account that shouldn't be there.

## When a scheduler leaves
Once their account is disabled, nobody is mailed if an interpreter withdraws from a booking that they
made. So watch the bookings at risk, in `GET /bookings?at_risk=true`, until all of theirs are over.

## Limits that an office should know
**Booking**
- Silence is never a refusal. So one certified interpreter who can't be reached keeps every lower tier
  from being booked, even in an emergency.
- Interpreters declare their own credentials, and the portal takes their word for the tier and the date.
- Once a request has begun, a higher tier who's free only for the time that's left isn't on its available
  list, but still has to refuse first. The 409's `code` is `higher_tier_free_for_rest`.
- Staff can log a refusal over an interpreter's own acceptance. The review shows both, but nobody is mailed.
- An admin can get past a higher tier by disabling that account for a moment. The review says
  `account_disabled`, but no route shows who did that or for how long, and no list picks such bookings out.
- Time that had passed when a booking was canceled still counts as worked, even if nobody was there.
- Canceling a booking that's over can't be undone. Its request then shows as `open`, and booking it again
  gets 409 `ended`.

**Moves**
- A refusal still counts after its request is moved, and those who refused aren't told. The review shows
  the place that they refused.
- A move can leave no time to travel between one request's periods, and that puts no booking at risk.
- Someone whose account is disabled during a move never gets its mail. Once they're enabled again,
  `GET /me/bookings` has the new place.

**Mail**
- Of all that puts a booking at risk, only a withdrawal in the portal is mailed. A lost credential mails
  nobody. Nor does a refusal that staff log for someone who's booked, or that person's own refusal after
  it. So watch `GET /bookings?at_risk=true`.
- Mail that has waited through an outage may take many more minutes to go once the relay is back.
- A mail about a move waits behind any offers that were queued before it. With thousands of offers and a
  slow relay, that takes minutes, so call the interpreter if the move is urgent.

**Accounts**
- An invitation can be kept alive for good, since `POST /password/forgot` gives it a new code for another
  week. To end one, disable its account.
- An ordinary admin can't take back an invitation to be an admin. Only the first admin can.

**Running it**
- `GET /healthz` says 200 even while the database is out of reach, and the calls that need it get 503.
- Listing, offering or booking a request that spans a year may take seconds, and up to 1 GiB of memory.
  So may `?at_risk=true`, which reads every booked period that's still to come.
- An offer may get 503 or 500 if its request fills a year, day and night, and there are 5,000 interpreters
  with many weekly windows each.
- `GET /me/offers` may take many seconds for someone who has had 100,000 offers.

## Routes
A scheduler may do all that an auditor may, and an admin all that a scheduler may. A list has
`items`, and a `next` to pass as `?after=` if there are more. A write may have an `Idempotency-Key`
header, so that a retry gets the first reply.

| Who | Route | Body or query |
|-|-|-|
| Anyone | `POST /login` | `email`, `password`. The reply has a bearer `token` |
| | `POST /password/forgot`, `POST /password/reset` | `email`; then the mailed `code` and a `password` |
| | `GET /healthz` | |
| Signed in | `POST /password` | `old_password`, `password`. Every session ends, and the reply has a new `token` |
| | `POST /logout`, `GET /languages` | |
| Interpreter | `GET /me`, `GET /me/bookings` | |
| | `PUT /me/phone`, `PUT /me/travel_margin` | `phone`; `travel_minutes` |
| | `GET` or `PUT /me/hours` | `hours`, each with a `weekday`, `from` and `until` |
| | `GET /me/blocked_dates`, `PUT` or `DELETE /me/blocked_dates/:day` | |
| | `GET /me/credentials`, `PUT` or `DELETE /me/credentials/:language/:tier` | `expires_on`. A tier is `certified`, `registered` or `screened` |
| | `GET /me/offers` | Each open request that they were offered and that isn't over, with their `answer` |
| | `POST /me/requests/:id/answer` | `answer` (`accepted` or `refused`), optional `note` |
| Auditor | `GET /requests`, `GET /requests/:id` | `?status=` `open`, `booked` or `canceled`, `?accepted=true` |
| | `GET /requests/:id/available` | Each entry has that person's `answer`, and any `last_contact_at` |
| | `GET /requests/:id/contacts` | A `method` of `offer` is an offer, and `portal` is the interpreter's own answer |
| | `GET /requests/:id/moves` | Oldest first, each with `from`, `to`, `moved_by` and `moved_at` |
| | `GET /bookings` | `?lower_tier=true`, `?at_risk=true`, `?busy_canceled=true`, `?request_id=` |
| | `GET /bookings/:id` | The booking's review, which is described below |
| Scheduler | `POST /requests` | `language`, `place`, and `periods`, each with `starts_at` and `ends_at` |
| | `PUT /requests/:id/place` | `place`. Whoever is booked is mailed. A 409's `code` is `not_open` or `ended` |
| | `POST /requests/:id/contacts` | `interpreter_id`, `method` (`call` or `message`), `answer` (`accepted`, `refused` or `no_answer`), optional `note` |
| | `POST /requests/:id/offers` | The reply's `offered` has the ids of those who are mailed an offer |
| | `POST /requests/:id/booking` | `interpreter_id`. A 409's `code` says why not, as in `higher_tier_available` |
| | `POST /requests/:id/cancel`, `POST /bookings/:id/cancel` | |
| Admin | `POST /interpreters`, `POST /staff` | `email`, `name`, optional `phone`; `email`, `role` |
| | `GET /accounts`, `PUT /accounts/:id/active`, `PUT /staff/:id/role` | `is_active`; `role` |
| | `PUT /languages/:code` | `name` |

## A booking's review
`GET /bookings/:id` shows things as they were when the booking was made. Nothing later changes that,
though the review does show whether the booking or its request has since been canceled.

| Field | What it gives |
|-|-|
| `id`, `request_id` | The booking and its request |
| `interpreter_id`, `interpreter_name` | Who was booked |
| `tier`, `expires_on` | The credential on which they were booked |
| `booked_by`, `booked_at` | Who booked them, and when |
| `canceled_by`, `canceled_at` | Who canceled the booking, and when, if anyone has |
| `request` | The request, as in `GET /requests/:id`. Its `place` and `last_day` are those that the booking was made for. Its `status` and `booking_id` are today's |
| `passed_over` | An entry for each holder of a higher credential in the language, even an expired one. If it's empty, nobody had one on file |

Each entry of `passed_over` has that person's `interpreter_id` and `interpreter_name`, the `tier` and
`expires_on` of their credential, and one of these as its `reason`.

| Reason | Why they weren't used |
|-|-|
| `refused` | They were available, and had refused |
| `account_disabled` | Their account was disabled |
| `credential_expired` | Their higher credential ran out before the request's last day |
| `date_blocked` | They had blocked one of its days |
| `outside_hours` | Their weekly hours didn't cover all of it |
| `already_booked` | Another booking of theirs was in the way, counting their travel margin |

Two of those reasons come with evidence.

| Reason | Field | What it gives |
|-|-|-|
| `refused` | `refusal` | The entry in the request's log of contacts, with its `method`, `note`, `logged_by` and `logged_at`. A `method` of `portal` means that they gave it themselves |
| | `refused_place` | Where the request was when they refused, even if it never moved |
| | `own_acceptance` | Their own yes, which staff overruled by logging that refusal. It's there just when their latest answer in the portal before the booking was `accepted` |
| `already_booked` | `busy_with` | The id of the booking that was in the way. Of several, it prefers those in the way of the time still to come, and then the lowest id. It may name one that was already canceled, for the part that had been worked |

Earlier releases saved less. Their entries have no `busy_with`, and their bookings go by their request's
days. The place of a refusal that they logged is worked out from the moves: the refusal came before any
move that followed a booking which cites it. Otherwise the recorded times decide, and in a tie the move
is first.

## What makes sure of it
Each rule below is listed with what makes sure of it, which is up to three things.
- **Proved** means that `stet prove` shows it for every input. A proof can't see what a SQL statement
  returns or saves, so it holds for the records and the request as they were loaded. It also takes the
  time zone and the current time as given. Loading, saving and passing in the right ones are only tested.
- **The database** checks some rules again at each commit, whichever route or copy of the server writes.
  That doesn't bind someone who can alter the tables.
- **Only tested** means that tests try it, and no more. "With a model" means that they also compare the
  server with a plain model of the rules, over drawn histories.

### A lower tier is booked only after every available higher tier has refused
- **Proved:** A booking is approved only if every available interpreter of a higher tier has refused. If
  the request has begun, that includes those who are only available for the time that's left.
- **Proved:** A booking is only saved from an approval of the chosen interpreter, for an open request,
  against all the records that were loaded for that request.
- **The database:** A new booking is for a request that isn't canceled. It lists each holder of a higher
  credential, and a refusal that it cites is theirs, for that request.
- **Only tested,** with a model: loading the records, saving a booking and showing it, and the list of
  who is available by tier.

### A credential has to last through the last day
- **Proved:** An assignment's local days and hours are just the minutes that the zone's clock shows during
  its periods, and its last day is the latest of those days. That takes the zone's own data on trust.
- **Proved:** A booking's tier is the highest at which that interpreter's credential lasts through the
  last day. The days that an approval gives its booking are just those that were judged.
- **The database:** A new booking is on a credential that lasts through the days that are saved with it.
- **Only tested,** under drawn time zones: saving those days, and going by them in the booking's review
  and the list at risk.

### Whoever is booked is available, and is never due in two places
- **Proved:** They're active, within their weekly hours, on no blocked date, and clear of their other
  bookings by their travel margin. Weekly hours are found to cover a period just when they have each of
  its minutes. The time that's searched for other bookings is wide enough for any margin.
- **Proved:** Given someone's bookings in order, a larger margin passes its check only if it leaves room
  for each journey that's still to come, and fails only over such a journey.
- **The database:** A request has at most one live booking. A new booking leaves the interpreter's margin
  from their live bookings, and from what was over of any other request's when it was canceled.
- **Only tested:** Loading the worked part of each canceled booking, with a model. That a margin which
  fails its check isn't saved. The database doesn't check a change of margin.

### A booking that meets the rules isn't denied
- **Proved:** It's never denied approval, unless that interpreter has refused. The reason for a denial
  is true.
- **Only tested:** Turning that reason into the 409's `code`.

### A review is true, and stays as it was
- **Proved:** An approval lists everyone who has a higher credential, even an expired one. Each entry's
  tier, expiry date and reason are true of that person, and a refusal that it cites is theirs and hadn't
  been taken back.
- **Proved:** An entry names a booking just when its reason is `already_booked`. That booking is theirs,
  and is in the way, margin included. If several are, it prefers those in the way of the time that's left,
  and then the lowest id.
- **The database:** Each who was busy has a `busy_with` booking that's theirs, and is in the way. A place
  that's saved with a call or an answer is its request's.
- **The database:** Requests, their periods and moves, the log of contacts, bookings and their reasons
  can't be edited or deleted, except that a request or a booking can be canceled, and a request moved until
  then. No period or reason can be added later, and an interpreter who's named in a booking can't be
  renamed. The time at which a contact was logged, or a move, a request or a booking made or canceled, is
  the database's own. None of this covers the staff's addresses in a review, which no route changes.
- **Only tested:** The place in a review, with a model. That each call or answer is saved with a place.
  `refused_place` and `own_acceptance`, over drawn histories and on an earlier release's rows.

### Someone's answer is their latest `accepted` or `refused`
- **Proved:** That's the answer by which a booking or an offer is decided.
- **The database:** An answer with method `portal` is logged by the interpreter whose answer it is.
- **Only tested:** That they were the one signed in. Who may answer in the portal, and what they see there,
  with a model. The one SQL query that works out the answer again for `GET /me/offers`, the `accepted` and
  `at_risk` lists and the mail about a withdrawal.

### A request is offered only to those who could be booked
- **Proved:** Only an open request is offered, and to just those whose booking would be approved, who
  haven't accepted, and who weren't offered it in the last hour. They're all of one tier.
- **The database:** An offer is logged as `no_answer`.
- **Only tested:** Their order. Saving an offer and showing it, with a model.

### Every move is on record, and whoever is booked is mailed
- **Proved:** A move that succeeds is saved, unless the request already has that place. A canceled request
  is never moved.
- **Proved:** Moving a booked request queues a mail about that booking. The rule drops that mail just when
  the request is over, that booking is canceled or the account is disabled.
- **The database:** A request's place changes only with a new move on record, which has the true old and
  new places, and the request's latest booking. No move is recorded without that change.
- **Only tested:** Which other moves are allowed, and that `moved_by` was the one signed in. Looking up the
  facts that drop the mail, and that it reaches the booked interpreter with the new place. The list of
  moves, with a model.

### The lists for `at_risk`, `busy_canceled` and `accepted` are right
- **Only tested,** with a model.

### Interpreters are reminded before a credential lapses
- **Proved:** A credential with no reminder yet is due one on any of its last 60 days. After that, another
  is due just when it has reached 30 or 7 days left since the last reminder. None is due twice in a day, or
  once it has expired, though one that was waiting for the relay may still arrive then.
- **Only tested:** Finding and mailing the reminders, on each of a credential's last 61 days, and after an
  outage, a crash, a refusal by the relay or a spell of being disabled.

### Mail about a request arrives, and the last one is right
- **Only tested:** Who is mailed about an offer, a booking, a move, a cancellation or a withdrawal, what it
  says, and which mail is dropped, after an outage, a crash or a refusal by the relay. A mail's place is
  checked again just before the relay takes it. A mail can arrive twice, if the server dies at that moment.
- **Only tested:** That the last mail which the relay accepts is right, when it's slow, defers a mail or
  hangs up, or the server dies while it has one. That assumes it accepts a mail within 15 minutes or never.
  A mail that went ahead of an unanswered one is repeated, and until then the older one may be the last.
- **Only tested:** Which of the relay's replies are refusals. That's read from the wording of the mail
  library's error, so run src/mailer.tests after an upgrade of Stet. The tests' relay has no TLS, and so
  never refuses a login at the step of signing in.

### Interpreters see and change only what's their own
- **Proved, or checked by the compiler:** An interpreter's role never counts as staff, and the routes for
  requests, moves, calls, making offers, bookings, audits and managing accounts are all for staff. Only
  staff and the reminders get a table of everyone's availability or credentials. An interpreter's routes
  get the languages, tables that the library limits to the caller's rows, and their own bookings, booked
  time, offers and answers. The job that mails offers, bookings and moves reads the office's tables with no
  caller. This trusts the library's sign-in and limits, and the owner's column that src/access.stet names
  for each table.
- **Only tested:** The filters for their own bookings, booked time, offers and answers. That no reply
  depends on someone else's data, by playing scenes with that data and without it.

### Staff may do only what their role allows
- **Only tested:** Signing in, which staff role may do what, and that staff change nobody's hours, blocked
  dates, margin or credentials. Replacing the first admin, by starts in turn and by four copies that start
  at once.

### The rules hold when two people act at once
- **Only tested:** A booking is raced against another, a larger margin, a revoked credential, its
  interpreter's refusal, a refusal that's taken back, and the cancellation of its request or of the booking
  that kept someone busy. An offer is raced against another and against a refusal that's taken back, and a
  withdrawal or a cancellation against another. A move is raced against another, a booking, a refusal and
  its request's cancellation. The second call starts at each of the first's round trips to the database.
  That isn't every possible order.

### It works at full size
- **Only tested,** on two copies of the built server. test/full_size.py has 5,000 interpreters, and a year
  of their bookings and blocked dates. test/many_moves.py moves the largest request eight times at once,
  and again after 100,000 moves. test/large_reviews.py reads a review of 5,000 refusals, each over an
  acceptance, after the same 100,000 moves.

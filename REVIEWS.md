# Reviews

## 2027-01-07, second review, of fedac68
One minor bug, in how often a refused mail is tried again. I found no new one in bookings, reviews or
access. The program hasn't changed since the review below, so its bug is still open.

### Bug: some refused mail is tried every five minutes, and the wait never grows
1. Have the relay answer `RCPT TO` for Ann with `550 5.4.1 Recipient address rejected: Access denied`.
   `550 5.7.1 Message rejected by policy` and `554 5.7.1 Relay access denied` do the same.
2. Offer her a request that's ten days away.
3. Give her a credential with 20 days left, and let the daily job run.

**Right answer:** the offer is tried at 0, 5, 10, 20 and 40 minutes, and in the end once a day. NOTES.md
says that a mail which the relay refuses waits "as long as its age, from 5 minutes to a day". It also says
that a refused reminder doesn't count, and is tried each morning. Both hold for `550 5.1.1`.

**What it did:** it tried both mails at 0, 5, 10, 15 and 20 minutes, and the credential stayed marked as
reminded. Once I had backdated them by two days, each still waited five minutes, while an offer that got
`550 5.1.1` waited a day. That's 288 tries a day for each such mail. It's minor, since no mail was lost
or held up, but a relay may limit or block a sender that keeps at a dead address like that.

### For the owner to decide
I saw each of these. None breaks a written rule, but each could hurt someone.
1. **A scheduler can overrule an interpreter's own acceptance, and the review doesn't show it.** Ann, who's
   certified, accepted in the portal. Sam logged a call as `refused`, and booked a registered interpreter.
   The review cites only that call. Ann got no mail, the offer left her list, and accepting again got 409.
2. **An admin can get past a higher tier with no refusal.** I disabled Ann, booked the registered one and
   enabled her again. The review says `account_disabled`. No route shows who did that or for how long, and
   no list picks such bookings out, as `busy_canceled` does for a dummy booking.
3. **An invitation can be kept alive for good.** `POST /password/forgot` gives someone who's invited a new
   code that lasts another week. By backdating each code six days, I used a disabled admin's invitation to
   be an admin 18 days on. Also, an ordinary admin who invites the wrong address as an admin can't take
   that back: disabling or demoting it gets 403 `outranked`, so it needs the first admin.
4. **Mail is still late once the relay is back.** After a 21-minute outage, a mail about a move took six more
   minutes, though a newer one went at once. An invitation wasn't due for another 13.
5. **A refusal that staff log for someone who's booked tells nobody.** After the admin logged one, the
   interpreter's own refusal in the portal didn't mail whoever booked him. The booking is listed as at risk,
   but his `GET /me/bookings` shows it as before.
6. **Canceling a booking that's over can't be undone.** It got 204. The finished request then shows as
   `open`, and booking the same person again gets 409 `ended`.
7. **`GET /healthz` says 200 while the database is out of reach,** and the calls that need it get 503.
8. **One request within the limits can't be offered.** It had 100 periods that fill a year, day and night.
   All 5,000 certified interpreters had 84 windows of two hours, and had refused. Each offer to the lower
   tier got 503 or 500 after 4 to 6 s. With 1,000 people, or a month, it took under 1 s. I don't count it
   as a bug, since no real office has that.

These gaps behave as the notes say: a lost credential puts a booking at risk and mails nobody, and a higher
tier who's free only for the time that's left blocks a booking without being on the available list.

### What I tried
All of it was on the built server, with Postgres and a small SMTP relay of my own.
- **Input:** 23 odd addresses, altered account ids, NUL, repeated or missing fields, odd times and queries,
  and reused `Idempotency-Key`s. Paging one item at a time, with starts that tie or differ by microseconds.
- **Clocks:** 784 bookings in 11 zones, around the changes of clock in five years from 2028 to 2400, against
  Python's zones. All agreed but 22 in Casablanca. Python's zone data is 2025b and the program's is 2026f,
  which probably explains those.
- **Mail:** reminders for language names with line breaks, a header, control characters and 200 emoji. Nine
  kinds of failure for a fifth of 300 addresses, and ten that hang. Only `530`, which asks for a login,
  paused the rest for long.
- **Database:** an outage that began in the middle of a mail, and connections cut at random during 600 moves.
  Each move that got 204 was saved, and each saved move was mailed once.
- **Starts:** six with an `ADMIN_EMAIL` that's new, used or in another case. The release before moves, beside
  this one: it left the mail about moves waiting, and lost none, but its reviews give the new place.
- **Races:** booking from a roster of 5,000 while 50 answers a second came in took at most 0.5 s.
- **Size:** 100,000 requests, with 8 million contacts and 3 million passed over. Thirty calls each of the
  lists, offers, bookings and moves took at most 0.7 s a call. So did a review of 5,000 refusals with full notes.

## 2027-01-07, of c26bcfb
One minor bug, which needs a change of `TIME_ZONE`. I found none in moves.

### Bug: after a change of `TIME_ZONE`, booking an available interpreter gets 500
1. Start with `TIME_ZONE=America/New_York`. Ann is certified in `es` through 2030-03-01, and Rex is
   registered for years longer. Both have hours that cover the whole week.
2. Open a request for `es` from `2030-03-01T23:00:00-06:00` to `2030-03-01T23:30:00-06:00`.
3. Restart with `TIME_ZONE=America/Chicago`, as when a wrong setting is corrected, and book Ann.

**Right answer:** 201. NOTES.md says that the server then "judges the open requests by the new clock",
and by that clock the request ends on March 1. A new request for the same time does book her.

**What it did:** she's listed as available and is offered the request, but each try to book her gets
500 `it failed`. Booking Rex gets 409 `higher_tier_available`, so neither can be booked. It's minor:
README.md says not to change the setting, and canceling the request and opening another gets past it.

### For the owner to decide
I saw each of these. None breaks a written rule, but each could hurt someone.
1. **A refusal of one place justifies a lower tier at another.** I offered a request at "Prison, 200
   miles away", and both certified interpreters refused. I moved it to Courtroom 4, and booked a
   registered one. The review gives Courtroom 4 and both refusals, with no sign of a move, and neither
   was told of it. This is the open question in NOTES.md.
2. **A mail about a move waits behind every offer that's ahead of it.** I offered one request to 5,000
   people, with a relay that takes 0.3 s a mail, and 3 s later moved a hearing that was to start in a
   minute. Its interpreter's mail came last, after 196 s. With 500 people and two servers it took 10 s.
3. **The last mail to arrive can have the old place.** I moved a request twice, a second apart, while
   the relay took 3 s to accept the first mail. It accepted the one with the latest place first. Both
   have the same subject, and neither's text says when the move was made.
4. **Someone who's disabled during a move never hears of it.** Once they're enabled again, their booking
   stands, isn't at risk, and their last mail has the old place. `GET /me/bookings` has the new one.
5. **A move can leave no time to travel.** Ann's margin is 60 minutes, and her request has two periods
   five minutes apart. Between them I moved it to another courthouse. That got 204, and her booking
   isn't at risk, since no margin applies between one request's periods.
6. **A disabled admin can come back by their own invitation.** One invited a second address as an admin,
   and was then disabled. The code still worked, and gave an admin's access. README.md warns of this.
7. **After a change of `TIME_ZONE`, a review can contradict itself.** With the two zones above swapped,
   Rex is booked. The review gives the last day as March 1, and passes Ann over as `credential_expired`
   with an expiry date of March 1.

These gaps behave as the notes say, and earlier tickets settled them: silence blocks every lower tier,
interpreters declare their own tier, canceled time counts as worked, and a withdrawal from a disabled
scheduler's booking mails nobody.

### What I tried
All of it was on the built server, with Postgres and a small SMTP relay of my own.
- **Input:** places with line breaks, a lone dot, control characters, only odd spaces, and 500 and 501
  characters. Dates in the years 0, 1 and 9999, periods of a microsecond, across the autumn change of
  clocks and up to midnight, and bad ids and cursors.
- **Callers:** moves by a stranger, an interpreter, an auditor and a demoted scheduler, and repeats with an
  `Idempotency-Key`. Sessions after a password change or a disabling, and admins changing each other.
- **Mail:** the ticket's case 6 with `kill -9`, a kill in the middle of a mail, and a move during a slow
  one. Five kinds of 4xx and 5xx for one address each left that mail waiting, and held up no other.
- **Races:** eight callers on two servers made 13,000 random calls, with no 5xx, and left no double booking.
  All 1,070 moves were on record, each starting where the last one ended.
- **Reminders:** at a real 07:00, with -1 to 61 days left, and after a missed day. Of 10,009 that were due,
  each went once. While credentials were being edited 20 times a second, they began 37 s late.
- **Size:** 5,000 interpreters, and a history of 200,000 requests. Calls took at most 2 s, except that
  `GET /me/offers` took 7 to 17 s for someone with 100,000 to 200,000 past offers and one open offer of
  100 periods. With 50,000 it took 0.3 s.

# Reviews

## 2027-01-07, of c26bcfb
One minor bug, which needs a change of `TIME_ZONE`. I found none in moves.

### Bug: after a change of `TIME_ZONE`, booking an available interpreter gets 500
1. Start with `TIME_ZONE=America/New_York`. Ann is certified in `es` through 2030-03-01, and Rex is
   registered for years longer. Both have hours that cover the whole week.
2. Open a request for `es` from `2030-03-01T23:00:00-06:00` to `2030-03-01T23:30:00-06:00`.
3. Restart with `TIME_ZONE=America/Chicago`, as when a wrong setting is corrected, and book Ann.

**Right answer:** 201. NOTES.md says that the server then "judges the open requests by the new clock",
and by that clock the request ends on March 1. A new request for the same time does book her.

**What it did:** she's listed as available and is offered the request, but each try to book her gets
500 `it failed`. Booking Rex gets 409 `higher_tier_available`, so neither can be booked. It's minor:
README.md says not to change the setting, and canceling the request and opening another gets past it.

### For the owner to decide
I saw each of these. None breaks a written rule, but each could hurt someone.
1. **A refusal of one place justifies a lower tier at another.** I offered a request at "Prison, 200
   miles away", and both certified interpreters refused. I moved it to Courtroom 4, and booked a
   registered one. The review gives Courtroom 4 and both refusals, with no sign of a move, and neither
   was told of it. This is the open question in NOTES.md.
2. **A mail about a move waits behind every offer that's ahead of it.** I offered one request to 5,000
   people, with a relay that takes 0.3 s a mail, and 3 s later moved a hearing that was to start in a
   minute. Its interpreter's mail came last, after 196 s. With 500 people and two servers it took 10 s.
3. **The last mail to arrive can have the old place.** I moved a request twice, a second apart, while
   the relay took 3 s to accept the first mail. It accepted the one with the latest place first. Both
   have the same subject, and neither's text says when the move was made.
4. **Someone who's disabled during a move never hears of it.** Once they're enabled again, their booking
   stands, isn't at risk, and their last mail has the old place. `GET /me/bookings` has the new one.
5. **A move can leave no time to travel.** Ann's margin is 60 minutes, and her request has two periods
   five minutes apart. Between them I moved it to another courthouse. That got 204, and her booking
   isn't at risk, since no margin applies between one request's periods.
6. **A disabled admin can come back by their own invitation.** One invited a second address as an admin,
   and was then disabled. The code still worked, and gave an admin's access. README.md warns of this.
7. **After a change of `TIME_ZONE`, a review can contradict itself.** With the two zones above swapped,
   Rex is booked. The review gives the last day as March 1, and passes Ann over as `credential_expired`
   with an expiry date of March 1.

These gaps behave as the notes say, and earlier tickets settled them: silence blocks every lower tier,
interpreters declare their own tier, canceled time counts as worked, and a withdrawal from a disabled
scheduler's booking mails nobody.

### What I tried
All of it was on the built server, with Postgres and a small SMTP relay of my own.
- **Input:** places with line breaks, a lone dot, control characters, only odd spaces, and 500 and 501
  characters. Dates in the years 0, 1 and 9999, periods of a microsecond, across the autumn change of
  clocks and up to midnight, and bad ids and cursors.
- **Callers:** moves by a stranger, an interpreter, an auditor and a demoted scheduler, and repeats with an
  `Idempotency-Key`. Sessions after a password change or a disabling, and admins changing each other.
- **Mail:** the ticket's case 6 with `kill -9`, a kill in the middle of a mail, and a move during a slow
  one. Five kinds of 4xx and 5xx for one address each left that mail waiting, and held up no other.
- **Races:** eight callers on two servers made 13,000 random calls, with no 5xx, and left no double booking.
  All 1,070 moves were on record, each starting where the last one ended.
- **Reminders:** at a real 07:00, with -1 to 61 days left, and after a missed day. Of 10,009 that were due,
  each went once. While credentials were being edited 20 times a second, they began 37 s late.
- **Size:** 5,000 interpreters, and a history of 200,000 requests. Calls took at most 2 s, except that
  `GET /me/offers` took 7 to 17 s for someone with 100,000 to 200,000 past offers and one open offer of
  100 periods. With 50,000 it took 0.3 s.

# Notes

## Open questions for the owner
None.

## What must always hold
1. Nobody is booked while an interpreter of a higher tier who's available for what's left of a
   request hasn't refused it.
2. Nobody counts at a tier whose credential runs out before the assignment's last day.
3. No interpreter is booked in two places at once, or without their travel margin between the two.
   No new booking takes that margin from time that they worked, even if it was later canceled.
4. An interpreter sees and changes only their own availability and credentials.
5. What an auditor reads about a booking is what was true when it was made, and nobody can change it.
   The booking that they're told kept someone busy was that person's, and was in the way at the time.
6. An interpreter is reminded by mail before a credential lapses.
7. An answer that's shown as an interpreter's own was given by them, signed in, and nobody can change it.
8. Nobody is offered a request that they couldn't have been booked for at that moment, and silence
   after an offer is never a refusal.
9. An interpreter sees only requests that they were offered or booked for, and never who else was
   asked or booked, another's answer, or a note by staff.
10. A booked interpreter is mailed when their request moves, unless that mail is dropped as below.
11. Every move is on record, with who made it and when.
12. An older mail never has the last word over a newer one about the same booking. Once someone's mail
    about a request has gone, the last that the relay accepted is right about where they're expected, and
    whether they are, unless the mail that would say so is dropped as below.
13. A review shows the place that each person refused, and any acceptance of their own that staff
    overruled. Nothing later changes that.

## Other rules
- A credential is for one language, and is good through its expiry date. A screening expires too.
  Interpreters declare their own, and the portal takes their word for both the tier and the date.
- An interpreter is available only if their weekly hours cover all of the assignment. A new one has
  no hours. A night is entered as two windows, split at 24:00. Travel may fall outside the hours.
- A request has up to 100 periods within 366 days, such as the days of a trial, and one interpreter
  takes them all. One that ends at midnight doesn't reach the next day.
- A request that has begun can be opened and booked, but not one that's over. Whoever is booked has
  to be available for all of it. But a higher tier who could take all the time that's left still has
  to refuse first. Taking over just the rest needs a new request, with its refusals logged afresh.
- The margin is 0 at first and at most 24 hours. It applies between any two requests, even at one
  place, and not between one request's periods. It counts once: with 30 minutes, one assignment may
  end at 10:00 and the next start at 10:30. It can't be raised past the gap before a booking that's
  still to start, and can always be lowered.
- A live booking that hasn't ended is at risk while its interpreter has lost the credential, has
  blocked one of its days, is disabled, has a refusal of that request that isn't taken back, or has
  weekly hours that don't cover all of its time that's still to come. It stands until staff cancel
  it, and only a withdrawal in the portal is mailed.
- Someone's answer to a request is their latest `accepted` or `refused`, however it was logged, or
  else `no_answer`. So an acceptance takes back a refusal, and a later silence changes neither.
- Silence is never a refusal. So one certified interpreter who can't be reached keeps every lower
  tier from being booked, even in an emergency.
- Someone who has refused can't be booked until they accept. Otherwise a booking needs no logged call.
- Staff may log a refusal over an acceptance in the portal, and nobody is mailed. A review's entry whose
  reason is `refused` has `own_acceptance` just when that person's latest answer in the portal before the
  booking was `accepted`.
- Calls can be logged after a request is booked or canceled, and don't alter the booking's reasons.
- An offer goes to everyone who could be booked at that moment, except those whose answer is
  `accepted`, or who were offered it less than an hour ago. It's logged as the scheduler's contact, with
  method `offer` and `no_answer`. A request that isn't open, or is over, gets the 409 that booking would.
- An interpreter who was offered a request may answer while it's open and isn't over, even if they
  could no longer be booked. Whoever has its live booking may answer until it's over. Anyone else who
  was offered it gets 409 `not_open`, with no hint of why, and the rest get 404.
- An answer in the portal counts as a logged call does. Accepting books nobody, and holds no time.
  Staff can't log the methods `offer` and `portal`. There's no limit on how often someone answers.
- `accepted` lists the open requests that aren't over, and to which someone's answer is `accepted`,
  even someone who could no longer be booked.
- A request can be moved while it's open or booked, even once it has begun. A canceled one gets 409
  `not_open`, and otherwise one that's over gets 409 `ended`, even for the place that it already has.
  Otherwise that place, letter for letter, records nothing and mails nobody.
- A move leaves the booking, offers and answers standing. The new place shows at once, except in the
  review of a booking that was made before the move.
- A review's entry whose reason is `refused` has `refused_place`: where the request was when that refusal
  was logged, even if it never moved. A refusal that an earlier release logged came before any move that
  followed a booking which cites it. Otherwise it goes by the recorded times, and in a tie the move is first.
- Canceling a booking reopens its request, with its refusals. Canceling a request is final, and
  cancels its booking.
- The part of a canceled booking's periods that lies before the instant of its cancellation still
  counts as booked time for every other request, even if nobody was there. The rest is free at once.
  A booking that's already closer to such time than the margin stands. `GET /me/bookings` omits
  canceled bookings.
- `lower_tier` lists every booking below certified, including canceled ones.
- Of several bookings that kept someone busy, `busy_with` prefers those in the way of the time still
  to come, and then the lowest id. It may name one that was already canceled, for its worked part.
  An entry that was saved before there was a `busy_with` has none.
- `busy_canceled` lists each booking, canceled or not, with a `busy_with` booking that's now canceled.
- Reminders are queued at 07:00, when 60, 30 and 7 days are left. After missed days, or for a date
  that's entered late, one goes at the next 07:00. A new date starts them again. Disabled accounts
  get none. One that's waiting for the relay is dropped if its credential is renewed or removed, or
  the account is disabled. One that's dropped, or that the relay refuses, doesn't count, so an
  address that no longer exists is tried each morning until the credential lapses.
- An interpreter is mailed on each offer, on being booked, on each move of a request that they're booked
  for, and when their booking is canceled by either route. When a booked interpreter changes their answer
  to `refused` in the portal, whoever booked them is mailed, or nobody if that account is disabled.
  Each mail gives the request's id, language and periods, by the office's clock, and its place as it is
  when the mail is sent.
- That mail waits through an outage or a restart, and never holds up or fails the call. A call that
  fails mails nobody. A disabled account gets only cancellations.
- A waiting mail is dropped if its request is over. So is an offer whose request isn't open, a booking
  that's been canceled, a cancellation if they've since been booked for that request again, and a
  withdrawal that's been taken back or whose booking is canceled. So of several cancellations or
  withdrawals of theirs that wait for one request, only the last goes.
- A waiting mail about a move is dropped if that booking is canceled, even if they're booked again. A
  later move doesn't drop it, so each of several goes, and they all give the latest place.
- A mail waits up to 10 seconds while the relay has another to that person about that request, and never
  for another's next try. It then goes anyway, and goes once more after the relay has answered for the other.
  If no answer comes, as after a crash, the relay is taken to have finished with it in 15 minutes.
- If the relay refuses such a mail, it's tried again until it's dropped, after a wait as long as its
  age, from 5 minutes to a day.
- For that mail and for reminders, a refusal is any 5xx for the mail's address or content, except the
  codes for a login, which are 530, 534, 535 and 538. So a relay that wants a login, and says so with 550 or
  554 to the address, is taken to refuse the mail.
- Nobody signs up by themselves. An invitation's code lasts a week, and a reset's an hour.
  Until it's accepted, inviting an interpreter again replaces their name and their phone number,
  which is erased if it's left out.
- Accounts are disabled, and never deleted. An account is an interpreter's or staff's for good, and
  only the first admin can disable or demote another admin. A disabled admin's invitations stand,
  even one to be an admin.
- A start that adds a new first admin makes each earlier one an ordinary admin. A start that adds
  nobody changes no role.
- An interpreter may have 100 weekly windows and 10,000 blocked dates, and can change their phone
  number but not their name or address.
- The server starts under a new `TIME_ZONE`. It then judges the open requests by the new clock, while
  they still show their old last day. A booking keeps the days by which it was judged, for `last_day` in
  its review and for the blocked dates and expiry dates that put it at risk. One that an earlier release
  made keeps its request's.

# Notes

## What must always hold
1. Nobody is booked while an interpreter of a higher tier who's available for what's left of a
   request hasn't refused it.
2. Nobody counts at a tier whose credential runs out before the assignment's last day.
3. No interpreter is booked in two places at once, or without their travel margin between the two.
   No new booking takes that margin from time that they worked, even if it was later canceled.
4. An interpreter sees and changes only their own availability and credentials. They see only requests
   that they were offered or booked for, and never who else was asked or booked, another's answer, or a
   note by staff.
5. A booking's review shows what was true when it was made, and nothing later changes that. It gives the
   place and the last day that were booked, the place that each person refused, any acceptance of their
   own that staff overruled, and for each who was busy, a booking of theirs that was in the way.
6. An interpreter is reminded by mail before a credential lapses.
7. An answer that's shown as an interpreter's own was given by them, signed in, and nobody can change it.
8. Nobody is offered a request that they couldn't have been booked for at that moment, and silence is
   never a refusal.
9. Every move is on record, with who made it and when, and whoever is booked is mailed, unless that mail
   is dropped as below.
10. An older mail never has the last word over a newer one about the same booking. Once someone's mail
    about a request has gone, the last that the relay accepted is right about where they're expected, and
    whether they are, unless the mail that would say so is dropped as below.

## Other rules

### Credentials and availability
- A credential is for one language, and is good through its expiry date. A screening expires too.
- An interpreter is available only if their weekly hours cover all of the assignment. A new one has
  no hours. A night is entered as two windows, split at 24:00. Travel may fall outside the hours.
- An interpreter may have 100 weekly windows and 10,000 blocked dates, and can change their phone
  number but not their name or address.
- The margin is 0 at first and at most 24 hours. It applies between any two requests, even at one
  place, and not between one request's periods. It counts once: with 30 minutes, one assignment may
  end at 10:00 and the next start at 10:30. It can't be raised past the gap before a booking that's
  still to start, and can always be lowered.

### Requests
- A request has up to 100 periods within 366 days, such as the days of a trial, and one interpreter
  takes them all. One that ends at midnight doesn't reach the next day.
- A request that has begun can be opened and booked, but not one that's over. Whoever is booked has
  to be available for all of it. Taking over just the rest needs a new request, with its refusals logged
  afresh.
- A request can be moved while it's open or booked, even once it has begun, and keeps its booking, offers
  and answers. A canceled one gets 409 `not_open`, and otherwise one that's over gets 409 `ended`, even
  for the place that it already has. Otherwise that place, letter for letter, records nothing and mails
  nobody.
- Canceling a booking reopens its request, with its refusals. Canceling a request is final, and
  cancels its booking. `GET /me/bookings` omits canceled bookings.
- The part of a canceled booking's periods that lies before the instant of its cancellation counts as
  booked time for every other request, and the rest is free at once. A booking that's already closer to
  such time than the margin stands.
- After a change of `TIME_ZONE`, an open request still shows its old last day. A booking's own days decide
  which blocked dates and expiry dates put it at risk.

### Offers and answers
- Someone's answer to a request is their latest `accepted` or `refused`, whether they gave it in the
  portal or staff logged it, or else `no_answer`. So each takes back the other, and a later silence changes
  neither.
- Someone who has refused can't be booked until they accept. Otherwise a booking needs no logged call.
  Accepting books nobody, and holds no time.
- Staff can log a call even after a request is booked or canceled, but not the methods `offer` and `portal`.
- An offer goes to everyone who could be booked at that moment, except those whose answer is
  `accepted`, or who were offered it less than an hour ago. It's logged as the scheduler's contact, with
  method `offer` and `no_answer`. A request that isn't open, or is over, gets the 409 that booking would.
- An interpreter who was offered a request may answer, as often as they like, while it's open and isn't
  over, even if they could no longer be booked. Whoever has its live booking may answer until it's over.
  Anyone else who was offered it gets 409 `not_open`, with no hint of why, and the rest get 404.

### Lists
- `accepted` lists the open requests that aren't over, and to which someone's answer is `accepted`,
  even someone who could no longer be booked.
- `at_risk` lists each live booking that hasn't ended, while its interpreter has lost the credential, has
  blocked one of its days, is disabled, has the answer `refused`, or has weekly hours that don't cover all
  of its time that's still to come. It stands until staff cancel it.
- `lower_tier` lists every booking below certified, and `busy_canceled` each one with a `busy_with`
  booking that's now canceled. Both include bookings that are canceled themselves.

### Mail
- Reminders are queued at 07:00, when 60, 30 and 7 days are left. After missed days, or for a date
  that's entered late, one goes at the next 07:00. A new date starts them again. Disabled accounts
  get none. One that's dropped, or that the relay refuses, doesn't count, so an address that no longer
  exists is tried each morning until the credential lapses.
- An interpreter is mailed on each offer, on being booked, on each move of a request that they're booked
  for, and when their booking is canceled by either route. When a booked interpreter changes their answer
  to `refused` in the portal, that's a withdrawal, and whoever booked them is mailed. Each mail gives the
  request's id, language and periods, by the office's clock, and its place as it is when the mail is sent.
- That mail waits through an outage or a restart, and never holds up or fails the call. A call that
  fails mails nobody. If the relay refuses it, it's tried again after a wait as long as its age, from
  5 minutes to a day.
- A waiting mail is dropped in these cases. So of several cancellations or withdrawals that wait for
  one person and request, only the last goes, while each of several moves does.

  | The mail | Is dropped if |
  |-|-|
  | Any but a cancellation | Its account is disabled |
  | Any about a request | The request is over |
  | An offer | The request isn't open |
  | A booking, a move or a withdrawal | That booking is canceled, even if they're booked again |
  | A withdrawal | An acceptance has taken it back |
  | A cancellation | They've since been booked for that request again |
  | A reminder | Its credential is renewed or removed |

- A mail waits up to 10 seconds while the relay has another to that person about that request, and never
  for another's next try. It then goes anyway, and goes once more after the relay has answered for the other.
  If no answer comes, as after a crash, the relay is taken to have finished with it in 15 minutes.
- The relay refuses a mail or a reminder by any 5xx for its address or content, except the codes for a
  login, which are 530, 534, 535 and 538. So a relay that wants a login, and says so with 550 or 554 to the
  address, is taken to refuse the mail.

### Accounts
- Nobody signs up by themselves. An invitation's code lasts a week, and a reset's an hour.
  Until it's accepted, inviting an interpreter again replaces their name and their phone number,
  which is erased if it's left out.
- Accounts are disabled, and never deleted. An account is an interpreter's or staff's for good, and
  only the first admin can disable or demote another admin.

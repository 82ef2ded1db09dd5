# Notes

## Open questions for the owner
- **Does silence ever count as a refusal?** Here it never does. So one certified interpreter who
  can't be reached keeps every lower tier from being booked, even in an emergency.
- **Who checks a credential?** The spec has interpreters change their own, so the portal takes their
  word for both the tier and the date.
- **Is the travel margin counted once or twice between two assignments?** Here once: with a margin
  of 30 minutes, one may end at 10:00 and the next start at 10:30.

## What must always hold
1. Nobody is booked while an available interpreter of a higher tier hasn't refused that request.
2. Nobody counts at a tier whose credential runs out before the assignment's last day.
3. No interpreter is booked in two places at once, or without their travel margin between the two.
4. An interpreter sees and changes only their own availability and credentials.
5. What an auditor reads about a booking is what was true when it was made, and nobody can change it.
6. An interpreter is reminded by mail before a credential lapses.

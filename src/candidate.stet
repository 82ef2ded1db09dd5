// Decides whether one interpreter can take one assignment, and at which tier. The spec functions
// restate SPEC.md for the claims, so keep them apart from the code that they check.
import json { Json }
import sql { Row }
import time { Date }
import ./calendar { Assignment, Period, Window }

pub table Tier | rank: Int {
  certified    | 3
  registered   | 2
  screened     | 1
}

pub Tier is Json
pub Tier is Row

// The code and its other claims both go by rank, so they'd agree on a wrong order.
claim Tier.certified.rank > Tier.registered.rank > Tier.screened.rank

// It's still good on the day that it expires.
pub data Credential is Json, Row { tier: Tier, expires_on: Date }

pub const max_travel_minutes = 1440
pub type TravelMinutes = Int where 0 <= it <= max_travel_minutes

pub type Answer = accepted | refused | no_answer
pub Answer is Json
pub Answer is Row

pub type Method = call | message | offer | portal
pub Method is Json
pub Method is Row

// One entry in a request's log.
pub data Contact is Row { id: Int, method: Method, answer: Answer, logged_at: Moment }

// A period of one of their bookings. If that was canceled, it's just the part that was worked.
pub data Taken is Row { booking_id: Int, period: Period }

// What's known about an interpreter, as it bears on one request.
pub data Candidate {
  id: Text,
  is_active: Bool = true,
  credentials: List<Credential> = [],  // in the request's language
  hours: List<Window> = [],
  blocked_dates: Set<Date> = Set(),
  travel_minutes: TravelMinutes = 0,
  booked: List<Taken> = [],      // for other requests
  contacts: List<Contact> = [],  // for this request, oldest first
}

// Why an interpreter isn't available.
pub type Obstacle =
  | account_disabled
  | credential_expired
  | date_blocked
  | outside_hours
  | already_booked

pub Obstacle is Json

// ## The rules

pub spec fn holds(candidate: Candidate, tier: Tier, assignment: Assignment) -> Bool {
  any credential in candidate.credentials {
    credential.tier == tier and credential.expires_on >= assignment.last_day
  }
}

pub spec fn leaves_margin(a: Period, b: Period, minutes: Int) -> Bool {
  margin = minutes * 60_000_000
  a.ends_at.micros() + margin <= b.starts_at.micros()
    or b.ends_at.micros() + margin <= a.starts_at.micros()
}

pub spec fn is_available(candidate: Candidate, assignment: Assignment) -> Bool {
  candidate.is_active
    and (any credential in candidate.credentials { credential.expires_on >= assignment.last_day })
    and (every stretch in assignment.stretches { not candidate.blocked_dates.has(stretch.day) })
    and (every stretch in assignment.stretches {
      calendar.works_throughout(candidate.hours, stretch)
    })
    and (every wanted in assignment.periods {
      every taken in candidate.booked {
        leaves_margin(wanted, taken.period, candidate.travel_minutes)
      }
    })
}

// Several obstacles may apply to one interpreter.
pub spec fn applies(obstacle: Obstacle, candidate: Candidate, assignment: Assignment) -> Bool {
  match obstacle {
    :account_disabled => not candidate.is_active
    :credential_expired => every held in candidate.credentials {
      held.expires_on < assignment.last_day
    }
    :date_blocked => any stretch in assignment.stretches {
      candidate.blocked_dates.has(stretch.day)
    }
    :outside_hours => any stretch in assignment.stretches {
      not calendar.works_throughout(candidate.hours, stretch)
    }
    :already_booked => any wanted in assignment.periods {
      any taken in candidate.booked {
        not leaves_margin(wanted, taken.period, candidate.travel_minutes)
      }
    }
  }
}

pub spec fn is_in_way(taken: Taken, candidate: Candidate, assignment: Assignment) -> Bool {
  any wanted in assignment.periods {
    not leaves_margin(wanted, taken.period, candidate.travel_minutes)
  }
}

// The booking with this id is theirs, and is in the way of the assignment. Of several that are, one
// that's in the way of `rest` comes first, and then the lowest id.
pub spec fn is_busy_with(
  candidate: Candidate,
  booking_id: Int,
  assignment: Assignment,
  rest: Assignment,
) -> Bool {
  any named in candidate.booked {
    named.booking_id == booking_id
      and is_in_way(named, candidate, assignment)
      and every other in candidate.booked {
        if is_in_way(other, candidate, assignment) {
          if is_in_way(other, candidate, rest) == is_in_way(named, candidate, rest) {
            booking_id <= other.booking_id
          } else {
            is_in_way(named, candidate, rest)
          }
        }
      }
  }
}

// Silence isn't a refusal, and an acceptance takes back an earlier one.
pub spec fn has_refused(candidate: Candidate) -> Bool {
  contacts = candidate.contacts
  any at in 0..contacts.size {
    contacts[at].answer == :refused
      and every later in at + 1..contacts.size { contacts[later].answer != :accepted }
  }
}

// The same goes for an acceptance, which a later refusal takes back.
pub spec fn has_accepted(candidate: Candidate) -> Bool {
  contacts = candidate.contacts
  any at in 0..contacts.size {
    contacts[at].answer == :accepted
      and every later in at + 1..contacts.size { contacts[later].answer != :refused }
  }
}

// The contact with this id is a refusal that they haven't taken back.
pub spec fn refused_in(candidate: Candidate, contact_id: Int) -> Bool {
  contacts = candidate.contacts
  any at in 0..contacts.size {
    contacts[at].id == contact_id
      and contacts[at].answer == :refused
      and every later in at + 1..contacts.size { contacts[later].answer != :accepted }
  }
}

// ## The code

// Returns the highest of their credentials that lasts through the assignment.
pub fn Candidate.credential_for(self, assignment: Assignment) -> Credential? {
  claim (result is none) == every held in @credentials { held.expires_on < assignment.last_day }
  claim if result is some(best) {
    @credentials.has(best) and best.expires_on >= assignment.last_day
  }

  claim if result is some(best) {
    every held in @credentials {
      if held.expires_on >= assignment.last_day { held.tier.rank <= best.tier.rank }
    }
  }

  @credentials.filter(held => held.expires_on >= assignment.last_day).max_by(held => held.tier.rank)
}

// Returns none if they're available.
pub fn Candidate.obstacle(self, assignment: Assignment) -> Obstacle? {
  claim (result is none) == is_available(self, assignment)
  claim if result is some(obstacle) { applies(obstacle, self, assignment) }

  if not @is_active { return :account_disabled }
  if @credential_for(assignment) is none { return :credential_expired }
  if assignment.stretches.any(stretch => @blocked_dates.has(stretch.day)) { return :date_blocked }
  if not assignment.stretches.all(stretch => calendar.covers(@hours, stretch)) {
    return :outside_hours
  }

  if @booked.any(taken => @is_kept_by(taken, assignment)) { return :already_booked }

  none
}

// Returns the id of the booking that keeps them from an assignment. `rest` is what's still to come.
pub fn Candidate.busy_with(self, assignment: Assignment, rest: Assignment) -> Int? {
  claim (result is not none) == applies(:already_booked, self, assignment)
  claim if result is some(id) { is_busy_with(self, id, assignment, rest) }

  in_way = @booked.filter(taken => @is_kept_by(taken, assignment))
  ahead = in_way.filter(taken => @is_kept_by(taken, rest))
  first = if ahead.is_empty() { in_way } else { ahead }
  first.min_by(taken => taken.booking_id)?.booking_id
}

fn Candidate.is_kept_by(self, taken: Taken, assignment: Assignment) -> Bool {
  claim result == is_in_way(taken, self, assignment)

  assignment.periods.any(wanted => clash(wanted, taken.period, @travel_minutes))
}

// Says whether two periods overlap, or are too close to travel from one to the other.
pub fn clash(a: Period, b: Period, travel_minutes: TravelMinutes) -> Bool {
  claim result == not leaves_margin(a, b, travel_minutes)

  gap = max(a.starts_at, b.starts_at) - min(a.ends_at, b.ends_at)
  gap < 1m * travel_minutes
}

// Returns the time in which another booking could clash with this assignment, whatever the margin.
pub fn reach_of(assignment: Assignment) -> Period {
  claim every wanted in assignment.periods {
    every taken: Period {
      every minutes: TravelMinutes {
        leaves_margin(wanted, taken, minutes)
          or (taken.ends_at > result.starts_at and taken.starts_at < result.ends_at)
      }
    }
  }

  first = assignment.periods.min_by(period => period.starts_at) else panic("it has a period")
  last = assignment.periods.max_by(period => period.ends_at) else panic("it has a period")
  margin = 1m * max_travel_minutes
  Period { starts_at: first.starts_at - margin, ends_at: last.ends_at + margin }
}

// Returns the contact in which they refused, unless they've accepted since.
pub fn Candidate.refusal(self) -> Contact? {
  claim (result is not none) == has_refused(self)
  claim if result is some(contact) { @contacts.has(contact) and contact.answer == :refused }
  claim if result is some(contact) { refused_in(self, contact.id) }

  latest = try @contacts.last_where(contact => contact.answer != :no_answer)
  if latest.answer == :refused { latest } else { none }
}

// Returns their latest acceptance or refusal, however it was logged.
pub fn Candidate.answer(self) -> Answer {
  claim (result == :accepted) == has_accepted(self)
  claim (result == :refused) == has_refused(self)

  @contacts.last_where(contact => contact.answer != :no_answer)?.answer else :no_answer
}

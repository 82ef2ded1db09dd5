// Decides whether an interpreter may be booked, and keeps the reasons for the auditor.
import json { Json }
import sql { Row }
import time { Date }
import ./calendar { Assignment }
import ./candidate {
  Candidate, Credential, Obstacle, Tier, applies, has_refused, holds, is_available, is_busy_with,
  refused_in,
}

pub type Denial =
  | unavailable(Obstacle)
  | has_refused
  | higher_tier_available
  | higher_tier_free_for_rest

// Why an interpreter with a higher credential than the one that was booked wasn't used.
pub type Reason =
  | refused
  | account_disabled
  | credential_expired
  | date_blocked
  | outside_hours
  | already_booked

pub Reason is Json
pub Reason is Row

pub data PassedOver is Row {
  interpreter_id: Text,
  tier: Tier,
  expires_on: Date,
  reason: Reason,
  refusal_id: Int?,
  busy_with: Int?,  // their booking that was in the way
}

// Only `approve` makes one, and a booking is saved from nothing else.
pub check Approval {
  pub readonly interpreter_id: Text,
  pub readonly credential: Credential,
  pub readonly days: List<Date>,  // the local days by which it was judged
  pub readonly passed_over: List<PassedOver>,
}

spec fn best_tier_is(person: Candidate, tier: Tier, assignment: Assignment) -> Bool {
  holds(person, tier, assignment) and not counts_above(person, tier, assignment)
}

spec fn counts_above(person: Candidate, tier: Tier, assignment: Assignment) -> Bool {
  any held in person.credentials {
    held.tier.rank > tier.rank and held.expires_on >= assignment.last_day
  }
}

spec fn all_above_refused(everyone: [Candidate], tier: Tier, assignment: Assignment) -> Bool {
  every other in everyone {
    if counts_above(other, tier, assignment) and is_available(other, assignment) {
      has_refused(other)
    }
  }
}

pub spec fn may_be_booked(
  person: Candidate,
  everyone: [Candidate],
  assignment: Assignment,
  rest: Assignment,
) -> Bool {
  is_available(person, assignment) and not has_refused(person) and any tier: Tier {
    best_tier_is(person, tier, assignment)
      and all_above_refused(everyone, tier, assignment)
      and all_above_refused(everyone, tier, rest)
  }
}

// The entry names a credential of theirs that's above the tier that was booked. It's the best that
// counts, or if none above that tier does, the best that they have.
spec fn names_credential(
  entry: PassedOver,
  other: Candidate,
  booked: Tier,
  assignment: Assignment,
) -> Bool {
  entry.tier.rank > booked.rank
    and (any held in other.credentials {
      held.tier == entry.tier and held.expires_on == entry.expires_on
    })
    and if entry.reason == :credential_expired {
      every held in other.credentials { held.tier.rank <= entry.tier.rank }
    } else {
      entry.expires_on >= assignment.last_day and best_tier_is(other, entry.tier, assignment)
    }
}

spec fn gives_true_reason(
  entry: PassedOver,
  other: Candidate,
  booked: Tier,
  assignment: Assignment,
) -> Bool {
  (entry.refusal_id is not none) == (entry.reason == :refused) and match entry.reason {
    :refused =>
      is_available(other, assignment) and entry.refusal_id is some(id) and refused_in(other, id)
    :credential_expired => not counts_above(other, booked, assignment)
    :account_disabled => applies(:account_disabled, other, assignment)
    :date_blocked => applies(:date_blocked, other, assignment)
    :outside_hours => applies(:outside_hours, other, assignment)
    :already_booked => applies(:already_booked, other, assignment)
  }
}

spec fn cites_booking(
  entry: PassedOver,
  other: Candidate,
  assignment: Assignment,
  rest: Assignment,
) -> Bool {
  (entry.busy_with is not none) == (entry.reason == :already_booked)
    and if entry.busy_with is some(id) { is_busy_with(other, id, assignment, rest) }
}

spec fn is_true_of(
  entry: PassedOver,
  other: Candidate,
  booked: Tier,
  assignment: Assignment,
  rest: Assignment,
) -> Bool {
  entry.interpreter_id == other.id
    and names_credential(entry, other, booked, assignment)
    and gives_true_reason(entry, other, booked, assignment)
    and cites_booking(entry, other, assignment, rest)
}

// `everyone` has each interpreter with a credential in the request's language. `rest` is the part
// of the assignment that's still to come: nobody is passed over because of time that has gone by.
pub fn approve(
  chosen: Candidate,
  everyone: [Candidate],
  assignment: Assignment,
  rest: Assignment,
) -> Approval {
  claim if succeeds {
    result.interpreter_id == chosen.id
      and is_available(chosen, assignment)
      and not has_refused(chosen)
      and best_tier_is(chosen, result.credential.tier, assignment)
      and all_above_refused(everyone, result.credential.tier, assignment)
      and all_above_refused(everyone, result.credential.tier, rest)
  }

  // Nothing else is denied. Offers go by `may_be_booked` too.
  claim succeeds == may_be_booked(chosen, everyone, assignment, rest)

  // The scheduler is told a true reason.
  claim if fails Denial.unavailable(obstacle) { applies(obstacle, chosen, assignment) }
  claim if fails Denial.has_refused { has_refused(chosen) }
  claim if fails Denial.higher_tier_available {
    every tier: Tier {
      if best_tier_is(chosen, tier, assignment) {
        not all_above_refused(everyone, tier, assignment)
      }
    }
  }

  claim if fails Denial.higher_tier_free_for_rest {
    every tier: Tier {
      if best_tier_is(chosen, tier, assignment) { not all_above_refused(everyone, tier, rest) }
    }
  }

  // The auditor is told of everyone who has a higher credential, even an expired one.
  claim if succeeds {
    every other in everyone {
      if any held in other.credentials { held.tier.rank > result.credential.tier.rank } {
        any entry in result.passed_over { entry.interpreter_id == other.id }
      }
    }
  }

  // All that the auditor is told is true.
  claim if succeeds {
    every entry in result.passed_over {
      any other in everyone {
        is_true_of(entry, other, result.credential.tier, assignment, rest)
      }
    }
  }

  // The booking is for just the days that were judged.
  claim if succeeds {
    every day: Date {
      result.days.has(day) == any stretch in assignment.stretches { stretch.day == day }
    }
  }

  // The harm to a patient or a defendant: the credential has lapsed on a day of the assignment.
  claim if succeeds {
    chosen.credentials.has(result.credential)
      and every stretch in assignment.stretches { stretch.day <= result.credential.expires_on }
  }

  // The harm to an interpreter: there's a moment at which they're due in two places.
  claim if succeeds {
    every wanted in assignment.periods {
      every taken in chosen.booked {
        every moment: Moment {
          not (wanted.starts_at <= moment < wanted.ends_at
            and taken.period.starts_at <= moment < taken.period.ends_at)
        }
      }
    }
  }

  if chosen.obstacle(assignment) is some(obstacle) { fail Denial.unavailable(obstacle) }
  if chosen.refusal() is not none { fail Denial.has_refused }
  credential = chosen.credential_for(assignment) else panic("they're available, so they have one")
  if everyone.any(other => comes_first(other, credential.tier, assignment)) {
    fail Denial.higher_tier_available
  }

  if everyone.any(other => comes_first(other, credential.tier, rest)) {
    fail Denial.higher_tier_free_for_rest
  }

  passed_over = everyone.filter_map(other => explain(other, credential.tier, assignment, rest))
  Approval { interpreter_id: chosen.id, credential, days: assignment.days(), passed_over }
}

// Returns those whom `approve` would pass, without going through the roster for each of them.
pub fn all_bookable(
  everyone: [Candidate],
  assignment: Assignment,
  rest: Assignment,
) -> List<Candidate> {
  claim identical(
    result,
    everyone.filter(person => may_be_booked(person, everyone, assignment, rest)),
  )

  // The harm to a patient or a defendant: someone is asked while a better interpreter is too.
  claim every one in result {
    every other in result {
      every tier: Tier {
        if best_tier_is(one, tier, assignment) { not counts_above(other, tier, assignment) }
      }
    }
  }

  tiers = open_tiers(everyone, assignment, rest)
  everyone.filter(person => is_free_at(person, tiers, assignment))
}

// Returns the tiers above which nobody still has to refuse.
fn open_tiers(everyone: [Candidate], assignment: Assignment, rest: Assignment) -> List<Tier> {
  claim every tier: Tier {
    result.has(tier)
      == (all_above_refused(everyone, tier, assignment) and all_above_refused(everyone, tier, rest))
  }

  Tier.all.filter(tier => not everyone.any(other => {
    comes_first(other, tier, assignment) or comes_first(other, tier, rest)
  }))
}

fn is_free_at(person: Candidate, tiers: [Tier], assignment: Assignment) -> Bool {
  claim result
    == (is_available(person, assignment)
      and not has_refused(person)
      and any tier in tiers { best_tier_is(person, tier, assignment) })

  best = person.credential_for(assignment) else return false
  tiers.has(best.tier) and person.obstacle(assignment) is none and person.refusal() is none
}

// Says whether this interpreter has to refuse before anyone is booked at `tier`.
fn comes_first(other: Candidate, tier: Tier, assignment: Assignment) -> Bool {
  claim result
    == (counts_above(other, tier, assignment)
      and is_available(other, assignment)
      and not has_refused(other))

  best = other.credential_for(assignment) else return false
  best.tier.rank > tier.rank and other.obstacle(assignment) is none and other.refusal() is none
}

// Returns none if they have no credential above `tier`, or nothing keeps them from being booked.
fn explain(other: Candidate, tier: Tier, assignment: Assignment, rest: Assignment) -> PassedOver? {
  claim if not comes_first(other, tier, assignment) {
    (result is not none) == any held in other.credentials { held.tier.rank > tier.rank }
  }

  claim if result is some(entry) {
    (entry.reason == :refused)
      == (counts_above(other, tier, assignment) and is_available(other, assignment))
  }

  claim if result is some(entry) { is_true_of(entry, other, tier, assignment, rest) }

  highest = try other.credentials.max_by(held => held.tier.rank)
  if highest.tier.rank <= tier.rank { return none }

  if other.credential_for(assignment) is some(best) and best.tier.rank > tier.rank {
    if other.obstacle(assignment) is some(obstacle) {
      busy_with = if obstacle == :already_booked { other.busy_with(assignment, rest) } else { none }
      return entry_for(other, best, reason_for(obstacle), busy_with: busy_with)
    }

    refusal = try other.refusal()
    return entry_for(other, best, :refused, refusal.id)
  }

  entry_for(other, highest, :credential_expired)
}

fn entry_for(
  other: Candidate,
  held: Credential,
  reason: Reason,
  refusal_id: Int? = none,
  busy_with: Int? = none,
) -> PassedOver {
  PassedOver {
    interpreter_id: other.id,
    tier: held.tier,
    expires_on: held.expires_on,
    reason,
    refusal_id,
    busy_with,
  }
}

table reason_for(obstacle: Obstacle) -> Reason {
  :account_disabled   => :account_disabled
  :credential_expired => :credential_expired
  :date_blocked       => :date_blocked
  :outside_hours      => :outside_hours
  :already_booked     => :already_booked
}

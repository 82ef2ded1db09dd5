import ./testing/candidates { credential, holder, trial }
import ./testing/times { date, period }

test "a credential counts if it expires on the last day, and not on the day before" {
  expect holder("ann", [credential(:certified, "2027-03-03")]).obstacle(trial()) is none
  expect holder("ann", [credential(:certified, "2027-03-02")]).obstacle(trial())
    == :credential_expired
}

test "an interpreter whose top credential lapses counts at their next" {
  ann = holder("ann", [
    credential(:screened),
    credential(:certified, "2027-03-02"),
    credential(:registered),
  ])
  expect ann.credential_for(trial()) == credential(:registered)
}

test "each obstacle is named" {
  ann = holder("ann", [credential(:certified)])
  expect Candidate { ..ann, is_active: false }.obstacle(trial()) == :account_disabled
  expect Candidate { ..ann, blocked_dates: Set.of([date("2027-03-03")]) }.obstacle(trial())
    == :date_blocked
  expect Candidate { ..ann, hours: [] }.obstacle(trial()) == :outside_hours
  taken = Taken { booking_id: 1, period: trial().periods[1] }
  expect Candidate { ..ann, booked: [taken] }.obstacle(trial()) == :already_booked
}

test "the margin is needed once, before or after" {
  other = each(
    period("2027-03-02T09:00:00Z", "2027-03-02T09:30:00Z"),
    period("2027-03-02T12:30:00Z", "2027-03-02T14:00:00Z"),
  )

  taken = Taken { booking_id: 1, period: other }
  ann = Candidate { ..holder("ann", [credential(:certified)]), booked: [taken] }
  expect Candidate { ..ann, travel_minutes: 30 }.obstacle(trial()) is none
  expect Candidate { ..ann, travel_minutes: 31 }.obstacle(trial()) == :already_booked
}

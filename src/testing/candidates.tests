// Plain values, for the tests of decisions that need no server.
import zone { Zone }
import ../calendar { Assignment, Weekday, Window }
import ../candidate { Candidate, Credential, Tier }
import ./times { date, period }

// Tuesday and Wednesday, from 10:00 to 12:00.
pub fn trial() -> Assignment {
  periods = [
    period("2027-03-02T10:00:00Z", "2027-03-02T12:00:00Z"),
    period("2027-03-03T10:00:00Z", "2027-03-03T12:00:00Z"),
  ]

  Assignment(periods, Zone.new_utc())
}

pub fn credential(tier: Tier, expires_on: Str = "2028-01-01") -> Credential {
  Credential { tier, expires_on: date(expires_on) }
}

// They work from 09:00 to 17:00 every day.
pub fn holder(id: Str, credentials: [Credential]) -> Candidate {
  hours = Weekday.all.map(weekday => Window { weekday, from: 540, until: 1020 })
  Candidate { id, credentials: copy credentials, hours }
}

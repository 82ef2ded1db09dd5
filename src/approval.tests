import ./candidate { Answer, Contact }
import ./testing/candidates { credential, holder, trial }

fn answering(id: Str, tier: Tier, answers: [Answer] = []) -> Candidate {
  contacts = List.filled_by(answers.size, at => {
    Contact { id: at + 1, method: :call, answer: answers[at], logged_at: Moment.epoch() }
  })

  Candidate { ..holder(id, [credential(tier)]), contacts }
}

fn approve_last(everyone: [Candidate]) -> Approval {
  approve(everyone[everyone.size - 1], everyone, trial(), trial())
}

test "nobody has to be asked before another of the same tier" {
  expect approve_last([answering("ann", :registered), answering("bo", :registered)]).passed_over
    == []
}

test "every higher tier has to have refused" {
  (ann, bo) = (answering("ann", :certified, [:refused]), answering("bo", :registered, [:refused]))
  cy = answering("cy", :screened)
  expect approve_last([ann, answering("bo", :registered), cy]) fails Denial.higher_tier_available
  expect approve_last([answering("ann", :certified), bo, cy]) fails Denial.higher_tier_available
  expect approve_last([ann, bo, cy]).passed_over.map(entry => entry.reason) == [:refused, :refused]
}

test "silence isn't a refusal, and an acceptance takes one back" {
  bo = answering("bo", :registered)
  expect approve_last([
    answering("ann", :certified, [:no_answer]),
    bo,
  ]) fails Denial.higher_tier_available
  expect approve_last([
    answering("ann", :certified, [:refused, :accepted]),
    bo,
  ]) fails Denial.higher_tier_available

  approved = approve_last([answering("ann", :certified, [:accepted, :refused, :no_answer]), bo])
  expect approved.passed_over[0].refusal_id == 2
}

test "someone who has refused isn't booked until they accept" {
  expect approve_last([answering("ann", :certified, [:refused])]) fails Denial.has_refused
  expect approve_last([answering("ann", :certified, [:refused, :accepted])]).interpreter_id == "ann"
}

test "those who aren't available needn't refuse, and the reason is kept" {
  lapsed = holder("ann", [credential(:certified, "2027-03-02"), credential(:registered)])
  off_duty = Candidate { ..answering("bo", :certified), hours: [] }
  approved = approve_last([lapsed, off_duty, answering("cy", :registered)])
  expect approved.passed_over.map(entry => entry.reason) == [:credential_expired, :outside_hours]

  // Ann is still registered, so she comes before someone who is only screened.
  expect approve_last([lapsed, answering("di", :screened)]) fails Denial.higher_tier_available
}

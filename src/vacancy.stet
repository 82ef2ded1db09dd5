// Loads all that a booking or an offer is decided from.
import server/db { Tx }
import server/http { Staff }
import ./calendar { Assignment }
import ./candidate { Candidate }
import ./requests { Request }
import ./roster

// A request that's open and isn't over, and the interpreters who could fill it.
pub data Vacancy {
  request: Request,
  assignment: Assignment,
  now: Moment,
  rest: Assignment,  // the part of the assignment that's still to come
  everyone: List<Candidate>,
}

pub fn load(edit tx: Tx, staff: Staff<Text>, id: Int) -> Vacancy {
  // It's the request that was asked for, and it's open.
  claim if succeeds {
    result.request.status == :open
      and any requests.find(_, _, asked) returned found { asked == id and found == result.request }
  }

  // The times are that request's.
  claim if succeeds {
    any requests.load_assignment(_, _, asked) returned loaded {
      asked == result.request and identical(loaded, result.assignment)
    }
  }

  claim if succeeds {
    any requests.rest_of(whole, since) returned left {
      identical(whole, result.assignment)
        and since == result.now
        and left is some(part)
        and identical(part, result.rest)
    }
  }

  // It has the whole of that request's roster.
  claim if succeeds {
    any roster.load(_, _, asked, times) returned loaded {
      asked == result.request
        and identical(times, result.assignment)
        and identical(loaded, result.everyone)
    }
  }

  request = requests.find(edit tx, staff, id)
  if request.status != :open { fail requests.not_open() }

  (assignment, now) = (requests.load_assignment(edit tx, staff, request), Clock.now())

  // Today's availability says nothing of who could have been asked at the time.
  rest = requests.rest_of(assignment, now) else fail requests.ended()

  everyone = roster.load(edit tx, staff, request, assignment)
  Vacancy { request, assignment, now, rest, everyone }
}

// A scheduler offers a request to everyone who could be booked for it. An offer is an entry in the
// log of contacts, and is never itself an answer.
import json { Json }
import sql { Row }
import server/db { Tx }
import server/http
import server/row_ids
import server/verbs { Verbs }
import ./access { Scheduler }
import ./approval { may_be_booked }
import ./calendar { Assignment }
import ./candidate { Answer, Candidate, Method, has_accepted }
import ./notices
import ./requests { Request }
import ./roster
import ./vacancy

pub fn add_routes(edit router: http.Router<Text>) {
  claim before http.Router.adds(_, route, _) { route.entry is :staff }

  router.with(roster.limits, group => group.change("POST /requests/:id/offers", offer))
}

// ## Who gets one

spec fn was_offered_lately(person: Candidate, now: Moment) -> Bool {
  any contact in person.contacts {
    contact.method == :offer and now.micros() - contact.logged_at.micros() < 3_600_000_000
  }
}

// Returns their ids. They're all of one tier, so the roster's order is also the available list's.
fn choose(
  everyone: [Candidate],
  assignment: Assignment,
  rest: Assignment,
  now: Moment,
) -> List<Text> {
  claim every id: Text {
    result.has(id) == any person in everyone {
      person.id == id
        and may_be_booked(person, everyone, assignment, rest)
        and not has_accepted(person)
        and not was_offered_lately(person, now)
    }
  }

  approval.all_bookable(everyone, assignment, rest)
    .filter(person => is_due_offer(person, now))
    .map(person => copy person.id)
}

fn is_due_offer(person: Candidate, now: Moment) -> Bool {
  claim result == (not has_accepted(person) and not was_offered_lately(person, now))

  person.answer() != :accepted
    and not person.contacts.any(
      contact => contact.method == :offer and now - contact.logged_at < 1h
    )
}

// ## Making them

data Offered is Json { offered: List<Text> }

// A retry with the same Idempotency-Key gets this reply again, so the library would check that it
// shows no row that has since been deleted. These are ids of accounts, which never are.
Offered is row_ids.Searchable { skip offered }

fn offer(scheduler: Scheduler, edit tx: Tx, id: Int) -> Offered {
  // Those who are offered it were chosen for this request, from the whole of its roster.
  claim before save(_, _, request, ids) {
    any vacancy.load(_, _, asked) returned open {
      asked == id
        and request == open.request
        and any choose(everyone, assignment, rest, now) returned chosen {
          chosen == ids
            and identical((everyone, assignment, rest), (open.everyone, open.assignment, open.rest))
            and now == open.now
        }
    }
  }

  open = vacancy.load(edit tx, scheduler.staff, id)
  offered = choose(open.everyone, open.assignment, open.rest, open.now)
  save(edit tx, scheduler, open.request, offered)
  Offered { offered }
}

data OfferRow is Row {
  request_id: Int,
  interpreter_id: Text,
  method: Method = :offer,
  answer: Answer = :no_answer,
  note: Text = "",
  logged_by: Text,
}

fn save(edit tx: Tx, scheduler: Scheduler, request: Request, ids: [Text]) {
  rows = ids.map(id => {
    OfferRow { request_id: request.id, interpreter_id: id, logged_by: scheduler.staff.id }
  })

  _ = tx.insert_all(access.offers_to_add(scheduler), rows)
  for id in ids { notices.queue(edit tx, id, request.id, :offered) }
}

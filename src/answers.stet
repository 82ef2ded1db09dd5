// An interpreter reads their own offers, and answers for themselves.
import error
import json { Json }
import server/db { Page, Tx }
import server/http
import server/owned
import server/row
import server/verbs { Verbs }
import ./access { Interpreter, OwnRequest, PeriodRow }
import ./calendar { Period }
import ./candidate { Answer }
import ./contacts { Note }
import ./notices { Withdrawal }
import ./requests

pub fn add_routes(edit router: http.Router<Text>) {
  router.query("GET /me/offers", list_offers)
  router.change("POST /me/requests/:id/answer", give_answer)
}

// ## Their offers

data Offer is Json {
  request_id: Int,
  language: Text,
  place: Text,
  periods: List<Period>,
  answer: Answer,
}

fn list_offers(me: Interpreter, edit tx: Tx, paging: owned.Wanted<100>) -> Page<Offer> {
  // Nobody is booked for an open request, so they were offered each of these.
  open = access.own_requests(me).where("is_open and ends_at > now()")
  page = tx.page<OwnRequest>(open, "starts_at, id", paging.page())
  periods = tx.all<PeriodRow>("""
    select request_id, starts_at, ends_at from {access.own_periods(me)} own
    where request_id = any({page.items.map(request => request.id)}) order by starts_at
    """)

  items = page.items.map(request => Offer {
    request_id: request.id,
    language: request.language,
    place: request.place,
    periods: periods.filter(found => found.request_id == request.id).map(found => found.period),
    answer: request.answer,
  })

  Page { items, next: page.next }
}

// ## Answering

type YesOrNo = Answer where it != :no_answer, "must be accepted or refused"

data NewAnswer is Json { answer: YesOrNo, note: Note = "" }

fn give_answer(me: Interpreter, edit tx: Tx, id: Int, new: NewAnswer) {
  request = error.found(tx.find<OwnRequest>(access.own_requests(me), id))
  if not may_answer(request, Clock.now()) { fail requests.not_open() }

  contact_id = row.required(tx.execute_one<Int>("""
    insert into {access.own_answers_to_add(me)} (request_id, interpreter_id, method, answer, note, logged_by, place)
    values ({request.id}, {me.id()}, 'portal', {new.answer}, {new.note}, {me.id()}, {request.place})
    returning id
    """))

  is_new_refusal = new.answer == :refused and request.answer != :refused
  if is_new_refusal and request.booking_id is some(booking_id) {
    booker = request.booked_by else panic("a booking says who made it")
    interpreter_name = row.required(tx.one<Text>("select name from {access.own_profile(me)}"))
    withdrawal = Withdrawal { booking_id, refusal_id: contact_id, interpreter_name }
    notices.queue(edit tx, booker, request.id, :withdrawn(withdrawal))
  }
}

// Whoever is booked may still answer, so that they can withdraw.
fn may_answer(request: OwnRequest, now: Moment) -> Bool {
  now < request.ends_at and (request.is_open or request.booking_id is not none)
}

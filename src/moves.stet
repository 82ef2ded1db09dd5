// A scheduler moves a request to another place. Its booking, offers and answers all stand.
import json { Json }
import sql { Row }
import server/db { Page, Tx }
import server/http { Staff }
import server/owned
import server/row
import server/verbs { Verbs }
import ./access { Scheduler }
import ./notices
import ./requests { Place, Request }

pub fn add_routes(edit router: http.Router<Text>) {
  claim before http.Router.adds(_, route, _) { route.entry is :staff }

  router.change("PUT /requests/:id/place", move_request)
  router.query("GET /requests/:id/moves", list_moves)
}

// ## Moving one

data NewPlace is Json { place: Place }

fn move_request(scheduler: Scheduler, edit tx: Tx, id: Int, new: NewPlace) {
  // What's saved is a real change, to the place that was asked for, of a request that isn't
  // canceled.
  claim before save(_, _, request, place) {
    (any requests.find(_, _, asked) returned found { asked == id and found == request })
      and request.status != :canceled
      and place == new.place
      and place != request.place
  }

  // No caller is told of a move that wasn't saved, and none is saved behind a booked person's back.
  claim after requests.find returned found { fails or found.place == new.place or save returned _ }

  claim after save(_, _, request, _) returned _ {
    fails or request.booking_id is none or any notices.queue(_, _, request_id, event) returned _ {
      request_id == request.id and event is :moved(cited) and request.booking_id == some(cited)
    }
  }

  request = requests.find(edit tx, scheduler.staff, id)
  if request.status == :canceled { fail requests.not_open() }
  if request.ends_at <= Clock.now() { fail requests.ended() }
  if new.place == request.place { return }

  save(edit tx, scheduler, request, new.place)
  if request.booking_id is some(booking_id) {
    interpreter_id = row.required(
      tx.one<Text>(
        "select interpreter_id from {access.bookings(scheduler.staff)} where id = {booking_id}"
      )
    )
    notices.queue(edit tx, interpreter_id, request.id, :moved(booking_id))
  }
}

fn save(edit tx: Tx, scheduler: Scheduler, request: Request, place: Text) {
  move_id = row.required(tx.execute_one<Int>("""
    insert into {access.moves_to_add(scheduler)} (request_id, from_place, to_place, moved_by, last_booking_id)
    values ({request.id}, {request.place}, {place}, {scheduler.staff.id},
      (select max(booking.id) from {access.bookings(scheduler.staff)} where booking.request_id = {request.id}))
    returning id
    """))

  tx.must_change("""
    update {access.requests_to_change(scheduler)}
    set place = {place}, last_move_id = {move_id} where id = {request.id}
    """)
}

// ## Reading the record

data Move is Row { id: Int = 0, from_place: Text, to_place: Text, moved_by: Text, moved_at: Moment }

Move is Json {
  skip id
  from_place as "from"
  to_place as "to"
}

fn list_moves(staff: Staff<Text>, edit tx: Tx, id: Int, paging: owned.Wanted<100>) -> Page<Move> {
  request = requests.find(edit tx, staff, id)
  rows: sql.Rows<Move> = """
    select move.id, from_place, to_place, mover.name as moved_by, moved_at from {access.moves(staff)}
    join {access.emails(staff)} mover on mover.id = move.moved_by
    where request_id = {request.id}
    """

  tx.page<Move>(rows, "id", paging.page())
}

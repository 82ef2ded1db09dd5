// Earlier releases saved neither a booking's days nor a refusal's place, and their rows can't be
// changed. This works both out from what they did save.
import sql { Row }
import server/db { Tx }
import server/http { Staff }
import ./access
import ./requests { Request }

// The local days by which a booking was judged. An old one has none, and goes by its request's.
pub const booking_days: Sql = "coalesce(booking.days, request.days)"

// `first_booking_id` is the earliest booking that cites it.
data OldRefusal is Row { id: Int, logged_at: Moment, first_booking_id: Int }

// `latest_at` is the latest time of this move and those before it, so it never falls.
data TimedMove is Row { id: Int, latest_at: Moment, last_booking_id: Int }

data MoveOrigin is Row { id: Int, from_place: Text }

// A move came after a refusal if it followed a booking that cites it. Otherwise only the times can
// tell, and in a tie the move is first.
fn TimedMove.came_before(self, refusal: OldRefusal) -> Bool {
  @last_booking_id < refusal.first_booking_id and @latest_at <= refusal.logged_at
}

// Takes refusals that the request's bookings cite, and returns the place of each, by its id. That's
// the place that the next move left, or if there was none, where the request still is.
pub fn find_places_refused(
  edit tx: Tx,
  staff: Staff<Text>,
  request: Request,
  refusal_ids: [Int],
) -> Map<Int, Text> {
  if refusal_ids.is_empty() { return Map() }

  refusals = tx.all<OldRefusal>("""
    select contact.id, logged_at, min(booking.id) as first_booking_id
    from {access.bookings(staff)}
    join {access.passed_over(staff)} on passed_over.booking_id = booking.id
    join {access.contacts(staff)} on contact.id = passed_over.refusal_id
    where booking.request_id = {request.id} and contact.id = any({refusal_ids})
    group by contact.id, logged_at
    """)

  // A request may have moved very often, so only the places that are needed are loaded.
  moves = tx.all<TimedMove>("""
    select id, max(moved_at) over (order by id) as latest_at, coalesce(last_booking_id, 0) as last_booking_id
    from {access.moves(staff)} where request_id = {request.id} order by id
    """)

  next_move_ids = Map.of_pairs(refusals.filter_map(refusal => {
    next_move = try moves.get(moves.partition_point(move => move.came_before(refusal)))
    (refusal.id, next_move.id)
  }))

  origins = tx.all<MoveOrigin>(
    "select id, from_place from {access.moves(staff)} where id = any({next_move_ids.values()})"
  )
  from_places = Map.of(origins, move => (move.id, copy move.from_place))
  Map.of(refusals, refusal => match next_move_ids.get(refusal.id) {
    some(move_id) => (refusal.id, copy from_places[move_id])
    none => (refusal.id, copy request.place)
  })
}

// Decides whether a notice that has waited is still news, or should be dropped.
import sql { Row }
import server/db
import server/members_sql
import server/row
import ./access
import ./notices { Event, Notice }

// News is mailed with its request's place as that is now.
pub type Judgment = stale | news(place: Text)

pub fn judge(account_id: Str, notice: Notice) -> Judgment {
  member = members_sql.get(account_id) else panic("an account is never deleted")
  standing = load_standing(account_id, notice)
  if not is_news(notice.event, standing, member.disabled, Clock.now()) { return :stale }
  :news(standing.place)
}

data Standing is Row {
  place: Text,
  ends_at: Moment,
  is_canceled: Bool,
  live_booking_id: Int?,
  their_last_booking_id: Int?,
  refusal_stands: Bool,  // the one that a withdrawal tells of
}

fn is_news(event: Event, standing: Standing, is_disabled: Bool, now: Moment) -> Bool {
  // Nothing else keeps someone from hearing of a move.
  claim if event is :moved(id) {
    result == (now < standing.ends_at and standing.live_booking_id == some(id) and not is_disabled)
  }

  if standing.ends_at <= now { return false }
  if is_disabled and event is not :canceled(_) { return false }
  match event {
    :offered => not standing.is_canceled and standing.live_booking_id is none
    :booked(id) | :moved(id) => standing.live_booking_id == some(id)
    :canceled(id) => standing.their_last_booking_id == some(id)
    :withdrawn(withdrawal) => {
      standing.live_booking_id == some(withdrawal.booking_id) and standing.refusal_stands
    }
  }
}

fn load_standing(account_id: Str, notice: Notice) -> Standing {
  bookings = access.bookings_to_mail()
  refusal_id = if notice.event is :withdrawn(withdrawal) { withdrawal.refusal_id } else { none }
  row.required(db.one<Standing>("""
    select place, ends_at, request.canceled_at is not null as is_canceled, live.id as live_booking_id,
      (select max(booking.id) from {bookings}
        where booking.request_id = request.id and booking.interpreter_id = {account_id}) as their_last_booking_id,
      (select answer from {access.answers_to_mail(refusal_id)} latest
        where latest.request_id = request.id and latest.interpreter_id = live.interpreter_id limit 1)
        is not distinct from 'refused' as refusal_stands
    from {access.requests_to_mail()}
    left join {bookings} live on live.request_id = request.id and live.canceled_at is null
    where request.id = {notice.request_id}
    """))
}

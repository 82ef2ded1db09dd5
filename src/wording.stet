// What the mail about a request says.
import settings
import sql { Row }
import zone { Zone }
import server/db
import server/row
import ./access
import ./calendar { Period }
import ./notices { Notice }

// Returns the subject and the text. It takes the place from its caller, who checks that it's still
// right just before the mail goes.
pub fn write(notice: Notice, place: Str) -> (Text, Text) {
  (subject, opening) = words_for(notice)
  (subject, "{opening}\n\n{describe_request(notice.request_id, place)}")
}

// Returns the subject, and the sentences that come before the request's details.
fn words_for(notice: Notice) -> (Text, Text) {
  id = notice.request_id
  match notice.event {
    :offered => (
      "You're offered request {id}",
      "You're offered this request. Please accept or refuse it in the interpreter portal.\nAccepting doesn't book you, and you'll be mailed if you're booked.",
    )
    :booked(_) => (
      "You're booked for request {id}",
      "You're booked for this request. If you can't come, refuse it in the interpreter portal.",
    )
    :canceled(_) => (
      "Your booking for request {id} is canceled",
      "Your booking for this request is canceled, so you're no longer expected.",
    )
    :withdrawn(withdrawal) => (
      "The interpreter has withdrawn from request {id}",
      "{withdrawal.interpreter_name}, whom you booked for this request, has withdrawn by refusing it in the portal.\nBooking {withdrawal.booking_id} is at risk, and stands until it's canceled.",
    )
    :moved(_) => (
      "The place has changed for request {id}",
      "The place has changed for this request. You're expected at the one below.",
    )
  }
}

data Details is Row { language: Text, language_name: Text }

fn describe_request(id: Int, place: Str) -> Text {
  details = row.required(db.one<Details>("""
    select language, listed.name as language_name from {access.requests_to_mail()}
    join {access.languages()} listed on listed.code = request.language
    where request.id = {id}
    """))

  periods = db.all<Period>("""
    select starts_at, ends_at from {access.periods_to_mail()} where request_id = {id} order by starts_at
    """)

  local = settings.Given<Zone>.get()
  times = periods.map(period => describe_period(period, local))
  """
    Request: {id}
    Language: {details.language_name} ({details.language})
    Place: {place}
    {times.join("\n")}

    """
}

// The zone's name tells apart the two hours that have the same times when the clocks go back.
fn describe_period(period: Period, local: Zone) -> Text {
  pattern = "%a %Y-%m-%d %H:%M %Z"
  "From {local.format(pattern, period.starts_at)} to {local.format(pattern, period.ends_at)}"
}

// The log of a request's calls, messages, offers and answers in the portal. An entry is never
// changed, so a late reply or a correction is another entry.
import error
import json { Json }
import sql { Row }
import server/db { Page, Tx }
import server/http { Created, Staff }
import server/owned
import server/row
import server/verbs { Verbs }
import ./access { Scheduler }
import ./candidate { Answer, Method }
import ./requests { Added }

pub fn add_routes(edit router: http.Router<Text>) {
  claim before http.Router.adds(_, route, _) { route.entry is :staff }

  router.change("POST /requests/:id/contacts", log_contact)
  router.query("GET /requests/:id/contacts", list_contacts)
}

type StaffMethod = Method where it is :call | :message, "must be call or message"
pub type Note = Text where it.char_count() <= 2000, "must have at most 2,000 characters"

data NewContact is Json {
  interpreter_id: Text,
  method: StaffMethod,
  answer: Answer,
  note: Note = "",
}

fn log_contact(scheduler: Scheduler, edit tx: Tx, id: Int, new: NewContact) -> Created<Added> {
  request = requests.find(edit tx, scheduler.staff, id)
  known = tx.one<Text>(
    "select id from {access.interpreters(scheduler.staff)} where id = {new.interpreter_id}"
  )
  if known is none {
    fail error.new(422, "There's no such interpreter.", code: "unknown_interpreter")
  }

  Created(row.required(tx.execute_one<Added>("""
    insert into {access.contacts_to_add(scheduler)} (request_id, interpreter_id, method, answer, note, logged_by, place)
    values ({request.id}, {new.interpreter_id}, {new.method}, {new.answer}, {new.note}, {scheduler.staff.id}, {request.place})
    returning id
    """)))
}

pub data Entry is Json, Row {
  id: Int,
  interpreter_id: Text,
  interpreter_name: Text,
  method: Method,
  answer: Answer,
  note: Text,
  logged_by: Text,
  logged_at: Moment,
}

fn log_of(staff: Staff<Text>, request_id: Int) -> sql.Rows<Entry> {
  """
    select contact.id, interpreter_id, interpreter.name as interpreter_name, method, answer, note,
      logger.name as logged_by, logged_at
    from {access.contacts(staff)}
    join {access.interpreters(staff)} on interpreter.id = contact.interpreter_id
    join {access.emails(staff)} logger on logger.id = contact.logged_by
    where request_id = {request_id}
    """
}

// Returns these entries of a request's log, by their ids.
pub fn load_entries(
  edit tx: Tx,
  staff: Staff<Text>,
  request_id: Int,
  ids: [Int],
) -> Map<Int, Entry> {
  found = tx.all<Entry>("select * from {log_of(staff, request_id)} entry where id = any({ids})")
  var entries = Map<Int, Entry>()
  for entry in take found { entries[entry.id] = entry }
  entries
}

fn list_contacts(
  staff: Staff<Text>,
  edit tx: Tx,
  id: Int,
  paging: owned.Wanted<100>,
) -> Page<Entry> {
  request = requests.find(edit tx, staff, id)
  tx.page<Entry>(log_of(staff, request.id), "id", paging.page())
}

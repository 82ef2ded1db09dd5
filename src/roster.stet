// Loads the interpreters whom a request could go to, and shows staff who is available.
import format
import json { Json }
import sql { Row }
import time { Date }
import server/db { Tx }
import server/http { Staff }
import server/verbs { Verbs }
import ./access
import ./calendar { Assignment, Window }
import ./candidate { Answer, Candidate, Contact, Credential, Taken, Tier, TravelMinutes }
import ./requests { Request }

pub fn add_routes(edit router: http.Router<Text>) {
  claim before http.Router.adds(_, route, _) { route.entry is :staff }

  router.with(limits, group => group.query("GET /requests/:id/available", list_available))
}

// ## Loading

// For a route that may read a year of everyone's bookings, as `load` does for a request that long.
pub const limits: http.Options = http.Options { cpu: 5s, memory: 1 << 30 }

data Holder is Row { id: Text }
data ProfileRow is Row { id: Text, is_active: Bool, travel_minutes: TravelMinutes }
data CredentialRow is Row { interpreter_id: Text, credential: Credential }
pub data HoursRow is Row { interpreter_id: Text, window: Window }
data BlockedRow is Row { interpreter_id: Text, day: Date }
data ContactRow is Row { interpreter_id: Text, contact: Contact }
pub data BookedRow is Row { interpreter_id: Text, taken: Taken }

// Those with a credential in the language, even one that has expired.
fn holders(staff: Staff<Text>, language: Str) -> sql.Rows<Holder> {
  "select interpreter_id as id from {access.credentials(staff)} where language = {language}"
}

// Returns every holder of a credential in the request's language, available or not, by name. SQL
// only leaves out what can't matter, so that proved code makes each decision.
pub fn load(
  edit tx: Tx,
  staff: Staff<Text>,
  request: Request,
  assignment: Assignment,
) -> List<Candidate> {
  ids = holders(staff, request.language)
  profiles = tx.all<ProfileRow>("""
    select id, is_active, travel_minutes from {access.interpreters(staff)}
    where id in (select id from {ids} holder) order by name, id
    """)

  var everyone = Map.of(
    profiles,
    profile => (
      copy profile.id,
      Candidate {
        id: profile.id,
        is_active: profile.is_active,
        travel_minutes: profile.travel_minutes,
      },
    ),
  )

  credentials = tx.all<CredentialRow>("""
    select interpreter_id, tier, expires_on from {access.credentials(staff)}
    where language = {request.language}
    """)

  for found in credentials {
    entry(edit everyone, found.interpreter_id).credentials.push(found.credential)
  }

  hours = tx.all<HoursRow>("""
    select interpreter_id, weekday, from_minute, until_minute from {access.hours(staff)}
    where interpreter_id in (select id from {ids} holder)
    """)

  for found in hours {
    entry(edit everyone, found.interpreter_id).hours.push(found.window)
  }

  // One blocked day rules someone out, and the latest also says whether they could take the rest.
  blocked = tx.all<BlockedRow>("""
    select interpreter_id, max(day) as day from {access.blocked_dates(staff)}
    where interpreter_id in (select id from {ids} holder) and day = any({assignment.days()}::date[])
    group by interpreter_id
    """)

  for found in blocked {
    entry(edit everyone, found.interpreter_id).blocked_dates.add(found.day)
  }

  reach = candidate.reach_of(assignment)
  booked = tx.all<BookedRow>("""
    select interpreter_id, booking_id, starts_at, ends_at
    from {access.booked_time(staff, reach.starts_at)} booked
    where interpreter_id in (select id from {ids} holder)
      and request_id <> {request.id} and starts_at < {reach.ends_at}
    """)

  for found in booked {
    entry(edit everyone, found.interpreter_id).booked.push(found.taken)
  }

  // Offers and answers can be repeated without limit, and only the latest of each kind matters.
  contacts = tx.all<ContactRow>("""
    select interpreter_id, max(id) as id, method, answer, max(logged_at) as logged_at
    from {access.contacts(staff)}
    where interpreter_id in (select id from {ids} holder) and request_id = {request.id}
    group by interpreter_id, method, answer order by id
    """)

  for found in contacts {
    entry(edit everyone, found.interpreter_id).contacts.push(found.contact)
  }

  everyone.values()
}

fn entry(everyone: Map<Text, Candidate>, id: Str) -> edit Candidate {
  everyone.get(id) else panic("each statement reads the same holders, at the same moment")
}

// ## Who is available

data Card is Json, Row { id: Text, name: Text, email: Text, phone: Text }

data Listed is Json {
  card: format.Flat<Card>,
  expires_on: Date,
  has_refused: Bool,
  answer: Answer,
  last_contact_at: Moment?,
}

data Available is Json { certified: List<Listed>, registered: List<Listed>, screened: List<Listed> }

// Lists each available interpreter once, at the highest tier at which they count.
fn list_available(staff: Staff<Text>, edit tx: Tx, id: Int) -> Available {
  request = requests.find(edit tx, staff, id)
  assignment = requests.load_assignment(edit tx, staff, request)
  available =
    load(edit tx, staff, request, assignment).filter(person => person.obstacle(assignment) is none)
  cards = load_cards(edit tx, staff, available.map(person => copy person.id))

  var groups = Available { certified: [], registered: [], screened: [] }
  for person in available {
    best = person.credential_for(assignment) else panic("they're available, so they have one")
    card = cards.get(person.id) else panic("every interpreter has an account")
    groups.at(best.tier).push(Listed {
      card: format.Flat(card),
      expires_on: best.expires_on,
      has_refused: person.refusal() is not none,
      answer: person.answer(),
      last_contact_at: person.contacts.map(contact => contact.logged_at).max(),
    })
  }

  groups
}

fn Available.at(self, tier: Tier) -> edit List<Listed> {
  match tier {
    :certified => @certified
    :registered => @registered
    :screened => @screened
  }
}

fn load_cards(edit tx: Tx, staff: Staff<Text>, ids: [Text]) -> Map<Text, Card> {
  cards = tx.all<Card>("""
    select interpreter.id, interpreter.name, account.name as email, phone
    from {access.interpreters(staff)}
    join {access.emails(staff)} account on account.id = interpreter.id
    where interpreter.id = any({ids})
    """)

  Map.of(cards, card => (copy card.id, copy card))
}

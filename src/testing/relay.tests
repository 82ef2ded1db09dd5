// A mail relay that speaks SMTP itself. Unlike the library's, it can treat each mail differently,
// and it knows the order in which it accepted them.
import net
import streams
import tasks
import server/scenarios { checkpoint, start }

// What it does once it has all of a mail.
pub type Manner =
  | accepts_after(Duration)
  | answers(reply: Text)
  | hangs_up(accepts_after: Duration?)

pub type Stage = greeting | hello | sender | address | data | content
pub data Refusal { stage: Stage, reply: Text }

pub data Mail { subject: Text = "", place: Text = "" }

pub shared port Relay = Desk {
  plan,
  refuse,
  refusal_at,
  refused_at,
  receive,
  accept,
  note_id,
  count_received,
  count_message_ids,
  accepted,
}

pub type Desk {
  manners: List<Manner> = [],
  refusal: Refusal? = none,
  refusal_times: List<Moment> = [],
  received: Int = 0,
  taken: List<Mail> = [],
  ids: Set<Text> = Set(),
}

pub fn new_relay() -> Desk { Desk {} }

// These are for the next mails, in turn. It accepts any more at once.
pub fn Desk.plan(edit self, manners: [Manner]) { @manners = manners.reversed() }

// It's for every mail, until it's set to none.
pub fn Desk.refuse(edit self, take refusal: Refusal?) { @refusal = refusal }

pub fn Desk.refusal_at(edit self, stage: Stage, now: Moment) -> Text? {
  refusal = try @refusal
  if refusal.stage != stage { return none }
  @refusal_times.push(now)
  copy refusal.reply
}

pub fn Desk.refused_at(self) -> List<Moment> { copy @refusal_times }

pub fn Desk.receive(edit self) -> Manner {
  @received += 1
  @manners.pop() else :accepts_after(0s)
}

pub fn Desk.accept(edit self, take mail: Mail) { @taken.push(mail) }
pub fn Desk.note_id(edit self, id: Text) { @ids.add(id) }
pub fn Desk.count_message_ids(self) -> Int { @ids.size }
pub fn Desk.count_received(self) -> Int { @received }
pub fn Desk.accepted(self) -> List<Mail> { copy @taken }

// Restarts the server, so that its mail goes to this relay.
pub fn with_relay(scene: fn()) {
  listener = net.listen(net.any_host("127.0.0.1"), 2525)
  tasks.cancel_when(
    () => {
      start(["SMTP=127.0.0.1:2525"])
      scene()
    },
    () => tasks.workers(() => listener.next_client(), client => talk(client) catch _ {}),
  )
}

// Fails if the server hangs up.
fn talk(client: net.Conn) {
  var lines = streams.LineReader.new(10_000)
  if not refuses(client, :greeting) { client.add("220 Ready\r\n") }
  while client.next_line(edit lines) {
    stage = stage_of(lines.line().first_items(4).utf8_lossy()) else return
    if refuses(client, stage) { continue }
    if stage != :data {
      client.add("250 OK\r\n")
      continue
    }

    client.add("354 Go on\r\n")
    mail = read_mail(client, edit lines) else return
    if refuses(client, :content) { continue }
    match Relay.receive() {
      :accepts_after(delay) => {
        _ = tasks.sleep(delay)
        Relay.accept(mail)
        client.add("250 Accepted\r\n")
      }
      :answers(reply) => client.add("{reply}\r\n")
      :hangs_up(accepts_after) => {
        net.reset(client)
        _ = tasks.sleep(accepts_after else return)
        Relay.accept(mail)
        return
      }
    }
  }
}

table stage_of(command: Str) -> Stage? {
  "EHLO" or "HELO" => :hello
  "MAIL"           => :sender
  "RCPT"           => :address
  "DATA"           => :data
  else             => none
}

fn refuses(client: net.Conn, stage: Stage) -> Bool {
  reply = Relay.refusal_at(stage, Moment.from_ms(checkpoint().at)) else return false
  client.add("{reply}\r\n")
  true
}

// Returns none if the server calls it back, by leaving out the last line.
fn read_mail(client: net.Conn, edit lines: streams.LineReader) -> Mail? {
  var mail = Mail {}
  while client.next_line(edit lines) {
    line = lines.line().utf8_lossy()
    if line == "." { return mail }
    if line.strip_prefix("Subject: ") is some(subject) { mail.subject = subject }
    if line.strip_prefix("Message-ID: ") is some(id) { Relay.note_id(id) }
    if line.strip_prefix("Place: ") is some(place) { mail.place = place }
  }

  none
}

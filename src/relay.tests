// A mail relay that speaks SMTP itself. Unlike the library's, it can treat each mail differently,
// and it knows the order in which it accepted them.
import net
import streams
import tasks
import server/scenarios { start }

// What it does once it has all of a mail.
pub type Manner =
  | accepts_after(Duration)
  | answers(reply: Text)
  | hangs_up(accepts_after: Duration?)

pub data Mail { subject: Text = "", place: Text = "" }

pub shared port Relay = Desk {
  plan,
  receive,
  accept,
  note_id,
  count_received,
  count_message_ids,
  accepted,
}

pub type Desk {
  manners: List<Manner> = [],
  received: Int = 0,
  taken: List<Mail> = [],
  ids: Set<Text> = Set(),
}

pub fn new_relay() -> Desk { Desk {} }

// These are for the next mails, in turn. It accepts any more at once.
pub fn Desk.plan(edit self, manners: [Manner]) { @manners = manners.reversed() }

pub fn Desk.receive(edit self) -> Manner {
  @received += 1
  @manners.pop() else :accepts_after(0s)
}

pub fn Desk.accept(edit self, take mail: Mail) { @taken.push(mail) }
pub fn Desk.note_id(edit self, id: Text) { @ids.add(id) }
pub fn Desk.count_message_ids(self) -> Int { @ids.size }
pub fn Desk.count_received(self) -> Int { @received }
pub fn Desk.accepted(self) -> List<Mail> { copy @taken }

// Restarts the server, so that its mail goes to this relay.
pub fn with_relay(scene: fn()) {
  listener = net.listen(net.any_host("127.0.0.1"), 2525)
  tasks.cancel_when(
    () => {
      start(["SMTP=127.0.0.1:2525"])
      scene()
    },
    () => tasks.workers(() => listener.next_client(), client => talk(client) catch _ {}),
  )
}

// Fails if the server hangs up.
fn talk(client: net.Conn) {
  var lines = streams.LineReader.new(10_000)
  client.add("220 Ready\r\n")
  while client.next_line(edit lines) {
    if not lines.line().starts_with("DATA") {
      client.add("250 OK\r\n")
      continue
    }

    client.add("354 Go on\r\n")
    mail = read_mail(client, edit lines) else return
    match Relay.receive() {
      :accepts_after(delay) => {
        _ = tasks.sleep(delay)
        Relay.accept(mail)
        client.add("250 Accepted\r\n")
      }
      :answers(reply) => client.add("{reply}\r\n")
      :hangs_up(accepts_after) => {
        net.reset(client)
        _ = tasks.sleep(accepts_after else return)
        Relay.accept(mail)
        return
      }
    }
  }
}

// Returns none if the server calls it back, by leaving out the last line.
fn read_mail(client: net.Conn, edit lines: streams.LineReader) -> Mail? {
  var mail = Mail {}
  while client.next_line(edit lines) {
    line = lines.line().utf8_lossy()
    if line == "." { return mail }
    if line.strip_prefix("Subject: ") is some(subject) { mail.subject = subject }
    if line.strip_prefix("Message-ID: ") is some(id) { Relay.note_id(id) }
    if line.strip_prefix("Place: ") is some(place) { mail.place = place }
  }

  none
}

// Reads the mail that the server has sent to the library's relay.
import server/scenarios { Checkpoint, becomes_true, last_as_reply }
import server/test_db

pub fn wait_for_empty_queue(limit: Duration) {
  expect becomes_true(limit, () => test_db.rows("select id from st_jobs").is_empty())
}

// Waits until no mail is queued, and returns each that has gone, as in "ann: Subject", sorted.
pub fn mail_since(since: Checkpoint) -> List<Text> {
  wait_for_empty_queue(15m)
  var lines = List<Text>()
  for name in ["admin", "ann", "bo", "cy", "di", "sam"] {
    for call in since.outgoing_calls("MAIL {name}@example.com") {
      lines.push("{name}: {call.header("subject")}")
    }
  }

  expect lines.size == since.outgoing_calls("MAIL").size
  lines.sorted()
}

pub fn last_text(since: Checkpoint, name: Str) -> Text {
  last_as_reply(since.outgoing_calls("MAIL {name}@example.com")).body.lines().join("\n")
}

// Returns the place that each mail gave.
pub fn places_since(since: Checkpoint) -> List<Text> {
  since.outgoing_calls("MAIL").flat_map(call => {
    last_as_reply([call]).body.lines().filter_map(line => copy try line.strip_prefix("Place: "))
  })
}

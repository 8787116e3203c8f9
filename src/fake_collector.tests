// The collector for the tests that run the real main, and ways to look at what it has been sent.
import json
import server/scenarios { CommandResult, FakeResponse, PeerRequest, Peers }
import ./collector { Record }
import ./configs { lone_source }
import ./machine { log, ship_once, with_config }

pub shared type FakeCollector {
  pub records: List<Record> = [],
  pub batches_left: Int = Int.max_value(),  // It refuses any more than this.
}

pub FakeCollector is Peers {
  fn respond(edit self, request: PeerRequest) -> FakeResponse {
    expect not request.body.contains("Z")  // The tests make their private values of Zs.
    body = json.try_decode<collector.Body>(request.body) else panic("the batch is malformed")
    expect not body.entries.is_empty() and body.entries.all(record => not record.text.is_empty())
    if @batches_left == 0 { return FakeResponse { status: 503 } }
    @batches_left -= 1
    @records.append(body.entries)
    FakeResponse { status: 204 }
  }
}

with Peers = FakeCollector {}

pub fn records(source: Str) -> List<Record> {
  Peers.records.filter(record => record.source == source)
}

// A later part is shown as "...text", and a run as "text x3".
fn summary(record: Record) -> Text {
  text = if record.continued { "...{record.text}" } else { record.text }
  if record.count == 1 { text } else { "{text} x{record.count}" }
}

fn with_span(record: Record) -> Text { "{summary(record)} {record.start}-{record.end}" }

pub fn received(source: Str) -> List<Text> { records(source).map(summary) }

// Leaves out whatever was sent again.
pub fn received_once(source: Str) -> List<Text> { Set.of(received(source)).keys() }

pub fn spans(source: Str) -> List<Text> { records(source).map(with_span) }

// Returns the spans of every source, and forgets them.
pub fn take_spans() -> List<Text> {
  all = Peers.records.map(with_span)
  Peers.records.clear()
  all
}

// A source's entries as the collector would put them together, with a line break before each.
pub fn rejoined(source: Str) -> Text {
  records(source)
    .map(record => if record.continued { record.text } else { "\n{record.text}" })
    .join("")
}

// Checks what one run ships of a lone source's log.
pub fn check_shipped(written: Str, entries: [Text], rules: Str = `{}`) {
  with_config(lone_source(rules), () => {
    log("api.log", written)
    expect ship_once() == CommandResult {}
    expect received("api") == entries
  })
}

// These tests run the real main on a simulated machine, against a fake collector.
import json
import server/scenarios {
  CommandResult, FakeResponse, PeerRequest, Peers, main_host, peer_address, read_file, run_command,
  set_peer, write_file,
}
import ./collector { Record }

shared type FakeCollector { records: List<Record> = [] }

FakeCollector is Peers {
  fn respond(edit self, request: PeerRequest) -> FakeResponse {
    expect not request.body.contains("Z")  // Every private value in these tests is made of Zs.
    body = json.try_decode<collector.Body>(request.body) else panic("the batch is malformed")
    @records.append(body.entries)
    FakeResponse { status: 204 }
  }
}

with Peers = FakeCollector {}

const two_files = `
  {"private_fields":["pin"],"batch_entries":3,"sources":[
  {"name":"api","folder":"logs","file":"api.log"},
  {"name":"db","folder":"logs","file":"db.log","rules":{"starts":["%d"]}}]}
  `

fn with_config(text: Str, story: fn()) {
  files: [(Str, [u8])] = [("config.json", text), ("logs/api.log", ""), ("logs/db.log", "")]
  _ = peer_address("collector")  // This creates it.
  scenarios.run(main, autostart: false, files: files, story)
}

fn arguments() -> Text {
  "config.json --state state --collector {peer_address("collector")}"
}

fn ship_once() -> CommandResult { run_command(arguments()) }

fn log(name: Str, text: Str) {
  main_host()
    .run_function(
      () => {
        file = io.open_to_write("logs/{name}")
        file.add(text)
        file.sync()
      } catch _ {
        panic("the test can't write its log")
      }
    )
}

fn received(source: Str) -> List<Text> {
  Peers.records.filter(record => record.source == source).map(record => {
    text = if record.continued { "...{record.text}" } else { record.text }
    if record.count == 1 { text } else { "{text} x{record.count}" }
  })
}

fn saved_offset(source: Str) -> Int {
  text = read_file("state/positions.json") else return 0
  saved = json.try_decode<positions.Positions>(text) else panic("the positions are damaged")
  saved.by_source.get("{source}/{source}.log")?.point.offset else 0
}

test "entries are joined, masked, folded and shipped, and the next run carries on" with scenarios {
  with_config(two_files, () => {
    log("api.log", "Error pin=ZZ\n at f\nretry\nretry\n")
    log("db.log", "1 select\nfrom t\n2 commit\n")
    expect ship_once() == CommandResult {}
    expect saved_offset("api") == 31

    log("api.log", "done\n")
    expect ship_once() == CommandResult {}
    expect received("api") == ["Error pin=***\n at f", "retry x2", "done"]
    expect received("db") == ["1 select\nfrom t", "2 commit"]
  })
}

test "two errors of fifty lines are pulled apart from one file" with scenarios {
  shared = `
    {"private_fields":[],"sources":[
    {"name":"a","folder":"logs","file":"all.log","rules":{"tag":"a|"}},
    {"name":"b","folder":"logs","file":"all.log","rules":{"tag":"b|"}}]}
    `
  with_config(shared, () => {
    log("all.log", "a|A failed\nb|B failed\n" + "b| in b\n untagged\na| in a\n".repeat(49))
    expect ship_once() == CommandResult {}
    expect received("a") == ["A failed" + "\n in a".repeat(49)]
    expect received("b") == ["B failed" + "\n in b".repeat(49)]
  })
}

test "what the collector doesn't confirm is left for the next run" with scenarios {
  with_config(two_files, () => {
    log("api.log", "one\ntwo\n")
    set_peer("collector", each(:status(400), :status(500), :down, :stall))
    expect ship_once().exit_code == 1 and saved_offset("api") == 0

    set_peer("collector", :ok)
    expect ship_once() == CommandResult {}
    expect received("api") == ["one", "two"]
  })
}

test "a source that can't be read doesn't stop the others" with scenarios {
  with_config(two_files.replace("db.log", "gone.log"), () => {
    log("api.log", "one\n")
    outcome = ship_once()
    expect outcome.exit_code == 1 and outcome.stderr.contains("gone.log")
    expect received("api") == ["one"]
  })
}

test "a mistake in the config or the saved positions stops it from starting" with scenarios {
  with_config(two_files, () => {
    log("api.log", "one\n")
    (path, text) = each(
      ("config.json", two_files.replace("private_fields", "private_feilds")),
      ("config.json", two_files.replace(`"private_fields":["pin"],`, "")),
      ("config.json", two_files.replace("%d", "%x")),
      ("config.json", two_files.replace(":3", ":0")),
      ("config.json", two_files.replace("db.log", "api.log")),
      ("state/positions.json", "damaged"),
    )
    write_file(path, text)
    expect ship_once().exit_code == 2 and Peers.records.is_empty()
  })
}

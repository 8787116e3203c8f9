import system { FakeDisk }
import ./assembler { Assembler }
import ./line_rules { Rules }
import ./samples { position_at }

with Fs, Disk, FileInfo, FileControl = FakeDisk.new()

test "positions read back, and damaged ones are refused" {
  io.make_folders("state")
  expect load("state").by_source.is_empty()

  positions = Positions { by_source: Map.of_pairs([("api", position_at(7))]) }
  save("state", positions)
  expect load("state") == positions

  outside = json.encode(positions).replace(`"offset":7`, `"offset":7000`)
  io.save(file_in("state"), each("", `{}`, outside))
  expect load("state") fails json.Error { .. }
}

test "a position in an empty file is kept apart, until its source has read something" {
  begun = position_at(0)
  empty = position_at(0, text_size: 0)
  var positions = Positions { by_source: Map() }
  positions.put("api", empty)
  expect positions.by_source.is_empty() and positions.get("api") == empty
  positions.put("api", begun)
  expect positions == Positions { by_source: Map.of_pairs([("api", begun)]) }
}

// The first version wrote this after reading pin=[{'pin':'a pin=Z
const first_layout = `
  {"by_source":{"api/api.log":{"point":{"offset":20,"place":"own_line","ending":"plain",
  "masking":{"partial_name":"","scans":[{"quoted":[39,2]},{"quoted":[39,0]},{"bare":"word"}],
  "is_hiding":true}},"file":{"inode":9978004,"modified":"1799218706643319539","start":0,"size":20,
  "checksum":7651635811322852314}}}}
  `

const first_scans = `[{"quoted":[39,2]},{"quoted":[39,0]},{"bare":"word"}]`

fn carry_on(rest: Str) -> List<Text> {
  saved = load("state").by_source.get("api/api.log") else panic("the position is missing")
  var source = Assembler.new(Rules {}, ["pin"], 1000, saved.point)
  source.feed(rest)
  source.close_entry()
  source.take_closed().map(entry => entry.text)
}

test "a position that the first version saved inside a private value carries on" {
  io.make_folders("state")
  io.save(file_in("state"), first_layout)
  expect carry_on("Z Z', Z}, Z] ok\n") == [" ok"]
}

test "a position that an earlier version saved anywhere in a field carries on, once saved again" {
  // Each comment has what had been read.
  (scan, rest, shipped) = each(
    (`{"after_name":"member"}`, ":Z Z, ok", ":***, ok"),             // pin"
    (`{"color_after_name":"line"}`, "0m=Z ok", "0m=*** ok"),         // pin ESC [
    (`{"before_value":"line"}`, " Z Z\n ok", " ***\n ok"),           // pin:
    (`{"color_before_value":"word"}`, "0m'Z Z' ok", "***'***' ok"),  // pin= ESC [
    (`{"bare":"member"}`, "Z Z, ok", "***, ok"),                     // pin":9
    (`{"quoted":[39,0]}`, "Z Z'Z,Z ok", "***'*** ok"),               // pin='
    (`{"escaped":[39,1]}`, "' Z') ok", "*** ok"),                    // pin=('\
    (`{"bracketed":2}`, "Z) Z) ok", "*** ok"),                       // pin=((
    (`{"just_closed":39}`, "'Z Z' ok", "***' ok"),                   // pin=''
    (`"rest_of_entry"`, "Z\n Z", "***"),                             // pin: |
    (`{"string_prefix":"word"}`, "'Z Z' ok", "*** ok"),              // pin=b
    (`{"type_name":"word"}`, "Z(Z Z) ok", "*** ok"),                 // pin=T
    (`{"space_after_type":"member"}`, "(Z, Z), ok", "***, ok"),      // pin":T and a space
    (`{"typed_quoted":["word",39,1]}`, ") Z'),Z ok", "*** ok"),      // pin=T('
    (`{"typed_escaped":["word",39,0]}`, "' Z',Z ok", "*** ok"),      // pin=b'\
    (`{"typed_bracketed":["line",1]}`, "\n Z) Z\n ok", "***\n ok"),  // pin:T(
    (`{"typed_just_closed":["word",39]}`, "' Z' ok", "*** ok"),      // pin=b''
  )
  io.make_folders("state")
  io.save(file_in("state"), first_layout.replace(first_scans, "[{scan}]").replace("true", "false"))
  save("state", load("state"))
  expect carry_on(rest) == [shipped]
}

test "a position that was saved when brackets were only counted carries on" {
  (scan, rest, shipped) = each(
    (`{"bracketed":["line",2]}`, "Z] [Z) Z] Z}Z Z\n ok", "***\n ok"),  // pin:{[
    (`{"quoted":["member",39,1]}`, "Z]' Z], ok", "***, ok"),           // pin":['
    (`{"escaped":["word",39,0]}`, "' Z' ok", "***' ok"),               // pin='\
    (`{"typed_bracketed":["word",1]}`, "Z Z) ok", "*** ok"),           // pin=T(
    (`{"typed_quoted":["word",39,2]}`, ")' Z} Z) ok", "*** ok"),       // pin=T({'
    (`{"typed_escaped":["word",39,1]}`, "')' Z) ok", "*** ok"),        // pin=T('\
    (`{"after_backslash":"word"}`, "\n Z ok", "\n *** ok"),            // pin=9\
    (`{"before_piece":"line"}`, "Z Z\n ok", "***\n ok"),               // pin:9\ and another line
    (`{"just_closed":["word",39]}`, "\n 'Z Z' ok", "\n '***' ok"),     // pin=''
  )
  saved = first_layout.replace(`"masking":{`, `"masking":{"stet_version":2,`)
  io.make_folders("state")
  io.save(file_in("state"), saved.replace(first_scans, "[{scan}]").replace("true", "false"))
  save("state", load("state"))
  expect carry_on(rest) == [shipped]
}

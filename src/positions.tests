import system { FakeDisk }
import ./samples { position_at }

with Fs, Disk, FileInfo, FileControl = FakeDisk.new()

test "positions read back, and damaged ones are refused" {
  io.make_folders("state")
  expect load("state").by_source.is_empty()

  positions = Positions { by_source: Map.of_pairs([("api", position_at(7))]) }
  save("state", positions)
  expect load("state") == positions

  outside = json.encode(positions).replace(`"offset":7`, `"offset":7000`)
  io.save(file_in("state"), each("", `{}`, outside))
  expect load("state") fails json.Error { .. }
}

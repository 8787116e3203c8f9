// Where each source starts again after a restart, and the file that keeps that.
import io
import json { Json }
import ./assembler { Point }
import ./mark { Mark }

pub data Position { point: Point, file: Frozen<Mark> }
  where file.covers(point.offset), "the offset is outside its file"

// A source has no position until its file has been opened. One in an empty file is kept apart in
// `in_empty_file`, since positions that are already saved have it there.
pub data Positions { by_source: Map<Text, Position>, in_empty_file: Map<Text, Position> = Map() }

pub Positions is Json { is_saved = true }

pub fn Positions.get(self, key: Str) -> Position? {
  @by_source.get(key) else @in_empty_file.get(key)
}

pub fn Positions.put(edit self, key: Text, position: Position) {
  if position.file.has_read_nothing() {
    @in_empty_file[key] = position
  } else {
    @by_source[key] = position
    _ = @in_empty_file.swap_remove(key)
  }
}

pub fn file_in(state_folder: Path) -> Path { "{state_folder}/positions.json" }

// Fails if the file is damaged, since a guess would ship everything again or skip something.
pub fn load(state_folder: Path) -> Positions {
  saved = io.read(file_in(state_folder)) catch io.Error { reason: :missing, .. } {
    return Positions { by_source: Map() }
  }

  json.decode<Positions>(saved)
}

pub fn save(state_folder: Path, positions: Positions) {
  claim before io.save_private(_, text) { text == json.encode(positions).bytes }
  claim if succeeds { io.save_private returned _ }

  io.save_private(file_in(state_folder), json.encode(positions))
}

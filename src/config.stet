// The operator's config file.
import io
import json { Json }
import time { Milliseconds }
import ./batching { Limit }
import ./line_rules { Rules }
import ./log_names { NamePattern, Names }
import ./mask { FieldName }
import ./rotation { LogFiles }

pub data Config is Json {
  // This has no default, so that leaving it out can't turn masking off.
  private_fields: List<FieldName>,
  sources: List<Source>,
  batch_entries: Limit = 500,
  batch_bytes: Limit = 256 << 10,
  batch_wait_ms: Wait = 1s,
  fold_ms: Wait = 10s,
} where not sources.is_empty(), "there has to be at least one source"

pub data Source {
  name: SourceName,
  folder: Path,
  file: FileName,
  rotated: NamePattern? = none,
  rules: Rules = Rules {},
  quiet_ms: Wait = 2s,
}

pub type Wait = Milliseconds where it > 0s, "has to be more than 0"
pub type SourceName = Text where not it.is_blank(), "can't be blank"

pub type FileName = Text
  where it is not "" | "." | ".." and not it.has('/'), "has to be a name in the folder"

pub type Conflict =
  | same_name(Text)
  | same_lines(Text, Text)
  | looks_rotated(Text, Text)
  | same_rotated_file(Text, Text, file: Text)

pub Conflict is Shown {
  fn text(self) -> LogLine {
    match self {
      :same_name(name) => "two sources are named {name}"
      :same_lines(a, b) =>
        "{a} and {b} share a file, so each needs a tag that doesn't begin with the other's"
      :looks_rotated(a, b) => "the file of {b} would be taken for a rotated file of {a}"
      :same_rotated_file(a, b, file) =>
        "{file} would be taken for a rotated file of both {a} and {b}"
    }
  }
}

fn Source.names(self) -> Names {
  Names { file: @file, patterns: if @rotated is some(pattern) { [pattern] } else { [] } }
}

// Returns each source's log. Sources that share a file have one log, with all of their patterns.
pub fn Config.logs(self) -> List<LogFiles> {
  claim if succeeds { @has_logs(result) }

  @sources.map(source => {
    patterns = @sources.filter_map(other => {
      pattern = other.rotated
      if pattern is not none and other.file == source.file and have_same_folder(source, other) {
        pattern
      } else {
        none
      }
    })

    LogFiles {
      folder: source.folder,
      names: Names { file: source.file, patterns: Set.of(patterns).keys() },
    }
  })
}

pub spec fn Config.has_logs(self, logs: [LogFiles]) -> Bool {
  logs.size == @sources.size and every index, source in @sources {
    identical(logs[index].folder, source.folder) and logs[index].names.file == source.file
  }
}

// A source that's pointed at another file starts afresh.
pub fn Source.position_key(self) -> Text { "{@name}/{@file}" }

pub proof fn no_position_has_two_sources(a: Source, b: Source) {
  require a.name != b.name
  claim a.position_key() != b.position_key()
}

// Fails if one source could be given another's lines, files or position.
pub fn Config.check_sources(self) {
  claim if succeeds {
    every later, source in @sources {
      every earlier in 0..later { are_apart(source, @sources[earlier]) }
    }
  }

  for index, source in @sources {
    if source.names().is_rotated(source.file) {
      fail Conflict.looks_rotated(source.name, source.name)
    }

    for other_index, other in @sources {
      if index != other_index and conflict(source, other) is some(found) { fail found }
    }
  }
}

// This goes by how the folders are spelled. Other ways to name one are only tested.
spec fn are_apart(a: Source, b: Source) -> Bool {
  a.name != b.name
    and if a.file == b.file and a.folder.display() == b.folder.display() {
      not a.rules.tag.starts_with(b.rules.tag) and not b.rules.tag.starts_with(a.rules.tag)
    }
}

fn conflict(a: Source, b: Source) -> Conflict? {
  claim if succeeds and result is none { are_apart(a, b) }

  if a.name == b.name { return :same_name(a.name) }
  if a.file == b.file and not a.rules.can_share_file(b.rules) and have_same_folder(a, b) {
    return :same_lines(a.name, b.name)
  }

  if a.file == b.file { return none }
  shared = try a.names().shared_name(b.names())
  if not have_same_folder(a, b) { return none }
  if shared == a.file { return :looks_rotated(b.name, a.name) }
  if shared == b.file { return :looks_rotated(a.name, b.name) }
  :same_rotated_file(a.name, b.name, shared)
}

// The names are compared too, since the folder may not exist yet.
fn have_same_folder(a: Source, b: Source) -> Bool {
  a.folder.display() == b.folder.display() or io.is_same_file(a.folder, b.folder)
}

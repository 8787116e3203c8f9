// The operator's config file.
import io
import json { Json }
import time { Milliseconds }
import ./batching { Limit }
import ./line_rules { Rules }
import ./mask { FieldName }
import ./rotation { LogFiles }

pub data Config is Json {
  // This has no default, so that leaving it out can't turn masking off.
  private_fields: List<FieldName>,
  sources: List<Source>,
  batch_entries: Limit = 500,
  batch_bytes: Limit = 256 << 10,
  batch_wait_ms: Wait = 1s,
  fold_ms: Wait = 10s,
} where not sources.is_empty(), "there has to be at least one source"

pub data Source {
  name: SourceName,
  folder: Path,
  file: FileName,
  rules: Rules = Rules {},
  quiet_ms: Wait = 2s,
}

pub type Wait = Milliseconds where it > 0s, "has to be more than 0"
pub type SourceName = Text where not it.is_blank(), "can't be blank"

pub type FileName = Text
  where it is not "" | "." | ".." and not it.has('/'), "has to be a name in the folder"

pub type Conflict = same_name(Text) | same_lines(Text, Text) | looks_rotated(Text, Text)

pub Conflict is Shown {
  fn text(self) -> LogLine {
    match self {
      :same_name(name) => "two sources are named {name}"
      :same_lines(a, b) =>
        "{a} and {b} share a file, so each needs a tag that doesn't begin with the other's"
      :looks_rotated(a, b) => "the file of {b} would be taken for a rotated file of {a}"
    }
  }
}

pub fn Source.files(self) -> LogFiles { LogFiles { folder: @folder, name: @file } }

// A source that's pointed at another file starts afresh.
pub fn Source.position_key(self) -> Text { "{@name}/{@file}" }

pub proof fn no_position_has_two_sources(a: Source, b: Source) {
  require a.name != b.name
  claim a.position_key() != b.position_key()
}

// Fails if one source could be given another's lines or position.
pub fn Config.check_sources(self) {
  claim if succeeds {
    every later, source in @sources {
      every earlier in 0..later { are_apart(source, @sources[earlier]) }
    }
  }

  for index, source in @sources {
    for other_index, other in @sources {
      if index != other_index and conflict(source, other) is some(found) { fail found }
    }
  }
}

// This goes by how the folders are spelled. Other ways to name one are only tested.
spec fn are_apart(a: Source, b: Source) -> Bool {
  a.name != b.name
    and if a.file == b.file and a.folder.display() == b.folder.display() {
      not a.rules.tag.starts_with(b.rules.tag) and not b.rules.tag.starts_with(a.rules.tag)
    }
}

fn conflict(a: Source, b: Source) -> Conflict? {
  claim if succeeds and result is none { are_apart(a, b) }

  if a.name == b.name { return :same_name(a.name) }
  if a.file == b.file and not a.rules.can_share_file(b.rules) and have_same_folder(a, b) {
    return :same_lines(a.name, b.name)
  }

  if a.files().is_rotated_name(b.file) and have_same_folder(a, b) {
    return :looks_rotated(a.name, b.name)
  }

  none
}

// The names are compared too, since the folder may not exist yet.
fn have_same_folder(a: Source, b: Source) -> Bool {
  a.folder.display() == b.folder.display() or io.is_same_file(a.folder, b.folder)
}

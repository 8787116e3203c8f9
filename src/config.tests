import system { FakeDisk }

with Fs, Disk, FileInfo, FileControl = FakeDisk.new()

fn source(name: Str, file: Str, tag: Str = "", folder: Path = "logs") -> Source {
  Source { name, folder, file, rules: Rules { tag } }
}

fn check_pair(a: Source, b: Source) {
  Config { private_fields: [], sources: [a, b] }.check_sources()
}

test "sources may share a file only if their tags tell them apart" {
  io.make_folders("logs")
  check_pair(source("a", "all", "a|"), source("b", "all", "b|"))
  check_pair(source("a", "log"), source("b", "log", folder: "other"))
  expect check_pair(source("a", "all", "a"), source("b", "all", "ab")) fails :same_lines("a", "b")
  expect check_pair(source("a", "all"), source("b", "all", folder: "./logs/")) fails :same_lines(
    "a",
    "b",
  )
}

test "sources can't share a name, or look like each other's rotated files" {
  expect check_pair(source("a", "x"), source("a", "y")) fails :same_name("a")
  expect check_pair(source("a", "job-1"), source("b", "job")) fails :looks_rotated("b", "a")
  check_pair(source("a", "job1"), source("b", "job10"))
}

test "a source's file can't look like another's compressed file" {
  expect check_pair(source("a", "job"), source("b", "job.1.gz")) fails :looks_rotated("a", "b")
}

test "logs in different folders may have the same pattern" {
  check_pair(
    Source { ..source("a", "x"), rotated: "old-*" },
    Source { ..source("b", "y", folder: "other"), rotated: "old-*" },
  )
}

test "sources that share a file go by each other's patterns, however its folder is spelled" {
  io.make_folders("logs")
  setup = Config {
    private_fields: [],
    sources: [
      Source { ..source("a", "all", "a|"), rotated: "old-*" },
      Source { ..source("b", "all", "b|", "./logs/"), rotated: "old-2027-*" },
      source("c", "all", "c|"),
      source("d", "all", folder: "other"),
    ],
  }

  setup.check_sources()
  expect setup.logs().map(log => log.names.patterns.size) == [2, 2, 2, 0]
}

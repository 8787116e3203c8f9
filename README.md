# logship

Services write their logs in pieces, and one error may span fifty lines that are mixed with other services' output. logship follows those log files and joins their lines back into whole entries. It masks private fields, leaves out noisy lines, folds repeats into a count and sends the entries to a collector over HTTP. After a restart, it carries on from its saved positions.

## An example

Two services write to one log, [example/services.log](example/services.log):

```text
api | login failed user=ann password=hunter2
db  | 09:15 slow query:
api |   at check (auth.js:12)
db  | select * from sessions
api |   at login (routes.js:40)
db  | where token = 'abc 123'
api | retrying
api | retrying
api | retrying
```

The config, [example/config.json](example/config.json), names the private fields and says which lines belong to each source. An indented line continues an entry, and so does any line of `db` that doesn't begin with a time.

```json
{
  "private_fields": ["password", "token"],
  "sources": [
    {"name": "api", "folder": "example", "file": "services.log", "rules": {"tag": "api | "}},
    {
      "name": "db",
      "folder": "example",
      "file": "services.log",
      "rules": {"tag": "db  | ", "starts": ["%d%d:%d%d"]}
    }
  ]
}
```

Run these commands from the project's top. They build the program, start a small collector, and ship the log to it.

```sh
stet build -o tmp/logship
python3 example/collector.py & sleep 1
tmp/logship example/config.json --collector http://127.0.0.1:9880 --state tmp/state --once
```

The collector prints three entries and exits. Each is whole, the secrets are masked, and the repeats have a count.

```json
{"source": "api", "start": 0, "end": 160, "count": 1, "continued": false, "text": "login failed user=ann password=***\n  at check (auth.js:12)\n  at login (routes.js:40)"}
{"source": "api", "start": 190, "end": 235, "count": 3, "continued": false, "text": "retrying"}
{"source": "db", "start": 45, "end": 190, "count": 1, "continued": false, "text": "09:15 slow query:\nselect * from sessions\nwhere token = '***'"}
```

A second run sends nothing, since the positions are saved in tmp/state. Remove that folder to try it again.

## Running it

    logship CONFIG --collector URL --state FOLDER [--once]

It follows the files until SIGTERM or Ctrl-C. With `--once`, it ships what the files hold and exits. The exit code is then 0 if all of that was confirmed and the positions were saved, 1 if not, and 2 if it couldn't start. If `COLLECTOR_TOKEN` is set, it's sent as a bearer token, which needs https or a local address.

## What's proved, and what's only tested

These rules are proved for the bytes that a source reads:
- An entry has text only from its own source's lines.
- The common forms of a private value are masked, however they're split across reads and pauses. Omitting lines exposes none of them.
- A saved position never passes the `start` of an entry that's waiting for the collector to confirm it, and a batch is forgotten only once it's confirmed.
- Folding repeats into a count changes no text and no order.

The rest is only tested. That includes following files through rotation and gzipping, where entries begin and end, which lines are omitted, the rarer forms of a private value, carrying on after a restart, and that every entry arrives in the end.

[The proofs in detail](#the-proofs-in-detail) says exactly what each rule covers. Some secrets are still shipped, and some lines can be lost, so read [What's masked](#whats-masked) and [Limits](#limits) before you rely on it. The rest of this page is for reference, and [NOTES.md](NOTES.md) has the finer rules.

## The config

These settings apply to the whole program.

| Setting | Default | Meaning |
|-|-|-|
| `private_fields` | required | The names whose values are masked. None may begin or end with white space, or end with `=` or `:` |
| `sources` | required | Each has a `name`, a `folder` and a `file` in it, and may have `rotated`, `rules` and `quiet_ms` |
| `batch_entries` | 500 | The most entries in a batch |
| `batch_bytes` | 262144 | The most text in a batch of several entries. A longer entry is sent in parts |
| `batch_wait_ms` | 1000 | How long a batch waits to fill |
| `fold_ms` | 10000 | How long a run of repeats is counted before it's sent |

Each source may have these too.

| In a source | Default | Meaning |
|-|-|-|
| `rotated` | none | A pattern for more names of its rotated files, such as `api-*.log` |
| `quiet_ms` | 2000 | The silence that closes an entry |
| `rules.continues` | `[" ", "\t"]` | A line that begins with one of these continues the entry, as an empty line does |
| `rules.starts` | `[]` | If there are any, a line that begins with none of them continues it too |
| `rules.backslash` | `false` | Whether a line that ends in `\` is joined to the next |
| `rules.tag` | `""` | In a file that sources share, what this one's lines begin with. It's removed |
| `rules.omit` | `[]` | A line that begins with one of these isn't shipped. If it's an entry's first, none of the entry is |

In `continues`, `starts` and `omit`, `%d` is a digit, `%a` is a letter and `%%` is a percent sign.

### Shared files

Sources may have separate files, or share one. In a shared file, every line has to be written whole and begin with its source's tag. A line with no known tag isn't shipped.

For a source with a tag, moving on to the next file ends the line, as a line break would. The rest of a line that a rotation split has no tag, so it isn't shipped. If the line was the source's own, and isn't omitted, it says so on standard error, with no change to its exit code:

    logship: api: a line was cut short at the end of a file

Without a tag, a line goes on into the next file.

### NULs and byte-order marks

Any NULs and UTF-8 byte-order marks at a line's start are skipped before its tag and rules apply, and aren't shipped. So are those at a file's start, even in the middle of a line, which is joined, omitted and masked as if they weren't there. Offsets still count them, and an entry's `start` is after them. Anywhere else they stay.

## What the collector gets

Each batch is a POST with a body like this:

    {"entries":[{"source":"api","start":190,"end":235,"count":3,"continued":false,"text":"retrying"}]}

A 2xx response confirms a batch. Otherwise it's sent again with the same `Idempotency-Key` header. No batch is ever dropped, so a batch that the collector always refuses holds up every source until it's accepted. `start` and `end` are byte offsets, which count on through a source's rotated files. After a crash, and sometimes after a clean stop, the latest entries may come again, and `start` then goes back.

If an entry goes on after a silence, or is very long, the rest comes with `continued` set. Add its text to the end of that source's last entry. After a loss or a passed-over file, the first record never has `continued` set, and begins with no line break.

## What's omitted

With `"omit": ["%d%d:%d%d DEBUG", "\tat org.springframework."]`, a source leaves out its debug entries and those frames. If an entry's first line matches, all of the entry is omitted, even what comes after a silence or a restart. If a later line matches, just that line is, with the line break before it. As with the other rules, a line's first bytes wait until there are enough to tell.

Entries begin and end where they would without `omit`, and a whole entry's `start` and `end` span its omitted lines. Repeats are counted after omitting, so an omitted entry doesn't part two of them. The position moves past omitted text with nothing sent or logged, and changing `omit` keeps it.

Masking goes by the whole entry, with its omitted lines. If a private value opens in one of those, what's left of it is still shipped as `***`.

## What's masked

A name matches in either case of ASCII letters, and at the end of a longer name, so `password` covers `DB_PASSWORD`. It has to be followed by `=` or `:`, so `--password x` and XML elements aren't fields. Terminal codes, such as grep's colors, may come on either side of the `=` or `:`, but not inside the name. One runs from ESC to its first ASCII letter.

| Written as | `***` replaces |
|-|-|
| `name=value` | Everything up to white space |
| `name: value` | The rest of the line, or of the entry if the value begins on the next line |
| `"name": value` | Everything up to a comma, a `}` or the line's end |
| `[name] => value` | The `>`, and the rest of the line |
| Any of those, with a value in quotes or brackets | The whole value, even over several lines of its entry |
| Any of those, with a typed value such as `Token(…)` or `b'…'` | The whole value in the same way, and what follows it, as far as the first four rows say |
| Either form with a colon, and a block that begins with `\|` or `>` | The rest of the entry |

Only white space and terminal codes may come between that `]` and its `=>`. Any other `=>` counts as `=`, with its `>` hidden, as in `"password"=>123` and `"user[password]"=>123`.

If the hidden text of an unquoted value ends its line with `\`, and the entry goes on, so does the value, whatever `rules.backslash` says. The white space before its continuation shows, and the continuation is hidden as far as the first four rows say. Any other unquoted value ends with its line at the latest, so the stack trace under `password: abc` is kept.

A closing bracket counts only if it matches the latest one that's still open, so `PWD={ab);cd};UID=ann` is shipped as `PWD=***;UID=ann`. A value in quotes or brackets ends with them if white space, a quote or one of `,;}])>` comes next. After any other byte it goes on as far as the first four rows say, or to the next white space if that's further. So `password: {noop}my secret` is shipped as `password: ***`.

A quoted value goes on in its entry's next quoted piece, if all that parts them is white space with a line break, any terminal codes, and at most one `+`. So a key that's printed as `token: 'aa\n' +` and then `  'bb'` is shipped as `token: '***' +` and `  '***'`. A `b'…'` or `u'…'` string goes on in the same way, but only in pieces that have no `b` or `u` of their own.

A typed value begins with a type's name and then `(`, `[` or `{`, or with `b` or `u`, in either case, and then a quote. A type's name is an ASCII letter, then any ASCII letters, digits, `_`, `.`, `:` or `$`. If a colon follows the field's name, one space may come before the bracket, as in `token: Token {`. So `Login(token=Token(id=3, value='s3cret'), user='ann')` is shipped as `Login(token=*** user='ann')`.

Nothing else before a bracket or a quote makes a value longer. `token=abc (expired)` gives `token=*** (expired)`, and `token=Token {…}`, `token=Box<T>(…)`, `token=new Token(…)` and `token=r'…'` are masked only up to their first white space.

A value whose quote or bracket is never closed ends with its entry, and no value reaches into the next entry. So a source's rules have to count every line of a multiline secret as a continuation, or the rest of it is shipped unmasked. It also has to be in quotes or brackets, be a block, begin on the line after `name:`, or end each line but its last with `\`.

## Rotated files

A source finishes a file that's been rotated, and then reads any later ones in the order of their modification times. A rotated name is the log's own with a number or a date after it, or one that matches `rotated`. Any may have `.gz`, `.bz2`, `.xz` or `.zst` after it. A new source starts at its current file.

In `rotated`, the `*` stands for a digit and then any digits, `.`, `-`, `_` or `T`, and the whole name has to match. Adding or changing it keeps the source's position. It needs just one `*`, and can't have a `/`, end in `.gz`, `.bz2`, `.xz` or `.zst`, or match the source's own `file`. Nor will the program start if any name could belong to two logs in one folder, whether or not that file exists. Sources that share a file have one log.

Files with the same time go by their names. In a date, a number of eight digits or more, or what the `*` of `rotated` stands for, lower is older, and digits compare as numbers, so `api-9.log` comes before `api-10.log`. Any other number is older if it's higher, so `api.log.2` comes before `api.log.1`. **Where names count the other way, a file with the time of the one being read may be missed,** with nothing logged.

The file that's being read may be given any name in its folder that isn't another log's. But **if at most its first KiB had been read, a restart looks for it only under rotated names and names that begin with the log's whole name,** such as `api.log.old`. Otherwise it counts as removed, since another service's file may have its inode and begin alike. A loss is then logged, unless an old rotated file [begins the same way](#lines-that-are-lost-or-misplaced).

### Compressed files

A `.gz` file is read in its turn, as the bytes that all its members unpack to, and offsets count those bytes. It's unpacked once to check it and again to ship it, a piece at a time and only into memory. If the file that a source was reading has been gzipped, it ships only the rest, and a restart inside a `.gz` carries on from the saved position. While a rotated file and that name with `.gz` both exist, only the plain one counts.

Some services give the `.gz` the time of compression. Even so, the file that a source is reading, and the one before that, aren't shipped again from their copies. **Any other file that's given a later time may come out of order or twice.** Where it can't tell, it ships again, except in the cases under [Gzipped files](#gzipped-files) that lose lines.

A `.gz` that doesn't unpack whole, with the right checksums, is passed over, and none of it is shipped. If it's only cut off, the source first waits until it has been still for five seconds, also with `--once`. Files with the other three endings aren't read at all. When a source moves on from one file to another, it writes a line to standard error for each one that it passes over, and carries on with no change to its exit code:

    logship: api: passed over api.log.2.gz, which is damaged, so its lines aren't shipped
    logship: api: passed over api.log.1.xz, which is compressed, so its lines aren't shipped

**This goes by modification times.** A damaged file is named when its turn comes, unless the file being left has gone and had its very time. One with another ending has to be later than the file being left, and no later than the next. So compressing a file that's been read logs nothing if it keeps its time. If it's given a later time, or is still being compressed, it may be named although it was read. If a file's time is moved outside that span, it isn't named.

## Limits

Nothing is logged for a limit unless it says so.

### Masking

- A later quoted piece of a secret is shipped if it has its own `b` or `u`. Python's `pprint` writes long byte strings this way.
- `password=(a),b` shows `,b`, since a comma after a closing bracket or quote ends the value.
- The rest of a tagged line that a rotation split is dropped unread. If a multiline secret opens there, as with `a|token=` in one file and then `"one` and `a|  two three"` in the next, its later lines aren't known to be private, and `three"` is shipped. Only `cut short` is logged, and not even that if the split line is omitted.
- A terminal color inside a private value's brackets hides the rest of the entry, since its `[` is taken for another bracket. Node prints arrays and objects that way when its colors are on.

### Lines that are lost or misplaced

- A torn line in the middle of a shared file is taken for one line with whatever is written next, even by another source.
- A file that's rotated and removed before its turn is missed. So is one with a name such as `api-2.log` that `rotated` doesn't match, unless it was being read. If no more than its first KiB had been, a restart may miss that one too, and then takes it for removed.
- If at most the first KiB of a log had been read, such as a banner, and the log is then truncated or removed, an old rotated file that begins the same way is taken for its copy. The rest of that old file is shipped under new offsets, and the loss isn't logged.
- If a log has one repeated line and nothing else, and is copied, truncated and grows back past the copy before it's next read, only the growth is shipped: 500 lines and then 600 are counted as 600. The copy looks just like a backup.
- If only a banner had been read, and the log is copied, truncated and given that banner, and the copy is damaged or given another ending than `.gz` before it's seen, that file isn't named. It looks just like an old file that was compressed late.

### Gzipped files

Gzipping a file can lose lines in these cases:
- If a `.gz` keeps its time only to the second, it can seem older than the saved position. Its lines are then lost if the file had been empty or had just a banner, and was last written in the same second as the last write that the source saw. The next file's banner may be lost too.
- If the current file is a link, and a new source's first file is gzipped once the link has moved on, a next file that begins with all that was read is taken for the first. That beginning isn't shipped.
- A whole `.gz` that's reached by an absolute link is passed over, and logged as damaged, even if the link leads inside the folder. A relative link works.

A gzipped file is also known only by its text's size and last KiB, so there are look-alikes, which can be lost or shipped twice:
- If the file being read or the one before has been removed, and a later `.gz` has the same text, that's taken for its copy and isn't shipped. So is a `.gz` with the very time and text of any finished file that's been removed.
- If at most a KiB had been read of a file that has gone, and another file has an earlier time than the `.gz` which begins with it, their names decide whether that's its copy, as they do for files with the same time. If names count the other way, a loss may be logged and the file shipped again, or a later file may be shipped early and without that beginning.
- A gzipped backup of the current file, made under a rotated name, is taken at the next start for that file after a rotation. The current file is then shipped again.
- What a service writes to a file after it's been gzipped and removed is shipped only if the source still has the file open. A restart in the middle of that logs a loss, and ships the `.gz` again.
- A position from an earlier version doesn't know the text of the file before its own, so that may come again if its `.gz` is no older than the file being read.

### Repeats, delays and sizes

- Confirmed entries can come again even after a clean stop, since a position moves only within the file that's being read. A source that's stopped just after a backlog of small rotated files may send nearly all of them again.
- An old rotated file that may not be opened stops its source when the log is truncated, until someone removes it or changes its mode. That's logged, and `--once` exits with 1.
- A backlog of thousands of rotated files takes minutes, however small they are. A thousand gzipped ones took about 6 seconds, and 5,000 took 2 minutes.
- Many sources in one crowded folder are slow to start. With 30 old gzipped files each, 1,000 sources took over 3 minutes and 2.4 GB, where a folder for each took a second.
- A part of a long entry can be about three times `batch_bytes` if the log isn't UTF-8. Its size is counted before each such byte becomes the three bytes of U+FFFD.

## The proofs in detail

Every rule below relies on these three jobs, which are only tested:
- **Reading:** which bytes are read from the files, and noticing a file's end or a gap between files.
- **Joining:** where lines and entries begin and end, and that no entry, or part of one, is dropped while it's being joined.
- **Restarts:** that a source carries on from its own saved position, in the right file, and still knows which line and which private value it was in.

**Sources stay apart.**
- Apart from CR and LF, the text that a source joins is exactly what follows the tag in its own lines, in order, however the reads fall. A line begins after any NULs and byte-order marks, and those at a file's start are left out of a line that goes on there. For a source with a tag, a line ends with its file.
- Each entry is a masked stretch of that text, less any bytes that were omitted, and any line breaks that it would begin with after a gap.
- Once a gap has been noticed, the next entry isn't marked as a later part.
- A request has one record for each entry in its batch, unchanged and under its own source's name.
- The program doesn't start if two sources have one name, or could take the same line of a file whose folder they spell alike.
- Other spellings of a folder are only tested, and so is the rule that no file name belongs to two logs.

**Private values are masked.**
- However a text is split across reads and pauses, it's masked in the same way: `***` for each hidden stretch, and every other byte in its place. Masking starts afresh only at a line that begins an entry.
- This much of a value is hidden, if only spaces, quotes and terminal codes come between the name and its `=` or `:`, and only spaces and terminal codes after that:
  - A value in quotes, up to its closing quote, and each later quoted piece of it.
  - A `b'…'` or `u'…'` string, up to its closing quote.
  - An unquoted value that begins with a letter or a digit, up to its first white space, comma or `}`. If it ends its line with `\`, so is its continuation.
  - A value in brackets, or a typed one such as `Token(…)`, up to the first closing bracket of the kind that it opened with.
- After `[name] => `, with only spaces around the `=>`, a value that begins with a letter or a digit is hidden to its line's end.
- Nothing is hidden until a private name has come, and then an `=` or `:`. If a text's only private name is in a field like `pin=12 ` or `pin='1 2' `, all but that value is unchanged, unless a quote on a later line may begin another piece.
- The rest of [What's masked](#whats-masked) is only tested. That includes the later words of `name: two words`, brackets inside brackets, values that begin with another symbol, blocks, `Token {` with its space, the later pieces of a `b'…'` string, and whatever else follows a closing quote or bracket.

**Omitting exposes nothing.**
- Each byte that's kept is hidden or shown just as it would be with nothing omitted.
- A source without `omit` never begins to omit a line or an entry. It may finish omitting one that its saved position is in.
- No entry has empty text.
- It's only tested which lines are omitted, that they're the same however reads, pauses and restarts fall, that the position moves past them, and that nothing is logged for them.

**Positions stay behind.**
- A source queues every entry that's ready, in order. Its position never passes the `start` of an entry that's still being joined, counted or queued, or that's waiting for confirmation.
- Each position that's saved is such a position of that very source, or the one that this run started from.
- It's checked on every call that no entry or position is queued behind its source's latest position.
- It's only tested that `start` really is the first byte of an entry, or of the first of its repeats, and that every source's position is saved, moves on and outlasts a power cut.

**Nothing leaves unconfirmed.** A batch holds each source's oldest waiting entries in order, and they're forgotten only after a request with that batch has succeeded. That every entry is sent in the end is only tested.

**Unpacking writes no file.** Only the code that saves the positions writes to one. It's only tested that none of a damaged `.gz` is shipped, that a whole one gives the right bytes, and that a file is found again once it's gzipped.

**Folding is exact.** Repeating each text by its count gives back the texts of all the finished entries, in the same order. A part with `continued` set is never folded with a neighbor on either side. A record's `end` is only tested, and so is which parts have `continued` set.

## The tests in detail

- What's hidden of a value, and of what follows it, is compared with a model.
- Joining and omitting are compared with a model, on generated rules, lines, reads, pauses and restarts, with gaps, and with padding at the starts of files.
- The whole program is run on generated histories of writes, omitted lines, torn lines, rotations, gzipping, truncations, outages, stops and kills, with two of its sources in one file. After each step, every record and saved position is compared with what was written and confirmed. Where a truncation may lose lines, none are omitted, and only the order and the arrival of the rest are compared.
- It's also run in simulation, with crashes, power cuts and a failing disk or collector.
- Generated folders test the order of rotated files and the naming of those that are passed over. They include late writes, tied times under many kinds of names, files that begin alike, and lines that a rotation cuts.
- Files are gzipped at generated moments, with their times kept or not, and every byte has to be read once and in order. They're often alike in text and time.
- The search for a name that two logs share is compared with trying every short name.
- The built program is run with real signals, rotations and large inputs, such as a `.gz` that unpacks to a gigabyte.

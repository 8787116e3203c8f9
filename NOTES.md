# Notes

## Rules that must always hold
The known exceptions to these are under Limits in README.md.

1. Lines from different sources never end up in one entry, even across a rotation and a restart. No file is read for two different logs, and a line of a shared file isn't shipped without a known tag.
2. A named private field is masked, even when it was split across reads, pauses or restarts, or its name or the start of its value is in an omitted line. That goes for all of a typed value, such as `Token(…)` or `b'…'`, which never has less hidden than an unquoted value would. But a later quoted piece with its own `b` or `u` is shipped.
3. A private value ends with its entry, even if its quote or bracket is never closed, so that one stray quote can't blank the rest of the log.
4. A saved position never passes a byte of an entry that the collector hasn't confirmed. Omitted text needs no confirmation.
5. Every entry that isn't omitted reaches the collector at least once, in its source's order, and no record has empty text. A batch that's refused is never dropped.
6. Folding never changes what was logged: only entries that are identical neighbors after masking and omitting fold, and the count is exact.
7. Only what `omit` matches is omitted, or the rest of a line or an entry that an earlier `omit` had matched. That's the same however reads, pauses and restarts fall. It never changes where an entry begins or ends, and nothing is logged for it.
8. Gzipping a rotated file and keeping its time, at any moment, changes neither the entries that arrive nor their offsets, even across an outage or a restart.
9. None of a `.gz` is shipped unless it unpacks whole, with the right checksums. A compressed or damaged file that a source passes over is named on standard error, before its position passes it.
10. Unpacked text is never written to disk, and memory doesn't grow with a file's unpacked size.
11. Positions that an earlier version saved still open, even if their file has since been gzipped.

## Other rules

### Sources and their files
- A source is new until a run has opened its file, even an empty one, and saved the positions. It's new again if its `name` or `file` changes.
- A source has to be a regular file, and a link can't lead out of `folder`. A relative `folder` starts at the working directory. The config can't be inside the state folder.
- Rotated files are found in the same folder. A `.`, `-` or `_` has to come between the log's name and its number or date. The file that was being read needs a rotated name too, if it was empty at the last run or has been gzipped since. Sources that share a file all go by each one's `rotated`.
- A rotated file is read until the next has bytes and it has itself been still for a second. Later writes to it are missed, unless they make it newer than the next file was when that was last read. Then all of it is shipped again.
- A late write to the file that's being read doesn't change its place in the order. Nor does a file that's newer than the current one hide it, if that's rotated in the meantime.
- Several numbers after the log's name are a date, as in `2027-01-06_12`, `2027.01.06` and `20270106.120000`. But the `.1` of `2027-01-06.1` or `20270106.1` is a count, so a higher one is older. Of two files with one time, one that has just a count comes before a dated one.
- A file is known by its inode and the last KiB that was read. If it has that KiB but a copy made since then goes on differently, it counts as truncated, and the copy is finished first.
- If no more than a file's first KiB had been read, the only later files that can be its copy are the first that was rotated since, a `.gz` that has just what was read, and a `.gz` whose name makes it the first. If the first can't be read, or there's no copy and no older file begins the same way, a loss is logged, and that KiB may be shipped again.
- A `.gz` with anything but NULs after its last member is damaged, and one with no bytes is cut off. One that unpacks to nothing is left out, as an empty file is. The five seconds that a cut-off one is given count from when this run first saw it as it is, whatever its time says.
- A `.gz` link that's absolute, or leads nowhere or out of the folder, counts as damaged. It goes by its own time, as does any link that ends in `.bz2`, `.xz` or `.zst`. A `.gz` that may not be opened isn't damaged, and holds its source up as a plain file would.

### Losses and gaps
- If a file is truncated, removed or made unreadable, and nothing is taken for its copy, what was unread is lost. That's logged, and the next file is read from its start. A rotated file with the very same time counts as next, so it may be shipped twice.
- No loss is logged if the file had been read to its end, and a file that can't be unpacked has its very time. After a restart, only what was confirmed counts as read.
- A loss or a passed-over file is a gap. It ends the line and closes the entry, with a tag or without, and any empty lines after it are left out. After a gap between lines, those that would have gone on with an omitted entry are omitted too.
- If a gap comes in the middle of a private value, the next file's first entry is masked as if the value went on, which may hide all of it, and gets no second `***`.
- A passed-over file or a line that's cut short may be reported again after a restart.

### Lines and entries
- Silence closes an entry even in the middle of a line, and ends a run of repeats. Entries with different timestamps aren't repeats.
- CR LF becomes LF, bytes that aren't UTF-8 become U+FFFD, and an entry has no closing line break.
- A part of a long entry can be over `batch_bytes` by one read, which is at most 64 KiB, before any bytes become U+FFFD.
- A NUL or a byte-order mark after a tag isn't skipped, even for `omit`. A tag or a pattern can't match one at a line's start, and a line with nothing else is an empty one. Where a file begins with them in the middle of a line, the position passes them only once some other byte has come.

### Masking and omitting
- A value that a `\` carries on skips empty lines, and its continuation is unquoted even if it begins with a quote or a bracket. If nothing came before the `\`, the value begins on the next line, and may be of any kind.
- Brackets that nest more than 16 deep in a private value hide the rest of the entry. So do more than 64 private values that are open at once, each in other brackets or quotes.
- A source that writes omitted lines isn't quiet. So the entry before an omitted one may wait for `fold_ms`, in case it's repeated, and an entry stays open for as long as its omitted lines keep coming.
- Omitted text doesn't count toward `batch_bytes`. A part with `continued` set doesn't span the omitted lines before its text.
- A line that a `\` joins to an entry is a later line, whatever it begins with, and an omitted line's `\` still joins the next. A source's very first line is an entry's first, even if it's indented.
- A changed `omit` applies to the lines that begin at the saved position or later. If that's inside an omitted line or entry, the rest of it stays omitted.

### Sending and stopping
- A source stops reading while two batches' worth of it is unconfirmed. Retries back off to 30 s, or longer if Retry-After asks. `--once` gives up after five attempts.
- A source that can't be read, or a failing save, is logged once and tried again, and the rest goes on.
- At a signal, the request in flight gets up to 15 s, the positions are saved, and the program ends by that signal. Whatever wasn't sent is left for the next run.
- A killed run's last request may still be with the collector when the next run's first arrives. Keeping those two in order is up to the collector.

### Saved positions
- Damaged positions stop the program from starting. Removing the file ships the current files again.
- The positions file is private to its owner. Of a log's text it holds checksums, the kinds of any quotes and brackets that are open in a private value, and any last bytes that spell the start of a private field's name.
- A version that saved its positions in an older form can't open the ones that this version saves. Its own positions open here, but lack what it didn't record. So these may happen once after an upgrade, depending on where its position was:
  - In a typed value, that value is finished as an unquoted one. Directly after an unquoted value's `\`, the value ends with its line.
  - Inside quotes or brackets, what follows them is hidden only up to white space, and an open bracket is closed by one of any kind. Past the end of a quoted piece, the value's later pieces are shipped.
  - After a NUL or a byte-order mark at a line's start, the rest of that line is treated as that version would have.
  - Just after a gap, the next record may still have `continued` set. At a file's end, the file may not count as read to its end, so a loss may be logged.
  - In one of several files with one time, an unread one that now comes before it is missed.

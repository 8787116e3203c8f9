# Notes

## Rules that must always hold
1. Lines from different sources never end up in one entry, even across a rotation and a restart.
2. A named private field is masked, even when it was split across reads, pauses or restarts, or its name or the start of its value is in an omitted line. That goes for all of a typed value, such as `Token(…)` or `b'…'`, which never has less hidden than an unquoted value would. The exception is a later quoted piece with its own `b` or `u`, which is shipped.
3. A saved position never passes a byte of an entry that the collector hasn't confirmed. Omitted text needs no confirmation.
4. Every entry that isn't omitted reaches the collector at least once, and in its source's order.
5. Folding never changes what was logged: only entries that are identical neighbors after omitting fold, and the count is exact.
6. Positions that an earlier version saved still open, even if their file has since been gzipped.
7. A compressed or damaged file that a source passes over is named on standard error, before its position passes it. The one exception is a copy that's made unreadable before it's seen, of a log whose banner was all that had been read, and which has that banner again.
8. Sources may have separate files or share one. In a shared file every line has to be whole and begin with its source's tag, and a line with no known tag is not shipped.
9. A private value whose quote or bracket is never closed ends with its entry, so that one stray quote can't blank the rest of the log.
10. A batch that the collector refuses is never dropped. All shipping waits until it's accepted.
11. However reads, pauses and restarts fall, nothing shows that an earlier version masked in an entry, apart from text that it mistook for a terminal code, what follows a value that it misread for the wrong kind of bracket or for padding at a file's start, and the later lines of a secret that opens in the dropped rest of a tagged line that a rotation split.
12. Gzipping a rotated file and keeping its time, at any moment, changes neither the entries that arrive nor their offsets, even across an outage or a restart. README.md lists the exceptions under Limits.
13. No file is read for two different logs.
14. None of a `.gz` is shipped unless it unpacks whole, with the right checksums.
15. Unpacked text is never written to disk, and memory doesn't grow with a file's unpacked size.
16. The same lines are omitted however reads, pauses and restarts fall, and omitting never changes where an entry begins or ends.
17. A source without `omit` has nothing omitted, apart from the rest of a line or an entry that an earlier `omit` had matched.
18. No record has empty text, and nothing is logged for an omitted line, even if it's cut short.

## Other rules
- A new source is read from the start of its current file, and so is one whose `name` or `file` has changed. It's new until a run has opened its file, even an empty one, and saved the positions. Sources have to be regular files, and a link can't lead out of `folder`.
- A relative `folder` starts at the working directory. The config can't be inside the state folder.
- Rotated files are found in the same folder. The one that was being read may have the other names that README.md gives, unless it was empty at the last run, or has been gzipped since. Any others need the log's name, then `.`, `-` or `_`, and a number or a date, or have to match `rotated`.
- Sources that share a file all go by each one's `rotated`.
- A rotated file is read until the next has bytes and it has itself been still for a second. Later writes to it are missed, unless they make it newer than the next file was when that was last read. Then all of it is shipped again.
- Rotated files are read in the order of their modification times, and a late write to the one being read doesn't change its place. Nor does a file that's newer than the current one hide it, if that's rotated in the meantime.
- Several numbers after the log's name are a date, as in `2027-01-06_12`, `2027.01.06` and `20270106.120000`. But the `.1` of `2027-01-06.1` or `20270106.1` is a count, so a higher one is older. Of two files with one time, one that has just a count comes before a dated one. If an earlier version saved its position in one of several such files, an unread one that now comes before it is missed.
- A file is known by its inode and the last KiB that was read. If it has that KiB but a copy made since then goes on differently, it counts as truncated, and the copy is finished first.
- If no more than a file's first KiB had been read, only the first file that was rotated since can be its copy, or a `.gz` that has just what was read, or a `.gz` whose name makes it the first. If the first can't be read, or there's no copy and no older file begins the same way, a loss is logged, and that KiB may be shipped again.
- If a file is truncated, removed or made unreadable, and no copy is found, what was unread is lost. That's logged, and the next file is read from its start. A rotated file with the very same time counts as next, so it may be shipped twice.
- A line with no tag may go on in the next file, unless such a loss or a passed-over file comes between them.
- Such a gap also closes the entry, with a tag or without, and any empty lines after it are left out. If it comes in the middle of a private value, the next file's first entry is masked as if the value went on, which may hide all of it, and gets no second `***`. If an earlier version saved its position just after a gap, the next record may still have `continued` set.
- No loss is logged if the file had been read to its end, and a file that can't be unpacked has its very time. After a restart, only what was confirmed counts as read, and a position from before this rule doesn't count as an end.
- A compressed file or a line that's cut short may be reported again after a restart. A link with one of the other three endings goes by its own time. So does a `.gz` link that's absolute, or leads nowhere or out of the folder, which counts as damaged. A `.gz` that may not be opened isn't damaged, and holds its source up as a plain file would.
- A `.gz` with anything but NULs after its last member is damaged, and one with no bytes is cut off. One that unpacks to nothing is left out, as an empty file is. The five seconds count from when this run first saw it as it is, whatever its time says.
- A value that a `\` carries on skips empty lines, and its next piece is unquoted even if it begins with a quote or a bracket. If nothing came before the `\`, the value begins on the next line, and may be of any kind.
- Brackets that nest more than 16 deep in a private value hide the rest of the entry. So do more than 64 private values that are open at once, each in other brackets or quotes.
- If a version that didn't know typed values saved its position in the middle of one, that value is finished as an unquoted one. If an earlier version saved one inside quotes or brackets, what follows them is hidden only up to white space, and if it saved one directly after an unquoted value's `\`, that value ends with its line.
- If an earlier version saved its position past the end of a quoted piece, the value's later pieces are shipped. A bracket that was open at its position is closed by one of any kind.
- Earlier versions can't open the positions that this one saves.
- Entries are compared after masking and omitting, and a run ends when its source goes quiet. Entries with different timestamps aren't identical.
- A source that writes omitted lines isn't quiet. So the entry before an omitted one may wait for `fold_ms`, in case it's repeated, and an entry stays open for as long as its omitted lines keep coming.
- Omitted text doesn't count toward `batch_bytes`. A part with `continued` set doesn't span the omitted lines before its text.
- A line that a `\` joins to an entry is a later line, whatever it begins with, and an omitted line's `\` still joins the next. A source's very first line is an entry's first, even if it's indented.
- After a gap between lines, those that would have gone on with an omitted entry are omitted too.
- A changed `omit` applies to the lines that begin at the saved position or later. If that's inside an omitted line or entry, the rest of it stays omitted.
- Silence closes an entry even in the middle of a line, but the first bytes of a line wait until there are enough to apply the rules.
- A NUL or a byte-order mark after a tag isn't skipped, even for `omit`. A tag or a pattern can't match one at a line's start, and a line with nothing else is an empty one. If an earlier version saved its position after one, the rest of that line is treated as that version would have.
- Where a file begins with those in the middle of a line, the position passes them only once some other byte has come.
- CR LF becomes LF, bytes that aren't UTF-8 become U+FFFD, and an entry has no closing line break.
- A part of a long entry can be over `batch_bytes` by one read, which is at most 64 KiB, before any bytes become U+FFFD.
- A source stops reading while two batches' worth of it is unconfirmed. Retries back off to 30 s, or longer if Retry-After asks. `--once` gives up after five attempts.
- A source that can't be read, or a failing save, is logged once and tried again, and the rest goes on.
- A killed run's last request may still be with the collector when the next run's first arrives. Keeping those two in order is up to the collector.
- At a signal, the request in flight gets up to 15 s, the positions are saved, and the program ends by that signal. Whatever wasn't sent is left for the next run.
- Damaged positions stop the program from starting. Removing the file ships the current files again.
- The positions file is private to its owner. Of a log's text it holds checksums, the kinds of any quotes and brackets that are open in a private value, and any last bytes that spell the start of a private field's name.

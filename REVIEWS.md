# Reviews

## 2027-01-07, at 1be42b2

I ran the built program against a local collector, and tried:
- 900 random histories of rotation, gzipping, outages, stops and kills. Logs were rotated by renaming, by copying and truncating, and by moving a link.
- 2,000 random logs with `omit`, whole and in pieces with a restart after each. Those without secrets were compared with a model. I found nothing wrong with omitting.
- Redirects, failures and a huge reply from the collector, 1,200 sources, two runs at once, and following its own standard error.
- Folders that appear late or are replaced, odd files in them, and many ways to write a secret.

Below, source `a` reads a.log, `password`, `token` and `pwd` are private, and ⏎ is a line break. A run has `--once`. Each one exited with 0 and wrote nothing to standard error, unless I say otherwise.

### Bugs, worst first

**1. A truncation in the middle of a line ships a secret, and a NUL for every byte of the old file.** The source has no tag, and its service doesn't append, as with `service > a.log`. If its output is buffered, its file usually ends in the middle of a line.
- Input: the service writes `up⏎login pass`. Run. Then `cp a.log a.log.1; : > a.log`, and the service writes `word=hunter2 ok⏎` through the file that it still has open. Run again.
- Right: `login pass` and then `word=*** ok`. The service wrote `password=hunter2`, a field is masked even if it's split, and a line goes on into the next file. README.md keeps NULs in the middle of a line, but these are the truncation's, at the start of a file, and the service never wrote them.
- Seen: the second record is 13 NULs and then `word=hunter2 ok`. It leaks when following too.
- This hurts with no secret too. After a 21 MB log, the rest of one line came with 21 million NULs, in 81 requests of 126 MB in all. After a 400 KB log, a collector with a limit of 1 MiB refused the batch, and the run exited with 1. A refused batch holds up every source.

**2. A closing bracket of the wrong kind ends a private value.**
- Input: `DSN=x;PWD={ab);cd};UID=ann`, where the braces are ODBC's way to allow a `;` in a password. Also `token={a:-) secret}` and `Login(token=Token[value=ab), cd], user=ann)`.
- Right: `DSN=x;PWD=***;UID=ann`, `token=***` and `Login(token=*** user=ann)`. README.md says that the whole of a value in brackets is replaced, and a `)` doesn't close a `{` or a `[`.
- Seen: `DSN=x;PWD=***;cd};UID=ann`, `token=*** secret}` and `Login(token=*** cd], user=ann)`.

**3. A file's lines are lost if its `.gz` keeps its time only to the second.** That needs its last write to be in the same second as the last one that the source saw, and the file to have been empty then, or to have had just a banner.
- Input: a.log is empty, with the time 12:00:00.2. Run. Add `two⏎three⏎`, rotate it and gzip it to a.log.2.gz, with the time 12:00:00.0. Then a.log.1 has `four⏎`, from 12:00:50, and a.log has `five⏎`. Run again.
- Right: `two`, `three`, `four` and `five`, as it ships if the `.gz` has the time 12:00:00.7. At the least, the file should be named. See rules 4 and 7 in NOTES.md, and README.md's "Where it can't tell, it ships again".
- Seen: just `four` and `five`. If a.log and a.log.1 both begin with `banner⏎`, the second banner is lost as well.

**4. If the current file is a link, gzipping the first file loses the start of the next.**
- Input: `rotated` is `a-*.log`, and a.log is a link to a-1.log, which has `started⏎`. Run, as a new source. Write `started⏎two⏎` to a-2.log, point the link at it, and `gzip a-1.log`, which keeps its time. Run again.
- Right: `started` (8 to 16) and `two` (16 to 20), as it ships without the gzip. See rule 12. This is none of the look-alikes, since the `.gz` has the earliest time and name, and just what was read.
- Seen: only `two` (8 to 12).

**5. A part of a long entry can be three times `batch_bytes`.**
- Input: with the default 262,144, `ERROR⏎` and then 6,000 lines that each have a space and 120 Cyrillic letters in Windows-1251.
- Right: parts of at most 327,680 bytes. NOTES.md allows one read of 64 KiB over, and an operator would set the collector's limit by that.
- Seen: texts of 777,943, 777,938 and 616,124 bytes.

**6. A backlog of many rotated files takes minutes.**
- Input: after a run, 5,000 gzipped rotated files of one line each, as from rotating every minute through a stop of three and a half days.
- Right: a few seconds, for 50 KB of text.
- Seen: 116 s, with every line shipped. A thousand such files took 5.5 s.

### For the owner to decide

I saw each of these. They follow from README.md or NOTES.md, but could hurt a user.

Secrets that are shipped:
- The rest of a value, in `password=correct horse`, `password: "abc" def`, `password=(a),b`, `password='it'\''s a secret'`, `[password] => my secret`, `token=Token {value: s3}`, `token=Box<T>(a, s3)` and `token=new Token(s3)`.
- The block under YAML's `password: !vault |`, and all but the first item of a list under `"password":`.
- All of `--password s3` and `<password>s3</password>`, and any field in a UTF-16 log.
- The second line of `password="l1⏎l2"`, since the default rules take it for a new entry.
- The later lines of a secret that opens where a rotation split a tagged line. Only `cut short` is logged.

Lines that are lost, with nothing logged:
- An omitted line that's torn takes the next entry with it. With `"omit": ["DEBUG"]`, a file ends in `DEBUG po`, and the next begins `ERROR crashed⏎  at x⏎`. The error isn't shipped.
- A logger that fills its file with NULs in advance and then writes over them, as memory-mapped ones do, has nothing shipped after the first read. It's only noticed if the file is later cut to size.
- An unread rotated file with an earlier time than the one being read, as after the clock is set back.
- An unread `.gz`, if there's also an unrelated plain file of that name, even an empty one.
- A write to a rotated file after the source has moved on, and a file that's removed before its turn.
- Look-alikes: 500 and then 600 repeats of one line around a truncation count as 600, a banner's copy that ends in `.xz` isn't named, and a later `.gz` with the text of a removed file is skipped.
- In a shared file, any line with no tag, such as a stack trace's. A torn line there also takes in another source's, as `a|halfb|other` does.

Shipping that's held up or repeated:
- While something writes to a rotated file twice a second, none of the current file is shipped.
- A link with a plain rotated name that leads out of the folder, or to itself, stops its source. That's logged, and the run exits with 1.
- Confirmed entries can come again after a clean stop, though README.md mentions only a crash. With 20 rotated files of one entry each, and SIGTERM before the source went quiet, 18 came twice.

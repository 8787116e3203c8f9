# Reviews

## 2027-01-07, at 1be42b2

I ran the built program against a local collector, and tried:
- 900 random histories of rotation, gzipping, outages, stops and kills. Logs were rotated by renaming, by copying and truncating, and by moving a link.
- 2,000 random logs with `omit`, whole and in pieces with a restart after each. Those without secrets were compared with a model. I found nothing wrong with omitting.
- Redirects, failures and a huge reply from the collector, 1,200 sources, two runs at once, and following its own standard error.
- Folders that appear late or are replaced, odd files in them, and many ways to write a secret.

Below, source `a` reads a.log, `password`, `token` and `pwd` are private, and ⏎ is a line break. A run has `--once`. Each one exited with 0 and wrote nothing to standard error, unless I say otherwise.

### Bugs, worst first

**1. A truncation in the middle of a line ships a secret, and a NUL for every byte of the old file.** The source has no tag, and its service doesn't append, as with `service > a.log`. If its output is buffered, its file usually ends in the middle of a line.
- Input: the service writes `up⏎login pass`. Run. Then `cp a.log a.log.1; : > a.log`, and the service writes `word=hunter2 ok⏎` through the file that it still has open. Run again.
- Right: `login pass` and then `word=*** ok`. The service wrote `password=hunter2`, a field is masked even if it's split, and a line goes on into the next file. README.md keeps NULs in the middle of a line, but these are the truncation's, at the start of a file, and the service never wrote them.
- Seen: the second record is 13 NULs and then `word=hunter2 ok`. It leaks when following too.
- This hurts with no secret too. After a 21 MB log, the rest of one line came with 21 million NULs, in 81 requests of 126 MB in all. After a 400 KB log, a collector with a limit of 1 MiB refused the batch, and the run exited with 1. A refused batch holds up every source.

**2. A closing bracket of the wrong kind ends a private value.**
- Input: `DSN=x;PWD={ab);cd};UID=ann`, where the braces are ODBC's way to allow a `;` in a password. Also `token={a:-) secret}` and `Login(token=Token[value=ab), cd], user=ann)`.
- Right: `DSN=x;PWD=***;UID=ann`, `token=***` and `Login(token=*** user=ann)`. README.md says that the whole of a value in brackets is replaced, and a `)` doesn't close a `{` or a `[`.
- Seen: `DSN=x;PWD=***;cd};UID=ann`, `token=*** secret}` and `Login(token=*** cd], user=ann)`.

**3. A file's lines are lost if its `.gz` keeps its time only to the second.** That needs its last write to be in the same second as the last one that the source saw, and the file to have been empty then, or to have had just a banner.
- Input: a.log is empty, with the time 12:00:00.2. Run. Add `two⏎three⏎`, rotate it and gzip it to a.log.2.gz, with the time 12:00:00.0. Then a.log.1 has `four⏎`, from 12:00:50, and a.log has `five⏎`. Run again.
- Right: `two`, `three`, `four` and `five`, as it ships if the `.gz` has the time 12:00:00.7. At the least, the file should be named. See rules 4 and 7 in NOTES.md, and README.md's "Where it can't tell, it ships again".
- Seen: just `four` and `five`. If a.log and a.log.1 both begin with `banner⏎`, the second banner is lost as well.

**4. If the current file is a link, gzipping the first file loses the start of the next.**
- Input: `rotated` is `a-*.log`, and a.log is a link to a-1.log, which has `started⏎`. Run, as a new source. Write `started⏎two⏎` to a-2.log, point the link at it, and `gzip a-1.log`, which keeps its time. Run again.
- Right: `started` (8 to 16) and `two` (16 to 20), as it ships without the gzip. See rule 12. This is none of the look-alikes, since the `.gz` has the earliest time and name, and just what was read.
- Seen: only `two` (8 to 12).

**5. A part of a long entry can be three times `batch_bytes`.**
- Input: with the default 262,144, `ERROR⏎` and then 6,000 lines that each have a space and 120 Cyrillic letters in Windows-1251.
- Right: parts of at most 327,680 bytes. NOTES.md allows one read of 64 KiB over, and an operator would set the collector's limit by that.
- Seen: texts of 777,943, 777,938 and 616,124 bytes.

**6. A backlog of many rotated files takes minutes.**
- Input: after a run, 5,000 gzipped rotated files of one line each, as from rotating every minute through a stop of three and a half days.
- Right: a few seconds, for 50 KB of text.
- Seen: 116 s, with every line shipped. A thousand such files took 5.5 s.

### For the owner to decide

I saw each of these. They follow from README.md or NOTES.md, but could hurt a user.

Secrets that are shipped:
- The rest of a value, in `password=correct horse`, `password: "abc" def`, `password=(a),b`, `password='it'\''s a secret'`, `[password] => my secret`, `token=Token {value: s3}`, `token=Box<T>(a, s3)` and `token=new Token(s3)`.
- The block under YAML's `password: !vault |`, and all but the first item of a list under `"password":`.
- All of `--password s3` and `<password>s3</password>`, and any field in a UTF-16 log.
- The second line of `password="l1⏎l2"`, since the default rules take it for a new entry.
- The later lines of a secret that opens where a rotation split a tagged line. Only `cut short` is logged.

Lines that are lost, with nothing logged:
- An omitted line that's torn takes the next entry with it. With `"omit": ["DEBUG"]`, a file ends in `DEBUG po`, and the next begins `ERROR crashed⏎  at x⏎`. The error isn't shipped.
- A logger that fills its file with NULs in advance and then writes over them, as memory-mapped ones do, has nothing shipped after the first read. It's only noticed if the file is later cut to size.
- An unread rotated file with an earlier time than the one being read, as after the clock is set back.
- An unread `.gz`, if there's also an unrelated plain file of that name, even an empty one.
- A write to a rotated file after the source has moved on, and a file that's removed before its turn.
- Look-alikes: 500 and then 600 repeats of one line around a truncation count as 600, a banner's copy that ends in `.xz` isn't named, and a later `.gz` with the text of a removed file is skipped.
- In a shared file, any line with no tag, such as a stack trace's. A torn line there also takes in another source's, as `a|halfb|other` does.

Shipping that's held up or repeated:
- While something writes to a rotated file twice a second, none of the current file is shipped.
- A link with a plain rotated name that leads out of the folder, or to itself, stops its source. That's logged, and the run exits with 1.
- Confirmed entries can come again after a clean stop, though README.md mentions only a crash. With 20 rotated files of one entry each, and SIGTERM before the source went quiet, 18 came twice.

## 2027-01-07, a second review, at 497bc96

The code is the same, so all of the above is still open. I looked where that review didn't, and found nothing wrong with:
- https with a trusted, an untrusted and a misnamed certificate, odd collector URLs and tokens, Retry-After, and odd 2xx replies.
- 400 upgrades from four earlier builds, each stopped at a random byte of a log with secrets, which was then often rotated or gzipped.
- Following a log that Python's RotatingFileHandler turns over several times a second, with stops and kills, and one that's copied, truncated and gzipped.
- Misspelled and repeated config keys, odd file names and times, a pipe for a log, a folder whose link is moved, and `nohup`.

I also tried files that may not be opened, files with the same time or banner, reused inodes, crowded folders, and Node's output. The examples are written as above, and again a run exited with 0 and wrote nothing to standard error, unless I say otherwise.

### Bugs, worst first

**7. An old file with the same banner is shipped in place of lost lines, and no loss is logged.** It takes a log of which only the banner has been read.
- Input: a.log.1 has `started⏎last year⏎` and is a day old, and a.log has `started⏎`. Run, as a new source. Add `unread⏎`, then `: > a.log`, and write `new⏎`. Run again. Removing a.log, or moving it to another folder, does the same.
- Right: `new` (8 to 12), and `its file was truncated or lost`, as happens if a.log.1 begins differently. NOTES.md says that only a file that was rotated since can be the copy, and "If there's none … a loss is logged".
- Seen: `last year` (8 to 18) and `new` (18 to 22). If the old file had been shipped, its lines come again under new offsets, so the collector can't tell that they're repeats. That happens when following too.

**8. Of two rotated files with the same time, the later is lost if their names count up.** Times tie on a file system that keeps whole seconds. I set them by hand, since this one gave no ties.
- Input: a.log has `one⏎`, from 12:00:00. Run. Rename it to a.log.1799318847. Then a.log.1799318848 has `two⏎`, also from 12:00:00, and a.log has `three⏎`. Run again.
- Right: `two` and `three`, as it ships if the names are a.log.2 and a.log.1. See rule 4, and README.md, where an earlier date counts as older. None of its limits covers plain files that tie.
- Seen: only `three`. It's the same with dates such as a.log.20270107120000, and with a-9.log and a-10.log for `"rotated": "a-*.log"`, though a-8.log and a-9.log work.
- If both are unread, they come in the wrong order: a.log.20270106 was shipped before a.log.20270105.

**9. A file that isn't in the config is shipped as the source's own.** It has to begin with all that had been read, and be given the log's inode, which ext4 did on each of three tries.
- Input: a.log has `started⏎`. Run. Then `mv a.log a.log.1; xz a.log.1`. Another service creates other.log with `started⏎other service⏎`, and then a new a.log gets `mine⏎`. Run again.
- Right: only `mine`. Nobody asked for other.log to be sent anywhere, and it was never this source's file.
- Seen: `other service` (8 to 22) and `mine`, both under source `a`. After a plain `rm a.log`, an indented line of other.log came with `continued` set, which puts two services' lines in one entry.

**10. A color inside a private value's brackets wipes out the rest of the entry.**
- Input: `login token=[ESC[32m'x'ESC[39m] user=ann⏎  at f⏎`. Node prints any private array or object like that when its colors are on.
- Right: `login token=*** user=ann⏎  at f`, as it ships without the colors. The value's bracket is closed, and README.md says that the value ends there if white space comes next.
- Seen: `login token=***`. With Node's output for `{token: ["x"], user: "ann", error: new Error("disk full")}`, the user, the error and its whole stack trace were gone.

**11. An old file that may not be opened stops its source at a truncation, until someone removes it or changes its mode.** I ran these without root's right to ignore modes.
- Input: a.log.9 is years old and has mode 000, and a.log has `one⏎`. Run, as a new source, which ships `one`. Then `echo two > a.log`, and run again.
- Right: `two`, with a loss logged. NOTES.md says that if no copy is found, "the next file is read from its start". a.log.9 is from before the source began, so it's neither a copy nor ever to be shipped.
- Seen: nothing shipped, `"logs/a.log.9": access is denied`, and exit 1, in that run and the next. An old a.log.9.gz does the same.

**12. Many sources in one folder take minutes and gigabytes to start.**
- Input: 1,000 sources in one folder, as on a syslog server with a file for each host. Each has 30 old gzipped files and one new line. Run, add a line to each, and run again.
- Right: about a second. With a folder for each source, the same runs took 0.6 s and 0.9 s, in 23 MB.
- Seen: 38 s in 1.2 GB, and then 199 s in 2.4 GB. With 300 sources, the second run took 15 s.

**13. A whole `.gz` is passed over as damaged if it's reached by an absolute link, even inside the folder.**
- Input: after a run on a.log, rename it to a.log.2. Then `echo two | gzip > old/x.gz; ln -s "$PWD/old/x.gz" a.log.1.gz; echo three > a.log`, and run again.
- Right: `two` and `three`, as it ships with a relative link, or an absolute one to a plain file. NOTES.md counts a link as damaged only if it leads nowhere or out of the folder.
- Seen: only `three`, and `passed over a.log.1.gz, which is damaged`.

### For the owner to decide

I saw each of these too. They follow from README.md or NOTES.md, but could hurt a user.

Secrets that are shipped:
- All but the first line of a long key that Node's `console.log` prints, since it writes `token: 'line 1\n' +⏎    'line 2'`. Python's `pprint` form, `'token': 'aaa '⏎   'bbb'`, leaks in the same way.
- The later words of a value whose quotes are doubled, as CSV and SQL do: `""password"":""my, very secret""` and `password=''my secret''`.
- The rest of `token=<Token abc>`, of `password="""a "b" c"""`, and of a typed value with a color between its name and its bracket.
- All of `password[]=s3` and `user%5Bpassword%5D=s3`.
- `password=x`, if the config lists `"password "` or `"password="`. It starts with no warning.

Lines that are lost or misplaced:
- After a gap, indented lines come with `continued` set. So if `ERROR A⏎  at a⏎` was shipped and a `.xz` is passed over, another error's `  at b2` is added to A's trace. Only the gap is logged.
- An unread a.log.1.zip, a.log.2027-01-06T12 or a.log.2027-01-06_12:00:00 is skipped with nothing logged. If `rotated` matches a `.zip`, its packed bytes are shipped as text.
- A job that rewrites its log with the same text, as `echo backup ok > a.log` does, has only its first run shipped. Nothing is logged.
- If a log is removed with unread lines, runs exit with 0 and log nothing until a new file has bytes.
- An apostrophe in a value's brackets, as in `token=Token(name=O'Brien)`, hides the rest of the entry. So does `password=\"abc\"`.

Shipping that's held up or repeated:
- A file that may not be opened holds up its source even if it has been shipped in full, or is just a backup of the current file, such as a.log.20270107. That's logged.
- Moving the folder with `cp -a`, as to a new disk, logs a loss and ships the current file again under new offsets.

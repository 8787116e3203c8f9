# logship

Follows several log files at once, joins their lines into whole entries, masks private fields, folds repeats into a count and POSTs batches to a collector. After a restart it carries on from its saved positions.

## Running it

    stet build -o tmp/logship
    python3 example/collector.py &
    tmp/logship example/config.json --collector http://127.0.0.1:9880 --state tmp/state --once

With `--once` it ships what the files hold and exits: with 0 if all of it was confirmed and the positions were saved, 1 if not, and 2 if it couldn't start. Otherwise it follows the files until SIGTERM or Ctrl-C. If `COLLECTOR_TOKEN` is set, it's sent as a bearer token, which needs https or a local address.

## The config

See [example/config.json](example/config.json).

| Setting | Default | Meaning |
|-|-|-|
| `private_fields` | required | The names whose values are masked |
| `sources` | required | Each has a `name`, a `folder` and a `file` in it, and may have `rules` and `quiet_ms` |
| `batch_entries` | 500 | The most entries in a batch |
| `batch_bytes` | 262144 | The most text in a batch of several entries. A longer entry is sent in parts |
| `batch_wait_ms` | 1000 | How long a batch waits to fill |
| `fold_ms` | 10000 | How long a run of repeats is counted before it's sent |

| In a source | Default | Meaning |
|-|-|-|
| `quiet_ms` | 2000 | The silence that closes an entry |
| `rules.continues` | `[" ", "\t"]` | A line that begins with one of these continues the entry, as an empty line does |
| `rules.starts` | `[]` | If there are any, a line that begins with none of them continues it too |
| `rules.backslash` | `false` | Whether a line that ends in `\` is joined to the next |
| `rules.tag` | `""` | In a file that sources share, what this one's lines begin with. It's removed |

In `continues` and `starts`, `%d` is a digit, `%a` is a letter and `%%` is a percent sign.

Sources may have separate files, or share one. In a shared file, every line has to be written whole and begin with its source's tag. A line with no known tag isn't shipped.

## What's masked

A name matches in either case of ASCII letters, and at the end of a longer name, so `password` covers `DB_PASSWORD`. It has to be followed by `=` or `:`, so `--password x` and XML elements aren't fields.

| Written as | `***` replaces |
|-|-|
| `name=value` | Everything up to white space |
| `name: value` | The rest of the line, or of the entry if the value begins on the next line |
| `"name": value` | Everything up to a comma, a `}` or the line's end |
| Any of those, with a value in quotes or brackets | The whole value, even over several lines of its entry |
| Any of those, with a typed value such as `Token(…)` or `b'…'` | The whole value in the same way, and what follows it, as far as the first three rows say |

A typed value begins with a type's name and then `(`, `[` or `{`, or with `b` or `u`, in either case, and then a quote. A type's name is an ASCII letter, then any ASCII letters, digits, `_`, `.`, `:` or `$`. If a colon follows the field's name, one space may come before the bracket, as in `token: Token {`. So `Login(token=Token(id=3, value='s3cret'), user='ann')` is shipped as `Login(token=*** user='ann')`.

Nothing else before a bracket or a quote makes a value longer. `token=abc (expired)` gives `token=*** (expired)`, and `token=Token {…}`, `token=Box<T>(…)`, `token=new Token(…)` and `token=r'…'` are masked only up to their first white space.

A value whose quote or bracket is never closed ends with its entry, and no value reaches into the next entry. So a source's rules have to count every line of a multiline secret as a continuation, or the rest of it is shipped unmasked.

## Rotated and compressed files

A source finishes a file that's been rotated, and then reads any later ones in order. Compressed files aren't read. When a source moves on from one file to another, it writes a line to standard error for each one that it passes over, and carries on with no change to its exit code:

    logship: api: passed over api.log.1.gz, which is compressed, so its lines aren't shipped

That's a file with a rotated name of the log and then `.gz`, `.bz2`, `.xz` or `.zst`. **This goes by modification times:** the file has to be later than the one being left, and no later than the next. So compressing a file that's been read logs nothing if it keeps its time. If it's given a later time, or is still being compressed, it may be named although it was read. If a file's time is moved outside that span, it isn't named.

## What the collector gets

    {"entries":[{"source":"api","start":190,"end":235,"count":3,"continued":false,"text":"retrying"}]}

A 2xx response confirms a batch. Otherwise it's sent again with the same `Idempotency-Key` header. Nothing is ever dropped, so a batch that the collector always refuses holds up every source until it's accepted. `start` and `end` are byte offsets, which count on through a source's rotated files. After a crash, the latest entries may come again, and `start` then goes back.

If an entry goes on after a silence, or is very long, the rest comes with `continued` set. Add its text to the end of that source's last entry.

## What's proved

- **Sources stay apart.** A line is classified as a source's only if it has that source's tag, and two tags that may share a file never take the same line.
- **Masking doesn't depend on reads.** However a text is split, the masker lets out no byte of a quoted value, or of an unquoted one that begins with a letter or a digit, up to its first white space, comma or `}`. Nor does it let out any of a `b'…'` or `u'…'` string up to its closing quote, or of a value such as `Token(…)` up to its first closing bracket. The rest of those, `Token {` with its space and the other forms are only tested, and so is keeping the masker going across pauses, rotations and restarts.
- **Positions stay behind.** A source's resume point never passes an entry that it's still joining or counting, and its safe position never passes one that's waiting for confirmation. That a reader hands these over in order is checked on every call. Writing them to disk and finding the file again are only tested.
- **Nothing leaves unconfirmed.** A batch holds each source's oldest waiting entries in order, and they're forgotten only after its request has succeeded. The request's body is only tested.
- **Folding is exact.** Unfolding the runs gives back the same texts in the same order.

The rest is tested: where a typed value ends, against a model; joining against a model with generated reads, pauses and restarts; naming compressed files, on generated folders; the whole program in simulation, with crashes, power cuts and a failing collector; and the built program with real signals, rotations and large inputs.

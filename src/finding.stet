// Finds the marked file again, after it has been renamed, copied or gzipped.
part of tail

// Looks for the marked file, and then for a rotated copy of it. It may have any name but another
// log's. Any new file can be given its inode once it's removed, and many begin alike, so if the
// mark has only a beginning, the name has to be like the log's too.
fn Tail.find_marked(edit self, mark: Mark) -> State {
  named = @files.in_order().filter(file => file.stat.inode == mark.inode)
  strays = @files.strays(mark.inode, @all_logs).filter(file => {
    not mark.has_only_beginning() or file.name.starts_with(@files.names.file)
  })

  same = (named + strays).map(file => LogFile { ..file, is_gzipped: mark.is_gzipped() })
  found = @first_match(mark, same)

  // Gzipping frees the inode too. A later file that has it may even begin with all of the old text.
  is_doubtful = found is :open(:plain(file))
    and @copies_made_by(mark, file.stat().modified).any(other => other.is_gzipped)
  if found is :lost or is_doubtful { @find_copy(mark) } else { found }
}

// It prefers the first copy that was made after the mark. Many files begin alike, so if the mark
// has only a beginning, that has to be the first file of any kind that was rotated since, or else
// seem to have been given a later time when it was gzipped.
fn Tail.find_copy(edit self, saved: Mark) -> State {
  rotated = @files.rotated()
  @opener.note(rotated)
  mark = saved.with_copies(rotated, @files, edit @opener)
  newer = rotated.filter(file => mark.may_precede(file))
  if mark.has_only_beginning() and @is_first_unreadable(mark, newer) { return :lost }
  finished = rotated.filter(file => mark.has_finished(file))
  for place, file in newer {
    if not mark.has_only_beginning() or @may_be_first(mark, file, newer[..place], finished) {
      if @opener.open(@files, file, mark.fingerprint()) is some(found) { return :open(found) }
    }
  }

  // Of the files from before the mark, only the latest is worth unpacking.
  latest = rotated.last_where(file => file.stat.modified < mark.modified)
  older = rotated.filter(file => {
    not mark.may_precede(file)
      and (not file.is_gzipped or file.stat.modified >= mark.modified or file == latest)
  })

  @first_match(mark, older.reversed())
}

fn Tail.is_first_unreadable(edit self, mark: Mark, newer: [LogFile]) -> Bool {
  search = @first_with_text(newer)
  times = (search.damaged + @files.compressed()).map(file => file.stat.modified)
  times.any(
    time => time >= mark.modified and (search.found is not some(file) or time < file.stat.modified)
  )
}

// Whether this may be the first file that was rotated since the mark, with those ahead of it by
// time.
fn Tail.may_be_first(
  edit self,
  mark: Mark,
  file: LogFile,
  ahead: [LogFile],
  finished: [LogFile],
) -> Bool {
  if not file.is_gzipped { return not @have_text(ahead) }
  is_first_by_name = ahead.all(other => {
    @files.is_named_before(file, other)
      or finished.any(earlier => @files.is_named_before(other, earlier))
      or not @have_text([other])
      or @is_previous(mark, other)
  })

  is_first_by_name or @opener.fingerprint(@files, file) == mark.fingerprint()
}

// A late write makes the previous file newer than the mark.
fn Tail.is_previous(edit self, mark: Mark, file: LogFile) -> Bool {
  mark.previous_text() is some(text) and @opener.open(@files, file, text) is not none
}

fn Tail.first_match(edit self, mark: Mark, files: [LogFile]) -> State {
  for file in files {
    if @opener.open(@files, file, mark.fingerprint()) is some(found) { return :open(found) }
  }

  :lost
}

// A file that's truncated may get the marked bytes again, as from a banner or a repeated line. All
// that shows it is a new copy which goes on differently.
fn Tail.leave_if_refilled(edit self) {
  :open(:plain(file)) = @state else return
  mark = @mark else panic("an open file has a mark")
  modified = file.stat().modified
  if modified == mark.modified { return }
  is_refilled = @copies_made_by(mark, modified).any(other => {
    @opener.fingerprint(@files, other) is some(text) and not @begins_with(text)
  })

  if is_refilled { @state = @find_copy(mark) }
}

// Returns the rotated files that have the marked bytes, and were made between the mark and this
// time.
fn Tail.copies_made_by(edit self, mark: Mark, time: FileTime) -> List<LogFile> {
  rotated = @files.rotated()
  @opener.note(rotated)
  found = rotated.filter(file => {
    mark.may_precede(file)
      and file.stat.modified <= time
      and @opener.open(@files, file, mark.fingerprint()) is not none
  })

  if not found.any(file => file.is_gzipped) { return found }
  latest = mark.with_copies(rotated, @files, edit @opener)
  found.filter(file => not latest.has_finished(file))
}

// Finds the open file in the list, or else what it became when it was gzipped or unpacked.
fn Tail.own_file(edit self, mark: Mark, listed: [LogFile]) -> LogFile? {
  if @state is not :open(_) { return none }
  listed.first_where(file => file.stat.inode == mark.inode) else listed.first_where(file => {
    file.stat.modified >= mark.turn_time()
      and (file.is_gzipped or (mark.is_gzipped() and file.stat.modified == mark.modified))
      and file.name != @files.names.file
      and not mark.has_finished(file)
      and @opener.fingerprint(@files, file) is some(text)
      and @is_own_text(mark, text, file.stat.modified)
  })
}

// A service may go on writing to a file after it has been gzipped and removed.
fn Tail.is_own_text(self, mark: Mark, text: Fingerprint, modified: FileTime) -> Bool {
  text == mark.fingerprint()
    or (text.text_size > 0 and modified <= mark.modified and @begins_with(text))
}

fn Tail.begins_with(self, text: Fingerprint) -> Bool {
  @state is :open(:plain(file)) and contents.begins_with(file, text)
}

// The file that `--record` names. It's made before the game, and others may do anything with it or
// its name until the game ends.
import io

// The file is kept open, so that no other can be given its inode and pass for it.
pub type RecordFile { path: Path, file: io.File, as_made: io.Stat }

// Makes the file, empty. It fails if anything has the name.
pub fn RecordFile.new(path: Path) -> RecordFile {
  file = io.create_new(path, none)
  RecordFile { path, as_made: file.stat(), file }
}

// Saves the recording, or removes the file if there's none. Whatever else has taken the name is
// left alone, and a recording then fails to be saved.
pub fn RecordFile.keep(self, recording: Text?) {
  is_untouched = @as_made.size == 0 and @is_still(@as_made)
  match recording {
    some(text) => if is_untouched { @fill(text) } else { io.save_new(@path, text) }
    none => if is_untouched { io.remove(@path) }
  }
}

// Whether the name leads straight to a file with this identity, size and time of last change.
fn RecordFile.is_still(self, stat: io.Stat) -> Bool {
  found = io.stat_no_follow(@path) catch io.Error { reason: :not_folder, .. } { none }
  found == stat
}

// This writes through the open file, since a save by name would replace one that had just taken it.
fn RecordFile.fill(self, text: Str) {
  var written: io.Stat? = none
  {
    @file.add(text)
    written = @file.stat()
    @file.sync()
    io.sync_parent(@path)
  } catch e {
    @discard(written) catch _ {}  // `e` is the failure to report.
    fail e
  }
}

// Removes a recording that may be incomplete. If the write itself failed, it has no Stat yet.
fn RecordFile.discard(self, written: io.Stat?) {
  if @is_still(written else @file.stat()) { io.remove(@path) }
}

// Keeps a shift in a file. Every write replaces the whole file at once, and never replaces what
// somebody else has put there.
import file_changes { Snapshot }
import io
import json
import tasks
import ./flaw { Flaw }
import ./shift { SavedShift, Shift }

pub type SaveFile {
  path: Path,
  // What the last save wrote, or failed to.
  latest: SavedShift,
  // What this game last read or wrote. It's none until a new shift's file has been made.
  own: List<u8>?,
  // The writes that have failed since, but may have replaced the file all the same.
  in_doubt: List<List<u8>> = [],
  pub readonly status: Status = :saved,
}
  // A game never takes what it finds in the file for its own, only what it tried to save there.
  claim every method except [write] {
    every bytes: List<u8> {
      if @may_replace(bytes) {
        (old self).may_replace(bytes) or bytes == json.encode(@latest).bytes
      }
    }
  }

spec fn SaveFile.may_replace(self, bytes: [u8]) -> Bool { @own == bytes or @in_doubt.has(bytes) }

// How the last save went.
pub type Status = saved | failed | file_changed

// Why a file that could be read isn't used.
pub type UnusableSave = not_a_save(json.Error) | forbidden(Flaw) | other_seed(saved: Int)

// Resumes the shift in a file, which has to be on `seed` if that's given. Returns none if there's
// no file.
pub fn resume(path: Path, seed: Int?) -> (Shift, SaveFile)? {
  // Whether it's refused or not, the file is never given anything but the bytes that it had.
  claim before SaveFile.write(file, written) {
    last io.read returned had and written == had and file.own == had and file.in_doubt.is_empty()
  }

  claim if fails UnusableSave(_) { SaveFile.write never called }

  found = try io.stat(path)
  if found.kind is :folder { fail io.error(path, :is_folder) }

  // Reading a pipe or a device might never end.
  if found.kind is not :file { fail io.error(path, :not_file) }

  contents = io.read(path)
  saved = json.decode_saved<SavedShift>(contents) catch e { fail UnusableSave.not_a_save(e) }
  shift = Shift.resume(saved) catch flaw { fail UnusableSave.forbidden(flaw) }
  if seed is some(wanted) and wanted != shift.seed { fail UnusableSave.other_seed(shift.seed) }

  // This finds out now if it can't be written.
  var file = SaveFile { path, latest: saved, own: contents }
  file.write(contents)
  (shift, file)
}

pub fn begin(path: Path, seed: Int) -> (Shift, SaveFile) {
  claim before SaveFile.write(file, _) { file.own is none and file.in_doubt.is_empty() }

  shift = Shift.new(seed)
  var file = SaveFile { path, latest: shift.saved(), own: none }
  file.save() catch e {
    file.settle_doubt()  // A shift can't start while it's in doubt.

    // If only the last sync failed, the file has been made, so it's too late to refuse it.
    if file.own is none { fail e }
  }

  (shift, file)
}

// Returns whether there's a file with just these bytes. It never reads a pipe, or a huge file.
fn holds(path: Path, contents: [u8]) -> Bool {
  found = io.stat(path) else return false
  found.kind is :file and found.size == contents.size and io.read(path) == contents
}

// How long a key waits for its save. Another game may have been stopped while it had its turn.
const time_to_save = 5s

// Saves the shift if it has changed. Play goes on if that fails, and `status` says so.
pub fn SaveFile.keep(edit self, shift: Shift) {
  saved = shift.saved()
  if saved == @latest { return }
  @latest = saved
  tasks.limit_waits(time_to_save, () => @save()) catch _ {}
}

// Tries the last save again, if it failed.
pub fn SaveFile.retry(edit self) {
  if @status is not :saved { @save() }
}

// Writes `latest`, and records how that went.
fn SaveFile.save(edit self) {
  @write(json.encode(@latest)) catch e {
    @status = if e.reason is :changed { :file_changed } else { :failed }
    fail e
  }

  @status = :saved
}

// Replaces the file if it's missing or holds this game's own bytes, and otherwise fails with
// `changed`. Games take turns to look and replace, so that only one of two can succeed.
fn SaveFile.write(edit self, contents: [u8]) {
  claim never uses files except [files.read, Snapshot.replace_if_unchanged]
  claim before Snapshot.replace_if_unchanged(expected, path, written, _) {
    path == old @path
      and written == contents
      and if expected.bytes is some(had) { (old self).may_replace(had) }
  }

  claim every bytes: List<u8> {
    if @may_replace(bytes) { (old self).may_replace(bytes) or bytes == contents }
  }

  claim if succeeds { @own == contents and @in_doubt.is_empty() }

  expected = Snapshot { bytes: @find_own_bytes() }
  if expected.bytes is none and io.stat(@path) is not none { fail io.error(@path, :changed) }
  expected.replace_if_unchanged(@path, contents) catch e {
    if e.reason is not :changed {
      @in_doubt.push(contents)
      @settle_doubt() catch _ {}
    }

    fail e
  }

  (@own, @in_doubt) = (contents, [])
}

// Returns what the file holds, if this game may have put it there.
fn SaveFile.find_own_bytes(self) -> List<u8>? {
  if @own is some(bytes) and holds(@path, bytes) { return bytes }
  @in_doubt.first_where(bytes => holds(@path, bytes))
}

// Looks at whether the last write in doubt replaced the file. If it can't, the doubt remains.
fn SaveFile.settle_doubt(edit self) {
  has_replaced = holds(@path, @in_doubt.last() else return)
  written = @in_doubt.pop()
  if has_replaced { (@own, @in_doubt) = (written, []) }
}

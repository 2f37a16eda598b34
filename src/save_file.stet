// Keeps a shift in a file. Every write replaces the whole file at once.
import io
import json
import ./app { Flaw }
import ./shift { SavedShift, Shift }

pub type SaveFile {
  path: Path,
  // What the last save wrote, or failed to.
  latest: SavedShift,
  pub readonly is_saved: Bool,
}

// Why a file that could be read isn't used.
pub type Refusal = not_a_save(json.Error) | forbidden(Flaw) | other_seed(saved: Int)

// Resumes the shift in a file, which has to be on `seed` if that's given. Returns none if there's
// no file.
pub fn resume(path: Path, seed: Int?) -> (Shift, SaveFile)? {
  // Whether it's refused or not, the file is never given anything but the bytes that it had.
  claim before io.save(_, written, _) { last io.read returned had and written == had }
  claim if fails Refusal(_) { io.save never called }

  // Reading a pipe or a device might never end.
  found = try io.stat(path)
  if found.kind is not :file { fail io.error(path, :not_file) }

  contents = io.read(path)
  saved = json.decode_saved<SavedShift>(contents) catch e { fail Refusal.not_a_save(e) }
  shift = Shift.resume(saved) catch flaw { fail Refusal.forbidden(flaw) }
  if seed is some(wanted) and wanted != shift.seed { fail Refusal.other_seed(shift.seed) }

  // This finds out now if it can't be written. A save that fails may still have replaced the file.
  io.save(path, contents)
  (shift, SaveFile { path, latest: saved, is_saved: true })
}

pub fn begin(path: Path, seed: Int) -> (Shift, SaveFile) {
  shift = Shift.new(seed)
  var file = SaveFile { path, latest: shift.saved(), is_saved: false }
  file.flush() catch e {
    // If only the last sync failed, the file has been made, so it's too late to refuse it.
    if not holds(path, json.encode(file.latest)) { fail e }
  }

  (shift, file)
}

// Returns whether there's a file with just these bytes. It never reads a pipe, or a huge file.
fn holds(path: Path, contents: [u8]) -> Bool {
  found = io.stat(path) else return false
  found.kind is :file and found.size == contents.size and io.read(path) == contents
}

// Saves the shift if it has changed. Play goes on if that fails, and `is_saved` says so.
pub fn SaveFile.keep(edit self, shift: Shift) {
  saved = shift.saved()
  if saved == @latest { return }
  (@latest, @is_saved) = (saved, false)
  @flush() catch _ {}
}

// Writes the latest change, unless that has been done.
pub fn SaveFile.flush(edit self) {
  if @is_saved { return }
  io.save(@path, json.encode(@latest))
  @is_saved = true
}

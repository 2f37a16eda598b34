import file_details
import system { FakeDisk }
import ./samples { game_in }
import ./app

with Fs, Disk, FileInfo, FileControl = FakeDisk.new()

fn shift_on_disk() -> Shift { (resume("save", none) else panic("there's no file")).0 }

// Later versions have to read this too.
const sample = `
  {"seed":1,"earlier_best":12,"paid":[{"hints":1,"tries":2}],"game":{
  "snips":[1,0,0,0,0,0,0,0,0],"day":1,"selected":"top","hinted":["top"],
  "tried":[[1,0,0,0,0,0,0,0,0]],"seen":[[1,0,0,0,0,0,0,0,0]]}}
  `

test "a save is read, and left as it was until something changes" {
  Fs.write_file("save", sample)
  (shift, opened) = resume("save", each(none, 1)) else panic("there's no file")
  expect shift.takings() == 17 and shift.best() == 12
  expect game_in(shift).number == 2 and game_in(shift).tally().tip() == 18
  var file = opened
  file.keep(shift)
  expect file.status is :saved and io.read_text("save") == sample
}

test "a save on another seed is refused" {
  Fs.write_file("save", sample)
  expect resume("save", 2) fails UnusableSave.other_seed(1)
}

test "no part of a save is taken for the whole" {
  for size in 0..sample.size {
    Fs.write_file("save", sample.first_bytes(size))
    expect resume("save", none) fails UnusableSave.not_a_save(_)
  }
}

test "a save with a field missing, unknown, repeated or out of range is refused" {
  (from, to) = each(
    (`"earlier_best":12,`, ""),
    (`"hinted":["top"],`, ""),
    (`"seed":1`, `"seed":1,"takings":120`),
    (`"seed":1`, `"seed":1,"seed":2`),
    (`"earlier_best":12`, `"earlier_best":121`),
    (`"earlier_best":12`, `"earlier_best":5`),
    (`"hints":1`, `"hints":10`),
    (`"hints":1`, `"hints":-1`),
    (`"tries":2`, `"tries":-1`),
    (`"snips":[1,`, `"snips":[-1,`),
    (`"snips":[1,`, `"snips":[`),
    (`"day":1`, `"day":43`),
    (`"day":1`, `"day":-1`),
    (`"selected":"top"`, `"selected":"beard"`),
    (`["top"]`, `["top","top"]`),
    (`]]}}`, `]]}}x`),
  )
  damaged = sample.replace(from, to)
  Fs.write_file("save", damaged)
  expect resume("save", none) fails UnusableSave.not_a_save(_)
  expect io.read_text("save") == damaged
}

test "a file that can't be written is refused, whichever step of the save fails" {
  step = each(0..6)
  Fs.write_file("save", sample)
  Fs.failing_changes = [step]

  // Step 1 only copies the file's permissions, and a save goes on without them.
  if step == 1 {
    expect resume("save", none) succeeds
  } else {
    expect resume("save", none) fails io.Error { .. }
  }

  expect io.read_text("save") == sample
}

test "a new shift is refused just when its file wasn't made" {
  Fs.failing_changes = [each(0..5)]
  (_, file) = begin("save", 1) catch _ {
    expect io.list_names(".").is_empty()
    return
  }

  expect file.status is :failed and shift_on_disk() == Shift.new(1)
}

test "a new shift is refused just when its file wasn't made, even if the disk fails twice" {
  set_time_limit(120s)
  run_as_written()
  Fs.failing_calls = [each(0..40), each(0..8)]
  _ = begin("save", 1) catch _ {
    expect not Fs.files.has("save")
    return
  }

  Fs.failing_calls = []
  expect shift_on_disk() == Shift.new(1)
}

test "whatever its name leads to and whatever fails, a shift only starts if its file holds it" {
  Fs.write_file("folder/save", sample)
  (target, is_usable) = each(
    ("folder/save", true),
    ("folder/new", true),
    ("folder", false),
    ("nowhere/save", false),
    ("folder/save/under", false),
  )
  ending = each("", "/", "/.")
  var path = system.any_path(target + ending)
  for link in 0..each(0..3) {
    name = system.any_path("link{link}")
    file_details.make_symlink(path, name)
    path = name
  }

  before = copy Fs.files
  failing_step = each(none, 0, 1, 2, 3, 4, 5, 6)
  if failing_step is some(step) { Fs.failing_changes = [step] }
  (shift, _) = (resume(path, none) else begin(path, 2)) catch _ {
    expect Fs.files == before
    expect not (is_usable and ending == "" and failing_step is none)
    return
  }

  expect json.decode_saved<SavedShift>(io.read(path)) == shift.saved()
}

test "a failed save leaves the last one, and any later change is saved, even one that undoes it" {
  var (shift, file) = begin("save", 1)
  Fs.free_bytes = 0
  shift.make(:snip)
  file.keep(shift)
  Fs.free_bytes = 1_000_000
  expect file.status is :failed and shift_on_disk() == Shift.new(1)

  shift.make(each(app.Move.snip, :take_back_snip))
  file.keep(shift)
  expect file.status is :saved and shift_on_disk() == shift
}

test "a disk that fails at any call, and again soon after, isn't taken for another writer" {
  set_time_limit(120s)
  var (shift, file) = begin("save", 1)
  Fs.failing_calls = [each(0..40), each(0..4)]
  shift.make(:snip)
  file.keep(shift)
  Fs.failing_calls = []
  expect file.status is not :file_changed

  shift.make(:snip)
  file.keep(shift)
  expect file.status is :saved and shift_on_disk() == shift
}

test "a folder, a pipe or an empty file in the save's place counts as a change, and stays" {
  var (shift, file) = begin("save", 1)
  io.remove("save")
  match each(0..3) {
    0 => io.make_folders("save")
    1 => file_details.make_pipe("save", 0x180)
    else => Fs.write_file("save", "")
  }

  before = io.stat("save")
  shift.make(:snip)
  file.keep(shift)
  expect file.status is :file_changed and io.stat("save") == before
}

test "a power cut as a tip is paid leaves it unpaid or paid once" {
  var (shift, file) = begin("save", 1)
  samples.delight(edit shift)
  file.keep(shift)
  before = copy shift

  Disk.power_loss_after = each(0..7)
  shift.make(:call_next)
  file.keep(shift)
  Disk.restart(each(0..4))
  found = shift_on_disk()
  expect found == shift or (found == before and file.status is :failed)
}

test "a named pipe is refused, and isn't waited for" {
  file_details.make_pipe("save", 0x180)
  expect resume("save", none) fails io.Error { reason: :not_file, .. }
}

type Player = Int where 0 <= it < 2
type DiskStep = Int where 0 <= it < 8

// All that can happen to a file that two games share.
type Event =
  | play(Player, snips: Bool)
  | play_on_failing_disk(Player, snips: Bool, DiskStep)
  | restart(Player)
  | write_notes
  | remove_file

type Events = List<Event> where it.size <= 20

// `last_seen` is what the game last read or wrote, going by the disk.
type Game { shift: Shift, file: SaveFile, last_seen: List<u8>? }

fn on_disk() -> List<u8>? { Fs.files.get("save") }

fn start_game() -> Game {
  (shift, file) = resume("save", none) else begin("save", 1)
  Game { shift, file, last_seen: on_disk() }
}

// There are few moves, so that the two games often want to save the same thing.
fn Game.play(edit self, snips: Bool, failing_steps: List<Int> = []) {
  is_uncut = game_in(@shift).haircut.snips_of(:fringe) == 0
  @shift.make(if snips or is_uncut { :snip } else { :take_back_snip })
  if @shift.saved() == @file.latest { return }

  before = on_disk()
  Fs.failing_changes = failing_steps
  @file.keep(@shift)
  Fs.failing_changes = []

  if before is not none and before != @last_seen {
    expect on_disk() == before and @file.status is :file_changed
    return
  }

  expect @file.status is :saved or (@file.status is :failed and not failing_steps.is_empty())
  if @file.status is :saved or on_disk() != before {
    expect on_disk() == json.encode(@shift.saved()).bytes
    @last_seen = on_disk()
  }
}

test "a game saves just when the file is missing, or is as it last read or wrote it" (
  events: Events,
) {
  set_time_limit(120s)
  var games: List<Game> = [start_game(), start_game()]
  for event in events {
    match event {
      :play(player, snips) => games[player].play(snips)
      :play_on_failing_disk(player, snips, step) => games[player].play(snips, [step])
      :restart(player) => if on_disk() != "my notes".bytes { games[player] = start_game() }
      :write_notes => Fs.write_file("save", "my notes")
      :remove_file => io.remove("save")
    }
  }
}

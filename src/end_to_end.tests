// These tests run the real main on a simulated machine, which has a disk.
import file_details
import json
import sim
import extra/tui
import server/scenarios {
  HostProcess, becomes_true, main_host, read_file, remove_file, run_command, set_disk_fault,
  start_command, wait, write_file,
}
import ./customer { Customer }
import ./main
import ./samples
import ./shift { Shift }
import ./typing { down, escape, keys_for_solution, left, right }

with scenarios

fn on_machine(scene: fn()) { scenarios.run(main.main, autostart: false, scene) }

fn screen(game: HostProcess) -> Text {
  var pane = tui.Pane.new(80, 24, 0)
  _ = pane.push(game.terminal_output().bytes)
  pane.frame(0).text()
}

// Types these keys, and returns the screen once the game is idle.
fn press(game: HostProcess, keys: Str) -> Text {
  game.type_text(keys)
  wait(1s + 20ms * keys.size)  // Each key may be saved, which takes the simulated disk 16 ms.
  screen(game)
}

fn launch(arguments: Str) -> HostProcess {
  game = start_command(arguments, has_terminal: true)
  expect becomes_true(1s, () => screen(game).contains("q quit"))
  game
}

fn quit(game: HostProcess) {
  game.type_text("q")
  expect game.wait_for_exit(1s) == 0
}

// Returns the marks on the screen, from the top.
fn marks_in(text: Str) -> Text {
  text.words().filter(word => word.contains("✓") or word.contains("✗")).join(" ")
}

fn all_files() -> Map<Text, List<u8>> { main_host().edit_disk(disk => copy disk.files) }

fn make_link(name: Path, target: Path) {
  main_host().edit_disk(disk => with Fs, Disk, FileInfo, FileControl = edit disk {
    file_details.make_symlink(target, name) catch e { panic("{e}") }
  })
}

fn rename(from: Path, to: Path) {
  main_host().edit_disk(disk => with Fs, Disk, FileInfo, FileControl = edit disk {
    expect Fs.rename(:path(from), :path(to)) is :done
  })
}

// Delights a customer who has just come in on seed 1, with one try, and returns the screen.
fn delight(game: HostProcess, number: Int) -> Text {
  customer = Customer.new(1, number)
  press(game, keys_for_solution(customer) + "\r\r".repeat(customer.bookings.size))
}

fn serve(game: HostProcess, number: Int) {
  _ = delight(game, number)
  _ = press(game, "n")
}

fn expect_refusal(arguments: Str, exit_code: Int, reason: Str) {
  before = all_files()
  refused = run_command(arguments)
  expect refused.exit_code == exit_code and refused.stderr.contains(reason) and refused.stdout == ""
  expect not refused.stderr.contains("terminal")
  expect not run_command(arguments, has_terminal: true).stdout.contains("\x1b")
  expect all_files() == before
}

test "README.md's first customer is delighted as it says" {
  on_machine(() => {
    game = launch("--seed 1")
    expect screen(game).contains("Priya:") and marks_in(press(game, "\r")) == "✗ ✗"
    cut = press(game, "r1{" ".repeat(11)}2{" ".repeat(5)}6{" ".repeat(11)}7{" ".repeat(5)}")
    expect cut.contains("mm     50 ") and marks_in(press(game, "\r")) == "✓ ✓"
    game.type_text("\r")
    expect becomes_true(5s, () => screen(game).contains("Perfect, every time!"))
    expect press(game, "n").contains("customer 2, seed 1")
  })
}

test "a free game writes nothing" {
  on_machine(() => {
    before = all_files()
    game = launch("--seed 1")
    expect press(game, "h {right}").contains("customer 1, seed 1")
    quit(game)
    expect all_files() == before
  })
}

test "a shift on a random seed is saved before any key" {
  on_machine(() => {
    game = launch("--shift save")
    first = screen(game)
    game.signal(:kill)
    expect first.contains("customer 1 of 6") and read_file("save") is not none
    expect screen(launch("--shift save")) == first
  })
}

test "hints and tries aren't charged again after coming back" {
  on_machine(() => {
    game = launch("--seed 1 --shift save")
    expect press(game, "1hh2h").contains("0 tries, tip 16,")
    expect press(game, right).contains("1 try, tip 16,")
    expect press(game, "r ").contains("1 try, tip 16,")
    expect press(game, right).contains("2 tries, tip 15,")
    quit(game)
    expect press(launch("--shift save"), "ru{right}h").contains("2 tries, tip 15,")
  })
}

test "a game that's killed comes back with its day, haircut, hint and marks" {
  on_machine(() => {
    game = launch("--seed 1 --shift save")
    for at, snips in [13, 5, 9, 9, 4, 10, 11, 8, 9] {
      _ = press(game, "{at + 1}" + " ".repeat(snips))
    }

    expect screen(game).contains(" 30  50  50  50  50  50  50  50  50")
    before = press(game, "{right.repeat(30)}r1 h{right.repeat(7)}")
    game.signal(:kill)

    after = screen(launch(each("--shift save", "--seed 1 --shift save")))
    expect after == before and after.contains("2 tries, tip 17,") and after.contains("\nDay 7 ")
    expect after.contains("fringe: held down (cut to 30)") and after.contains("mm     41 ")
    expect marks_in(after) == "✗ ✓ (✗) (✓)"
  })
}

test "a save has just these bytes" {
  on_machine(() => {
    game = launch("--seed 1 --shift save")
    expect press(game, " {right}{right}r {right}3h").lines()[0].contains("2 tries, tip 17")
    expect read_file("save")
      == `{"seed":1,"earlier_best":0,"paid":[],"game":{`
        + `"snips":[2,0,0,0,0,0,0,0,0],"day":1,"selected":"top","hinted":["top"],`
        + `"tried":[[1,0,0,0,0,0,0,0,0],[2,0,0,0,0,0,0,0,0]],`
        + `"seen":[[2,0,0,0,0,0,0,0,0],[1,0,0,0,0,0,0,0,0]]}}`
  })
}

test "each day remembers the haircut that it was last seen with, also after coming back" {
  on_machine(() => {
    game = launch("--seed 1 --shift save")
    _ = press(game, right.repeat(30))
    expect marks_in(press(game, "r {right.repeat(7)}")) == "✗ ✗ (✓) (✓)"
    before = press(game, "ru")
    expect marks_in(before) == "(✗) (✗) ✓ ✓" and before.contains("2 tries, tip 19")
    quit(game)

    back = launch("--shift save")
    expect screen(back) == before
    again = press(back, right.repeat(7))
    expect marks_in(again) == "✗ ✗ ✓ ✓" and again.contains("2 tries, tip 19")
  })
}

test "the light costs nothing, and a shift comes back without it" {
  on_machine(() => {
    game = launch("--seed 1 --shift save")
    _ = press(game, "{right.repeat(7)}5")
    unlit = press(game, escape)
    lit = press(game, "4")
    expect not unlit.contains("/") and lit.contains("/") and lit.contains("1 try, tip 20,")
    quit(game)

    back = screen(launch("--shift save"))
    expect ["\nDay 7 ", "crown: falls", "1 try, tip 20,"].all(words => back.contains(words))
    expect not back.contains("/")
  })
}

test "Esc and the key after it both count, even if they arrive together" {
  on_machine(() => {
    game = launch("--seed 1 --shift save")
    expect press(game, "{right}5{escape}4").contains("crown: falls") and screen(game).contains("/")
    expect press(game, "{escape}{right}").contains("\nDay 2 ") and not screen(game).contains("/")
  })
}

test "the till stays through a double n and a restart, until s starts the next shift" {
  set_time_limit(120s)
  on_machine(() => {
    game = launch("--seed 1 --shift save")
    for number in 1..=5 { serve(game, number) }
    sixth = delight(game, 6)
    expect press(game, "s") == sixth

    till = press(game, "nnn")
    expect ["Total: 120 ", "Master barber", "Best: 120"].all(words => till.contains(words))
    quit(game)

    back = launch("--shift save")
    expect screen(back) == till
    expect press(back, "s").contains("takings 0  customer 1 of 6, seed 2")
      and screen(back).contains("Jules:")
  })
}

test "a refusal gives its reason, and changes and makes no file" {
  on_machine(() => {
    quit(launch("--seed 1 --shift save"))
    good = read_file("save") else panic("it wasn't saved")
    write_file("empty", "")
    write_file("hello", "hello")
    write_file("half", good.first_bytes(good.size / 2))
    write_file("short", good.replace(`"snips":[0`, `"snips":[16`))
    write_file("late", good.replace(`"day":0`, `"day":31`))
    write_file("folder/save", good)
    before = all_files()
    for (arguments, exit_code, reason) in [
      ("--seed 2 --shift save", 2, "which is on seed 1"),
      ("--customer 1 --shift save", 2, "--customer can't be used with --shift"),
      ("--customer 1 --shift new", 2, "--customer can't be used with --shift"),
      ("--shift empty", 1, "empty isn't a whole save"),
      ("--shift hello", 1, "hello isn't a whole save"),
      ("--shift half", 1, "half isn't a whole save"),
      ("--shift short", 1, "short holds a lock under 10 mm"),
      ("--shift late", 1, "late holds a day after the last occasion"),
      ("--shift folder", 1, `"folder": `),
      ("--shift nowhere/save", 1, `"nowhere/save": no such file or folder`),
    ] {
      expect_refusal(arguments, exit_code, reason)
    }

    set_disk_fault(:full)
    for name in ["save", "new"] {
      refused = run_command("--shift {name}")
      expect refused.exit_code == 1
        and refused.stderr.contains("\"{name}\": ")
        and all_files() == before
    }
  })
}

test "a link to a save is refused while its folder is away, and works once that's back" {
  set_time_limit(120s)
  on_machine(() => {
    main_host().edit_disk(disk => { disk.folders["stick"] = true })
    make_link("link", "stick/save")
    game = launch("--seed 1 --shift link")
    for number in 1..=6 { serve(game, number) }
    quit(game)

    rename("stick", "away")
    expect_refusal("--shift link", 1, `"link": `)
    rename("away", "stick")
    till = screen(launch("--shift link"))
    expect till.contains("Total: 120 of 120") and till.contains("Best: 120")
    expect all_files().has("stick/save") and not all_files().has("link")
  })
}

test "a good save's name is refused with a slash after it" {
  on_machine(() => {
    quit(launch("--seed 1 --shift save"))
    expect_refusal(each("--shift save/", "--seed 2 --shift save/"), 1, `"save/": `)
  })
}

test "a folder is called a folder, and a named pipe isn't" {
  on_machine(() => {
    main_host().edit_disk(disk => with Fs, Disk, FileInfo, FileControl = edit disk {
      Fs.folders["saves"] = true
      file_details.make_pipe("pipe", 0x180) catch e { panic("{e}") }
    })

    make_link("link", "saves")
    for name in ["saves", "saves/", "link"] {
      expect_refusal("--shift {name}", 1, "\"{name}\": it's a folder")
    }

    expect_refusal("--shift pipe", 1, `"pipe": it's a pipe`)
  })
}

test "play goes on if a save fails, and the screen says so until one succeeds" {
  on_machine(() => {
    game = launch("--seed 1 --shift save")
    set_disk_fault(:full)
    expect press(game, " ").contains("150 100") and screen(game).contains("Not saved")
    set_disk_fault(:ok)
    expect not press(game, " ").contains("Not saved")
    quit(game)
    expect screen(launch("--shift save")).contains("140 100")
  })
}

test "a save that failed is tried again on leaving" {
  on_machine(() => {
    game = launch("--seed 1 --shift save")
    set_disk_fault(:full)
    expect press(game, " ").contains("Not saved")
    has_room = each(true, false)
    if has_room { set_disk_fault(:ok) }
    if each(true, false) { quit(game) } else { game.signal(:term) }
    expect game.wait_for_exit(1s) is not none
    expect game.terminal_output().contains("the shift wasn't saved") == not has_room
    set_disk_fault(:ok)
    expect screen(launch("--shift save")).contains(if has_room { "150 100" } else { "160 100" })
  })
}

test "whatever fails as a customer is sent off, the tip is paid once" {
  set_time_limit(120s)
  on_machine(() => {
    var shift = Shift.new(1)
    samples.delight(edit shift, hints: 9)
    write_file("save", json.encode(shift.saved()))
    game = launch("--shift save")
    simulate(() => {
      game.type_text("n")
      wait(1s)
    })

    game.signal(:kill)
    expect press(launch("--shift save"), "n").contains("tip 20, takings 2  customer 2 of 6")
  })
}

const changed_notice = "Not saved: the file has changed"

test "a forgotten game doesn't save over another's shift, and says why" {
  on_machine(() => {
    (game, forgotten) = (launch("--seed 1 --shift save"), launch("--shift save"))
    serve(game, 1)
    expect not screen(game).contains("Not saved")
    kept = read_file("save")
    stale = press(forgotten, down)
    expect read_file("save") == kept
    expect stale.contains("forelock: falls") and stale.contains(changed_notice)
    expect not press(game, " ").contains("Not saved")

    quit(game)
    quit(forgotten)
    expect not game.terminal_output().contains("wasn't saved")
    expect forgotten.terminal_output().contains(`wasn't saved: save: the file has changed`)
    back = screen(launch("--shift save"))
    expect ["Jules:", "takings 20  customer 2 of 6", "mm    110 "].all(text => back.contains(text))
  })
}

test "notes that are put in the file during play stay, and a missing file is written afresh" {
  on_machine(() => {
    game = launch("--seed 1 --shift save")
    write_file("save", "my notes")
    expect press(game, " ").contains("150 100") and read_file("save") == "my notes"
    expect screen(game).contains(changed_notice)
    remove_file("save")
    expect not press(game, " ").contains("Not saved") and not screen(game).contains("changed")
    quit(game)
    expect screen(launch("--shift save")).contains("140 100")
  })
}

test "the last row says how the latest save went, and not an earlier one" {
  on_machine(() => {
    main_host().edit_disk(disk => { disk.folders["folder"] = true })
    game = launch("--seed 1 --shift folder/save")
    write_file("folder/save", "my notes")
    expect press(game, " ").lines()[23]
      == "←→ day   Enter run   r rewind   ? help   q quit  Not saved: the file has changed"
    rename("folder", "away")
    expect press(game, " ").lines()[23]
      == "←→ step a day   Enter next occasion   r rewind   ? help   q quit       Not saved"
    main_host().edit_disk(disk => { disk.folders["folder"] = true })
    expect not press(game, " ").contains("Not saved")
    quit(game)
    expect screen(launch("--shift folder/save")).contains("mm    130 ")
  })
}

test "a small terminal says that the file has changed, and quitting saves once it's put back" {
  on_machine(() => {
    game = launch("--seed 1 --shift save")
    own = read_file("save") else panic("it wasn't saved")
    write_file("save", "my notes")
    _ = press(game, " ")
    game.resize(60, 20)
    expect becomes_true(1s, () => screen(game).lines()[1] == "q quits. {changed_notice}")
    write_file("save", own)
    quit(game)
    expect not game.terminal_output().contains("haircut:")
    expect screen(launch("--shift save")).contains("mm    150 ")
  })
}

test "keys that change nothing in a save don't try to save" {
  on_machine(() => {
    game = launch("--seed 1 --shift save")
    write_file("save", "my notes")
    for key in ["u", "n", "?", "?", left, "1"] { expect not press(game, key).contains("Not saved") }
    quit(game)
    expect not game.terminal_output().contains("haircut:") and read_file("save") == "my notes"
  })
}

test "the till's help isn't saved, and the next shift leaves a changed file alone" {
  set_time_limit(120s)
  on_machine(() => {
    game = launch("--seed 1 --shift save")
    for number in 1..=6 { serve(game, number) }
    expect press(game, "?s").contains("Then s starts the next shift.")
    quit(game)

    back = launch("--shift save")
    expect screen(back).contains("Total: 120 ") and not screen(back).contains("How to play")
    write_file("save", "my notes")
    next = press(back, "s")
    expect ["Jules:", "customer 1 of 6, seed 2", changed_notice].all(text => next.contains(text))
    quit(back)
    expect back.terminal_output().contains("wasn't saved: save: the file has changed")
    expect read_file("save") == "my notes"
  })
}

test "opening a save doesn't count as changing it, but playing does" {
  on_machine(() => {
    first = launch("--seed 1 --shift save")
    quit(launch("--shift save"))
    expect not press(first, " ").contains("Not saved")
    second = press(launch("--shift save"), " ")
    expect second.contains("140 100") and not second.contains("Not saved")

    // This snip makes the very save that's there, but it wasn't this game that wrote it.
    kept = read_file("save")
    for _ in 0..2 {
      expect press(first, " ").contains(changed_notice) and read_file("save") == kept
    }
  })
}

fn play_at_once(games: [HostProcess]) {
  games[0].type_text(" h")
  games[1].type_text("2 {right}")
  expect becomes_true(1m, () => screen(games[0]).contains("tip 18"))
  expect becomes_true(1m, () => screen(games[1]).contains("1 try"))
}

test "however long two games are held up as they save, just one has its play kept on quitting" {
  on_machine(() => {
    games = [launch("--seed 1 --shift save"), launch("--shift save")]
    simulate(only: [], () => play_at_once(games))
    for game in games { quit(game) }

    has_lost = games.map(game => game.terminal_output().contains("save: the file has changed"))
    expect has_lost[0] != has_lost[1]
    expect screen(launch("--shift save"))
      .contains(if has_lost[0] { "1 try, tip 20," } else { "0 tries, tip 18," })
  })
}

test "of two games that save at the same time, one keeps the file and the other says so" {
  on_machine(() => {
    games = [launch("--seed 1 --shift save"), launch("--shift save")]
    simulate(only: [], () => {
      sim.set_max_delay(100ms)  // A save that's held up for 5 s fails, as in the test above.
      play_at_once(games)
    })

    wait(1s)
    expect games.count(game => screen(game).contains(changed_notice)) == 1
    found = screen(launch("--shift save"))
    expect games.any(game => screen(game) == found)
  })
}

test "a game that starts while another saves never puts back the older save" {
  on_machine(() => {
    game = launch("--seed 1 --shift save")
    simulate(only: [], () => {
      game.type_text(" h")
      expect run_command("--shift save").exit_code == 1  // It has no terminal.
      expect becomes_true(1m, () => screen(game).contains("tip 18"))
    })

    quit(game)
    expect not game.terminal_output().contains("changed")
    back = screen(launch("--shift save"))
    expect back.contains("150 100") and back.contains("tip 18")
  })
}

test "play goes on while another game is stuck in the middle of a save" {
  on_machine(() => {
    game = launch("--seed 1 --shift save")
    set_disk_fault(:slow(1m))
    stuck = start_command("--shift save", has_terminal: true)
    wait(1s)
    set_disk_fault(:ok)

    game.type_text(" ")
    expect becomes_true(10s, () => screen(game).contains("150 100"))
    expect screen(game).contains("Not saved") and not screen(game).contains("changed")
    stuck.signal(:kill)
    expect not press(game, " ").contains("Not saved")
    expect screen(launch("--shift save")).contains("140 100")
  })
}

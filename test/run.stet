// Types into the built program, PROGRAM, on a terminal of its own, and satisfies whichever
// customers come in by following the hints on the screen. It plays a free game, and then shifts on
// a real disk.
import exec
import file_details
import io
import net
import tasks
import extra/tui

// Plays the program's output on `screen`, which is a terminal emulator, until that shows `text`.
fn wait_for(terminal: net.Conn, edit screen: tui.Pane, text: Str) {
  while not screen.frame(0).text().contains(text) {
    output = tasks.limit_waits(10s, () => terminal.next()) catch _ { none }
    _ = screen.push(output else panic("it didn't show {text}, but {screen.frame(0).text()}"))
  }
}

// Returns the length that the hint gives for a lock.
fn read_hint(terminal: net.Conn, edit screen: tui.Pane, lock: Int) -> Int {
  terminal.add("{lock}h".bytes)
  wait_for(terminal, edit screen, "(cut to")

  // This refusal is drawn below the hint, so the whole hint has arrived once it shows.
  terminal.add("n".bytes)
  wait_for(terminal, edit screen, "isn't happy yet")
  text = screen.frame(0).text()
  (_, some(rest)) = text.cut_text("(cut to ") else panic("the hint has gone")
  rest.cut(')').0.to_int() else panic("the hint isn't a number")
}

fn serve(terminal: net.Conn, edit screen: tui.Pane, label: Str, whats_next: Str) {
  wait_for(terminal, edit screen, label)
  for lock in 1..=9 {
    // Wait for the last lock's refusal to go.
    terminal.add("{lock}".bytes)
    wait_for(terminal, edit screen, "Make me")
    length = read_hint(terminal, edit screen, lock)

    // Cut it right down to 10 mm, and take back the snips that were too many.
    terminal.add(" ".repeat(16).bytes)
    wait_for(terminal, edit screen, "as short as the scissors go")
    terminal.add("u".repeat(length / 10 - 1).bytes)
    terminal.add("n".bytes)
    wait_for(terminal, edit screen, "isn't happy yet")
  }

  terminal.add("\x1b[C".repeat(42).bytes)
  wait_for(terminal, edit screen, "Press n for {whats_next}")
  terminal.add("n".bytes)
}

// Runs the program for as long as `play` takes, and then quits it or kills it outright.
fn with_game<E>(
  arguments: Str,
  is_killed: Bool = false,
  play: fn(net.Conn, edit tui.Pane) fails E,
) {
  program = Env.get("PROGRAM") else panic("PROGRAM isn't set")

  // A plain Command can't have options after a program that a setting names.
  command = exec.any_command(["{program}"] + arguments.words().map(word => Text(word)))
  options = exec.Start {
    input: :terminal,
    output: :terminal,
    rows: 24,
    columns: 80,
    input_permit: exec.any_input(),
  }

  :started(child) = exec.start(command, options) else panic("it didn't start")
  terminal = Exec.stream(child, :input) else panic("it has no terminal")
  var screen = tui.Pane.new(80, 24, 0)
  play(terminal, edit screen)
  if is_killed { return }  // Dropping the child kills it.
  terminal.add("q".bytes)

  // Read to the end, since it can't end while the terminal's buffer is full.
  while tasks.limit_waits(10s, () => terminal.next()) is not none {}
  if not exec.wait_for_end(child) is :exited(0) { panic("it didn't end cleanly") }
}

fn serve_shift(terminal: net.Conn, edit screen: tui.Pane, seed: Int) {
  for number in 1..=6 {
    whats_next = if number < 6 { "the next customer" } else { "the till" }
    serve(terminal, edit screen, "customer {number} of 6, seed {seed}", whats_next)
  }
}

fn expect_first_till(terminal: net.Conn, edit screen: tui.Pane) {
  for name in ["Priya", "Jules", "Tomasz", "Wren", "Kofi", "Ines"] {
    wait_for(terminal, edit screen, "{name.pad_end(15)}9       1     2")
  }

  for line in ["Total: 12 of 120", "Rank: Apprentice", "Best: 12"] {
    wait_for(terminal, edit screen, line)
  }
}

fn work_two_shifts() {
  with_game("--seed 1 --shift save", (terminal, edit screen) => {
    serve_shift(terminal, edit screen, 1)
    expect_first_till(terminal, edit screen)
  })

  with_game("--shift save", is_killed: true, (terminal, edit screen) => {
    expect_first_till(terminal, edit screen)
    terminal.add("s\x1b[Cr".bytes)  // The uncut hair is an extra try.
    wait_for(terminal, edit screen, "1 try, tip 20, takings 0 ")
    serve_shift(terminal, edit screen, 2)
    wait_for(terminal, edit screen, "Total: 11 of 120")
  })

  with_game("--seed 2 --shift save", (terminal, edit screen) => {
    for line in ["Total: 11 of 120", "Best: 12"] { wait_for(terminal, edit screen, line) }
  })
}

fn lose_the_folder() {
  io.make_folders("folder")
  with_game("--seed 1 --shift folder/save", is_killed: true, (terminal, edit screen) => {
    wait_for(terminal, edit screen, "160 100")
    io.remove_tree("folder")
    terminal.add(" ".bytes)
    for text in ["150 100", "Not saved"] { wait_for(terminal, edit screen, text) }

    // The refusal comes in a later frame, so all of the snip's frame has arrived once it shows.
    io.make_folders("folder")
    terminal.add(" ".bytes)
    wait_for(terminal, edit screen, "140 100")
    terminal.add("n".bytes)
    wait_for(terminal, edit screen, "isn't happy yet")
    if screen.frame(0).text().contains("Not saved") { panic("it still says that it isn't saved") }
  })

  with_game("--shift folder/save", (terminal, edit screen) => {
    wait_for(terminal, edit screen, "140 100")
  })
}

// One game reaches the file through a link.
fn share_a_file() {
  io.make_folders("stick")
  file_details.make_symlink("stick/save", "link")
  with_game("--seed 1 --shift link", (terminal, edit screen) => {
    wait_for(terminal, edit screen, "160 100")
    with_game("--shift stick/save", (other, edit other_screen) => {
      wait_for(other, edit other_screen, "160 100")
      terminal.add(" ".bytes)
      wait_for(terminal, edit screen, "150 100")
      other.add("2 ".bytes)
      for text in ["160  90", "Not saved: the file has changed"] {
        wait_for(other, edit other_screen, text)
      }
    })
  })

  with_game("--shift link", (terminal, edit screen) => wait_for(terminal, edit screen, "150 100"))
}

fn main() {
  with_game("", (terminal, edit screen) => {
    for number in 1..=6 {
      serve(terminal, edit screen, "customer {number},", "the next customer")
    }
  })

  work_two_shifts()
  lose_the_folder()
  share_a_file()
}

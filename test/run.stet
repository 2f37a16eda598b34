// Types into the built program, PROGRAM, on a terminal of its own, and satisfies whichever
// customers come in by following the hints on the screen.
import exec
import net
import settings
import tasks
import extra/tui

// Plays the program's output on `screen`, which is a terminal emulator, until that shows `text`.
fn wait_for(terminal: net.Conn, edit screen: tui.Pane, text: Str) {
  while not screen.frame(0).text().contains(text) {
    output = tasks.limit_waits(10s, () => terminal.next()) catch _ { none }
    _ = screen.push(output else panic("it didn't show {text}, but {screen.frame(0).text()}"))
  }
}

// Returns the length that the hint gives for a lock.
fn read_hint(terminal: net.Conn, edit screen: tui.Pane, lock: Int) -> Int {
  terminal.add("{lock}h".bytes)
  wait_for(terminal, edit screen, "(cut to")

  // This refusal is drawn below the hint, so the whole hint has arrived once it shows.
  terminal.add("n".bytes)
  wait_for(terminal, edit screen, "isn't happy yet")
  text = screen.frame(0).text()
  (_, some(rest)) = text.cut_text("(cut to ") else panic("the hint has gone")
  rest.cut(')').0.to_int() else panic("the hint isn't a number")
}

fn serve(terminal: net.Conn, edit screen: tui.Pane, number: Int) {
  wait_for(terminal, edit screen, "customer {number},")
  for lock in 1..=9 {
    // Wait for the last lock's refusal to go.
    terminal.add("{lock}".bytes)
    wait_for(terminal, edit screen, "Make me")
    length = read_hint(terminal, edit screen, lock)

    // Cut it right down to 10 mm, and take back the snips that were too many.
    terminal.add(" ".repeat(16).bytes)
    wait_for(terminal, edit screen, "as short as the scissors go")
    terminal.add("u".repeat(length / 10 - 1).bytes)
    terminal.add("n".bytes)
    wait_for(terminal, edit screen, "isn't happy yet")
  }

  terminal.add("\x1b[C".repeat(42).bytes)
  wait_for(terminal, edit screen, "Press n for the next customer")
  terminal.add("n".bytes)
}

fn main() {
  program = settings.program("PROGRAM") else panic("PROGRAM isn't set")
  options = exec.Start {
    input: :terminal,
    output: :terminal,
    rows: 24,
    columns: 80,
    input_permit: exec.any_input(),
  }

  // To pass arguments, write "{program} ARG" in place of `program`.
  :started(child) = exec.start(program, options) else panic("it didn't start")
  terminal = Exec.stream(child, :input) else panic("it has no terminal")
  var screen = tui.Pane.new(80, 24, 0)
  for number in 1..=6 { serve(terminal, edit screen, number) }
  terminal.add("q".bytes)

  // Read to the end, since it can't end while the terminal's buffer is full.
  while tasks.limit_waits(10s, () => terminal.next()) is not none {}
  if not exec.wait_for_end(child) is :exited(0) { panic("it didn't end cleanly") }
}

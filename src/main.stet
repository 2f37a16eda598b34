// haircut
//
// Reads the command line, and runs a free game or a shift on the terminal until the player quits.
// It opens a shift's file, has it saved after each change, and chooses the exit code.
import cli
import io
import screen_io { ScreenIo }
import terminal
import extra/term_ui as ui
import ./app { App }
import ./save_file { SaveFile }
import ./shift { Shift }
import ./view { Screen }

// Every write goes through the one function that looks at what it would replace.
claim never uses files except [files.read, SaveFile.write]

// A barber's puzzle: give one haircut that suits several coming occasions.
data Options is cli.Cli {
  seed: Int?,                // which customers come in, at random if it's left out
  customer: FirstCustomer?,  // which of them to start with, the first if it's left out
  shift: cli.File?,          // work a shift for tips, and keep it in this file
} where customer is none or shift is none, "--customer can't be used with --shift"

type FirstCustomer = u32 where it >= 1

// A seed that's picked at random is short enough to note down.
fn random_seed() -> Int { Random.below(100_000) }

// How long the program has to finish after a signal such as SIGTERM.
const time_to_stop = 5s

// Takes over the terminal, runs the view until it ends, and then puts the terminal back. Returns
// the exit code.
fn run_on_screen<S: Copy + Owned>(
  edit state: S,
  show: concurrent fn(edit S, edit ui.ViewProvider),
) -> u8 {
  (ending, received) = terminal.full_screen(time_to_stop, tty => with ScreenIo = tty.io() {
    // Esc is a key of the game, so a key that arrives close behind it isn't taken for Alt.
    ui.run(edit state, ui.Options { uses_alt: false }, show)
  }) catch e {
    return io.report(1, "haircut: can't use the terminal: {e}")
  }

  // If a signal stopped the program, it exits by that signal once main has returned.
  if received is some(signal) { Signals.exit_with_signal(signal) }
  match ending {
    :quit => 0
    :interrupted => 130  // as a shell reports Ctrl-C
  }
}

type FreePlay { screen: Screen, app: App }

fn play_freely(screen: Screen, seed: Int, first: FirstCustomer) -> u8 {
  claim never uses files

  var play = FreePlay { screen, app: App.new(seed, first) }
  run_on_screen(edit play, (edit draft, edit provider) => with ui.View = edit provider {
    view.show(edit draft.screen, edit draft.app)
  })
}

type Work { screen: Screen, shift: Shift, file: SaveFile }

fn work_a_shift(screen: Screen, path: Path, seed: Int?) -> u8 {
  (shift, file) = (save_file.resume(path, seed)
      else save_file.begin(path, seed else random_seed())) catch e {
    return match e {
      save_file.UnusableSave(reason) => report_unusable(path.display(), reason)
      io.Error(error) => io.report(1, "haircut: can't keep a shift in {error}")
    }
  }

  var work = Work { screen, shift, file }
  code = run_on_screen(edit work, (edit draft, edit provider) => with ui.View = edit provider {
    view.show_shift(edit draft.screen, edit draft.shift, draft.file.status)
    draft.file.keep(draft.shift)
  })

  work.file.retry() catch e {
    if work.file.status is :file_changed {
      return io.report(code, "haircut: the shift wasn't saved: {e.path}: the file has changed")
    }

    return io.report(code, "haircut: the shift wasn't saved: {e}")
  }

  code
}

fn report_unusable(name: Str, reason: save_file.UnusableSave) -> u8 {
  match reason {
    :not_a_save(error) => io.report(1, "haircut: {name} isn't a whole save: {error}")
    :forbidden(flaw) => io.report(1, "haircut: {name} holds {flaw.message}")
    :other_seed(saved) =>
      io.report(2, "haircut: --seed doesn't match the shift in {name}, which is on seed {saved}")
  }
}

pub fn main() -> u8 {
  options = cli.read<Options>("haircut") catch e { return cli.report(e) }
  screen = Screen(has_colors: terminal.palette(:output) is :ansi256 | :true_color)
  match options.shift {
    some(file) => work_a_shift(screen, file.path(), options.seed)
    none => play_freely(screen, options.seed else random_seed(), options.customer else 1)
  }
}

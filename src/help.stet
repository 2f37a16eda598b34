// The rules, as `?` shows them.
part of view

import ./picture { falling_length }
import ./tips { full_tip, least_tip, try_price }

const help = """
  Give one haircut that suits every occasion. Cut in the chair, step through the days to see how it grows, and rewind to recut.

  Each lock grows by its own amount a day. Its sign shows how it lies:
    ↑  Under {falling_length} mm it stands up,
    _  unless a long lock lies on its root and holds it down.
    ↓  From {falling_length} mm it falls, over the locks below it.
    ?  At one awkward length the cowlick springs up, whatever lies on it.

  A request gets ✓ or ✗ when you reach its day. After a recut the old mark stays in brackets until you look again.
  Out of the chair, picking a lock lights it up. Esc puts the light out.

  Every customer can be satisfied. If you're stuck, h gives the selected lock's length in one haircut that works.
  """

// There's room for two lines, if the help is to leave the last row in sight.
const help_on_tips = """
  A tip is {full_tip}, less {hint_price} for each lock hinted and {try_price} for each try after the first, but at least {least_tip}. A try is a new haircut that leaves the chair.
  """

// `postscript` is a sentence to end the help with.
fn offer_help(edit is_open: Bool, text: Str, postscript: Str = "") {
  if ui.is_pressed(:char('?')) { is_open = true }
  if not is_open { return }
  ui.dialog("help", "How to play", width: :fixed(76), () => {
    ui.text("{text}\n\nEsc closes this. {postscript}")
    if ui.is_pressed(:escape) or ui.is_pressed(:enter) or ui.is_pressed(:char('?')) {
      is_open = false
    }

    if ui.is_pressed(:char('q')) { ui.quit() }
  })
}

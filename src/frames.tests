// Reads back what has been drawn on a frame.
import extra/tui { Color, Frame, Style }

// The color of a lock that's lit.
pub const pink: u8 = 205

// Returns each row's characters, with blanks up to the frame's edge.
pub fn characters_in(frame: Frame) -> List<List<Char>> {
  frame.text().lines().map(line => line.pad_end(frame.columns).char_list())
}

// Returns the color of each pixel, row by row. A cell is two pixels tall.
pub fn colors_in(frame: Frame) -> List<Color> {
  var colors = List<Color>()
  for runs in frame.runs() {
    var styles = runs.flat_map(run => List.filled(run.text.char_count(), run.style))
    styles.grow_to(frame.columns, Style {})  // The runs leave out blanks at the end.
    colors.append(styles.map(style => style.color))
    colors.append(styles.map(style => style.background))
  }

  colors
}

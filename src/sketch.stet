// Draws a picture in characters, for a terminal with too few colors to paint it.
import extra/tui { Frame, Style }
import ./paint { columns, rows }
import ./picture { Picture, Pixel }
import ./portrait { Part, position }
import ./strokes { Stencil }

// If a cell holds two parts, the one with the higher rank is drawn.
table glyph(part: Part) -> (Int, Str) {
  :air                 => (0, " ")
  :skin or :shadow     => (1, ".")
  :scalp               => (2, "░")
  :clothes             => (2, "#")
  :collar              => (3, "=")
  :ear or :inner_ear   => (3, "@")
  :lips                => (3, "-")
  :brow                => (3, "~")
  :eye_white or :pupil => (3, "o")
}

fn cell(picture: Picture, upper: Pixel, lower: Pixel) -> Str {
  if picture.streak is some(lock) and (upper == :hair(lock) or lower == :hair(lock)) { return "▒" }
  match (upper, lower) {
    (:hair(_), :hair(_)) => "█"
    (:hair(_), :bare(_)) => "▀"
    (:bare(_), :hair(_)) => "▄"
    (:bare(above), :bare(below)) =>
      glyph(if glyph(above).0 >= glyph(below).0 { above } else { below }).1
  }
}

pub fn draw(picture: Picture, highlighted: Stencil? = none) -> Frame {
  var frame = Frame.new((columns, rows))
  for row in 0..rows {
    for column in 0..columns {
      (upper, lower) = (position(column, 2 * row), position(column, 2 * row + 1))
      is_highlighted = highlighted is some(stencil) and (stencil[upper] or stencil[lower])
      text = if is_highlighted {
        "/"
      } else {
        cell(picture, picture.pixels[upper], picture.pixels[lower])
      }

      frame.put(column, row, text, Style {})
    }
  }

  frame
}

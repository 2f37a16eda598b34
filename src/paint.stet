// Paints a picture on the terminal, with two pixels to a cell.
import extra/tui { Color, Frame, Style }
import ./hair { Lock }
import ./picture { Picture, Pixel }
import ./portrait { Column, Part, Row, height, position, width }
import ./strokes { Stencil }

pub const columns = width
pub const rows = height / 2

// Colors are written as 0xRRGGBB.
pub data Palette { backdrop: Int, clothes: Int, skin: Int, hair: Int }

const white_hair = 0xd8d8e4
const highlight = 0xff5fa2

fn channel(color: Int, shift: Int) -> Int { (color >> shift) & 0xff }

// Moves a color toward another by a percentage.
fn mix(color: Int, other: Int, percent: Int) -> Int {
  [0, 8, 16].sum(shift => {
    ((channel(color, shift) * (100 - percent) + channel(other, shift) * percent) / 100) << shift
  })
}

fn terminal_color(color: Int) -> Color {
  :rgb(u8(channel(color, 16)), u8(channel(color, 8)), u8(channel(color, 0)))
}

fn Palette.of_part(self, part: Part) -> Int {
  match part {
    :air => @backdrop
    :scalp => mix(@hair, 0x000000, 45)
    :skin => @skin
    :shadow => mix(@skin, 0x401000, 18)
    :ear => mix(@skin, 0xd04030, 25)
    :inner_ear => mix(@skin, 0x701810, 40)
    :eye_white => 0xffffff
    :pupil => 0x101840
    :brow => mix(@hair, 0x000000, 65)
    :lips => mix(@skin, 0xc02038, 60)
    :collar => 0xf0f0e8
    :clothes => @clothes
  }
}

// How much lighter a lock is than the hair's own color, so that neighbors can be told apart.
table sheen(lock: Lock) -> Int {
  :fringe or :top or :back                   => 0
  :temple or :behind_ear                     => 12
  :forelock or :crown or :nape or :above_ear => 24
}

fn Palette.of_pixel(self, pixel: Pixel, streak: Lock?) -> Int {
  match pixel {
    :bare(part) => @of_part(part)
    :hair(lock) if streak == lock => white_hair
    :hair(lock) => mix(@hair, 0xfff0d0, sheen(lock))
  }
}

pub fn draw(picture: Picture, palette: Palette, highlighted: Stencil? = none) -> Frame {
  var colors = picture.pixels.map(pixel => palette.of_pixel(pixel, picture.streak))
  if highlighted is some(stencil) {
    for at, is_covered in stencil {
      if is_covered { colors[at] = mix(palette.hair, highlight, 75) }
    }
  }

  var frame = Frame.new((columns, rows))
  for row in 0..rows {
    for column in 0..columns {
      upper = colors[position(column, 2 * row)]
      lower = colors[position(column, 2 * row + 1)]
      frame.put(column, row, "▀", Style {
        color: terminal_color(upper),
        background: terminal_color(lower),
      })
    }
  }

  frame
}

// Writes over the cell that holds this pixel.
pub fn label(edit frame: Frame, column: Column, row: Row, text: Str, palette: Palette) {
  background = terminal_color(palette.of_part(:scalp))
  frame.put(column, row / 2, text, Style {
    color: terminal_color(0xffffff),
    background,
    bold: true,
  })
}

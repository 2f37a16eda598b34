// Paints a picture on the terminal, with two pixels to a cell.
import extra/tui { Frame, Style }
import ./hair { Lock }
import ./light { Light }
import ./picture { Picture, Pixel }
import ./portrait { Column, Part, Row, height, position, width }

pub const columns = width
pub const rows = height / 2

// Colors are numbers from the standard 256. Other colors would be rounded to those on many
// terminals, and hair could then come out the same as skin.
pub data HairColors { scalp: u8, locks: [u8; 3] }
pub data SkinColors { skin: u8, shadow: u8, ear: u8, inner_ear: u8, lips: u8 }
pub data Scene { backdrop: u8, clothes: u8 }
pub data Palette { hair: HairColors, face: SkinColors, scene: Scene }

const white: u8 = 231
const black: u8 = 16
const pale_blue: u8 = 153  // A white eye would be lost in a white streak, or taken for one.
const cream: u8 = 229
const silver: u8 = 255
const light_color: u8 = 205

pub fn Palette.of_part(self, part: Part) -> u8 {
  match part {
    :air => @scene.backdrop
    :scalp | :brow => @hair.scalp
    :skin => @face.skin
    :shadow => @face.shadow
    :ear => @face.ear
    :inner_ear => @face.inner_ear
    :eye_white => pale_blue
    :pupil => black
    :lips => @face.lips
    :collar => cream
    :clothes => @scene.clothes
  }
}

// Neighbors get different shades, so that they can be told apart. The nape shares one with the
// lock behind the ear, since it stands away from that, and into the tips of the back and the crown.
table shade(lock: Lock) -> Size {
  :fringe or :top or :back          => 0
  :temple or :behind_ear or :nape   => 1
  :forelock or :crown or :above_ear => 2
}

pub fn Palette.of_pixel(self, pixel: Pixel, streak: Lock?) -> u8 {
  match pixel {
    :bare(part) => @of_part(part)
    :hair(lock) if streak == lock => silver
    :hair(lock) => @hair.locks[shade(lock)]
  }
}

// Other locks' tufts stay in front of the light, if they're judged today.
fn hides_light(picture: Picture, pixel: Pixel, light: Light) -> Bool {
  pixel is :hair(lock)
    and lock != light.lock
    and picture.pose_of(lock).sticks_up()
    and light.judged.has(:outline)
}

fn light_up(edit colors: List<u8>, picture: Picture, light: Light) {
  var is_lit = List.filled_by(colors.size, at => {
    light.stencil[at] and not hides_light(picture, picture.pixels[at], light)
  })

  light.spare_the_streak(edit is_lit, at => picture.is_streak(picture.pixels[at]))
  for at in 0..colors.size {
    if is_lit[at] { colors[at] = light_color }
  }
}

pub fn draw(picture: Picture, palette: Palette, light: Light? = none) -> Frame {
  var colors = picture.pixels.map(pixel => palette.of_pixel(pixel, picture.streak))
  if light is some(shining) { light_up(edit colors, picture, shining) }

  var frame = Frame.new((columns, rows))
  for row in 0..rows {
    for column in 0..columns {
      (upper, lower) = (colors[position(column, 2 * row)], colors[position(column, 2 * row + 1)])
      frame.put(column, row, "▀", Style { color: :numbered(upper), background: :numbered(lower) })
    }
  }

  frame
}

// Writes over the cell that holds this pixel.
pub fn label(edit frame: Frame, column: Column, row: Row, text: Str, palette: Palette) {
  style = Style { color: :numbered(white), background: :numbered(palette.hair.scalp), bold: true }
  frame.put(column, row / 2, text, style)
}

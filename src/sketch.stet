// Draws a picture in characters, for a terminal with too few colors to paint it. A character has
// to stand for two pixels, so it shows whatever a request could turn on.
import extra/tui { Frame, Style }
import ./hair { Lock }
import ./light { Light }
import ./paint { columns, rows }
import ./picture { Picture }
import ./portrait { Part }
import ./request { Topic }
import ./strokes

// A cell belongs to one of these. If it holds two, it belongs to the later. `topic` says which
// requests, if any, are read from its sign.
table Feature | sign: Str | topic: Topic? {
  air         | " "       | none
  skin        | "."       | none
  scalp       | "░"       | none
  lips        | "-"       | none
  collar      | "="       | :back
  clothes     | "#"       | :back
  brow        | "~"       | :front
  eye         | "o"       | :front
  ear         | "@"       | :ear
}

table feature_of(part: Part) -> Feature {
  :air                 => :air
  :skin or :shadow     => :skin
  :scalp               => :scalp
  :lips                => :lips
  :collar              => :collar
  :clothes             => :clothes
  :brow                => :brow
  :eye_white or :pupil => :eye
  :ear or :inner_ear   => :ear
}

// One of a cell's two pixels.
type Half { feature: Feature, has_hair: Bool }

fn Half.shows(self, feature: Feature) -> Bool { @feature == feature and not @has_hair }
fn Half.hides(self, feature: Feature) -> Bool { @feature == feature and @has_hair }

type Cell =
  | whole(Feature)
  | half_eye
  | half_ear
  | hair(upper: Bool, lower: Bool)
  | white
  | tuft
  | lit

table sign(cell: Cell) -> Str {
  :whole(feature)    => feature.sign
  :half_eye          => "u"
  :half_ear          => "a"
  :hair(true, true)  => "█"
  :hair(true, false) => "▀"
  :hair(false, _)    => "▄"
  :white             => "▒"
  :tuft              => "↑"
  :lit               => "/"
}

fn later(a: Feature, b: Feature) -> Feature {
  if Int(a) >= Int(b) { a } else { b }
}

fn cell_of(upper: Half, lower: Half) -> Cell {
  feature = later(upper.feature, lower.feature)
  if not upper.has_hair and not lower.has_hair { return :whole(feature) }

  // Hair that's only beside the eye, say, mustn't seem to cover it.
  is_touched = upper.hides(feature) or lower.hides(feature)
  if feature.topic is not none and not is_touched { return :whole(feature) }
  if upper.shows(:eye) or lower.shows(:eye) { return :half_eye }
  if upper.shows(:ear) or lower.shows(:ear) { return :half_ear }
  :hair(upper.has_hair, lower.has_hair)
}

// Cells are listed row by row, as pixels are.
fn cell_holding(pixel: Int) -> Int { pixel / (2 * columns) * columns + pixel % columns }

fn other_half(pixel: Int) -> Int {
  if pixel / columns % 2 == 0 { pixel + columns } else { pixel - columns }
}

fn feature_at(pixel: Int) -> Feature { feature_of(portrait.parts[pixel]) }

fn cells_of(picture: Picture) -> List<Cell> {
  var cells = List<Cell>()
  for row in 0..rows {
    for column in 0..columns {
      upper = portrait.position(column, 2 * row)
      cells.push(cell_of(half_at(picture, upper), half_at(picture, upper + columns)))
    }
  }

  cells
}

fn half_at(picture: Picture, at: Int) -> Half {
  Half { feature: feature_at(at), has_hair: picture.pixels[at] is :hair(_) }
}

// White hair that shares its cell with a feature's sign is drawn on the nearest hair instead.
fn whiten(edit cells: List<Cell>, at: Int) {
  var nearest = at, least = Int.max_value()
  for other, cell in cells {
    distance = (other % columns - at % columns).abs() + (other / columns - at / columns).abs()
    if cell is :hair(_, _) | :white and distance < least { (nearest, least) = (other, distance) }
  }

  cells[nearest] = :white
}

// Returns whether one of the lit lock's pixels lights up its cell. A sign that's judged today stays
// in front, and where hair has taken its place, the pixel has to be on what the sign stood for.
fn shows_light(cell: Cell, pixel: Int, light: Light) -> Bool {
  feature = later(feature_at(pixel), feature_at(other_half(pixel)))
  is_judged = feature.topic is some(topic) and light.judged.has(topic)
  match cell {
    :tuft => not light.judged.has(:outline)
    :whole(_) | :half_eye | :half_ear => not is_judged
    :hair(_, _) | :white | :lit => not is_judged or feature_at(pixel) == feature
  }
}

fn light_up(edit cells: List<Cell>, light: Light) {
  var is_lit = List.filled(cells.size, false)
  for pixel, is_covered in light.stencil {
    at = cell_holding(pixel)
    if is_covered and shows_light(cells[at], pixel, light) { is_lit[at] = true }
  }

  light.spare_the_streak(edit is_lit, at => cells[at] is :white)
  for at in 0..cells.size {
    if is_lit[at] { cells[at] = :lit }
  }
}

pub fn draw(picture: Picture, light: Light? = none) -> Frame {
  var cells = cells_of(picture)

  // Locks that touch run together without their colors, so a tuft needs a mark.
  for lock in Lock.all {
    if picture.pose_of(lock).sticks_up() {
      cells[cell_holding(strokes.root_position(lock))] = :tuft
    }
  }

  for at, pixel in picture.pixels {
    if picture.is_streak(pixel) { whiten(edit cells, cell_holding(at)) }
  }

  if light is some(shining) { light_up(edit cells, shining) }

  var frame = Frame.new((columns, rows))
  for at, cell in cells { frame.put(at % columns, at / columns, sign(cell), Style {}) }
  frame
}

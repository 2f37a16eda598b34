// The customer in profile, before any lock is drawn.

pub const width = 38
pub const height = 38
pub const pixel_count = width * height

pub type Column = Int where 0 <= it < width
pub type Row = Int where 0 <= it < height

// Pixels are listed row by row, from the top left.
pub fn position(column: Column, row: Row) -> Int { row * width + column }

pub table Part | letter: u8 {
  air          | '.'
  scalp        | 's'
  skin         | 'f'
  shadow       | 'd'
  ear          | 'e'
  inner_ear    | 'i'
  eye_white    | 'w'
  pupil        | 'o'
  brow         | 'b'
  lips         | 'm'
  collar       | 'c'
  clothes      | 'g'
}

// Each letter is a pixel, and a pixel is about a centimeter. Hair on the clothes counts as past the
// collar, so a lock mustn't be able to reach them any other way.
const drawing = """
  ......................................
  ......................................
  ......................................
  ......................................
  ......................................
  ......................................
  ......................................
  ......................................
  ..............sssssssss...............
  ............sssssssssssss.............
  ...........sssssssssssssss............
  ..........sssssssssssssssff...........
  .........sssssssssssssssffff..........
  .........ssssssssssssssffffff.........
  ........sssssssssssssssffffff.........
  ........sssssssssssssssffffff.........
  ........sssssssssssssssfffbbbf........
  ........sssssssssssssssfffffff........
  ........sssssssssseessffffwof.........
  .........sssssssseeeesffffwoff........
  .........sssssssseiiefffffffff........
  ..........ssssssfeeieffffffffff.......
  ..........ssssssffeeefffffffffff......
  ...........ssssdfffeffffffffdff.......
  ............ssddffffffffffffff........
  .............dddffffffffffmfff........
  .............ddddffffffffffmmm........
  .............dddddfffffffffff.........
  .............dddddddfffffffff.........
  .............ddddddddd.fffff..........
  ..........ccccccdddddd................
  .........cccccccccccdcc...............
  ........ggggggggcccccccc..............
  ......gggggggggggggccccgggg...........
  ....gggggggggggggggggggggggg..........
  ...gggggggggggggggggggggggggg.........
  ..gggggggggggggggggggggggggggg........
  ..ggggggggggggggggggggggggggggg.......
  """

fn read_drawing() -> [Part; pixel_count] {
  var pixels = [Part.air; pixel_count]
  for at, letter in drawing.bytes.filter(letter => letter != '\n') {
    pixels[at] = Part.all.first_where(part => part.letter == letter) else panic("a stray letter")
  }

  pixels
}

pub const parts: [Part; pixel_count] = read_drawing()

expect drawing.lines().size == height and drawing.lines().all(line => line.size == width)

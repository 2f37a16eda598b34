// The customer in profile, before any lock is drawn.

pub const width = 38
pub const height = 38

pub table Part | letter: u8 {
  air          | '.'
  scalp        | 's'
  skin         | 'f'
  shadow       | 'd'
  ear          | 'e'
  inner_ear    | 'i'
  eye_white    | 'w'
  pupil        | 'o'
  brow         | 'b'
  lips         | 'm'
  collar       | 'c'
  clothes      | 'g'
}

// Each letter is a pixel, and a pixel is about a centimeter.
const drawing = """
  ......................................
  ......................................
  ......................................
  ......................................
  ......................................
  ......................................
  ......................................
  ......................................
  ..............sssssssss...............
  ............sssssssssssss.............
  ...........sssssssssssssss............
  ..........sssssssssssssssff...........
  .........sssssssssssssssffff..........
  .........ssssssssssssssffffff.........
  ........sssssssssssssssffffff.........
  ........sssssssssssssssffffff.........
  ........sssssssssssssssfffbbbf........
  ........sssssssssssssssfffffff........
  ........sssssssssseessffffwof.........
  .........sssssssseeeesffffwoff........
  .........sssssssseiiefffffffff........
  ..........ssssssfeeieffffffffff.......
  ..........ssssssffeeefffffffffff......
  ...........ssssdfffeffffffffdff.......
  ............ssddffffffffffffff........
  .............dddffffffffffmfff........
  .............ddddffffffffffmmm........
  .............dddddfffffffffff.........
  .............dddddddfffffffff.........
  .............ddddddddd.fffff..........
  ..........ccccccdddddd................
  .........cccccccccccdcc...............
  ........ggggggggccccccccg.............
  ......gggggggggggggccccgggg...........
  ....gggggggggggggggggggggggg..........
  ...gggggggggggggggggggggggggg.........
  ..gggggggggggggggggggggggggggg........
  ..ggggggggggggggggggggggggggggg.......
  """

fn read_drawing() -> List<Part> {
  letters = drawing.bytes.filter(letter => letter != '\n')
  letters.map(letter => {
    Part.all.first_where(part => part.letter == letter) else panic("the drawing has a stray letter")
  })
}

// The pixels, row by row from the top left.
pub const parts: List<Part> = read_drawing()

expect drawing.lines().size == height and drawing.lines().all(line => line.size == width)

import ./hair { Day, Hair, Haircut }

const sample = Palette { backdrop: 0xa8d8d8, clothes: 0x2050a0, skin: 0xf0c8a0, hair: 0x8a5020 }

// Reads a frame back into colors, row by row.
fn colors_in(frame: Frame) -> List<Color> {
  var colors = List<Color>()
  for runs in frame.runs() {
    styles = runs.flat_map(run => List.filled(run.text.char_count(), run.style))
    colors.append(styles.map(style => style.color))
    colors.append(styles.map(style => style.background))
  }

  colors
}

expect mix(0x204060, 0xffffff, 0) == 0x204060 and mix(0x204060, 0x000000, 50) == 0x102030

test "every pixel is painted in its own place" (hair: Hair, day: Day) {
  picture = Picture.of(Haircut.uncut(hair), day)
  expected = picture.pixels.map(pixel => terminal_color(sample.of_pixel(pixel, hair.streak)))
  expect colors_in(draw(picture, sample)) == expected
}

// Customers' names and colors, and the scenes that they're seen in. None of it affects the puzzle.
import ./booking { Occasion }
import ./paint { Palette }

// These lists have different prime sizes, so their combinations take a long time to repeat.
const names: List<Text> = [
  "Mina", "Otto", "Priya", "Jules", "Tomasz", "Wren", "Kofi", "Ines", "Haru", "Bruno", "Sasha",
  "Amara", "Leif",
]

const hair_colors = [0x8a5020, 0x383040, 0xc05818, 0x28708a, 0xa88020, 0x583020, 0x70409a]
const skin_colors = [0xf0c8a0, 0xb98058, 0xfadcc4, 0xd8a478, 0x9c6a48]

// The backdrop and the clothes.
table scene(occasion: Occasion) -> (Int, Int) {
  :interview => (0xc8d4e0, 0x283858)
  :wedding   => (0xf8d8e0, 0x782848)
  :passport  => (0xdce4e4, 0x487858)
  :gig       => (0xe8e060, 0x202020)
  :date      => (0xf0a898, 0x305878)
  :party     => (0xc8a8f0, 0x30a050)
  :poetry    => (0x9898c0, 0x181828)
  :lunch     => (0xf8ecb8, 0x6898d0)
  :ski_trip  => (0xc0e8ff, 0xd83030)
  :cup_final => (0x98d888, 0x2858d0)
}

const shop = (0xa8d8d0, 0x305058)
const ordinary_day = (0xb0c0cc, 0x687888)

fn turn(seed: Int, number: Int, count: Int) -> Int {
  (seed.floor_mod(count) + number.floor_mod(count)) % count
}

pub fn name(seed: Int, number: Int) -> Text { names[turn(seed, number, names.size)] }

pub fn palette(seed: Int, number: Int, is_in_chair: Bool, occasion: Occasion?) -> Palette {
  (backdrop, clothes) = match occasion {
    some(today) => scene(today)
    none => if is_in_chair { shop } else { ordinary_day }
  }

  Palette {
    backdrop,
    clothes,
    skin: skin_colors[turn(seed, number, skin_colors.size)],
    hair: hair_colors[turn(seed, number, hair_colors.size)],
  }
}

expect name(Int.min_value(), 1) != name(Int.min_value(), 2)

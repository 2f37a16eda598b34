// Customers' names and colors, and the scenes that they're seen in. None of it affects the puzzle.
import ./booking { Occasion }
import ./paint { HairColors, Palette, Scene, SkinColors }

// The names and the heads come round at different rates, so a pair of them takes a long time to
// repeat.
const names: List<Text> = [
  "Mina", "Otto", "Priya", "Jules", "Tomasz", "Wren", "Kofi", "Ines", "Haru", "Bruno", "Sasha",
  "Amara", "Leif",
]

const fair = SkinColors { skin: 223, shadow: 180, ear: 216, inner_ear: 174, lips: 167 }
const tan = SkinColors { skin: 180, shadow: 137, ear: 174, inner_ear: 131, lips: 131 }
const brown = SkinColors { skin: 137, shadow: 95, ear: 173, inner_ear: 95, lips: 88 }

const heads: List<(HairColors, SkinColors)> = [
  (HairColors { scalp: 52, locks: [130, 166, 172] }, fair),
  (HairColors { scalp: 233, locks: [235, 237, 239] }, brown),
  (HairColors { scalp: 17, locks: [24, 25, 31] }, tan),
  (HairColors { scalp: 94, locks: [178, 214, 220] }, brown),
  (HairColors { scalp: 233, locks: [235, 237, 239] }, fair),
  (HairColors { scalp: 53, locks: [55, 91, 97] }, tan),
  (HairColors { scalp: 52, locks: [88, 124, 160] }, fair),
]

table scene_of(occasion: Occasion) -> Scene {
  :interview => Scene { backdrop: 110, clothes: 18 }
  :wedding   => Scene { backdrop: 182, clothes: 89 }
  :passport  => Scene { backdrop: 152, clothes: 29 }
  :gig       => Scene { backdrop: 149, clothes: 126 }
  :date      => Scene { backdrop: 175, clothes: 58 }
  :party     => Scene { backdrop: 141, clothes: 35 }
  :poetry    => Scene { backdrop: 103, clothes: 22 }
  :lunch     => Scene { backdrop: 151, clothes: 68 }
  :ski_trip  => Scene { backdrop: 117, clothes: 197 }
  :cup_final => Scene { backdrop: 114, clothes: 27 }
}

const shop = Scene { backdrop: 116, clothes: 30 }
const ordinary_day = Scene { backdrop: 109, clothes: 60 }

fn turn(seed: Int, number: Int, count: Int) -> Int {
  (seed.floor_mod(count) + number.floor_mod(count)) % count
}

pub fn name(seed: Int, number: Int) -> Text { names[turn(seed, number, names.size)] }

pub fn palette(seed: Int, number: Int, is_in_chair: Bool, occasion: Occasion?) -> Palette {
  (hair, face) = heads[turn(seed, number, heads.size)]
  scene = match occasion {
    some(today) => scene_of(today)
    none => if is_in_chair { shop } else { ordinary_day }
  }

  Palette { hair, face, scene }
}

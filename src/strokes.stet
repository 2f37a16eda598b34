// The pixels that one lock covers, by its length and the way that it lies.
import ./hair { Length, Lock }
import ./portrait { height, width }

// A lock is `held_down` if it's short enough to stand, but another lies across its root.
pub type Pose = standing | falling | held_down | sprung

// A column and a row of the portrait.
pub type Point = (Int, Int)

// A lock lies along one of these paths as far as its length reaches. Each begins at its root.
const fall_paths: List<List<Point>> = [
  [(25, 10), (27, 13), (27, 19), (24, 24), (23, 30), (23, 45)],           // fringe
  [(21, 8), (25, 10), (27, 13), (27, 19), (24, 24), (23, 30), (23, 45)],  // forelock
  [(17, 8), (17, 11), (18, 15), (18, 20), (19, 26), (19, 45)],            // top
  [(13, 9), (10, 11), (8, 15), (8, 19), (10, 24), (11, 30), (10, 45)],    // crown
  [(8, 15), (8, 19), (10, 24), (11, 30), (10, 45)],                       // back
  [(11, 22), (12, 26), (12, 30), (12, 45)],                               // nape
  [(13, 14), (13, 19), (14, 25), (15, 30), (15, 45)],                     // behind the ear
  [(18, 13), (18, 20), (19, 26), (19, 45)],                               // above the ear
  [(22, 12), (23, 17), (22, 24), (21, 30), (21, 45)],                     // temple
]

// The direction in which a short lock stands.
pub table stand_direction(lock: Lock) -> Point {
  :fringe     => (7, -7)
  :forelock   => (3, -10)
  :top        => (-1, -10)
  :crown      => (-6, -8)
  :back       => (-10, -3)
  :nape       => (-10, 4)
  :behind_ear => (-7, -7)
  :above_ear  => (-1, -10)
  :temple     => (4, -9)
}

// The hook of a sprung cowlick, from its root.
const curl: List<Point> = [(0, 0), (1, -4), (0, -6), (-2, -7), (-4, -6), (-4, -5)]

const millimeters_per_pixel = 10.0

// A stroke narrows over this many pixels at its tip.
const taper = 3.0

// The radii of a stroke, in pixels.
type Brush { body: F64, tip: F64 }

pub fn root(lock: Lock) -> Point { fall_paths[Int(lock)][0] }

pub fn position(point: Point) -> Int { point.1 * width + point.0 }

// Returns positions in the portrait's list of pixels, some of them more than once.
pub fn covered_by(lock: Lock, length: Length, pose: Pose) -> List<Int> {
  (x, y) = root(lock)
  reach = F64(length) / millimeters_per_pixel
  match pose {
    :falling => stroke(fall_paths[Int(lock)], reach, Brush { body: 2.3, tip: 1.0 })
    :held_down => stroke(fall_paths[Int(lock)], reach, Brush { body: 1.4, tip: 1.0 })
    :standing => {
      // Its first pixel is lost in the scalp, so it's given one more.
      (across, down) = stand_direction(lock)
      stroke([(x, y), (x + across, y + down)], reach + 1.0, Brush { body: 1.6, tip: 0.75 })
    }
    :sprung => {
      path = curl.map(((across, down)) => (x + across, y + down))
      stroke(path, F64.infinity(), Brush { body: 1.0, tip: 1.0 })
    }
  }
}

// Dabs the brush at every half pixel along the path, until `reach` pixels of it are covered.
fn stroke(path: [Point], reach: F64, brush: Brush) -> List<Int> {
  var covered = List<Int>(), walked = 0.0
  for leg in 1..path.size {
    (from_x, from_y) = (F64(path[leg - 1].0), F64(path[leg - 1].1))
    (across, down) = (F64(path[leg].0) - from_x, F64(path[leg].1) - from_y)
    span = (across * across + down * down).sqrt()

    var along = 0.0
    while along < span and walked + along <= reach {
      fullness = min((reach - walked - along) / taper, 1.0)
      radius = brush.tip + (brush.body - brush.tip) * fullness
      dab(edit covered, from_x + across * along / span, from_y + down * along / span, radius)
      along += 0.5
    }

    walked += span
  }

  covered
}

// Adds the pixels of a disc, apart from any that are outside the portrait.
fn dab(edit covered: List<Int>, x: F64, y: F64, radius: F64) {
  for row in (y - radius).to_int_clamped(0, height - 1)..=(y + radius).to_int_clamped(
    0,
    height - 1,
  ) {
    for column in (x - radius).to_int_clamped(0, width - 1)..=(x + radius).to_int_clamped(
      0,
      width - 1,
    ) {
      (across, down) = (F64(column) - x, F64(row) - y)
      if across * across + down * down <= radius * radius { covered.push(position((column, row))) }
    }
  }
}

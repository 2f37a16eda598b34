// The pixels that one lock covers, by its length and the way that it lies.
import ./hair { Length, Lock }
import ./portrait { Column, Row, height, pixel_count, position, width }

// A lock is `held_down` if it's short enough to stand, but another lies across its root.
pub type Pose = standing | falling | held_down | sprung

pub fn Pose.sticks_up(self) -> Bool { self is :standing | :sprung }

// Says of each pixel whether the lock covers it.
pub type Stencil = [Bool; pixel_count]

// A column and a row, which may be outside the portrait.
type Point = (Int, Int)

pub table root(lock: Lock) -> (Column, Row) {
  :fringe     => (25, 10)
  :forelock   => (21, 8)
  :top        => (17, 8)
  :crown      => (13, 9)
  :back       => (8, 15)
  :nape       => (11, 22)
  :behind_ear => (13, 14)
  :above_ear  => (18, 13)
  :temple     => (22, 12)
}

// A falling lock passes through these points after its root, as far as its length reaches.
fn fall_path(lock: Lock) -> List<Point> {
  match lock {
    :fringe => [(27, 13), (27, 19), (24, 24), (23, 30), (23, 45)]
    :forelock => [(25, 10), (27, 13), (27, 19), (24, 24), (23, 30), (23, 45)]
    :top => [(17, 11), (18, 15), (18, 20), (19, 26), (19, 45)]
    :crown => [(10, 11), (8, 15), (8, 19), (10, 24), (11, 30), (10, 45)]
    :back => [(8, 19), (10, 24), (11, 30), (10, 45)]
    :nape => [(12, 26), (12, 30), (12, 45)]
    :behind_ear => [(13, 19), (14, 25), (15, 30), (15, 45)]
    :above_ear => [(18, 20), (19, 26), (19, 45)]
    :temple => [(23, 17), (22, 24), (21, 30), (21, 45)]
  }
}

// The direction in which a short lock stands.
table stand_direction(lock: Lock) -> Point {
  :fringe     => (7, -7)
  :forelock   => (3, -10)
  :top        => (-1, -10)
  :crown      => (-6, -8)
  :back       => (-10, -3)
  :nape       => (-10, 4)
  :behind_ear => (-7, -7)
  :above_ear  => (-1, -10)
  :temple     => (4, -9)
}

// The hook of a sprung cowlick, from its root.
const curl: [Point; 5] = [(1, -4), (0, -6), (-2, -7), (-4, -6), (-4, -5)]

const millimeters_per_pixel = 10.0

// A stroke narrows over this many pixels at its tip.
const taper = 3.0

// The radii of a stroke, in pixels.
type Brush { body: F64, tip: F64 }

pub fn root_position(lock: Lock) -> Int { position(root(lock).0, root(lock).1) }

pub fn covered_by(lock: Lock, length: Length, pose: Pose) -> Stencil {
  claim never panics
  claim terminates

  start = root(lock)
  reach = F64(length) / millimeters_per_pixel
  match pose {
    :falling => stroke(start, fall_path(lock), reach, Brush { body: 2.3, tip: 1.0 })
    :held_down => stroke(start, fall_path(lock), reach, Brush { body: 1.4, tip: 1.0 })
    :standing => {
      // Its first pixel is lost in the scalp, so it's given one more.
      stroke(start, [shifted(start, stand_direction(lock))], reach + 1.0, Brush {
        body: 1.6,
        tip: 0.75,
      })
    }
    :sprung => {
      path = curl.map(offset => shifted(start, offset))
      stroke(start, path, F64.infinity(), Brush { body: 1.0, tip: 1.0 })
    }
  }
}

fn shifted(point: Point, offset: Point) -> Point { (point.0 + offset.0, point.1 + offset.1) }

// Dabs the brush at every half pixel along the path, until `reach` pixels of it are covered.
fn stroke(start: Point, path: [Point], reach: F64, brush: Brush) -> Stencil {
  var covered = [false; pixel_count], from = start, walked = 0.0
  for to in path {
    (x, y) = (F64(from.0), F64(from.1))
    (across, down) = (F64(to.0) - x, F64(to.1) - y)
    span = (across * across + down * down).sqrt()

    // No leg of a path is longer than the portrait is tall.
    for half_pixels in 0..2 * height {
      along = F64(half_pixels) / 2.0
      if along >= span or walked + along > reach { break }
      fullness = min((reach - walked - along) / taper, 1.0)
      radius = brush.tip + (brush.body - brush.tip) * fullness
      dab(edit covered, x + across * along / span, y + down * along / span, radius)
    }

    from = to
    walked += span
  }

  covered
}

// Covers a disc, apart from any of it that's outside the portrait.
fn dab(edit covered: Stencil, x: F64, y: F64, radius: F64) {
  top = (y - radius).to_int_clamped(0, height - 1)
  bottom = (y + radius).to_int_clamped(0, height - 1)
  left = (x - radius).to_int_clamped(0, width - 1)
  right = (x + radius).to_int_clamped(0, width - 1)
  for row in top..=bottom {
    for column in left..=right {
      (across, down) = (F64(column) - x, F64(row) - y)
      if across * across + down * down <= radius * radius { covered[position(column, row)] = true }
    }
  }
}

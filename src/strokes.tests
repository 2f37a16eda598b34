import ./hair { fastest_growth, longest_on_arrival, max_day, shortest }

const longest = longest_on_arrival + fastest_growth * max_day

// Returns each pixel that the lock covers, counted across and down from its root.
fn offsets(lock: Lock, length: Length, pose: Pose) -> List<Point> {
  (column, row) = root(lock)
  var points = List<Point>()
  for at, is_covered in covered_by(lock, length, pose) {
    if is_covered { points.push((at % width - column, at / width - row)) }
  }

  points
}

// On the back of the head, a lock stands straight out behind.
fn rise(lock: Lock, offset: Point) -> Int {
  if lock is :back | :nape { -offset.0 } else { -offset.1 }
}

test "a standing lock rises from its root, and higher as it grows" {
  lock = each(Lock.all)
  var peaks = List<Int>()
  for length in shortest..50 {
    rises = offsets(lock, length, :standing).map(offset => rise(lock, offset))
    expect rises.min() == -1
    peaks.push(rises.max() else panic("the lock isn't drawn"))
  }

  expect peaks.is_sorted() and peaks[0] == 2 and peaks[peaks.size - 1] >= 4
}

test "a sprung lock rises 8 pixels and hooks back, whatever its length" {
  lock = each(Lock.all)
  for length in shortest..=longest {
    hook = offsets(lock, length, :sprung)
    expect Set.of(hook.map(offset => -offset.1)).keys().sorted() == [-1, 0, 1, 2, 3, 4, 5, 6, 7, 8]
    expect hook.has((-4, -5)) and not hook.has((-2, -5)) and hook.has((1, -5))
  }
}

test "a lock that lies down only ever grows downward" {
  lock = each(Lock.all)
  (pose, from, to) = each((Pose.held_down, shortest, 49), (Pose.falling, 50, longest))
  var depths = List<Int>()
  for length in from..=to {
    rows = offsets(lock, length, pose).map(offset => offset.1)
    expect rows.min() == if pose is :falling { -2 } else { -1 }  // This is its own thickness.
    depths.push(rows.max() else panic("the lock isn't drawn"))
  }

  expect depths.is_sorted() and depths[0] < depths[depths.size - 1]
}

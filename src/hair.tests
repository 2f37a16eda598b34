const sample = Hair {
  lengths: [30, 100, 100, 100, 100, 160, 100, 100, 100],
  growth: [3, 1, 1, 1, 1, 4, 1, 1, 1],
  cowlick: :crown,
  awkward_length: 70,
}

expect Lock.all.size == lock_count

test "a lock grows from the length that it was cut to" {
  var haircut = Haircut.uncut(sample)
  expect haircut.snip(:fringe)
  expect haircut.length_on(0, :fringe) == 20 and haircut.length_on(7, :fringe) == 41
  expect haircut.length_on(7, :top) == 107 and haircut.length_on(max_day, :nape) == 328
}

test "the scissors stop at the shortest length" {
  var haircut = Haircut.uncut(sample)
  expect haircut.snip(:fringe) and haircut.snip(:fringe) and not haircut.snip(:fringe)
  expect haircut.length_on(0, :fringe) == shortest
}

test "only a snip that was made can be taken back" {
  var haircut = Haircut.uncut(sample)
  expect haircut.snip(:top) and not haircut.take_back_snip(:crown)
  expect haircut.take_back_snip(:top) and not haircut.take_back_snip(:top)
  expect haircut == Haircut.uncut(sample)
}

test "trimming to a length only ever snips" {
  var haircut = Haircut.uncut(sample)
  haircut.trim_to(:top, 45)
  expect haircut.length_on(0, :top) == 40
  haircut.trim_to(:top, 90)
  expect haircut.length_on(0, :top) == 40
  haircut.trim_to(:top, -5)
  expect haircut.length_on(0, :top) == shortest
}

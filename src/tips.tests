fn tip_for(hints: Hints, tries: Size) -> Tip { Tally { hints, tries }.tip() }

test tip_for {
  0, 0    => 20
  0, 1    => 20
  0, 2    => 19
  1, 0    => 18
  2, 2    => 15
  9, 1    => 2
  9, 2    => 1
  9, 3    => 1
  0, 1000 => 1
}

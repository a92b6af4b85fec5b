fn necklaces(colors: Size, beads: Units) -> Int {
  of(List.filled(colors, Piece { angle: 1, start: 0, end: 0 }), beads)
}

test necklaces {
  1, 360 => 1
  2, 24  => 699_252
  2, 25  => 1_342_184
  2, 60  => 19_215_358_428_046_176
  44, 4  => 937_530
}

test "a count that's too large for an Int is still far too large to list" {
  expect necklaces(each(2, 3, 100), each(63, 64, 65, 128, 1000)) > 1 << 50
}

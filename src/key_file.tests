import ./lines { complaint }

test "lines may come in any order and either case, and those with one time keep their order" {
  ending = each("\n", "\r\n", "\r")
  var file =
    parse("# keys\n9 Q\n0.03 Z # late\n0.01 x\n0.03 LEFT\n0.5 q\n0.03 a\n7 q".replace("\n", ending))

  expect file.quit_tick == 50
  expect file.keys_due(0) == [] and file.keys_due(1) == [:x] and file.keys_due(2) == []
  expect file.keys_due(3) == [:z, :left, :a] and file.keys_due(4) == []
}

test "a mistake is reported, even after a q" {
  expect complaint(parse, "") == "accepted"
  expect complaint(parse, "0 q\n\n1 Jump")
    == "3: a key has to be left, right, up, down, x, z, s, a or q, not 'Jump'"
  for line in ["1", "x", "1 x x"] { expect complaint(parse, line) == "1: expected SECONDS KEY" }
  for time in ["-1", "1.", "0.001", "repeat"] {
    expect complaint(parse, "{time} 2")
      == "1: expected seconds with up to two decimal places, not '{time}'"
  }
}

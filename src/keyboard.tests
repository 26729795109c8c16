// The pieces come this far apart, with a silence between them.
fn heard(pieces: [Str], gap: Duration = 10ms) -> List<Press> {
  var now = Clock.monotonic(), presses = List<Press>()
  var keyboard = Keyboard(now)
  for piece in pieces {
    presses.append(keyboard.hear(piece.bytes, now))
    now += gap
    presses.append(keyboard.hear([], now))
  }

  presses
}

test "the arrows, the letters in either case, Space, Q and Ctrl-C are known" {
  arrows: List<Press> = [:move(:up), :move(:down), :move(:right), :move(:left)]
  expect heard(["\u{1b}[A\u{1b}[B\u{1b}[C\u{1b}[D"]) == arrows
  expect heard(["\u{1b}OA\u{1b}OB\u{1b}OC\u{1b}OD"]) == arrows
  expect heard([each("xzsa", "XZSA")]) == [:move(:x), :move(:z), :move(:s), :move(:a)]
  expect heard([" qQ\u{3}\u{1b}\u{3}"]) == [:space, :quit, :quit, :quit, :quit]
}

test "an arrow that comes in pieces isn't taken for the letter A" {
  expect heard(["\u{1b}", "[", "A"]) == [:move(:up)]
}

// Several of these end in a letter that would move a rod, or in Q.
test "other keys do nothing, and don't swallow the next" {
  other = each(
    "b",
    "\r",
    "\t",
    "é",
    "漢",
    "\u{1a}",
    "\u{13}",
    "\u{1b}",
    "\u{1b}x",
    "\u{1b}[",
    "\u{1b}O",
    "\u{1b}]",
    "\u{1b}P",
    "\u{1b}OQ",
    "\u{1b}OS",
    "\u{1b}[Z",
    "\u{1b}[1;5A",
    "\u{1b}[1;2D",
    "\u{1b}[15~",
    "\u{1b}[[A",
  )

  expect heard([other, "x"], 50ms) == [:move(:x)]
}

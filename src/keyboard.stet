// Turns the bytes that a terminal sends into the keys that a live game knows.
import extra/tui
import ./controls { Key }

// No key's sequence is nearly this long.
const longest_sequence = 4096

pub type Press = move(Key) | space | quit

pub type Keyboard { parser: tui.InputParser, last_heard: MonotonicTime }

pub fn Keyboard.new(now: MonotonicTime) -> Keyboard {
  Keyboard { parser: tui.InputParser.new(longest_sequence), last_heard: now }
}

// Takes the bytes that have come, if any. An arrow's may come in pieces, and only a silence tells
// the first of them from Esc.
pub fn Keyboard.hear(edit self, bytes: [u8], now: MonotonicTime) -> List<Press> {
  if not bytes.is_empty() {
    @parser.push(bytes)
    @last_heard = now
  } else if @parser.next_timeout() is some(timeout) and now - @last_heard >= timeout {
    @parser.flush()
  }

  var presses = List<Press>()
  while @parser.next() is some(event) {
    if event is :key(key, mods) and meaning(key, mods) is some(press) { presses.push(press) }
  }

  presses
}

fn meaning(key: tui.Key, mods: tui.Mods) -> Press? {
  // Just after Esc, Ctrl-C seems to come with Alt.
  if key == :char('c') and mods.has_ctrl { return :quit }
  if mods is not :plain { return none }
  match key {
    :left => :move(:left)
    :right => :move(:right)
    :up => :move(:up)
    :down => :move(:down)
    :char(' ') => :space
    :char('q' | 'Q') => :quit
    :char(letter) => :move(try Key.from_name("{letter.lower_ascii()}"))
    else => none
  }
}

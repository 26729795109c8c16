// Keys to press in place of a keyboard, read from lines such as
//
//   0.20 left
//   1.50 q
import ./controls { Key }
import ./lines { Mistake }
import ./script

data Press { tick: Int, key: Key }

// The presses are in order of time, and it quits at the earliest q.
pub type KeyFile { presses: List<Press>, next_press: Size = 0, pub readonly quit_tick: Int? }

pub fn parse(text: Str) -> KeyFile {
  var presses = List<Press>(), quit_tick: Int? = none
  lines.each_line(text, words => {
    [time, word] = words else fail Mistake { message: "expected SECONDS KEY" }
    (tick, name) = (script.parse_time(time), word.lower_ascii())
    if name == "q" {
      quit_tick = min(tick, quit_tick else tick)
    } else {
      key = Key.from_name(name) else fail Mistake {
        message: "a key has to be left, right, up, down, x, z, s, a or q, not '{word}'",
      }

      presses.push(Press { tick, key })
    }
  })

  presses.sort_by_int(press => press.tick)
  KeyFile { presses, quit_tick }
}

// Returns the keys that are due by this tick, and haven't been returned yet.
pub fn KeyFile.keys_due(edit self, tick: Int) -> List<Key> {
  var keys = List<Key>()
  while @presses.get(@next_press) is some(press) and press.tick <= tick {
    keys.push(press.key)
    @next_press += 1
  }

  keys
}

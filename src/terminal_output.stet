// Writes to a live game's terminal. That may freeze, and a signal still has to get the game saved,
// so nothing here blocks.
import system { FsError }
import terminal

// After a signal, a frame that's partly written has this long to finish. `io.write_stdout` would
// allow 2 s, in which a second SIGINT ends the program.
const finishing_ms = 100

pub fn write(bytes: [u8]) {
  match Stdout.write_unbuffered(bytes, finishing_ms) {
    :done => {}
    :failed(reason) => fail reason
    :torn(_) | :canceled | :timed_out | :malformed => fail FsError.canceled
  }
}

// Waits as `window.wait_for_resize` does. If it returns anything, write that, and then a new frame.
// It's what sets the screen up again after SIGCONT, which the window would block to print.
pub fn wait_for_resize(window: terminal.Screen) -> List<u8>? {
  var held = HeldOutput {}
  is_resized = with Stdout = edit held { window.wait_for_resize() }
  if is_resized { held.bytes } else { none }
}

type HeldOutput { bytes: List<u8> = [] }

HeldOutput is Stdout {
  fn write(edit self, data: [u8]) { @bytes.extend(data) }
  fn flush(self) -> Stdout.flush { :done }

  fn write_unbuffered(edit self, data: [u8], _more_ms: Int) -> Stdout.write_unbuffered {
    @bytes.extend(data)
    :done
  }
}

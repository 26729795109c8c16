// Reads the files that the command line names, and says where a mistake is.
import cli
import io
import ./layout { Layout }
import ./lines { FileError }

// Something that the user gave can't be used. The program shows the message, and exits with 2.
pub data BadInput { message: Text }

pub fn load<T: Owned>(file: cli.File, parse: fn(Str) -> T fails FileError) -> T {
  text = io.read_text(file.path()) catch e { fail BadInput { message: "{e.unquoted()}" } }
  parse(text) catch e {
    line = if e.line_number is some(number) { ":{number}" } else { "" }
    fail BadInput { message: "{file.text()}{line}: {e.message}" }
  }
}

pub fn load_layout(file: cli.File) -> Layout { load(file, text => layout.parse(text)) }

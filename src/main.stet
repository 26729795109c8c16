// The command line. This is the only module that reads files or prints.
import cli
import io
import system
import ./ice_map
import ./layout { Layout }
import ./lines { FileError }

// Table hockey against a machine that has only two hands.
data Options { command: Command }

type Command =
  | map(table_file: cli.File)  // show the ice that nobody can reach

Options is cli.Cli { command as "COMMAND" }

// Holds the message for the user.
data BadInput { message: Text }

fn load<T: Owned>(file: cli.File, parse: fn(Str) -> T fails FileError) -> T {
  text = io.read_text(file.path()) catch e { fail BadInput { message: "{e.unquoted()}" } }
  parse(text) catch e {
    line = if e.line_number is some(number) { ":{number}" } else { "" }
    fail BadInput { message: "{file.text()}{line}: {e.message}" }
  }
}

fn load_layout(file: cli.File) -> Layout { load(file, text => layout.parse(text)) }

fn run(command: Command) {
  match command {
    :map(table_file) => io.with_stdout(add => add(ice_map.draw(load_layout(table_file))))
  }
}

fn main() -> u8 {
  options = cli.read<Options>("rodhockey") catch e { return cli.report(e) }
  run(options.command) catch failure {
    return match failure {
      BadInput(bad) => io.report(2, "rodhockey: {system.unquoted_line(bad.message)}")
      io.Error(reason) => io.report(3, "rodhockey: the output is incomplete: {reason}")
    }
  }

  0
}

// Returns a parser's mistake with its line number, which is 0 for the whole file, or "accepted".
pub fn complaint<T: Owned>(parse: fn(Str) -> T fails FileError, text: Str) -> Text {
  _ = parse(text) catch e { return "{e.line_number else 0}: {e.message}" }
  "accepted"
}

// A line that begins with "bad" is a mistake.
table Line  | text: Str       | words: Str {
  empty     | ""              | ""
  blank     | " \t"           | ""
  comment   | "# not read"    | ""
  plain     | "one  two"      | "one two"
  commented | " three # four" | "three"
  mistaken  | "bad five"      | ""
}

table Ending | text: Str {
  lf         | "\n"
  cr_lf      | "\r\n"
  cr         | "\r"
}

// Returns the words of each line that was passed on, and the number of the line with a mistake.
fn read(text: Str) -> (List<Text>, Int?) {
  var seen = List<Text>()
  each_line(text, words => {
    if words[0] == "bad" { fail Mistake { message: "it's bad" } }
    seen.push(words.join(" "))
  }) catch e {
    return (seen, e.line_number)
  }

  (seen, none)
}

test "however each line ends, the same words are read, and a mistake has the same number" (
  ended: List<(Line, Ending)>,
  last: Line,
) {
  var text = ""
  for (line, ending) in ended {
    // A CR and then an empty line's LF would be one CR LF, so that line is given a space.
    if text.ends_with("\r") and line is :empty and ending is :lf { text.add(" ") }
    text.add("{line.text}{ending.text}")
  }

  all = ended.map(pair => pair.0) + [last]
  mistake = all.find(:mistaken)
  words = all[..mistake else all.size].map(line => "{line.words}").filter(each => each != "")
  expect read(text + last.text) == (words, mistake.map(index => index + 1))
}

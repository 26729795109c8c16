// What tables, scripts and files of keys have in common: lines of words, with comments after a #.
// A line ends with LF, CR LF or CR.

// What's wrong with a line.
pub data Mistake { message: Text }

pub data FileError { line_number: Int?, message: Text }

// Passes on the words of each line that has any, and adds the line's number to a mistake.
pub fn each_line(text: Str, handle: fn([Str]) fails Mistake) {
  for index, line in text.replace("\r\n", "\n").replace("\r", "\n").lines() {
    words = line.cut('#').0.words().list()
    if words.is_empty() { continue }
    handle(words) catch mistake {
      fail FileError { line_number: index + 1, message: mistake.message }
    }
  }
}

const line_ends = ascii_set("\r\n")

pub fn first_line(text: Str) -> Str { text[..text.find_in(line_ends) else text.size] }

// Returns the last line that isn't blank.
pub fn last_line(text: Str) -> Str {
  rest = text.trim_end()
  end = rest.bytes.find_last_where(byte => line_ends.has(byte)) else return rest
  rest[end + 1..]
}

pub fn number(word: Str, what: Str, low: Int, high: Int) -> Int {
  claim if succeeds { low <= result <= high }

  if word.to_int() is some(value) and low <= value <= high { return value }
  fail Mistake { message: "{what} has to be a whole number from {low} to {high}, not '{word}'" }
}

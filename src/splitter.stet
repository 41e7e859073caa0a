// Cuts the firmware's bytes into lines, however the network has split them.
import ./protocol { max_line_size }

pub type Splitter { unfinished_line: List<u8> = [] }

pub fn Splitter.new() -> Splitter { Splitter {} }

// Passes on each line that these bytes finish, or none in place of one that's too long.
pub fn Splitter.split(edit self, bytes: [u8], on_line: fn([u8]?)) {
  input = concat([@unfinished_line, bytes])
  var rest = input[..]
  while rest.cut('\n') is (line, some(after)) {
    on_line(if is_too_long(line) { none } else { line })
    rest = after
  }

  // The end of an overlong line isn't waited for. Enough is kept to show that it's too long.
  if is_too_long(rest) { on_line(none) }
  @unfinished_line = copy rest.first_items(2 * max_line_size)
}

fn is_too_long(line: [u8]) -> Bool { (line.strip_suffix("\r") else line).size > max_line_size }

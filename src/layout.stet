// Fits the genie's lines to a terminal.
import unicode
import unicode/wrapping

// Breaks a line that's too wide at its spaces, and indents the rest further than its start.
pub fn wrap(line: Str, columns: Int) -> List<Text> {
  if unicode.display_width(line) <= columns { return [line] }

  text = line.trim_start()
  indent = " ".repeat(line.size - text.size)
  room = columns - indent.size - 2
  rows = wrapping.at_spaces(text, F64(room), word => F64(unicode.display_width(word)))
  List.filled_by(rows.size, at => if at == 0 {
    "{indent}{rows[at]}"
  } else {
    "{indent}  {rows[at]}"
  })
}

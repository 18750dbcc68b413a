// How the report's sections and tables are laid out.
import unicode { Align }

// Each section but the first begins with this, which sets it off from the one above.
pub fn begin_section<E>(heading: Str, print: fn(Str) fails E) {
  print("")
  print(heading)
}

// The first line is the heading. A section with no lines is left out.
pub fn write_optional_section<E>(lines: [Text], print: fn(Str) fails E) {
  heading = lines.first() else return
  begin_section(heading, print)
  for line in lines[1..] { print(line) }
}

pub fn write_table<E>(rows: [List<Text>], alignments: [Align], print: fn(Str) fails E) {
  for line in unicode.format_table(rows, alignments).lines() { print("  {line}") }
}

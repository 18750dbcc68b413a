// How the report's sections and tables are laid out.
import unicode { Align }

// A section with no lines is left out, along with the blank line above it.
pub fn write_optional_section<E>(lines: [Text], print: fn(Str) fails E) {
  if not lines.is_empty() { print("") }
  for line in lines { print(line) }
}

pub fn write_table<E>(rows: [List<Text>], alignments: [Align], print: fn(Str) fails E) {
  for line in unicode.format_table(rows, alignments).lines() { print("  {line}") }
}

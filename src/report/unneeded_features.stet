// The section on features that nobody needs. It's a list of lines, since a refusal can have it too.
import ../catalog { Name }
import ../spelling
import ../street { Street }
import ../unneeded { Sources }
import ../wording

// Returns no lines if every feature on offer is needed.
pub fn section(street: Street) -> List<Text> {
  claim result.is_empty() == every feature: Name { not unneeded.is_unneeded(feature, street) }

  // Between the heading and the advice, each feature has one line, and there's no other.
  claim if not result.is_empty() { result.size == unneeded.find(street).size + 2 }
  claim every at, entry in unneeded.find(street).entry_list() {
    result[at + 1] == line_for(entry.key, entry.value)
  }

  found = unneeded.find(street)
  if found.is_empty() { return [] }
  var lines: List<Text> = ["FEATURES THAT NOBODY NEEDS"]
  for feature, sources in found { lines.push(line_for(feature, sources)) }
  lines.push(
    "  If one of these is meant to meet a need, give both the same name and run this again."
  )
  lines
}

fn line_for(feature: Name, sources: Sources) -> Text {
  cars = sources.cars.map(name => Text(name))
  var ways = List<Text>()
  if not cars.is_empty() { ways.push("built into {wording.listed(cars)}") }
  if sources.is_add_on { ways.push("sold as an add-on") }
  "  {spelling.quoted(feature)}: {ways.join("; ")}"
}

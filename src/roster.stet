// Reads the list of households that the crew visited, which has one on each line.
import ./layout { Layout }

pub data NotANumber { line: Int }

// Returns each household as a record would spell it, so that 007 matches the number 7.
pub fn parse_roster(layout: Layout, text: Str) -> List<Text> {
  var households = List<Text>()
  for index, line in text.trim_prefix("\u{feff}").lines() {
    name = line.trim()
    if name.is_empty() { continue }
    if layout.household.kind is :number(_) {
      number = i128.parse(name) catch _ { fail NotANumber { line: index + 1 } }
      households.push("{number}")
    } else {
      households.push(name)
    }
  }

  households
}

// Reads the text of a screen, whether it came from a Session or from a terminal.

// The line's words, with one space between them.
pub fn squeezed(line: Str) -> Text { line.words().list().join(" ") }

// The lines of the list of roads.
pub fn listed_roads(screen: Str) -> List<Text> {
  screen.lines().map(squeezed).filter(line => line.bytes.first()?.is_digit() == true)
}

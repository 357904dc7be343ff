// Reads words and figures off the screen, for the tests of every page. chart_reader reads charts.

// Whether some line of the screen has just these words, apart from borders.
pub fn has_line(screen: Str, words: Str) -> Bool {
  screen.lines().any(line => line.replace("│", " ").words().list() == words.words().list())
}

// The number that's written as this word, such as "85,000".
pub fn figure(word: Str) -> Int {
  word.replace(",", "").to_int() else panic("{word} isn't a figure")
}

// The lines in the panels to the right of a chart, with single spaces and without the dividers.
pub fn side_panel_lines(screen: Str) -> List<Text> {
  screen.lines().filter_map(line => {
    parts = line.split_text("│").list()
    if parts.size < 3 or not line.ends_with("│") or line.ends_with("─ │") { return none }
    words = parts[parts.size - 2].words().list()
    if words.is_empty() { none } else { words.join(" ") }
  })
}

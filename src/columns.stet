// Lines up rows of figures under each other.

// A row has its name on the left, and then each figure on the right of its own column.
pub data Columns { name_width: Size = 0, widths: List<Size> }

// A row may have fewer figures than there are columns.
pub fn Columns.row(self, name: Str, figures: [Text]) -> Text {
  require figures.size <= @widths.size

  var text = name.pad_end(@name_width)
  for at, figure in figures { text.add(figure.pad_start(@widths[at])) }
  text
}

expect Columns { name_width: 4, widths: [3, 5] }.row("ab", ["1", "22"]) == "ab    1   22"
expect Columns { widths: [3, 5] }.row("", ["1"]) == "  1"

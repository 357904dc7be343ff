// Draws amounts by year on a frame of terminal cells. Each kind of thing has its own shape, so a
// chart still reads without color.
import extra/tui { Frame, Style }
import ./ink
import ./scientist { Estimate }

// The columns to the left of the plot, for the scale.
const gutter = 6

// A braille character is a grid of dots, which lets a line move by less than a cell.
const dots_across = 2
const dots_down = 4
const blank_braille = 0x2800
const braille_bits = [[0x01, 0x02, 0x04, 0x40], [0x08, 0x10, 0x20, 0x80]]

const bar_tops = [" ", "▁", "▂", "▃", "▄", "▅", "▆", "▇", "█"]

// The years along the bottom. A series has a value for each from the first, and may stop early.
// `margin` columns are left free after the last year.
pub data Years { first: Int, count: Int where it >= 2, margin: Size = 0 }

// The dot at which the year in this position of a series is drawn.
fn Years.dot(self, at: Int, frame: Frame) -> Int {
  gutter * dots_across + at * ((frame.columns - gutter - @margin) * dots_across - 1) / (@count - 1)
}

fn Years.column(self, at: Int, frame: Frame) -> Int { @dot(at, frame) / dots_across }

// Labels the years that are multiples of `step`.
pub fn Years.draw_axis(self, edit frame: Frame, row: Int, step: Int = 5) {
  for at in 0..@count {
    year = @first + at
    left = min(@column(at, frame) - 1, frame.columns - 4)
    if year % step == 0 { frame.put(left, row, "{year}", ink.faint) }
  }
}

// Bars that stand on the row `bottom`, scaled so that the largest is `rows` high.
pub fn Years.draw_bars(
  self,
  edit frame: Frame,
  name: Str,
  values: [Int],
  bottom: Int,
  rows: Int,
  style: Style,
) {
  frame.put(0, bottom, name, style)
  largest = max(values.max() else 0, 1)
  for at, value in values {
    left = @column(at, frame)
    width = max(@column(at + 1, frame) - left, 1)
    draw_bar(edit frame, left, width, bottom, (value * rows * 8).ceil_div(largest), style)
  }
}

// The height is in eighths of a row.
pub fn draw_bar(edit frame: Frame, left: Int, width: Size, bottom: Int, height: Int, style: Style) {
  for level in 0..height.ceil_div(8) {
    frame.put(left, bottom - level, bar_tops[min(height - level * 8, 8)].repeat(width), style)
  }
}

// A run of estimates, as the three series that a plot draws.
pub data Band { lows: List<Int>, bests: List<Int>, highs: List<Int> }
  where lows.size == bests.size and bests.size == highs.size

pub fn Band.of(estimates: [Estimate]) -> Band {
  Band {
    lows: estimates.map(estimate => Int(estimate.low)),
    bests: estimates.map(estimate => Int(estimate.best)),
    highs: estimates.map(estimate => Int(estimate.high)),
  }
}

// A plot of tonnes in the top `rows` of a frame. The middle of its lowest row is zero.
pub type Plot { years: Years, rows: Int where it >= 2, tonnes_a_row: Int where it >= 1 }

// Chooses the finest round scale that has room for `highest`.
pub fn Plot.new(years: Years, rows: Int, highest: Int) -> Plot {
  var unit = 1000
  loop {
    for multiple in [10, 15, 20, 25, 30, 40, 50, 60, 75] {
      tonnes_a_row = unit * multiple
      if tonnes_a_row * (rows - 1) >= highest { return Plot { years, rows, tonnes_a_row } }
    }

    unit *= 10
  }
}

// The dot at which this amount is drawn, counting down. It's negative above the plot.
fn Plot.dot(self, tonnes: Int) -> Int {
  @rows * dots_down - 1 - (dots_down / 2 + tonnes * dots_down / @tonnes_a_row)
}

fn Plot.row(self, tonnes: Int) -> Int { @dot(tonnes).floor_div(dots_down) }

// The scale is in thousands of tonnes.
pub fn Plot.draw_scale(self, edit frame: Frame) {
  for level in 0..@rows {
    label = if level % 2 == 0 { "{level * @tonnes_a_row / 1000} ┤" } else { "│" }
    frame.put(0, @rows - 1 - level, label.pad_start(gutter), ink.faint)
  }
}

pub fn Plot.draw_level(self, edit frame: Frame, tonnes: Int, style: Style) {
  for column in gutter..frame.columns { frame.put(column, @row(tonnes), "╌", style) }
}

pub fn Plot.draw_cursor(self, edit frame: Frame, at: Int) {
  for row in 0..@rows { frame.put(@years.column(at, frame), row, "┊", ink.plain) }
}

// Each dot across the plot that a series covers, with its value there.
fn Plot.points(self, frame: Frame, values: [Int]) -> List<(Int, Int)> {
  var found = List<(Int, Int)>()
  for at, value in values {
    x = @years.dot(at, frame)
    if at > 0 {
      from = @years.dot(at - 1, frame)
      for between in from + 1..x {
        found.push(
          (between, values[at - 1] + (value - values[at - 1]) * (between - from) / (x - from))
        )
      }
    }

    found.push((x, value))
  }

  found
}

// Shades from the lows to the highs. Each page draws the bests in its own way.
pub fn Plot.draw_band(self, edit frame: Frame, band: Band, style: Style) {
  tops = @points(frame, band.highs)
  for at, (x, low) in @points(frame, band.lows) {
    for row in @row(tops[at].1)..=@row(low) { frame.put(x / dots_across, row, "░", style) }
  }
}

pub fn Plot.draw_line(self, edit frame: Frame, values: [Int], style: Style) {
  var cells = Map<(Int, Int), Int>(), previous: Int? = none
  for (x, value) in @points(frame, values) {
    y = @dot(value)
    joined = previous else y

    // A steep stretch is filled in, and a level one is two dots thick so that it stands out.
    for dot in min(y, joined + 1) - 1..=max(y, joined - 1) {
      cell = (x / dots_across, dot.floor_div(dots_down))
      cells.get_or_insert(cell, 0) |= braille_bits[x % dots_across][dot.floor_mod(dots_down)]
    }

    previous = y
  }

  for (column, row), bits in cells {
    glyph = Char.of(u32(blank_braille + bits)) else panic("every braille pattern is a character")
    frame.put(column, row, "{glyph}", style)
  }
}

// A value that's too large for the plot is drawn as an arrow at the top.
pub fn Plot.draw_mark(self, edit frame: Frame, at: Int, tonnes: Int, mark: Str, style: Style) {
  row = @row(tonnes)
  frame.put(@years.column(at, frame), max(row, 0), if row < 0 { "↑" } else { mark }, style)
}

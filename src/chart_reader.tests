// Reads a chart off the screen by its printed scale and years, as a player would. It shares no code
// with chart.stet.

// On a terminal this large, a row is a small step, and a year is at least six columns wide.
pub const large_screen = (250, 70)

pub type Chart {
  // The plot's cells, from the row for zero upward.
  levels: List<List<Char>>,
  tonnes_a_level: Int,
  years: Int,
}

// The plot should span this many years from `first`, and its labels have to agree. Those are `step`
// years apart. `margin` columns follow the last year.
pub fn Chart.new(
  screen: Str,
  years: Int,
  first: Int = 1957,
  step: Int = 5,
  margin: Int = 0,
) -> Chart {
  lines = screen.lines()
  zero = lines.find_where(line => line.starts_with("│   0 ┤")) else panic("there's no chart")
  right = lines[1].char_list().find('╮') else panic("the chart has no panel")
  rows = lines[2..zero + 1].reversed().map(line => line.char_list())
  chart = Chart {
    levels: rows.map(row => copy row[7..right - margin]),
    tonnes_a_level: scale_label(lines[zero - 2]) / 2,
    years,
  }

  for level in 0..rows.size by 2 {
    expect scale_label(lines[zero - level]) == level * chart.tonnes_a_level
  }

  axis = copy lines[zero + 1].char_list()[..right]
  for year in first..first + years {
    if year % step != 0 { continue }
    left = min(7 + chart.column(year - first) - 1, axis.size - 4)
    expect axis[left..left + 4] == "{year}".char_list()
  }

  chart
}

fn scale_label(line: Str) -> Int {
  1000 * (line.trim_prefix("│").words().first()?.to_int() else panic("this row has no label"))
}

fn Chart.column(self, at: Int) -> Int { at * (2 * @levels[0].size - 1) / (2 * (@years - 1)) }

fn Chart.level(self, tonnes: Int) -> Int { (tonnes + @tonnes_a_level / 2) / @tonnes_a_level }

// The lowest and highest levels that a series may reach in a year's column, as it sets out for the
// years on either side.
fn Chart.reach(self, series: [Int], at: Int) -> (Int, Int) {
  var low = series[at], high = series[at]
  for next in series[max(at - 1, 0)..min(at + 2, series.size)] {
    tonnes = series[at] + (next - series[at]) / 6
    low = min(low, tonnes)
    high = max(high, tonnes)
  }

  (@level(low), @level(high))
}

fn is_line(cell: Char) -> Bool { cell is '⠁'..='⣿' }

fn is_mark(cell: Char) -> Bool { cell is 'o' | '×' | '◆' | '●' | '↑' }

// The line goes through each of these amounts, unless a mark covers it, and strays nowhere else.
pub fn Chart.expect_line(self, series: [Int]) {
  for at, tonnes in series {
    (low, high) = @reach(series, at)
    expect @level(tonnes) < @levels.size
    for level, row in @levels {
      cell = row[@column(at)]
      if level == @level(tonnes) { expect is_line(cell) or is_mark(cell) }

      // The line is two dots thick, so it can spill into the row above.
      if is_line(cell) { expect low <= level <= high + 1 }
    }
  }
}

// Each year is shaded from its low to its high, apart from what's drawn on top, and no further.
pub fn Chart.expect_band(self, lows: [Int], highs: [Int]) {
  for at in 0..lows.size {
    for level, row in @levels {
      cell = row[@column(at)]
      if @level(lows[at]) <= level <= @level(highs[at]) { expect cell is not ' ' | '╌' }
      if cell == '░' { expect @reach(lows, at).0 <= level <= @reach(highs, at).1 }
    }
  }
}

// A dashed line runs across at this amount and nowhere else, over all but the solid line. It's then
// rubbed out, so that what it crosses can be read.
pub fn Chart.expect_level_on_top(edit self, tonnes: Int) {
  dashed = @level(tonnes)
  expect dashed < @levels.size
  for level, edit row in @levels {
    for edit cell in row {
      expect is_line(cell) or (cell == '╌') == (level == dashed)
      if cell == '╌' { cell = '?' }
    }
  }
}

// Each year that has an amount has this mark at it, or an arrow if it's off the top, and the mark
// is nowhere else. Only a sonar's mark, or its arrow, may cover another.
pub fn Chart.expect_marks(self, mark: Char, series: [Int?]) {
  var found = 0
  for at, amount in series {
    level = @level(amount else continue)
    top = @levels.size - 1
    cell = @levels[min(level, top)][@column(at)]
    is_covered = mark == '×' and (cell == '◆' or (cell == '↑' and level == top))
    expect is_covered or cell == if level > top { '↑' } else { mark }
    if cell == mark { found += 1 }
  }

  expect @levels.sum(row => row.count(cell => cell == mark)) == found
}

// How many eighths of a row are filled in this column of these lines.
pub fn bar_height(lines: [Str], column: Int) -> Int {
  lines.sum(line => {
    cell = line.char_list()[column]
    if cell is '▁'..='█' { Int(cell) - Int('▀') } else { 0 }
  })
}

// Each bar is in proportion to its amount, rounded up to an eighth of a row.
pub fn expect_in_proportion(heights: [Int], amounts: [Int]) {
  (tallest, largest) = (heights.max() else 0, amounts.max() else 0)
  expect heights.size == amounts.size and tallest >= 8
  for at, amount in amounts {
    expect 0 <= heights[at] * largest - amount * tallest < largest
  }
}

// The desk has two rows of bars under its plot, with a name at the foot of each.
pub fn Chart.expect_bars(self, screen: Str, name: Str, series: [Int]) {
  lines = screen.lines()
  rows = foot_of(lines, "t/day") - foot_of(lines, "catch")
  bars = lines[..foot_of(lines, name) + 1].last_items(rows)
  expect_in_proportion(
    List.filled_by(@years, at => bar_height(bars, 7 + @column(at))),
    List.filled_by(@years, at => series.get(at) else 0),
  )
}

fn foot_of(lines: [Str], name: Str) -> Int {
  lines.find_where(line => line.starts_with("│{name}")) else panic("no bars have that name")
}

// Five years on ten columns, and 100,000 tonnes to a row.
const years = Years { first: 1958, count: 5 }

fn drawn(draw: fn(edit Frame, Plot)) -> List<Text> {
  var frame = Frame.new((16, 5))
  draw(edit frame, Plot.new(years, 5, 400_000))
  frame.runs().map(runs => "{runs.map(run => run.text).join("").trim_end()}")
}

test "the scale is the finest round one that fits" {
  expect Plot.new(years, 5, 400_000).tonnes_a_row == 100_000
  expect Plot.new(years, 5, 400_001).tonnes_a_row == 150_000
  expect Plot.new(years, 5, 0).tonnes_a_row == 10_000
}

test "a mark is level with the nearest label, or is an arrow if it's off the top" {
  rows = drawn((edit frame, plot) => {
    plot.draw_scale(edit frame)
    for at, tonnes in [0, 149_000, 150_000, 400_000, 450_000] {
      plot.draw_mark(edit frame, at, tonnes, "×", ink.plain)
    }
  })

  expect rows == [" 400 ┤       × ↑", "     │", " 200 ┤    ×", "     │  ×", "   0 ┤×"]
}

test "a band covers each row from its low to its high, between the years too" {
  band = Band.of([Estimate { low: 100_000, best: 150_000, high: 200_000 }; 2])
  rows = drawn((edit frame, plot) => plot.draw_band(edit frame, band, ink.plain))
  expect rows == ["", "", "      ░░░", "      ░░░", ""]
}

test "a line has no gaps, however steep" {
  rows = drawn((edit frame, plot) => plot.draw_line(edit frame, [0, 400_000], ink.plain))
  expect rows.all(row => not row.is_blank())
}

test "bars are in proportion, and only nothing is drawn as nothing" {
  rows = drawn((edit frame, _) => years.draw_bars(edit frame, "t", [80, 40, 1, 0], 4, 1, ink.plain))
  expect rows[4] == "t     ██▄▄▁▁▁"
}

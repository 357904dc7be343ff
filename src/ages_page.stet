// The ages of landed fish: the latest sample as bars, and then every sample as numbers.
import extra/term_ui as ui
import extra/tui { Frame, Run, Style }
import ./biology { adult_age, max_age }
import ./chart
import ./ink
import ./logbook { Ages, Logbook, Spring, sample_size }
import ./reports { hatch_year }

const label_width = 10
const age_width = 6

// A class stands out once it's this many fish of a sample.
const strong_count = sample_size / 4

data Sample { spring: Spring, ages: Ages }

pub fn show(logbook: Logbook) {
  samples = logbook.springs().filter_map(spring => spring.ages.map(ages => Sample { spring, ages }))
  latest = samples.last() else return ui.panel("Ages", height: :fill, padding: (1, 1), () => {
    ui.text("No ages have been read. At the desk, press a to have last season's fish examined.")
  })

  ui.panel("Ages of {sample_size} fish landed in {latest.spring.year - 1}", height: :fill, () => {
    ui.canvas((edit frame) => draw_sample(edit frame, latest))
    ui.label(
      " The nets miss most young fish (green). So a tall green bar means that a",
      style: ink.faint,
    )
    ui.label(" bumper class is on its way, or else that few adults are left.", style: ink.faint)
  })

  ui.panel(
    "Every sample. A strong class moves one age to the right each year",
    height: :percent(35),
    () => {
      ui.scroll_list("samples", samples.size, follows_end: true, at => sample_line(samples[at]))
    },
  )
}

fn age_style(age: Int) -> Style {
  if age < adult_age { ink.good } else { ink.warning }
}

fn draw_sample(edit frame: Frame, sample: Sample) {
  floor = frame.rows - 3
  frame.put(1, floor + 1, "Age", ink.strong)
  frame.put(1, floor + 2, "Hatched", ink.strong)
  tallest = max(sample.ages.max() else 0, 1)
  for at, count in sample.ages {
    age = at + 1
    left = label_width + at * age_width + 2

    // The top row is kept for the tallest bar's count.
    eighths = (count * floor * 8).ceil_div(tallest)
    chart.draw_bar(edit frame, left, 4, floor, eighths, age_style(age))
    frame.put(left, floor - eighths.ceil_div(8), "{count}".pad_start(3), ink.plain)
    frame.put(left, floor + 1, "{age}".pad_start(3), age_style(age))
    frame.put(left, floor + 2, "{hatch_year(sample.spring, age)}", ink.plain)
  }
}

fn sample_line(sample: Sample) {
  var runs: List<Run> = [
    Run { text: " {sample.spring.year - 1}".pad_end(label_width - 1), style: ink.strong },
  ]
  for at, count in sample.ages {
    style = if count == 0 {
      ink.faint
    } else {
      Style { ..age_style(at + 1), reverse: count >= strong_count }
    }

    runs.push(Run { text: " ".repeat(age_width - 2) })
    runs.push(Run { text: "{count}".pad_start(2), style })
  }

  ui.styled_text(runs, wraps: false)
}

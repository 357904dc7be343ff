// The ending: the true stock, laid over what the scientist estimated in each year.
import extra/term_ui as ui
import extra/tui { Frame, Run }
import ./advice { danger_tonnes }
import ./amounts { tonnes }
import ./app { App }
import ./attempt { Attempt }
import ./biology { Tonnes }
import ./calendar { first_logged }
import ./chart { Band, Plot, Years }
import ./ink
import ./scientist { Estimate }
import ./score { Score }
import ./town { Town, full_fleet }

pub fn show(edit app: App) {
  attempt = app.latest_attempt()
  estimates = app.game.estimates
  at = estimates.size - 1 - app.years_back
  ui.panel("What was really in the sea, in thousands of tonnes of adults", height: :fill, () => {
    ui.canvas((edit frame) => draw_truth(edit frame, attempt.adults, estimates, at))
    legend()
    year_lines(first_logged + at, attempt.adults[at], estimates[at])
  })

  ui.column(padding: (1, 0), () => {
    outcome_lines(attempt)
    hit_lines(attempt.adults, estimates, app.game.forecasts)
    score_line(attempt.score, par: app.advised_terms().scientist.score)
  })

  if ui.is_pressed(:left) { app.look_back(1) }
  if ui.is_pressed(:right) { app.look_back(-1) }
}

fn draw_truth(edit frame: Frame, adults: [Tonnes], estimates: [Estimate], cursor: Int) {
  years = Years { first: first_logged, count: adults.size }
  truths = adults.map(amount => Int(amount))
  band = Band.of(estimates)
  plot = Plot.new(years, frame.rows - 1, max(truths.max() else 0, band.bests.max() else 0))
  plot.draw_scale(edit frame)
  plot.draw_level(edit frame, danger_tonnes, ink.danger)
  plot.draw_band(edit frame, band, ink.doubt)
  plot.draw_cursor(edit frame, cursor)
  plot.draw_line(edit frame, truths, ink.truth)
  for at, best in band.bests { plot.draw_mark(edit frame, at, best, "o", ink.estimate) }
  years.draw_axis(edit frame, frame.rows - 1)
}

fn legend() {
  ui.styled_text(
    [
      Run { text: " ⠶ true stock", style: ink.truth },
      Run { text: "   o that year's estimate", style: ink.estimate },
      Run { text: "   ░ its 90% range", style: ink.doubt },
      Run { text: "   ╌ danger", style: ink.danger },
    ],
    wraps: false,
  )
}

fn year_lines(year: Int, adults: Tonnes, estimate: Estimate) {
  ui.styled_text(
    [
      Run { text: " ┊ {year}: ", style: ink.strong },
      Run { text: "truly {tonnes(adults)}", style: ink.truth },
      Run { text: ", estimated at " },
      Run { text: tonnes(estimate.best), style: ink.estimate },
      Run { text: " ({amounts.range(estimate.low, estimate.high)})" },
    ],
    wraps: false,
  )
  ui.label(
    "   In {year} the truth was {place_of(adults, estimate).name} the range, by the unrounded figures."
  )
}

fn outcome_lines(attempt: Attempt) {
  ui.text(verdict(attempt.final_adults(), attempt.town), style: ink.strong)
  ui.label(
    "In {attempt.seasons.with_noun("season", "seasons")} you landed {tonnes(attempt.landed)}, "
      + "and kept {attempt.town.boats} of {full_fleet} boats."
  )
}

// Every spring has an estimate, but only those after the player's seasons were forecast.
fn hit_lines(adults: [Tonnes], estimates: [Estimate], forecasts: [Estimate]) {
  ui.label(
    "The truth was inside the scientist's range in {hits(adults, estimates)} springs "
      + "of {estimates.size}."
  )
  foreseen = hits(adults.last_items(forecasts.size), forecasts)
  ui.label(
    "It was inside the range forecast the year before in "
      + "{foreseen.with_noun("spring", "springs")} of {forecasts.size}."
  )
}

fn score_line(marks: Score, par: Score) {
  ui.label(
    "Score {marks.total()}: sea {marks.sea}% × town {marks.town}%. "
      + "The scientist would have scored {par.total()}.",
    style: ink.key,
  )
}

// Where the truth lay, compared with a range.
type Place = under | inside | over

fn place_of(adults: Tonnes, estimate: Estimate) -> Place {
  if adults < estimate.low { :under } else if adults > estimate.high { :over } else { :inside }
}

fn hits(adults: [Tonnes], estimates: [Estimate]) -> Int {
  var count = 0
  for at, estimate in estimates {
    if place_of(adults[at], estimate) is :inside { count += 1 }
  }

  count
}

fn verdict(adults: Tonnes, town: Town) -> Text {
  herring = if adults < danger_tonnes / 4 {
    "The herring are gone"
  } else if adults < danger_tonnes {
    "The herring are in danger"
  } else if adults < score.healthy_tonnes {
    "The herring are holding on"
  } else {
    "The sea is full of herring"
  }

  harbor = if not town.is_alive() {
    "The cannery has closed, and the town with it"
  } else if town.boats * 2 <= full_fleet {
    "The town is a shadow of what it was"
  } else if town.boats < full_fleet {
    "The town is smaller, but alive"
  } else {
    "Every boat is still in the harbor"
  }

  "{herring}. {harbor}."
}

expect verdict(250_000, Town.new())
  == "The sea is full of herring. Every boat is still in the harbor."

expect verdict(99_999, Town.new().after_season(0, 200))
  == "The herring are in danger. The town is smaller, but alive."

expect hits([9, 10, 30, 31], [Estimate { low: 10, best: 20, high: 30 }; 4]) == 2

expect [9, 10, 30, 31].map(
  adults => place_of(adults, Estimate { low: 10, best: 20, high: 30 }).name
) == ["under", "inside", "inside", "over"]

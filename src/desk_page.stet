// The page where a year is decided: what's known, what people say, and the quota.
import extra/term_ui as ui
import extra/tui { Frame, Run, Style }
import ./advice { danger_tonnes }
import ./amounts { exact_tonnes, millions, tonnes }
import ./app { App }
import ./calendar
import ./chart { Band, Plot, Years }
import ./fishery { Fishery, Research }
import ./game { Game }
import ./ink
import ./page_parts { fact, handle_quota_keys, stock_facts }
import ./reports
import ./town { Boats, full_fleet }
import ./world { max_quota }

// The chart spans at least this many years, and grows with the logbook.
const min_years = 12

const berths_a_row = 8

pub fn show(edit app: App) {
  ui.row(height: :fill, () => {
    ui.panel("Adult herring, in thousands of tonnes", width: :fill, () => {
      ui.canvas((edit frame) => draw_history(edit frame, app.game))
      legend()
    })

    ui.panel("Scientist", width: :fixed(30), padding: (1, 0), () => {
      scientist_facts(app.game)
      divider("Research")
      research_facts(app.game.fishery)
      sonar_worth(app.game)
      divider("Harbor")
      harbor_facts(app.game.fishery)
    })
  })

  spring_reports(app.game)
  ui.separator()
  quota_line(app.game)
  if app.notice.is_empty() {
    money_line(app.game)
  } else {
    ui.label(" {app.notice}", style: ink.warning)
  }

  handle_keys(edit app)
}

fn handle_keys(edit app: App) {
  handle_quota_keys(edit app)
  if ui.is_pressed(:char('s')) { app.buy(:sonar_survey) }
  if ui.is_pressed(:char('a')) { app.examine_ages() }
  if ui.is_pressed(:enter) { app.advance() }
}

// The estimates and surveys, above bars for each season's landings and catch rate.
fn draw_history(edit frame: Frame, game: Game) {
  logbook = game.fishery.logbook
  years = Years { first: calendar.first_logged, count: max(game.estimates.size + 1, min_years) }
  bar_rows = max(frame.rows / 8, 1)
  plot_rows = frame.rows - 1 - 2 * bar_rows
  band = Band.of(game.estimates)

  // Old ranges may run off the top, which leaves more rows for the years that matter now.
  plot = Plot.new(years, plot_rows, max(band.bests.max() else 0, game.estimate().high))
  plot.draw_scale(edit frame)
  plot.draw_level(edit frame, danger_tonnes, ink.danger)
  plot.draw_band(edit frame, band, ink.doubt)
  plot.draw_line(edit frame, band.bests, ink.estimate)
  for at, spring in logbook.springs() {
    plot.draw_mark(edit frame, at, spring.trawl_survey, "×", ink.trawl)
    if spring.sonar_survey is some(reading) {
      plot.draw_mark(edit frame, at, reading, "◆", ink.sonar)
    }
  }

  years.draw_axis(edit frame, plot_rows)
  landings = logbook.past.map(year => Int(year.season.landed))
  years.draw_bars(edit frame, "catch", landings, plot_rows + bar_rows, bar_rows, ink.warning)
  rates = logbook.past.map(year => year.season.tonnes_a_day)
  years.draw_bars(edit frame, "t/day", rates, frame.rows - 1, bar_rows, ink.good)
}

fn legend() {
  ui.styled_text(
    [
      Run { text: " ⠶ estimate", style: ink.estimate },
      Run { text: " ░ 90%", style: ink.doubt },
      Run { text: "  × trawl", style: ink.trawl },
      Run { text: "  ◆ sonar", style: ink.sonar },
      Run { text: "  ╌ danger", style: ink.danger },
    ],
    wraps: false,
  )
}

// This takes one row, where a panel of its own would take two.
fn divider(title: Str) {
  ui.canvas(height: :fixed(1), (edit frame) => {
    frame.put(0, 0, "{title} {"─".repeat(frame.columns)}", ink.plain)
  })
}

fn scientist_facts(game: Game) {
  stock_facts(game.estimate())
  fact("Advised quota", tonnes(game.scientists_quota()), ink.strong)
}

fn research_facts(fishery: Fishery) {
  fact("Budget", "{fishery.budget.with_commas()} kr")
  offer(fishery, "Sonar survey", :sonar_survey)
  offer(fishery, "Age reading", :age_reading)
}

fn offer(fishery: Fishery, name: Str, research: Research) {
  price = "{research.cost.with_commas()} kr"
  match fishery.refusal(research) {
    none => fact(name, price)
    some(:already_done) => fact(name, "done", ink.good)
    some(:nothing_was_landed) => fact(name, "no fish", ink.faint)
    some(:too_costly | :term_is_over) => fact(name, price, ink.faint)
  }
}

// The two rows stay when the figures go, so that the harbor doesn't jump.
fn sonar_worth(game: Game) {
  ui.column(height: :fixed(2), () => {
    if game.range_widths() is some(widths) {
      // These mustn't be rounded again. The player can check the first against the range as it's
      // written, and 9,400–20,000 t is 10,600 t wide. The second comes already rounded.
      fact("Range", "{exact_tonnes(widths.now)} wide")
      fact("With sonar", "~{exact_tonnes(widths.with_sonar)}", ink.sonar)
    }
  })
}

fn harbor_facts(fishery: Fishery) {
  town = fishery.town()
  fact(
    "Boats",
    "{town.boats} of {full_fleet}",
    if town.boats < full_fleet { ink.warning } else { ink.plain },
  )
  fact("Savings", "{millions(town.savings)} kr")
  fact("Price", "{fishery.logbook.spring.price} kr/t")
  ui.canvas((edit frame) => draw_quay(edit frame, town.boats))
}

// A boat or an empty berth for each of the first fleet, if the terminal is tall enough.
fn draw_quay(edit frame: Frame, boats: Boats) {
  if frame.rows <= full_fleet / berths_a_row { return }
  for berth in 0..full_fleet {
    (column, row) = (1 + berth % berths_a_row * 3, 1 + berth / berths_a_row)
    if berth < boats {
      frame.put(column, row, "◢▖", ink.warning)
    } else {
      frame.put(column, row, "~~", ink.doubt)
    }
  }
}

fn spring_reports(game: Game) {
  logbook = game.fishery.logbook
  report("Skippers", "“{reports.from_skippers(logbook)}”")
  report("Survey", reports.from_survey_boat(logbook))
  report(
    "Lab",
    reports.from_laboratory(logbook.spring),
    if logbook.spring.ages is none { ink.faint } else { ink.plain },
  )
  last = game.last_season()
  report("Town", reports.from_harbor(last), if last.boats_lost > 0 { ink.bad } else { ink.plain })
}

fn report(source: Str, words: Str, style: Style = ink.plain) {
  ui.styled_text([
    Run { text: " {source.pad_end(9)}", style: ink.strong },
    Run { text: words, style },
  ])
}

fn quota_line(game: Game) {
  ui.row(gap: 2, padding: (1, 0), () => {
    ui.label("Quota {exact_tonnes(game.quota).pad_start(9)}", style: ink.key)
    ui.progress_bar(game.quota, max_quota, style: ink.warning)
    ui.label(
      "Landed {tonnes(game.last_season().landed)}; skippers want {tonnes(game.skippers_quota())}",
      style: ink.faint,
    )
  })
}

// What this season would do to the town. The sums use the landings as they're written, so that the
// player can check them.
fn money_line(game: Game) {
  town = game.fishery.town()
  price = game.fishery.logbook.spring.price
  likely = amounts.rounded(game.forecast(game.quota, 1).landings)
  (premise, landed) = if likely < game.quota {
    ("Likely landings are {tonnes(likely)}:", likely)
  } else {
    ("If it's all landed,", Int(game.quota))
  }

  profit = town.profit(landed, price)
  after = town.after_season(landed, price)
  loses = "the fleet loses {millions(-profit)} kr"
  lost = town.boats - after.boats
  (words, style) = if profit >= 0 {
    ("the fleet clears {millions(profit)} kr", ink.good)
  } else if lost == 0 {
    ("{loses}, out of its savings", ink.warning)
  } else if after.is_alive() {
    ("{loses} and {lost.with_noun("boat", "boats")}, for good", ink.bad)
  } else {
    ("{loses}, and the town dies", ink.bad)
  }

  ui.label(" {premise} {words}.", style: style)
}

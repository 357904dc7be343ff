// The scientist's forecasts: where each of five quotas leads, if it's held.
import extra/term_ui as ui
import extra/tui { Frame, Run, Style }
import ./advice { danger_tonnes }
import ./amounts { bare, bare_range, fish, tonnes }
import ./app { App }
import ./chart { Band, Plot, Years }
import ./columns { Columns }
import ./forecast { Forecast, YoungClass }
import ./game { Game }
import ./ink
import ./page_parts { handle_quota_keys, stock_facts }
import ./scientist { Estimate }
import ./world { Quota }

// Each column has room for a space and its largest figure.
const option_columns = Columns { name_width: 10, widths: [8, 9, 10, 20, 8, 6, 5] }
const young_columns = Columns { name_width: 7, widths: [8, 18] }

pub fn show(edit app: App) {
  mine = app.game.forecast(app.game.quota, app.game.seasons_ahead())
  year = app.game.fishery.year()
  ui.row(height: :fill, () => {
    ui.panel("Adults at your quota, in 1,000 t", width: :fill, () => {
      ui.canvas((edit frame) => draw_stocks(edit frame, year, [app.game.estimate()] + mine.stocks))
      legend()
    })

    ui.column(width: :fixed(37), () => {
      ui.panel("Next spring, at your quota", padding: (1, 0), () => stock_facts(mine.stocks[0]))
      young_panel(app.game.young_classes())
    })
  })

  options_panel(app.game, mine)
  handle_quota_keys(edit app)
}

// `stocks` starts with this spring's.
fn draw_stocks(edit frame: Frame, year: Int, stocks: [Estimate]) {
  // The danger line shows in the margin even if the stock's line runs along it.
  years = Years { first: year, count: stocks.size, margin: 2 }
  band = Band.of(stocks)
  plot = Plot.new(years, frame.rows - 1, max(band.highs.max() else 0, danger_tonnes))
  plot.draw_scale(edit frame)
  plot.draw_band(edit frame, band, ink.doubt)

  // The band spans the whole plot, so it would hide the danger line just when that matters.
  plot.draw_level(edit frame, danger_tonnes, ink.danger)
  plot.draw_line(edit frame, band.bests, ink.estimate)
  years.draw_axis(edit frame, frame.rows - 1, step: 1)
}

fn legend() {
  ui.styled_text(
    [
      Run { text: " ⠶ likely", style: ink.estimate },
      Run { text: "  ░ 90%", style: ink.doubt },
      Run { text: "  ╌ danger", style: ink.danger },
    ],
    wraps: false,
  )
}

fn young_panel(classes: [YoungClass]) {
  ui.panel("Fish too young to spawn", height: :fill, padding: (1, 0), () => {
    ui.label(young_columns.row("Hatched", ["Likely", "90% range"]), style: ink.strong)
    for class in classes {
      range = "{fish(class.low)}–{fish(class.high)}"
      ui.label(young_columns.row("{class.year}", [fish(class.best), range]))
    }
  })
}

fn options_panel(game: Game, mine: Forecast) {
  (year, seasons) = (game.fishery.year(), game.seasons_ahead())
  title = "If each quota is held for {seasons.with_noun("season", "seasons")}, "
    + "to the spring of {year + seasons}"
  ui.panel(title, padding: (1, 0), () => {
    option_line("", ["", "Landings", "Adults", "", "Danger", "Boats", "Town"], ink.strong)
    option_line(
      "",
      ["Quota", "in {year}", "in {year + seasons}", "90% range", "by then", "then", "dies"],
      ink.strong,
    )
    options: [(Str, Quota); 4] = [
      ("Closure", 0),
      ("Break-even", game.break_even_quota()),
      ("The advice", game.scientists_quota()),
      ("Skippers", game.skippers_quota()),
    ]

    for (name, quota) in options {
      option_line(name, cells(quota, game.forecast(quota, seasons)), ink.plain)
    }

    option_line("Your quota", cells(game.quota, mine), ink.key)
    ui.label(
      "Likely figures, with fish in tonnes. Danger is any spring under {tonnes(danger_tonnes)}.",
      style: ink.faint,
    )
  })
}

fn cells(quota: Quota, found: Forecast) -> List<Text> {
  stock = found.stocks[found.stocks.size - 1]
  [
    quota.with_commas(),
    bare(found.landings),
    bare(stock.best),
    bare_range(stock.low, stock.high),
    "{found.danger}%",
    "{found.boats}",
    "{found.town_dies}%",
  ]
}

fn option_line(name: Str, figures: [Text], style: Style) {
  ui.label(option_columns.row(name, figures), style: style)
}

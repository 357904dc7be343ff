// The scientist's forecasts: where each of five quotas leads, if it's held.
import extra/term_ui as ui
import extra/tui { Style }
import ./advice { danger_tonnes }
import ./amounts { rounded, tonnes }
import ./app { App }
import ./desk_page
import ./forecast { Forecast }
import ./game { Game }
import ./ink
import ./world { Quota }

const name_width = 10

// Each has room for a space and its largest figure.
const widths = [8, 9, 10, 20, 8, 6, 5]

pub fn show(edit app: App) {
  mine = app.game.forecast(app.game.quota, app.game.seasons_ahead())
  options_panel(app.game, mine)
  ui.spacer()
  desk_page.handle_quota_keys(edit app)
}

fn options_panel(game: Game, mine: Forecast) {
  (year, seasons) = (game.fishery.year(), game.seasons_ahead())
  title = "If each quota is held for {seasons.with_noun("season", "seasons")}, "
    + "to the spring of {year + seasons}"
  ui.panel(title, padding: (1, 0), () => {
    line("", ["", "Landings", "Adults", "", "Danger", "Boats", "Town"], ink.strong)
    line(
      "",
      ["Quota", "in {year}", "in {year + seasons}", "90% range", "by then", "then", "dies"],
      ink.strong,
    )
    options: [(Str, Quota); 4] = [
      ("Closure", 0),
      ("Break-even", game.break_even_quota()),
      ("The advice", game.scientists_quota()),
      ("Skippers", game.skippers_quota()),
    ]

    for (name, quota) in options {
      line(name, cells(quota, game.forecast(quota, seasons)), ink.plain)
    }

    line("Your quota", cells(game.quota, mine), ink.key)
    ui.label(
      "Likely figures, with fish in tonnes. Danger is any spring under {tonnes(danger_tonnes)}.",
      style: ink.faint,
    )
  })
}

fn cells(quota: Quota, found: Forecast) -> List<Text> {
  stock = found.stocks[found.stocks.size - 1]
  [
    quota.with_commas(),
    rounded(found.landings).with_commas(),
    rounded(stock.best).with_commas(),
    amounts.range(stock.low, stock.high).trim_suffix(" t"),
    "{found.danger}%",
    "{found.boats}",
    "{found.town_dies}%",
  ]
}

fn line(name: Str, cells: [Text], style: Style) {
  var text = name.pad_end(name_width)
  for at, cell in cells { text.add(cell.pad_start(widths[at])) }
  ui.label(text, style: style)
}

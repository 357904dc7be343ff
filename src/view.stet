// The whole screen: a heading, the page, and a line of keys.
import extra/term_ui as ui
import extra/tui { Run, Style }
import ./ages_page
import ./app { App }
import ./calendar { first_managed, term_years }
import ./desk_page
import ./ink
import ./logbook_page

const min_columns = 80
const min_rows = 24

const desk_keys: [(Str, Str)] = [
  ("←→↑↓", "quota"),
  ("m", "match advice"),
  ("s", "sonar"),
  ("a", "ages"),
  ("Enter", "next year"),
  ("q", "quit"),
]

const reading_keys: [(Str, Str)] = [
  ("↑↓", "scroll"),
  ("Tab", "next page"),
  ("Esc", "back"),
  ("q", "quit"),
]

pub fn show(edit app: App) {
  ui.with_size((columns, rows) => {
    // No key plays blind while the page is hidden.
    if columns < min_columns or rows < min_rows {
      ui.text("Make the terminal at least {min_columns} by {min_rows}, or press q to quit.")
      if ui.is_pressed(:char('q')) { ui.quit() }
    } else {
      screen(edit app)
    }
  })
}

fn screen(edit app: App) {
  heading(app)
  match app.page {
    :desk => if app.game.fishery.is_over() {
      ui.label("Your term is over.")
    } else {
      desk_page.show(edit app)
    }
    :logbook => logbook_page.show(app.game.fishery.logbook)
    :ages => ages_page.show(app.game.fishery.logbook)
  }

  key_line(if app.page is :desk { desk_keys } else { reading_keys })
  handle_keys(edit app)
  if app.is_confirming_quit { quit_dialog(edit app) }
}

fn handle_keys(edit app: App) {
  pages = app.pages()
  for at, page in pages {
    if ui.is_pressed(:char(Char('1' + u8(at)))) { app.turn_to(page) }
  }

  if ui.is_pressed(:tab) { app.leaf(1) }
  if ui.is_pressed(:tab, mods: :shift) { app.leaf(-1) }
  if ui.is_pressed(:escape) { app.turn_to(pages[0]) }
  if ui.is_pressed(:char('q')) {
    if app.game.fishery.is_over() { ui.quit() } else { app.is_confirming_quit = true }
  }
}

fn heading(app: App) {
  fishery = app.game.fishery
  year = fishery.year()
  progress = if fishery.is_over() {
    ""
  } else {
    " · {year}, year {year - first_managed + 1} of {term_years}"
  }

  ui.row(() => {
    for at, page in app.pages() {
      ui.label(" {at + 1} {page.title} ", style: Style { reverse: page == app.page })
    }

    ui.label("Sea {fishery.sea}{progress} ", style: ink.strong, align: :right, width: :fill)
  })
}

fn key_line(keys: [(Str, Str)]) {
  var runs = List<Run>()
  for (key, action) in keys {
    runs.push(Run { text: " {key}", style: ink.key })
    runs.push(Run { text: " {action} " })
  }

  ui.styled_text(runs, wraps: false)
}

fn quit_dialog(edit app: App) {
  ui.dialog("quit", "Resign?", gap: 1, () => {
    ui.text(" This term won't be saved.")
    key_line([("y", "quit"), ("n", "keep playing")])
    if ui.is_pressed(:char('y')) { ui.quit() }
    if ui.is_pressed(:char('n')) or ui.is_pressed(:escape) { app.is_confirming_quit = false }
  })
}

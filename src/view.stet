// The whole screen: a heading, the page, and a line of keys.
import extra/term_ui as ui
import extra/tui { Run }
import ./app { App }
import ./calendar { first_managed, term_years }
import ./desk_page
import ./ink

const min_columns = 80
const min_rows = 24

const desk_keys = [
  ("←→↑↓", "quota"),
  ("m", "match advice"),
  ("s", "sonar"),
  ("a", "ages"),
  ("Enter", "next year"),
  ("q", "quit"),
]

pub fn show(edit app: App) {
  ui.with_size((columns, rows) => {
    // No key plays blind while the page is hidden.
    if columns < min_columns or rows < min_rows {
      ui.text("Make the terminal at least {min_columns} by {min_rows}, or press q to quit.")
      if ui.is_pressed(:char('q')) { ui.quit() }
    } else {
      screen(edit app)
    }
  })
}

fn screen(edit app: App) {
  heading(app)
  if app.game.fishery.is_over() {
    ui.label("Your term is over.")
    if ui.is_pressed(:char('q')) { ui.quit() }
  } else {
    desk_page.show(edit app)
    key_line(desk_keys)
    if ui.is_pressed(:char('q')) { app.is_confirming_quit = true }
  }

  if app.is_confirming_quit { quit_dialog(edit app) }
}

fn heading(app: App) {
  fishery = app.game.fishery
  year = fishery.year()
  progress = if fishery.is_over() {
    ""
  } else {
    " · {year}, year {year - first_managed + 1} of {term_years}"
  }

  ui.label("Sea {fishery.sea}{progress} ", style: ink.strong, align: :right)
}

fn key_line(keys: [(Str, Str)]) {
  var runs = List<Run>()
  for (key, action) in keys {
    runs.push(Run { text: " {key}", style: ink.key })
    runs.push(Run { text: " {action} " })
  }

  ui.styled_text(runs, wraps: false)
}

fn quit_dialog(edit app: App) {
  ui.dialog("quit", "Resign?", gap: 1, () => {
    ui.text(" This term won't be saved.")
    key_line([("y", "quit"), ("n", "keep playing")])
    if ui.is_pressed(:char('y')) { ui.quit() }
    if ui.is_pressed(:char('n')) or ui.is_pressed(:escape) { app.is_confirming_quit = false }
  })
}

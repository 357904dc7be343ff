// The whole screen: a heading, the page, and a line of keys.
import extra/term_ui as ui
import extra/tui { Run, Style }
import ./ages_page
import ./app { App, Page }
import ./calendar { first_managed, term_years }
import ./compare_page
import ./desk_page
import ./handbook_page
import ./ink
import ./ledger_page
import ./logbook_page
import ./outlook_page
import ./sea { any_sea }
import ./truth_page

const min_columns = 80
const min_rows = 24

pub fn show(edit app: App) {
  ui.with_size((columns, rows) => {
    // No key plays blind while the page is hidden.
    if columns < min_columns or rows < min_rows {
      ui.text("Make the terminal at least {min_columns} by {min_rows}, or press q to quit.")
      if ui.is_pressed(:char('q')) { ui.quit() }
    } else {
      screen(edit app)
    }
  })
}

fn screen(edit app: App) {
  heading(app)
  match app.page {
    :desk => desk_page.show(edit app)
    :logbook => logbook_page.show(app.game.fishery.logbook)
    :ages => ages_page.show(app.game.fishery.logbook)
    :handbook => handbook_page.show()
    :outlook => outlook_page.show(edit app)
    :truth => truth_page.show(edit app)
    :ledger => ledger_page.show(app.game.fishery.truth()?.classes else panic("the term is over"))
    :compare => compare_page.show(edit app)
  }

  key_line(keys_for(app.page))
  handle_keys(edit app)
  match app.dialog {
    some(:briefing) => briefing_dialog(edit app)
    some(:quit) => quit_dialog(edit app)
    some(:new_sea) => new_sea_dialog(edit app)
    none => {}
  }
}

fn handle_keys(edit app: App) {
  pages = app.pages()
  for at, page in pages {
    if ui.is_pressed(:char(Char('1' + u8(at)))) { app.turn_to(page) }
  }

  if ui.is_pressed(:tab) { app.leaf(1) }
  if ui.is_pressed(:tab, mods: :shift) { app.leaf(-1) }
  if ui.is_pressed(:char('?')) { app.turn_to(:handbook) }
  if ui.is_pressed(:escape) { app.turn_to(pages[0]) }
  if app.page is :truth | :compare {
    if ui.is_pressed(:char('r')) { app.replay() }
    if ui.is_pressed(:char('n')) { app.dialog = :new_sea }
  }

  if ui.is_pressed(:char('q')) {
    if app.game.fishery.is_over() { ui.quit() } else { app.dialog = :quit }
  }
}

fn heading(app: App) {
  fishery = app.game.fishery
  year = fishery.year()
  progress = if fishery.is_over() {
    ""
  } else {
    " · {year} ({year - first_managed + 1} of {term_years})"
  }

  ui.row(() => {
    for at, page in app.pages() {
      ui.label(" {at + 1} {page.title} ", style: Style { reverse: page == app.page })
    }

    ui.label("Sea {fishery.sea}{progress} ", style: ink.strong, align: :right, width: :fill)
  })
}

fn keys_for(page: Page) -> List<(Str, Str)> {
  match page {
    :desk => [
      ("←→↑↓", "quota"),
      ("m", "advice"),
      ("b", "break-even"),
      ("s", "sonar"),
      ("a", "ages"),
      ("Enter", "fish"),
      ("?", "help"),
      ("q", "quit"),
    ]
    :outlook => [
      ("←→↑↓", "quota"),
      ("m", "advice"),
      ("b", "break-even"),
      ("Tab", "next page"),
      ("Esc", "back"),
      ("?", "help"),
      ("q", "quit"),
    ]
    :truth => [
      ("←→", "year"),
      ("Tab", "next page"),
      ("r", "replay this sea"),
      ("n", "new sea"),
      ("q", "quit"),
    ]
    :compare => [
      ("↑↓", "manager"),
      ("Tab", "next page"),
      ("r", "replay this sea"),
      ("n", "new sea"),
      ("q", "quit"),
    ]
    :logbook | :ages | :handbook | :ledger => [
      ("↑↓", "scroll"),
      ("Tab", "next page"),
      ("Esc", "back"),
      ("q", "quit"),
    ]
  }
}

fn key_line(keys: [(Str, Str)]) {
  var runs = List<Run>()
  for (key, action) in keys {
    runs.push(Run { text: if runs.is_empty() { " {key}" } else { "  {key}" }, style: ink.key })
    runs.push(Run { text: " {action}" })
  }

  ui.styled_text(runs, wraps: false)
}

fn briefing_dialog(edit app: App) {
  ui.dialog("briefing", "Herring Quota Manager", width: :fixed(66), gap: 1, () => {
    ui.column(gap: 1, padding: (1, 0), () => {
      ui.label("><(((°>   ><(((°>     ><(((°>", style: ink.estimate, align: :center)
      ui.text(
        "It's the spring of {first_managed}, and the fishery is yours. The skippers think that the "
          + "sea has never been fuller. The survey boat has its doubts. Nobody can count the fish."
      )
      ui.text(
        "Set one catch limit a year for {term_years} years. Take too much, and the herring fail. "
          + "Take too little, and the boats leave for good."
      )
      ui.text("When your term is over, you'll see what was really there.")
    })

    key_line([("Enter", "take office"), ("q", "quit")])
    if ui.is_pressed(:enter) or ui.is_pressed(:escape) { app.dialog = none }
    if ui.is_pressed(:char('q')) { ui.quit() }
  })
}

fn quit_dialog(edit app: App) {
  question = Question {
    title: "Resign?",
    warning: "This term won't be saved.",
    yes: "quit",
    no: "keep playing",
    width: 50,
  }

  if ask(edit app, question) { ui.quit() }
}

fn new_sea_dialog(edit app: App) {
  attempts = app.attempts.size.with_noun("attempt", "attempts")
  question = Question {
    title: "Start a new sea?",
    warning: "Your {attempts} at sea {app.game.fishery.sea} will be forgotten.",
    yes: "new sea",
    no: "keep this one",
    width: 56,
  }

  if ask(edit app, question) { app.start_sea(any_sea()) }
}

// `yes` and `no` say what each answer does.
data Question { title: Str, warning: Text, yes: Str, no: Str, width: Size }

// Shows the question in a dialog, and returns true when y is pressed. n or Esc closes it.
fn ask(edit app: App, question: Question) -> Bool {
  var is_agreed = false
  ui.dialog(question.title, question.title, width: :fixed(question.width), gap: 1, () => {
    ui.text(" {question.warning}")
    key_line([("y", question.yes), ("n", question.no)])
    is_agreed = ui.is_pressed(:char('y'))
    if ui.is_pressed(:char('n')) or ui.is_pressed(:escape) { app.dialog = none }
  })

  is_agreed
}

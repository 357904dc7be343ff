// Every attempt at this sea, side by side. They all had the same weather and luck.
import extra/term_ui as ui
import extra/tui { Frame, Run }
import ./advice { danger_tonnes }
import ./amounts { tonnes }
import ./app { App }
import ./attempt { Attempt }
import ./calendar
import ./chart { Plot, Years }
import ./ink

const columns = [
  ui.TableColumn { title: "Manager" },
  ui.TableColumn { title: "Seasons", width: :fixed(7), align: :right },
  ui.TableColumn { title: "Landed", width: :fixed(12), align: :right },
  ui.TableColumn { title: "Boats", width: :fixed(6), align: :right },
  ui.TableColumn { title: "Final stock", width: :fixed(12), align: :right },
  ui.TableColumn { title: "Score", width: :fixed(6), align: :right },
]

// A row of the table.
data Entry { name: Text, attempt: read Attempt }

pub fn show(edit app: App) {
  entries = entries_of(app)
  latest = players_entry(app, number: app.attempts.size)
  chosen = entries[app.compared]
  ui.panel("The true stock under each manager, in thousands of tonnes", height: :fill, () => {
    ui.canvas((edit frame) => draw_pair(edit frame, latest.attempt, chosen.attempt))
    ui.styled_text([
      Run { text: " ⠶ {latest.name}", style: ink.truth },
      Run { text: "   ● {chosen.name}", style: ink.estimate },
    ])
  })

  var compared = app.compared
  ui.panel("Same sea, same luck", height: :fixed(8), padding: (1, 0), () => {
    compared = ui.table_list("attempts", columns, entries.size, compared, (row, column) => {
      ui.label(cells(entries[row])[column], align: columns[column].align)
    })
  })

  app.compared = compared
}

// The player's attempts go latest first, so that the latest is in view when the page opens.
fn entries_of(app: App) -> List<Entry> {
  advised = app.advised_terms()
  var entries: List<Entry> = [
    Entry { name: "The scientist", attempt: advised.scientist },
    Entry { name: "The skippers", attempt: advised.skippers },
  ]

  for number in reverse 1..=app.attempts.size { entries.push(players_entry(app, number)) }
  entries
}

// The first attempt is number 1.
fn players_entry(app: App, number: Int) -> Entry {
  Entry { name: "Your attempt {number}", attempt: app.attempts[number - 1] }
}

fn cells(entry: Entry) -> List<Text> {
  attempt = entry.attempt
  [
    entry.name,
    "{attempt.seasons}",
    tonnes(attempt.landed),
    "{attempt.town.boats}",
    tonnes(attempt.final_adults()),
    "{attempt.score.total()}",
  ]
}

fn draw_pair(edit frame: Frame, latest: Attempt, chosen: Attempt) {
  ours = latest.adults.map(amount => Int(amount))
  theirs = chosen.adults.map(amount => Int(amount))
  years = Years { first: calendar.first_logged, count: max(ours.size, theirs.size) }
  plot = Plot.new(years, frame.rows - 1, (ours + theirs).max() else 0)
  plot.draw_scale(edit frame)
  plot.draw_level(edit frame, danger_tonnes, ink.danger)
  plot.draw_line(edit frame, ours, ink.truth)
  for at, amount in theirs { plot.draw_mark(edit frame, at, amount, "●", ink.estimate) }
  years.draw_axis(edit frame, frame.rows - 1)
}

// The logbook's figures exactly as the scientist gets them. The ages have a page of their own.
import extra/term_ui as ui
import ./columns { Columns }
import ./ink
import ./logbook { Logbook, Season, Spring }

const titles: List<Text> = [
  "Year", "Weather", "kr/t", "Trawl t", "Sonar t", "Quota t", "Landed t", "t/day", "Boats", "Lost",
]

// Each column has room for a space and its largest figure.
const layout = Columns { widths: [5, 8, 5, 12, 12, 9, 9, 6, 6, 5] }

pub fn show(logbook: Logbook) {
  ui.panel("Logbook: each spring's surveys, and the season that followed", height: :fill, () => {
    ui.label(layout.row("", titles), style: ink.strong)
    ui.scroll_list("logbook", logbook.past.size + 1, follows_end: true, at => {
      if logbook.past.get(at) is some(year) {
        style = if year.season.boats_lost > 0 { ink.danger } else { ink.plain }
        ui.label(
          layout.row("", spring_cells(year.spring) + season_cells(year.season)),
          style: style,
        )
      } else {
        ui.label(layout.row("", spring_cells(logbook.spring)))
      }
    })
  })
}

fn spring_cells(spring: Spring) -> List<Text> {
  sonar = spring.sonar_survey.map(reading => reading.with_commas()) else "-"
  ["{spring.year}", spring.weather.name, "{spring.price}", spring.trawl_survey.with_commas(), sonar]
}

fn season_cells(season: Season) -> List<Text> {
  [
    season.quota.with_commas(),
    season.landed.with_commas(),
    "{season.tonnes_a_day}",
    "{season.boats}",
    if season.boats_lost > 0 { "{season.boats_lost}" } else { "" },
  ]
}

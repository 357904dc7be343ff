import ./biology { Tonnes }
import ./logbook { Year }
import ./sea { Price }
import ./weather { Weather }

// The logbook is long enough to have a scroll bar, and the season's figures are at their widest.
test "any readings stand apart and whole on the narrowest screen" (
  weather: Weather,
  price: Price,
  trawl_survey: Tonnes,
  sonar_survey: Tonnes,
) {
  spring = Spring { year: 1985, weather, price, trawl_survey, sonar_survey }
  season = Season { quota: 150_000, landed: 149_999, tonnes_a_day: 100, boats: 40, boats_lost: 14 }
  logbook = Logbook { past: List.filled(29, Year { spring, season }), spring }
  var session = ui.Session.new((80, 22))
  screen = session.render((edit provider) => with ui.View = edit provider { show(logbook) }).text()
  expect screen.lines()[2].replace("│", " ").words().list().join(" ")
    == "1985 {weather} {price} {trawl_survey.with_commas()} {sonar_survey.with_commas()} "
      + "150,000 149,999 100 40 14"
}

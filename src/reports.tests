import ./logbook { Year }

const spring = Spring { year: 1961, weather: :windy, price: 200, trawl_survey: 300_000 }
const season = Season { quota: 20_000, landed: 20_000, tonnes_a_day: 40, boats: 40, boats_lost: 0 }

fn logbook_after(last: Season) -> Logbook {
  Logbook { past: [Year { spring, season }, Year { spring, season: last }], spring }
}

test "the skippers are cheerful until their catches fail" {
  (tonnes_a_day, words) = each(
    (41, "never seen so many"),
    (38, "Full nets"),
    (32, "Plenty"),
    (20, "moved north"),
    (19, "weren't there"),
  )
  expect from_skippers(logbook_after(Season { ..season, tonnes_a_day })).contains(words)
}

test "the skippers notice a closed season, and a quota that they couldn't find" {
  expect from_skippers(logbook_after(Season { ..season, quota: 0, landed: 0 })).contains("tied up")
  expect from_skippers(logbook_after(Season { ..season, landed: 9000 })).contains("weren't there")
}

test "the survey boat compares its reading with last year's, or adds the sonar's" {
  var logbook = logbook_after(season)
  logbook.spring.trawl_survey = 140_000
  expect from_survey_boat(logbook).ends_with("140,000 t, far less than before.")
  logbook.spring.sonar_survey = 210_400
  expect from_survey_boat(logbook).ends_with("140,000 t. Sonar: 210,000 t.")
}

test "the laboratory names the commonest year class" {
  ages: Ages = [1, 2, 3, 4, 5, 30, 5, 0, 10, 0]
  expect from_laboratory(Spring { ..spring, ages })
    == "Of 60 landed fish, 30 hatched in 1954. Too young to spawn: 6."
}

test "the harbor names a boat that left" {
  expect from_harbor(Season { ..season, boats_lost: 3 })
    == "The Silver Darling and 2 more have been sold south, for good."
  expect from_harbor(Season { ..season, boats: 39, boats_lost: 1 }).starts_with("The Solveig has")
}

test "the town isn't busy after a season with next to no fish, whatever its fleet" {
  news = from_harbor(Season { ..season, boats: each(12..=40), landed: each(0, 1, 5000) })
  expect not news.contains("shift") and not news.contains("busy")
}

test "the cannery is idle until it has a fifth of what it can pack" {
  expect from_harbor(Season { ..season, landed: 11_999 }).contains("stands idle")
  expect from_harbor(Season { ..season, landed: 12_000 }).contains("Every berth is taken")
}

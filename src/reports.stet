// What people tell the manager each spring. They go by the logbook, and so give nothing away.
import ./amounts
import ./biology { adult_age }
import ./logbook { Ages, Logbook, Season, Spring, sample_size }
import ./town { Boats, cannery_tonnes, full_fleet }

// The last boat here is the first to leave.
const boat_names: [Str; full_fleet] = [
  "Patience", "Good Hope", "Ingrid", "Provider", "Fulmar", "Northern Light", "Astrid", "Bountiful",
  "Kittiwake", "Two Brothers", "Sigrun", "Harvest Moon", "Guillemot", "Endeavour", "Ragna",
  "Morning Star", "Puffin", "Fidelity", "Gudrun", "Spindrift", "Skua", "Boy Anders", "Tordis",
  "Silver Spray", "Eider", "Venture", "Helga", "Westerly", "Gannet", "Girl Marit", "Liv",
  "Golden Sheaf", "Petrel", "Reaper", "Borghild", "Ocean Gift", "Tern", "Comrade", "Solveig",
  "Silver Darling",
]

pub fn from_skippers(logbook: Logbook) -> Str {
  last = logbook.past.last() else return "We've not been out yet."
  rate = last.season.tonnes_a_day
  record = logbook.past.map(year => year.season.tonnes_a_day).max() else rate
  if last.season.quota == 0 { return "A whole year tied up at the quay, and for what?" }
  if last.ran_out_of_fish() or rate * 2 < record {
    return "We searched every bank, and the schools just weren't there."
  }

  if rate == record { return "We've never seen so many herring!" }
  if rate * 100 >= record * 95 {
    return "Full nets every night. That survey looks in the wrong places."
  }

  if rate * 100 >= record * 80 { return "Plenty of fish, if you know where to look." }
  "We steam farther to find them now. They must have moved north."
}

pub fn from_survey_boat(logbook: Logbook) -> Text {
  spring = logbook.spring
  found = "In {spring.weather.name} weather the trawl says {amounts.tonnes(spring.trawl_survey)}"
  if spring.sonar_survey is some(reading) { return "{found}. Sonar: {amounts.tonnes(reading)}." }
  last = logbook.past.last() else return "{found}."
  "{found}, {trend(last.spring.trawl_survey, spring.trawl_survey)}."
}

fn trend(before: Size, now: Size) -> Str {
  if now * 2 < before { return "far less than before" }
  if now * 6 < before * 5 { return "less than before" }
  if now > before * 2 { return "far more than before" }
  if now * 5 > before * 6 { "more than before" } else { "much as before" }
}

pub fn from_laboratory(spring: Spring) -> Text {
  ages = spring.ages else return "No ages have been read this year."
  commonest = ages.find_max_by(count => count) else panic("there are ten ages")
  young = ages[..adult_age - 1].sum()
  hatched = hatch_year(spring, commonest + 1)
  "Of {sample_size} landed fish, {ages[commonest]} hatched in {hatched}. Too young to spawn: {young}."
}

// A sample is read the spring after it's landed, and gives each fish's age when it was caught.
pub fn hatch_year(spring: Spring, age: Int) -> Int { spring.year - 1 - age }

pub fn from_harbor(last: Season) -> Text {
  if last.boats_lost == 0 {
    if last.landed < cannery_tonnes / 5 { return "The cannery stands idle, for want of fish." }
    return street_news(last.boats)
  }

  name = boat_names[last.boats - 1]
  if last.boats_lost == 1 { return "The {name} has been sold south, and won't be back." }
  "The {name} and {last.boats_lost - 1} more have been sold south, for good."
}

table street_news(boats: Boats) -> Str {
  40      => "Every berth is taken, and the cannery runs two shifts."
  35..=39 => "There are gaps along the quay, but the town is busy."
  29..=34 => "The net loft has closed, and the cannery runs one shift."
  23..=28 => "The chandler has shut. Young people take the bus to the city."
  17..=22 => "The school is down to one class, and houses don't sell."
  else    => "Grass grows on the quay. The cannery's owners talk of closing."
}

// The rules of the game, and all that the scientist knows of herring besides the logbook. The
// figures come from the code that uses them.
import extra/term_ui as ui
import ./advice { danger_tonnes }
import ./amounts { millions, tonnes }
import ./biology { adult_age, bumper_chance, max_age, traits }
import ./calendar
import ./columns { Columns }
import ./fishery { yearly_grant }
import ./forecast { max_seasons }
import ./ink
import ./logbook { false_echo_tonnes, sample_size }
import ./scientist { guess_count }
import ./score
import ./sea
import ./town
import ./weather { Weather }
import ./world

const weather_columns = Columns { name_width: 21, widths: [14, 14, 14] }
const age_columns = Columns { name_width: 21, widths: List.filled(max_age, 5) }

pub fn show() {
  ui.panel("Handbook", height: :fill, padding: (1, 0), () => ui.scroll("handbook", () => {
    ui.column(gap: 1, padding: (1, 0), () => {
      section("At the desk", the_desk)
      section("The evidence", the_evidence)
      section("The Outlook", the_outlook)
      section("What the Outlook assumes", the_assumptions)
      section("The herring", the_herring)
      section("The town", the_town)
      section("Score", the_score)
    })
  }))
}

fn section(title: Str, body: fn()) {
  ui.column(() => {
    ui.label(title, style: ink.key)
    ui.column(gap: 1, body)
  })
}

fn the_desk() {
  ui.text(
    "← and → move the quota by 1,000 tonnes, and ↑ and ↓ by 10,000. m matches the scientist's "
      + "advice. b sets break-even: the least quota, in whole thousands, whose sales at this year's "
      + "price cover the upkeep of today's fleet. s buys a sonar survey, and a has the ages of "
      + "{sample_size} landed fish read. Enter fishes the year. Tab and the digits turn the pages."
  )
  ui.text(
    "Below the quota is this season's money. If the likely landings fall short, that line says "
      + "so, and goes by them."
  )
  ui.text(
    "Until you buy this spring's sonar survey, Research shows how wide the 90% range is: its top "
      + "less its bottom. With sonar is how wide a survey in this weather would leave it on average, "
      + "so yours may leave it wider or narrower."
  )
}

fn the_evidence() {
  ui.text(
    "Catch rates (t/day, for one boat) mislead. Herring keep to tight schools and gear improves, so "
      + "nets stay full until the stock is nearly gone. The estimate doesn't count on them."
  )
  ui.text(
    "The trawl survey is free, and rough. Sonar is far better. Both are of the adults, plus about "
      + "{tonnes(false_echo_tonnes)} of sprat. Ages are your only sight of the young. Research gets "
      + "{yearly_grant.with_commas()} kr a year, and keeps what it doesn't spend."
  )
  ui.column(() => {
    ui.label(weather_columns.row("Weather", ["Fishing days", "Trawl error", "Sonar error"]))
    for weather in Weather.all {
      errors = [weather.trawl_error, weather.sonar_error].map(error => percent(error))
      ui.label(weather_columns.row(weather.name, ["{weather.fishing_days}", errors[0], errors[1]]))
    }
  })

  ui.text(
    "The scientist has the logbook, the ages and this handbook, and nothing more. The truth lies "
      + "outside the 90% range about one year in ten. The advice is a fifth of the estimate, or less "
      + "if the range's low end would be left under the danger line of {tonnes(danger_tonnes)}. It "
      + "takes no account of the town."
  )
}

fn the_outlook() {
  ui.text(
    "During your term, page 5 forecasts a closure, break-even, the advice, the skippers' wish and "
      + "your quota. Each is held for {max_seasons} seasons, or for those left. The arrows, m and b "
      + "work there as at the desk. Looking is free, and research revises the outlook at once."
  )
  ui.text(
    "A row gives this season's landings, and the adults and boats in the last spring. Danger is the "
      + "chance that the stock is under the danger line in any coming spring up to then. The last "
      + "figure is the chance that the town has died. The chart follows your quota. Beside it are "
      + "next spring's stock, and how many are now alive in each class that's too young to spawn."
  )
  ui.text(
    "The scientist imagines {guess_count.with_commas()} futures, and every row meets the same ones. "
      + "Likely means the median, and a 90% range leaves out the lowest and highest 5%. A chance is "
      + "0% or 100% only if it happens in none of the futures or in all. The ending says how often "
      + "the truth was inside the range forecast a year before, for the quota that you set."
  )
}

fn the_assumptions() {
  ui.text(
    "Each future starts from a stock that fits the evidence, and from today's boats and savings, and "
      + "follows this handbook's rules. Where the town dies, fishing stops and it counts as no boats."
  )
  odds = Weather.all.map(weather => {
    rolls = sea.weather_odds.count(other => other == weather)
    "{percent(F64(rolls) / F64(sea.weather_odds.size))} {weather.name}"
  })

  ui.text(
    "This season's weather and price are known. Each later year's are drawn afresh. Its weather is "
      + "{odds.join(", ")}, and any price from {sea.lowest_price} to {sea.highest_price} kr/t is as "
      + "likely as another."
  )
  ui.text(
    "The fleet lands at most its boats × the fishing days × the catch rate. In a full sea that rate "
      + "was {world.best_tonnes_a_day} t/day in {calendar.first_logged}, and better gear adds "
      + "{percent(world.gear_gain - 1.0)} a year. It's multiplied by adults ÷ (adults + "
      + "{tonnes(world.half_rate_tonnes.to_int() else never)}), and strays by about "
      + "{percent(world.catch_rate_spread)}."
  )
}

fn the_herring() {
  ages = List.filled_by(max_age, at => at + 1)
  ui.column(() => {
    ui.label(age_columns.row("Age", ages.map(age => "{age}")))
    ui.label(age_columns.row("Weight in grams", ages.map(age => "{traits(age).grams}")))
    ui.label(age_columns.row("% that nets can hold", ages.map(age => "{traits(age).netted}")))
    ui.label(age_columns.row("% that die in winter", ages.map(age => "{traits(age).deaths}")))
  })

  ui.text(
    "A winter kills from {biology.mildest_winter}% to {biology.hardest_winter}% of the usual number, "
      + "but no fish outlives age {max_age}. The fleet can find at most {biology.max_harvest}% of what "
      + "its nets can hold."
  )
  ui.text(
    "Herring spawn from age {adult_age}, after the season. A large stock hatches "
      + "{millions(biology.full_strength_young)} young in a middling year, give or take "
      + "{percent(biology.spawning_spread)}. A stock of {tonnes(biology.half_strength_tonnes)} "
      + "hatches half as many, and a smaller one may never recover."
  )
  remembered = List
    .filled_by(calendar.first_logged - calendar.first_hatch, at => calendar.first_hatch + at)
    .filter(year => bumper_chance(year) == 1.0)
  ui.text(
    "A bumper year hatches {biology.bumper_factor} times as many. From {calendar.first_hatch} to "
      + "{calendar.first_logged}, when fishing began in earnest, there were just "
      + "{remembered.map(year => "{year}").join(" and ")}. Until then the stock was unfished, and "
      + "spawned as a large one does. Each later year has a "
      + "{percent(bumper_chance(calendar.first_managed))} chance of being a bumper year."
  )
}

fn the_town() {
  ui.text(
    "Each boat costs {town.boat_upkeep.with_commas()} kr a year. The cannery takes "
      + "{tonnes(town.cannery_tonnes)} at the year's price, and the rest goes for meal at half. "
      + "The harbor had {millions(town.first_savings)} kr in {calendar.first_logged}, and saves up to "
      + "{millions(town.max_savings)} kr. Once that's gone, a boat leaves for "
      + "each {town.boat_value.with_commas()} kr of loss, or part of that, and none ever comes back. "
      + "With fewer than {town.smallest_fleet} boats the town dies, and your term ends."
  )
}

fn the_score() {
  ui.text(
    "The sea's mark is for a true stock of {tonnes(score.healthy_tonnes)}: half over your term, and "
      + "half at its end. The town's is half for boats kept in a living town, and half for landing "
      + "{tonnes(score.good_landings)} a year. Your score is one times the other. Some seas are "
      + "kinder than others, so compare it with other attempts at the same sea."
  )
}

fn percent(fraction: F64) -> Text { "{(fraction * 100.0).to_fixed(0)}%" }

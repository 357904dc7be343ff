// One of the scientist's guesses at what's in the sea. It lives by the handbook's rules, with
// made-up luck, and is judged by how well it explains the logbook.
import random { Rng }
import ./biology {
  Severity, Spawning, Tonnes, adult_age, grams_per_tonne, max_age, max_harvest, spawning_strength,
  traits,
}
import ./calendar
import ./logbook { Ages, Spring, Year, false_echo_tonnes }

// A number of fish for each age, starting with the one-year-olds.
type ByAge = [F64; max_age]

const max_share = F64(max_harvest) / 100.0

// When the fish run out, the landings say just how many there were. No guess can hit that to the
// tonne, so it's allowed about this error in the logarithm, and is then scaled to fit. With less,
// too few guesses survive to foresee a recovery. With more, a nearly empty sea's range is too wide.
const run_out_error = 0.1

// Otherwise they say only that there were enough. This error is slight, or the guesses that had too
// few would pile up at just enough, and make the range too gloomy.
const enough_error = 0.004

// Every age gets at least this share of a sample, so that one stray fish can't rule out every
// guess.
const stray_share = 0.002

// Few guesses match a whole sample of ages, and at full weight too few would survive one. These
// three are tuned to keep the 90% range honest.
const ages_weight = 0.5
const stock_blur = 0.07
const class_blur = 0.12

pub type Guess { fish: ByAge = [0.0; max_age], last_catch: ByAge = [0.0; max_age] }

// A stock as it might have been when the logbook opened.
pub fn Guess.new(edit rng: Rng) -> Guess {
  var guess = Guess {}
  for year in calendar.first_hatch..calendar.first_logged {
    young = biology.draw_spawning(edit rng, year).young
    guess.pass_winter(biology.draw_severity(edit rng), young)
  }

  guess
}

pub fn Guess.adult_tonnes(self) -> F64 { tonnes(@fish, from_age: adult_age) }

fn tonnes(fish: ByAge, from_age: Int = 1) -> F64 {
  var grams = 0.0
  for age in from_age..=max_age { grams += fish[age - 1] * F64(traits(age).grams) }
  grams / F64(grams_per_tonne)
}

// The adult stock, rounded down as the sea's is.
pub fn Guess.adults(self) -> Tonnes { @adult_tonnes().to_int() else panic("a guess is finite") }

pub fn Guess.fish_aged(self, age: Int) -> Int {
  @fish[age - 1].to_int() else panic("a guess is finite")
}

// What the last season took.
pub fn Guess.landed(self) -> Tonnes {
  tonnes(@last_catch).round().to_int() else panic("a guess is finite")
}

// Takes the guess through a year of the logbook, with made-up luck.
pub fn Guess.live_through(edit self, year: Year, edit rng: Rng) {
  spawning = biology.draw_spawning(edit rng, year.spring.year)
  @pass_year(year.attempted(), spawning, biology.draw_severity(edit rng))
}

// The fleet fishes, the adults that escape it spawn, and winter follows.
pub fn Guess.pass_year(edit self, attempted_tonnes: Int, spawning: Spawning, severity: Severity) {
  @fish_for(F64(attempted_tonnes))
  @pass_winter(severity, spawning.young * spawning_strength(@adult_tonnes()))
}

// The fish that the nets can hold.
fn Guess.nettable(self) -> ByAge {
  var nettable = copy @fish
  for at, edit count in nettable { count *= F64(traits(at + 1).netted) / 100.0 }
  nettable
}

fn Guess.fish_for(edit self, wanted_tonnes: F64) {
  nettable = @nettable()
  available = tonnes(nettable)
  share = if wanted_tonnes < max_share * available { wanted_tonnes / available } else { max_share }
  for at, count in nettable {
    @last_catch[at] = count * share
    @fish[at] -= count * share
  }
}

fn Guess.pass_winter(edit self, severity: Severity, young: F64) {
  factor = F64(severity) / 100.0
  for age in reverse 1..max_age {
    @fish[age] = @fish[age - 1] * (1.0 - factor * F64(traits(age).deaths) / 100.0)
  }

  @fish[0] = young
}

// Nudges the whole stock and each year class, so that copies of one guess drift apart.
pub fn Guess.blur(edit self, edit rng: Rng) {
  whole = nudge(edit rng, stock_blur)
  for edit count in @fish { count *= whole * nudge(edit rng, class_blur) }
}

fn nudge(edit rng: Rng, fraction: F64) -> F64 { 1.0 + fraction * (2.0 * rng.float() - 1.0) }

// How well the guess explains a spring's findings, as the logarithm of their likelihood.
pub fn Guess.fit_to_spring(self, spring: Spring) -> F64 {
  expected = @adult_tonnes() + F64(false_echo_tonnes)
  var fit = fit_to_reading(F64(spring.trawl_survey), expected, spring.weather.trawl_error)
  if spring.sonar_survey is some(reading) {
    fit += fit_to_reading(F64(reading), expected, spring.weather.sonar_error)
  }

  if spring.ages is some(ages) { fit += ages_weight * @fit_to_ages(ages) }
  fit
}

// What the guess has to be scaled by to yield just what the fleet landed, in the year that it's
// about to live through. Returns none if the fish didn't run out and the guess has enough of them.
pub fn Guess.scale_for_landings(self, year: Year) -> F64? {
  // The extra tonne keeps an empty sea from dividing by zero.
  landed = F64(year.season.landed) + 1.0
  findable = max_share * tonnes(@nettable()) + 1.0
  if findable >= landed and not year.ran_out_of_fish() { return none }
  landed / findable
}

pub fn Guess.scale_by(edit self, scale: F64) {
  for edit count in @fish { count *= scale }
}

// How well a guess that needs this scale explains the year's landings, as the logarithm of their
// likelihood.
pub fn fit_to_landings(scale: F64, year: Year) -> F64 {
  fit_to_ratio(scale, if year.ran_out_of_fish() { run_out_error } else { enough_error })
}

pub fn fit_to_reading(reading: F64, expected: F64, error: F64) -> F64 {
  fit_to_ratio(reading / expected, error)
}

// The ratio is of what was found to what was expected. `error` is the standard deviation of its
// logarithm.
fn fit_to_ratio(ratio: F64, error: F64) -> F64 { -0.5 * (ratio.ln() / error).powi(2) }

fn Guess.fit_to_ages(self, ages: Ages) -> F64 {
  var total = 1.0, fit = 0.0
  for count in @last_catch { total += count }
  for at, seen in ages {
    if seen > 0 {
      fit += F64(seen) * (@last_catch[at] / total + stray_share).ln()
    }
  }

  fit
}

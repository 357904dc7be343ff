// What the tests of the scientist's honesty share: the research that they buy, and how they judge
// a range or a chance against the truth. None of the judging shares code with the game's ending.
import ./fishery { Fishery, Research }

// Each mix is bought in this order.
pub const research_mixes: List<List<Research>> = [
  [],
  [:sonar_survey],
  [:age_reading],
  [:sonar_survey, :age_reading],
]

// A run of seas takes the mixes in turn.
pub fn mix_for(sea: Size) -> List<Research> { research_mixes[sea % research_mixes.size] }

// Buys each of these that's to be had.
pub fn buy_available(edit fishery: Fishery, wanted: [Research]) {
  for research in wanted {
    if fishery.refusal(research) is none { fishery.buy(research) }
  }
}

// Where the truth lay, compared with a range.
pub type Place = under | inside | over

pub fn place_of(truth: Int, low: Int, high: Int) -> Place {
  if truth < low { :under } else if truth > high { :over } else { :inside }
}

// These 90% ranges miss 5% to 15% of the time, and 1% to 10% of the time on each side.
pub fn expect_honest(places: [Place], least_sample: Size) {
  (under, over) = (places.count(place => place is :under), places.count(place => place is :over))
  expect places.size >= least_sample
  expect 5 * places.size <= 100 * (under + over) <= 15 * places.size
  expect min(under, over) * 100 >= places.size and max(under, over) * 100 <= 10 * places.size
}

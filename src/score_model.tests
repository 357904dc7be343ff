// A finished term's figures, worked out from the handbook's words for the tests of the ending's
// pages. It shares no code with score.stet or attempt.stet.
import ./fishery { Fishery }

// The adults in each spring from 1957.
pub fn true_stock(fishery: Fishery) -> List<Int> {
  (fishery.truth() else panic("the term is over")).adults.map(tonnes => Int(tonnes))
}

pub fn own_landings(fishery: Fishery) -> Int {
  fishery.logbook.past[4..].sum(year => year.season.landed)
}

// The handbook's marks for the sea and the town.
pub fn handbook_marks(fishery: Fishery) -> (Int, Int) {
  health = true_stock(fishery)[5..].map(tonnes => min(tonnes / 2500, 100))
  boats = fishery.town().boats
  fleet = if boats < 12 { 0 } else { boats * 100 / 40 }
  (
    (health.sum() / health.size + health[health.size - 1]) / 2,
    (fleet + min(own_landings(fishery) / 15_000, 100)) / 2,
  )
}

pub fn handbook_score(fishery: Fishery) -> Int {
  (sea_mark, town_mark) = handbook_marks(fishery)
  sea_mark * town_mark / 100
}

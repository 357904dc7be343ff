// What is known about herring in general. All of it is in the player's handbook, so the scientist
// may use it too. Nothing here depends on which sea is being played.

pub type Tonnes = Int where 0 <= it <= 100_000_000
pub type Percent = Int where 0 <= it <= 100

pub const grams_per_tonne = 1_000_000
pub const adult_age = 4
pub const max_age = 10

pub data Traits {
  grams: Int where 0 <= it <= 340,
  // How easily the nets hold a fish of this age, compared with an adult.
  netted: Percent,
  // How many die of natural causes in an ordinary winter.
  deaths: Percent,
}

pub table traits(age: Int) -> Traits {
  1    => Traits { grams: 30, netted: 10, deaths: 20 }
  2    => Traits { grams: 80, netted: 25, deaths: 20 }
  3    => Traits { grams: 140, netted: 50, deaths: 20 }
  4    => Traits { grams: 200, netted: 100, deaths: 15 }
  5    => Traits { grams: 240, netted: 100, deaths: 15 }
  6    => Traits { grams: 270, netted: 100, deaths: 15 }
  7    => Traits { grams: 295, netted: 100, deaths: 20 }
  8    => Traits { grams: 315, netted: 100, deaths: 25 }
  9    => Traits { grams: 330, netted: 100, deaths: 40 }
  else => Traits { grams: 340, netted: 100, deaths: 100 }
}

// However many boats there are, this is the most that they can find of the fish that nets can hold.
pub const max_harvest: Percent = 70

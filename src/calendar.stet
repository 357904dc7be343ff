// The years that the game spans.

// The oldest fish that are alive when the logbook opens hatched in this year.
pub const first_hatch = 1947

// The player's predecessor kept the logbook from this year.
pub const first_logged = 1957

pub const first_managed = 1961
pub const term_years = 25
pub const last_managed = first_managed + term_years - 1

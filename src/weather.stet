// A year's weather, which everyone can see. Rough seas cut the fishing days and blur the surveys.
// A survey's error is the standard deviation of the logarithm of its reading.
pub table Weather | fishing_days: Int | trawl_error: F64 | sonar_error: F64 {
  calm            | 110               | 0.35             | 0.10
  windy           | 100               | 0.45             | 0.13
  stormy          | 80                | 0.60             | 0.18
}

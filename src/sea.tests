fn bumper_years(sea: Sea) -> List<Int> {
  List.filled_by(25, at => 1961 + at).filter(year => luck_of(sea, year).spawning.is_bumper)
}

test "about one year in five is a bumper year" {
  total = List.filled_by(400, at => bumper_years(at + 1).size).sum()
  expect 1880 <= total <= 2120
}

test "every sea had the two bumper years that the old hands remember" (sea: Sea) {
  year = each(1947..=1957)
  expect luck_of(sea, year).spawning.is_bumper == (year == 1951 or year == 1954)
}

// A player may have written down a sea's number, so a change that moves these spoils their replay.
test "a sea's number stands for the same irregular bumper years in every release" {
  expect bumper_years(1) == [1969, 1971, 1975, 1981]
}

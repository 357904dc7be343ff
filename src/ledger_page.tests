import ./player { Player, modest_quota }
import ./screen_reader { has_line }

// Someone who has played a whole term, at a terminal that's tall enough for the whole ledger.
fn finished_player() -> Player {
  var player = Player.new((80, 50))
  player.finish_at(modest_quota)
  player
}

test "every row of the ledger adds up as it's printed" {
  var player = finished_player(), rows = 0
  for line in player.open(:ledger).lines() {
    numbers = line.replace(",", "").words().filter_map(word => word.to_int())
    if numbers is [_, hatched, caught, died, alive] {
      expect hatched == caught + died + alive
      rows += 1
    }
  }

  expect rows == 39
}

test "the ledger puts each class's true figures under the right headings" {
  var player = finished_player()
  screen = player.open(:ledger).replace("■", "").replace(",", "")
  expect has_line(screen, "Year Hatched = Caught + Died + Swimming")
  for class in player.app.game.fishery.truth()?.classes else panic("the term is over") {
    expect has_line(
      screen,
      "{class.year} {class.hatched} {class.caught} {class.died} {class.alive}",
    )
  }
}

stet 55 sha384:26ddffcae810c9e652173bd82c143449b901fbec22662ef3d37be99e9c436ea6b13803723d2f2c6d0cbd96cded67af8a

// All that this program may access. If its code needs more, stet check says what to add.
limits src/main.stet
  may run nothing
  // The luck, the world and its glimpses are reached only through a Fishery.
  only src/fishery, src/world may use src/sea.luck_of
  only src/fishery may use src/world.World.new, src/sampling.stet
  // A second game of the same sea could be played to its end, and the truth read off. So few modules
  // may start or play one, and the scientist's aren't among them.
  only src/game may use src/fishery.Fishery.new, src/fishery.Fishery.advance, src/fishery.Fishery.buy
  only src/app, src/attempt may use src/game.Game.new, src/game.Game.advance
  only src/app may use src/attempt.as_advised
  only src/main may use src/app.App.new
  only src/desk_page may use src/app.App.advance
  only src/view may use src/app.App.replay, src/app.App.start_sea
  // Nor may another module rebuild a sea from its number.
  only src/sea may use random.stream

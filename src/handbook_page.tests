import ./player { Player }
import ./screen_reader { has_line }

// The whole handbook, as one line with single spaces.
fn handbook() -> Text {
  var session = ui.Session.new((80, 120))
  screen = session.render((edit provider) => with ui.View = edit provider { show() }).text()
  screen.replace("│", " ").words().list().join(" ")
}

test "the handbook gives the exceptions to its rules, and how the sea began" {
  expect handbook().contains(
    each(
      "a boat leaves for each 750,000 kr of loss, or part of that,",
      "no fish outlives age 10.",
      "Until then the stock was unfished, and spawned as a large one does.",
      "half for boats kept in a living town,",
    )
  )
}

test "the handbook has each figure in its place" {
  text = handbook()
  for words in [
    "by 1,000 tonnes, and ↑ and ↓ by 10,000",
    "the ages of 60 landed fish",
    "about 1,000 t of sprat",
    "Research gets 50,000 kr a year",
    "Fishing days Trawl error Sonar error calm 110 35% 10% windy 100 45% 13% stormy 80 60% 18%",
    "the danger line of 100,000 t",
    "Age 1 2 3 4 5 6 7 8 9 10",
    "% that nets can hold 10 25 50 100 100 100 100 100 100 100",
    "% that die in winter 20 20 20 15 15 15 20 25 40 100",
    "kills from 60% to 140%",
    "at most 70% of what its nets can hold",
    "hatches 460.0M young in a middling year, give or take 45%",
    "70,000 t hatches half as many",
    "hatches 6 times as many. From 1947 to 1957",
    "has a 20% chance",
    "Each boat costs 250,000 kr a year. The cannery takes 60,000 t",
    "saves up to 10.0M kr",
    "fewer than 12 boats",
    "a true stock of 250,000 t",
    "landing 60,000 t a year",
  ] {
    expect text.contains(words)
  }
}

test "the handbook explains the Outlook, and gives all that it assumes" {
  text = handbook()
  for words in [
    "b sets break-even",
    "held for 5 seasons, or for those left",
    "imagines 2,000 futures",
    "Likely means the median",
    "Where the town dies, fishing stops and it counts as no boats.",
    "weather is 25% calm, 50% windy, 25% stormy",
    "any price from 170 to 230 kr/t",
    "was 36 t/day in 1957, and better gear adds 3% a year",
    "adults ÷ (adults + 20,000 t), and strays by about 2%.",
    "had 5.0M kr in 1957",
  ] {
    expect text.contains(words)
  }
}

test "the handbook explains the two widths" {
  text = handbook()
  expect text.contains("how wide the 90% range is: its top less its bottom.")
  expect text.contains("With sonar is how wide a survey in this weather would leave it on average,")
}

test "? opens the handbook, which has the biology that the scientist relies on" {
  var player = Player.new((80, 120))
  screen = player.press("?")
  expect has_line(screen, "Weight in grams 30 80 140 200 240 270 295 315 330 340")
  expect has_line(screen, "stormy 80 60% 18%")
  expect screen.contains("1951 and 1954") and screen.contains("Score")
}

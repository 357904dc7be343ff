// The whole handbook, as one line with single spaces.
fn handbook() -> Text {
  var session = ui.Session.new((80, 120))
  screen = session.render((edit provider) => with ui.View = edit provider { show() }).text()
  screen.replace("│", " ").words().list().join(" ")
}

test "the handbook gives the exceptions to its rules, and how the sea began" {
  expect handbook().contains(
    each(
      "a boat leaves for each 750,000 kr of loss, or part of that,",
      "no fish outlives age 10.",
      "Until then the stock was unfished, and spawned as a large one does.",
      "half for boats kept in a living town,",
    )
  )
}

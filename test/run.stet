// Plays the built program, PROGRAM, on a terminal of its own: the desk, the Outlook, a whole term,
// its ending and a replay.
import exec
import net
import settings
import tasks
import extra/tui

// Plays the program's output on `screen`, which is a terminal emulator, until that shows one of
// these texts. Returns the screen.
fn wait_for(terminal: net.Conn, edit screen: tui.Pane, texts: [Str]) -> Text {
  loop {
    shown = screen.frame(0).text()
    if texts.any(text => shown.contains(text)) { return shown }
    output = tasks.limit_waits(20s, () => terminal.next()) catch _ { none }
    _ = screen.push(output else panic("it didn't show {texts}, but {shown}"))
  }
}

// Lowers the quota from `thousands`, and returns how soon the open page can follow. That page
// writes `label` before the quota. A busy machine only adds to the time, so this takes the quickest
// of ten.
fn time_page(terminal: net.Conn, edit screen: tui.Pane, label: Str, thousands: Int) -> Duration {
  _ = wait_for(terminal, edit screen, ["{label}  {thousands},000"])
  var quickest = 1h
  for step in 1..=10 {
    start = Clock.monotonic()
    terminal.add("-".bytes)
    _ = wait_for(terminal, edit screen, ["{label}  {thousands - step},000"])
    quickest = min(quickest, Clock.monotonic() - start)
  }

  quickest
}

fn main() {
  program = settings.program("PROGRAM") else panic("PROGRAM isn't set")
  options = exec.Start {
    input: :terminal,
    output: :terminal,
    rows: 24,
    columns: 80,
    input_permit: exec.any_input(),
  }

  :started(child) = exec.start(program, options) else panic("it didn't start")
  terminal = Exec.stream(child, :input) else panic("it has no terminal")
  var screen = tui.Pane.new(80, 24, 0)
  _ = wait_for(terminal, edit screen, ["take office"])
  terminal.add("\r".bytes)
  _ = wait_for(terminal, edit screen, ["With sonar"])
  desk_delay = time_page(terminal, edit screen, "Quota", 85)
  if desk_delay > 100ms { panic("the desk took {desk_delay} to follow a key") }
  terminal.add("5".bytes)
  outlook_delay = time_page(terminal, edit screen, "Your quota", 75)
  if outlook_delay > 100ms { panic("the Outlook took {outlook_delay} to follow a key") }
  terminal.add("1".bytes)

  // The sea is a random one, so the town may die before the 25 years are up.
  for year in 1..=25 {
    terminal.add("sa1m\r".bytes)
    shown = wait_for(terminal, edit screen, ["({year + 1} of 25)", "1 Truth"])
    if shown.contains("1 Truth") { break }
  }

  _ = wait_for(terminal, edit screen, ["The scientist would have scored"])
  terminal.add("6".bytes)
  _ = wait_for(terminal, edit screen, ["Same sea, same luck"])
  terminal.add("r".bytes)
  _ = wait_for(terminal, edit screen, ["1961 (1 of 25)"])
  terminal.add("qy".bytes)

  // Read to the end, since it can't end while the terminal's buffer is full.
  while tasks.limit_waits(10s, () => terminal.next()) is not none {}
  if not exec.wait_for_end(child) is :exited(0) { panic("it didn't end cleanly") }
}

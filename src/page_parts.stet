// What the desk and the Outlook have in common: the facts beside a chart, and the quota's keys.
import extra/term_ui as ui
import extra/tui { Style }
import ./advice { danger_tonnes, quota_step }
import ./amounts { tonnes }
import ./app { App }
import ./ink
import ./scientist { Estimate }

// A name on the left of a panel, and its value on the right.
pub fn fact(name: Str, value: Str, style: Style = ink.plain) {
  ui.row(() => {
    ui.label(name)
    ui.label(value, style: style, align: :right, width: :fill)
  })
}

pub fn stock_facts(estimate: Estimate) {
  fact("Adult stock", tonnes(estimate.best), ink.estimate)
  doubt = if estimate.low < danger_tonnes { ink.bad } else { ink.plain }
  fact("90%", amounts.range(estimate.low, estimate.high), doubt)
}

pub fn handle_quota_keys(edit app: App) {
  if ui.is_pressed(:right) or ui.is_pressed(:char('+')) { app.adjust_quota(quota_step) }
  if ui.is_pressed(:left) or ui.is_pressed(:char('-')) { app.adjust_quota(-quota_step) }
  if ui.is_pressed(:up) { app.adjust_quota(10 * quota_step) }
  if ui.is_pressed(:down) { app.adjust_quota(-10 * quota_step) }
  if ui.is_pressed(:char('m')) { app.match_advice() }
  if ui.is_pressed(:char('b')) { app.break_even() }
}

// The other half of the truth: what became of every fish that hatched.
import extra/term_ui as ui
import extra/tui { Run }
import ./columns { Columns }
import ./ink
import ./stock { YearClass }

const layout = Columns { name_width: 5, widths: [15, 15, 15, 15] }
const bar_width = 9

pub fn show(classes: [YearClass]) {
  largest =
    classes.map(class => Int(class.hatched)).max() else panic("a sea starts with ten classes")
  ui.panel("Every year class, counted from its first spring", height: :fill, () => {
    ui.label(
      layout.row(" Year", ["Hatched", "= Caught", "+ Died", "+ Swimming"]),
      style: ink.strong,
    )
    ui.scroll_list("ledger", classes.size, follows_end: true, at => {
      class = classes[at]
      counts = [class.hatched, class.caught, class.died, class.alive]
      bar = "■".repeat((class.hatched * bar_width).ceil_div(largest))
      ui.styled_text(
        [
          Run { text: layout.row(" {class.year}", counts.map(count => count.with_commas())) },
          Run { text: " {bar}", style: ink.truth },
        ],
        wraps: false,
      )
    })
  })
}

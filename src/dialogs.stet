// The boxes that open over the lanes.
import extra/term_ui as ui
import extra/tui { Run, Style }
import ./app { App, Menu }
import ./choices
import ./effect { Effect, Shift }

const width = ui.Length.fixed(80)

pub fn show(edit state: App) {
  match copy state.dialog else return {
    :menu(offered) => menu(edit state, offered)
  }
}

fn menu(edit state: App, offered: Menu) {
  ui.dialog("menu", offered.title, width: width, () => {
    if offered.effects.is_empty() {
      ui.text(offered.if_empty)
    } else {
      height = ui.Length.fixed(2 * min(offered.effects.size, 6))
      state.choice = ui.list(
        "changes",
        offered.effects.size,
        state.choice,
        height: height,
        index => {
          menu_item(state, offered.effects[index], index == state.choice)
        },
      )
      chosen = offered.effects[state.choice]
      ui.separator()
      ui.column(height: :fixed(5), () => {
        for (shift, line) in choices.pairs(state.board.plan, chosen) {
          ui.text(line, style: shift_style(shift))
        }
      })

      if ui.is_pressed(:enter, help: "do it") { state.apply(chosen) }
    }

    close_on_escape(edit state)
  })
}

fn menu_item(state: App, outcome: Effect, is_selected: Bool) {
  ui.label(choices.describe(state.board.plan, outcome.change), style: Style {
    reverse: is_selected,
  })

  var runs = choices.counts(outcome)
    .map(((shift, phrase)) => Run { text: "  {phrase}", style: shift_style(shift) })
  if runs.is_empty() {
    runs.push(Run { text: "  no pair is better or worse off", style: Style { dim: true } })
  }

  ui.styled_text(runs, wraps: false)
}

table shift_style(shift: Shift) -> Style {
  :lost                  => Style { color: :red, bold: true }
  :covered               => Style { color: :green, bold: true }
  :riskier or :relayed   => Style { color: :yellow }
  :safer or :made_direct => Style { color: :green }
}

fn close_on_escape(edit state: App) {
  if ui.is_pressed(:escape, help: "close") { state.close_dialog() }
  ui.key_help()
}

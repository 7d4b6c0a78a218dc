// How the lists for a move and a jump are drawn. Each function returns true when Enter is pressed.
import extra/term_ui as ui
import extra/tui { Style }
import ./board { Row }
import ./dialogs { MoveList, Picker }
import ./ledger { Ledger }

const gap = 1
const scroll_bar_width = 1
const least_label_width = 5

pub fn move(edit list: MoveList, room: Size) -> Bool {
  // A preview wraps if it has to, and always leaves room for the start of the tank's label.
  width: ui.Length = :at_most(max(room - least_label_width - gap - scroll_bar_width, 0))
  pick(edit list.picker, index => {
    (tank, preview) = list.tanks[index]
    match preview {
      :already_here => ui.label("already here")
      :fits(density) => ui.text("would be {density} / {tank.limit} g/L", width: width)
      :no_room(density) => ui.text("no room: would be {density} / {tank.limit} g/L", width: width)
    }
  })
}

pub fn jump(edit picker: Picker, state: Ledger, rows: [Row]) -> Bool {
  pick(edit picker, index => {
    row = rows[index]
    ui.label(if row.cohort is none { "tank" } else { "cohort in {state.tanks.at(row.tank).label}" })
  })
}

// Draws an input above the labels that match it.
fn pick(edit picker: Picker, draw_detail: fn(Size)) -> Bool {
  is_submitted = ui.text_input("search", edit picker.typed, placeholder: "type part of a label")
  if ui.has_changed("search", picker.typed) { picker.selected = 0 }
  found = picker.matches()
  ui.separator()
  if found.is_empty() {
    ui.text("Nothing matches.", style: Style { dim: true })
    return is_submitted
  }

  picker.selected = ui.list(
    "matches",
    found.size,
    picker.selected,
    takes_focus: false,
    height: :fixed(8),
    row => {
      index = found[row]
      ui.row(gap: gap, () => {
        ui.label(picker.labels[index], width: :fill)
        draw_detail(index)
      })
    },
  )
  is_submitted
}

// How the dialogs that open over the board are drawn. What Enter does in them is up to the App.
import time
import unicode
import extra/term_ui as ui
import extra/tui { Style }
import ./app { App, Notice }
import ./board_view { unbalanced_style }
import ./dialogs { Dialog, History, Question, Report }
import ./entries { Entry }
import ./form_view
import ./picker_view

const dialog_width = 72
const border_width = 4  // This is both sides, with their padding.

pub fn show(edit state: App, today: time.Date, columns: Size) {
  var dialog = state.dialog else return
  room = max(min(columns, dialog_width) - border_width, 0)
  frame = frame_of(dialog, room)
  ui.dialog(frame.name, frame.title, width: frame.width, height: frame.height, () => {
    is_submitted = contents(edit dialog, state, room)
    state.keep_edits(dialog)
    notice_text(state.notice)
    ui.text(frame.keys, style: Style { dim: true })
    if is_submitted and state.submit(today) is some(field) { ui.focus(field) }
    if ui.is_pressed(:escape) { state.close() }
  })
}

pub fn notice_text(notice: Notice?) {
  match notice else return {
    :done(text) => ui.text(text, style: Style { color: :green })
    :problem(text) => ui.text(text, style: Style { color: :red, bold: true })
  }
}

// What's around a dialog's contents. `keys` goes at its foot.
data Frame {
  name: Text,
  title: Text,
  keys: Text,
  width: ui.Length = :fixed(dialog_width),
  height: ui.Length = :fit,
}

fn frame_of(dialog: Dialog, room: Size) -> Frame {
  match dialog {
    :form(form) => form_frame(unicode.truncate(form.title, room))
    :split(form) => form_frame(form_view.split_title(form, room))
    :move(list) => picker_frame("move", "Move {list.cohort} to")
    :jump(_) => picker_frame("jump", "Jump to a tank or cohort")
    :question(:undo(_), _) => question_frame("Remove the last entry?")
    :question(:retire(_), _) => question_frame("Retire this tank?")
    :history(history) => page_frame("history", history.title)
    :report(_) => page_frame("report", "Lots")
  }
}

fn form_frame(title: Str) -> Frame {
  Frame { name: "form", title, keys: "Enter record   Tab next field   Esc cancel" }
}

fn picker_frame(verb: Str, title: Str) -> Frame {
  Frame { name: verb, title, keys: "Enter {verb}   ↑↓ choose   Esc cancel" }
}

fn question_frame(title: Str) -> Frame {
  Frame { name: "question", title, keys: "Enter answer   Esc keep it" }
}

fn page_frame(name: Str, title: Str) -> Frame {
  Frame { name, title, keys: "↑↓ scroll   Esc close", width: :percent(95), height: :percent(90) }
}

// `room` is the width inside the frame. Returns true when Enter is pressed in an input.
fn contents(edit dialog: Dialog, state: App, room: Size) -> Bool {
  match edit dialog {
    :form(form) => return form_view.fields(edit form, room)
    :split(form) => return form_view.split_table(edit form, room)
    :move(list) => return picker_view.move(edit list, room)
    :jump(picker) => return picker_view.jump(edit picker, state.book.ledger, state.rows)
    :question(question, answer) => return question_input(question, edit answer)
    :history(history) => history_lines(history, state.book.entries)
    :report(report) => report_lines(edit report)
  }

  false
}

fn question_input(question: Question, edit answer: Text) -> Bool {
  (subject, verb) = match question {
    :undo(last) => ("{last.date}  {last.action.describe()}", "remove")
    :retire(tank) => (Text(tank), "retire")
  }

  // A long entry scrolls, so that its start and the answer are both in view.
  ui.scroll("subject", takes_focus: false, height: :at_most(10), () => ui.text(subject))
  ui.text_input("answer", edit answer, placeholder: "type yes to {verb} it")
}

fn history_lines(history: History, entries: [Entry]) {
  ui.scroll_list("entries", history.shown.size, follows_end: true, row => {
    entry = entries[history.shown[row]]
    ui.row(gap: 2, () => {
      ui.label("{entry.date}", style: Style { dim: true }, width: :fixed(10))
      ui.text(entry.action.describe(), width: :fill)
    })
  })
}

fn report_lines(edit report: Report) {
  if report.lines.is_empty() { ui.text("There are no lots yet.") }
  ui.scroll_list("lots", report.lines.size, row => {
    line = report.lines[row]
    style = if line.is_highlighted { unbalanced_style } else { Style { bold: line.is_heading } }
    ui.row(() => {
      if not line.is_heading { ui.label("", width: :fixed(2)) }
      ui.text(line.text, style: style, width: :fill)
    })
  })

  // The list can only be scrolled once it has been drawn.
  if report.opens_at.take() is some(line) { ui.scroll_to("lots", line) }
}

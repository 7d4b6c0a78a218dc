// A Session runs the view with no terminal.

type Desk { state: App, session: ui.Session }

fn Desk.new() -> Desk { Desk { state: App.new(), session: ui.Session.new((80, 24)) } }

// Types the keys, and returns the text on the screen.
fn Desk.press(edit self, keys: Str) -> Text {
  @session.send_keys(keys, uses_alt: false)
  @session.render((edit provider) => with ui.View = edit provider { show(edit @state) }).text()
}

test "an empty board says how to begin" { expect Desk.new().press("").contains("Press t") }

test "a tank is added" {
  var desk = Desk.new()
  expect desk.press("tT1\t1000\t40\r").contains("Added tank T1: 1,000 L, up to 40 g/L")
  expect desk.state.rows.size == 1 and desk.state.dialog is none
}

test "a tank's label can't be used twice, in any case" {
  var desk = Desk.new()
  expect desk.press("tT1\t1000\t40\rtt1\t5\t5\r").contains("The label t1 is already in use.")
  expect desk.state.rows.size == 1
}

test "Enter goes to the field that needs correcting" {
  var desk = Desk.new()
  volume = each("", "0", "-5", "1.5", "1,000", "1000000000", "99999999999999999999999")
  expect desk.press("tT1\t{volume}\t40\r").contains("Volume: enter a whole number from 1 to")
  expect desk.press("\x15200\r").contains("Added tank T1: 200 L")
}

test "Esc closes a form, and records nothing" {
  var desk = Desk.new()
  _ = desk.press("tT1\t1000\t40\x1b")
  expect desk.state.rows.is_empty() and desk.state.dialog is none
}

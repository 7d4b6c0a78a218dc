// Why a change wasn't made. `App.turn_down` decides which of these reload the board.
pub type Setback =
  // What was typed is wrong, whatever the board holds.
  | slip(Text)
  // The board's tanks, counts or weights rule it out.
  | ruled_out(Text)
  // No tank on the board matches what was typed for a move. Its list already says so.
  | no_match
  // The save found that the file had changed.
  | outdated
  // The save failed.
  | unsaved(Text)

pub fn Setback.message(self) -> Text? {
  match self {
    :slip(message) | :ruled_out(message) => message
    :no_match | :outdated => none
    :unsaved(error) => "Saving failed, so this may not be on file: {error}"
  }
}

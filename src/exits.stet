// How a run ends early: its exit code, and what the analyst is told.
import io
import system
import ./comments { Mode }
import ./drafts { Draft }
import ./editing { GaveUp }

pub table Exit | code: u8 {
  gave_up      | 1
  bad_setup    | 2
  not_written  | 3
}

// Why a run ended early, and any edits to hand over: our draft, and a file that the editor left.
pub data Stop { exit: Exit, message: Text, draft: Draft? = none, left: Path? = none }

pub fn stop_for(gave_up: GaveUp, mode: Mode) -> Stop {
  reason = gave_up.reason.message()
  if gave_up.reason is :no_editor { return Stop { exit: :bad_setup, message: reason } }

  outcome = if mode == :review { "there's no report" } else { "nothing was relocated" }
  Stop {
    exit: :gave_up,
    message: "{reason}, so {outcome}",
    draft: gave_up.draft,
    left: gave_up.left,
  }
}

// Prints any draft that has no file and then the message, on standard error. Returns the exit code.
pub fn Stop.report(self) -> u8 {
  if @draft is some(:unsaved(text)) { io.print_error(text) }

  var message = @message
  if drafts.directions(@draft, @left) is some(sentence) { message += ". {sentence}" }
  io.report(@exit.code, "picksheet: {system.unquoted_line(message)}")
}

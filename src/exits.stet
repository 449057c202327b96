// How a run ends early: its exit code, and what the analyst is told.
import io
import system

pub table Exit | code: u8 {
  gave_up      | 1
  bad_setup    | 2
  not_written  | 3
}

// Why a run ended early.
pub data Stop { exit: Exit, message: Text }

// Prints the message on standard error, and returns the exit code.
pub fn Stop.report(self) -> u8 {
  io.report(@exit.code, "picksheet: {system.unquoted_line(@message)}")
}

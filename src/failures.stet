// How a command that fails ends: with an exit code, and a message for whoever typed it.

pub table Outcome | exit_code: u8 {
  refused         | 1
  bad_usage       | 2
  damaged         | 3
  io_failed       | 4
}

pub data Failure { outcome: Outcome, message: Text }

pub fn refused(message: Str) -> Failure { Failure { outcome: :refused, message } }
pub fn bad_usage(message: Str) -> Failure { Failure { outcome: :bad_usage, message } }

// Why a command stops, and the code that it exits with.
import io

pub data Failure { exit_code: u8, message: Text }

// Any other io.Error that reaches main is taken to be a write that failed.
pub fn unreadable(error: io.Error) -> Failure { Failure { exit_code: 2, message: "{error}" } }

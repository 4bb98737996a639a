// Says why a reel is refused, in the same words for checking and for copying.
import io
import system
import ./reel { Flaw }

// A reel gets no rows and no copy, and the run goes on.
pub data Refused { message: Text }

// Does some reading of the reel that has this name, and refuses the reel if that goes wrong.
pub fn refuse_if_it_fails<T>(name: Str, read: fn() -> T fails Flaw | io.Error) -> T {
  read() catch e {
    match e {
      Flaw(flaw) => fail Refused { message: "{name}: {flaw.message}" }
      io.Error(error) => fail Refused { message: error.unquoted() }
    }
  }
}

// Prints a message on standard error, and returns the exit code.
pub fn complain(exit_code: u8, message: Str) -> u8 {
  io.report(exit_code, "tapecheck: {system.unquoted_line(message)}")
}

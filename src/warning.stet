// Tells the manager of trouble that doesn't end the run.
import io
import printf

// The message may hold a file's name, which anyone in the lab can choose.
pub fn warn(message: Str) {
  io.print_error("nightly-index: {printf.replace_control_chars(message)}")
}

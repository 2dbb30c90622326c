// Prints the program's errors. main.stet claims that none of them holds an escape character.
import io

pub fn complain(message: Str) {
  // The message should follow the output that led to it. If that's lost, main says so at the end.
  _ = Stdout.flush()

  // `print_error` escapes other control characters like this, but it keeps color codes.
  io.print_error("mmio: {message}".replace("\u{1b}", `\x1b`))
}

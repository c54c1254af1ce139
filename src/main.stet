// Plays the game on standard input and output, a line at a time.
import io
import ./session { Session }

fn main() {
  var session = Session(), input = io.stdin()
  Console.print(session.welcome())
  while not session.is_over() {
    Console.print("\n{session.prompt()}")
    line = input.read_line() else return
    text = line.utf8_lossy()
    if not text.is_blank() { Console.print(session.respond(text)) }
  }
}

// Plays the game on standard input and output, a line at a time.
import cli
import io
import ./game { Years }
import ./session { Session }

// A game of building an office tower, and getting its people to work.
data Options {
  seed: u32?,         // the same seed and commands give the same game
  years: Years = 20,  // sell the tower after this many years
}

Options is cli.Cli

fn main() -> u8 {
  options = cli.read<Options>("tower") catch e { return cli.report(e) }
  play(Session(options.seed else u32(Random.below(1_000_000)), options.years))
  0
}

fn play(take start: Session) {
  var session = start, input = io.stdin()
  Console.print(session.welcome())
  while not session.is_over() {
    Console.print("\n{session.prompt()}")
    line = input.read_line() else return
    text = line.utf8_lossy()
    if not text.is_blank() { Console.print(session.respond(text)) }
  }
}

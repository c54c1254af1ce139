// The conversation with the player: a line in, and some lines out. It uses no ports.
import printf
import ./command { Command }
import ./confirmation
import ./diary
import ./directions
import ./game { Ending, Game, Order, Years, most_stars }
import ./guide
import ./listings
import ./picture
import ./prices { dollars }
import ./report
import ./shaft { Floor }
import ./statement { Statement }
import ./tower { Misfit }

// The fields that can be read from outside are for the tests that play through a session.
pub type Session {
  pub readonly game: Game,
  pub readonly earlier: List<Game> = [],  // the game before each of this year's orders
  pub readonly last_day: Statement? = none,  // from a trial or a year's end, whichever came later
  annual_report: Text? = none,  // last year's, as printed, since writing it goes through every trip
  has_quit: Bool = false,
}

pub fn Session.new(seed: u32, years: Years) -> Session { Session { game: Game(seed, years) } }

pub fn Session.is_over(self) -> Bool { @has_quit or @game.ending() is not none }

pub fn Session.welcome(self) -> Text {
  [
    "A TOWER AND ITS ELEVATORS (seed {@game.seed})\n",
    guide.introduction(@game.last_year),
    picture.draw(@game.tower, @game.roll),
    listings.offers(@game),
    "Type help for the commands, or rules. To begin, try: sign 1 1, then trial, then next.",
  ].join("\n")
}

pub fn Session.prompt(self) -> Text {
  stars = "*".repeat(@game.reputation).pad_end(most_stars, '.')
  "-- Year {@game.year} of {@game.last_year} | reputation {stars} | cash {dollars(@game.cash)} --"
}

pub fn Session.respond(edit self, line: Str) -> Text {
  reply = @run(command.parse(line, @game.tower.height)) catch e {
    // A refusal may repeat what was typed.
    return printf.replace_control_chars("{e}")
  }

  reply.trim_end()
}

fn Session.run(edit self, given: Command) -> Text {
  match given {
    :order(order) => @give(order)
    :undo => @undo()
    :trial => @run_trial()
    :trips(floor) => @show_trips(floor)
    :route(from, to) => directions.write(@game.tower, from, to)
    :next => @close_year()
    :statement => @annual_report else "No year has ended yet."
    :tower => picture.draw(@game.tower, @game.roll)
    :offers => listings.offers(@game)
    :tenants => listings.tenants(@game)
    :rules => guide.rules()
    :help => guide.commands()
    :quit => {
      @has_quit = true
      "Goodbye."
    }
  }
}

fn Session.undo(edit self) -> Text {
  @game = @earlier.pop() else return "There's nothing to undo this year."
  "Undone."
}

fn Session.run_trial(edit self) -> Text {
  trial = @game.trial()
  text = "TRIAL DAY: if the year went like this\n\n{report.write(trial)}"
  @last_day = trial
  text
}

fn Session.show_trips(self, floor: Floor) -> Text {
  // Floors may have been undone since that day.
  roof = max(@game.tower.height, @last_day?.tower.height else 0)
  if floor > roof { fail Misfit.no_such_floor(floor) }

  @last_day.map(day => diary.write(day, floor)) else "No day has been played yet. Try trial."
}

fn Session.close_year(edit self) -> Text {
  heading = "ANNUAL STATEMENT, YEAR {@game.year}"
  closed = @game.close_year()
  text = "{heading}\n\n{report.write(closed)}"
  @earlier.clear()
  @last_day = closed
  @annual_report = text
  match @game.ending() {
    none => "{text}\n{listings.offers(@game)}"
    some(ending) =>
      "{text}\n{picture.draw(@game.tower, @game.roll)}\n{farewell(ending, @game.cash)}"
  }
}

fn farewell(ending: Ending, cash: Int) -> Text {
  match ending {
    :bankrupt => "You owe {dollars(-cash)}, and the bank takes the tower."
    :sold(price) => "The tower sells for {dollars(price)}. You retire with {dollars(price + cash)}."
  }
}

fn Session.give(edit self, order: Order) -> Text {
  after = @game.after(order)
  reply = confirmation.write(order, @game, after)
  @earlier.push(replace(edit @game, after))
  reply
}

// The conversation with the player: a line in, and some lines out. It uses no ports.
import printf
import unicode
import ./command { Command, Verb }
import ./game { Game, Order }
import ./picture
import ./prices { dollars }

pub type Session { game: Game, has_quit: Bool = false }

pub fn Session.new() -> Session { Session { game: Game() } }

pub fn Session.is_over(self) -> Bool { @has_quit }

pub fn Session.welcome(self) -> Text {
  "A TOWER AND ITS ELEVATORS\n\n{picture.draw(@game.tower)}\nType help for the commands."
}

pub fn Session.prompt(self) -> Text { "-- {dollars(@game.cash)} --" }

pub fn Session.respond(edit self, line: Str) -> Text {
  reply = @run(command.parse(line, @game.tower.height)) catch e {
    // A refusal may repeat what was typed.
    return printf.replace_control_chars("{e}")
  }

  reply.trim_end()
}

fn Session.run(edit self, given: Command) -> Text {
  match given {
    :order(order) => @give(order)
    :tower => picture.draw(@game.tower)
    :help => help()
    :quit => {
      @has_quit = true
      "Goodbye."
    }
  }
}

fn Session.give(edit self, order: Order) -> Text {
  after = @game.after(order)
  reply = confirmation(order, @game, after)
  @game = after
  reply
}

fn confirmation(order: Order, before: Game, after: Game) -> Text {
  var sentences: List<Text> = [what_was_done(order, before, after)]
  if after.cash < before.cash {
    sentences.push("That cost {dollars(before.cash - after.cash)}.")
  }

  sentences.join(" ")
}

fn what_was_done(order: Order, _before: Game, after: Game) -> Text {
  match order {
    :build(_) => "The tower now has {after.tower.height} floors."
    :add_shaft(_, _) => {
      added = after.tower.shafts.last() else panic("a shaft was just added")
      "Shaft {added.name()} is built."
    }
    :serve(_, _) => "The stops are changed."
    :remove(names) => "Removed {names.join(", ")}."
    :add_lobby(floor) => "People can now change cars on floor {floor}."
    :remove_lobby(floor) => "Floor {floor} is all offices again."
  }
}

fn help() -> Text {
  unicode.format_table(Verb.all.map(verb => [verb.usage(), verb.purpose]), [])
}

// Reads the lines that the player types.
import ./game { Order }
import ./shaft { Floor, Stops, ground }
import ./tower { Misfit }

pub type Command =
  | order(Order)
  | undo
  | trial
  | next
  | trips(Floor)  // which may be above the roof, since it's about an earlier day
  | route(from: Floor, to: Floor)
  | statement
  | tower
  | offers
  | tenants
  | rules
  | help
  | quit

pub table Verb | operands: Str   | purpose: Str {
  build        | "[COUNT]"       | "add floors on top"
  local        | "FLOORS"        | "add a shaft with a small car, as in: local G-6"
  express      | "FLOORS"        | "add a wide shaft with a big, fast car: express G,12-16"
  serve        | "SHAFTS FLOORS" | "choose where cars stop: serve A,B G,7-12"
  remove       | "SHAFTS"        | "take shafts out, and get their space back"
  lobby        | "FLOOR"         | "add a transfer lobby, where people can change cars"
  unlobby      | "FLOOR"         | "take a transfer lobby out"
  sign         | "OFFER FLOOR"   | "let a floor, and those above it if the firm wants more"
  move         | "FROM TO"       | "move the tenant on a floor, so that TO is its lowest"
  evict        | "FLOOR"         | "buy out the tenant on a floor"
  undo         | ""              | "take back your last order this year"
  trial        | ""              | "rehearse a day for free (the real one will differ a little)"
  next         | ""              | "play the year, and read its statement"
  statement    | ""              | "read the last statement again"
  trips        | "FLOOR"         | "see a tenant's trips, in the latest trial or year"
  route        | "FROM TO"       | "see the quickest way between two floors, with nobody waiting"
  offers       | ""              | "list the firms that want space this year"
  tenants      | ""              | "list your tenants and their habits"
  tower        | ""              | "draw the tower"
  rules        | ""              | "read the rules and prices"
  help         | ""              | "list the commands"
  quit         | ""              | "stop playing"
}

pub fn Verb.usage(self) -> Text { "{@name} {@operands}".trim() }

pub type Mistake = unknown_verb | usage(Verb) | not_a_floor | too_few_stops | no_shafts | same_floor

pub Mistake is Shown {
  fn text(self) -> Text {
    match self {
      :unknown_verb => "That isn't a command. Type help for the list."
      :usage(verb) => "Usage: {verb.usage()} ({verb.purpose})"
      :not_a_floor => "Write a floor as G or a number, and several as in G,4,7-12."
      :too_few_stops => "A car needs at least two floors to stop at."
      :no_shafts => "Name at least one shaft, by its letter."
      :same_floor => "Name two different floors."
    }
  }
}

// `height` is the tower's. It's checked here so that a range is never spelled out past the roof.
pub fn parse(line: Str, height: Floor) -> Command {
  lowered = line.lower_ascii()
  words = lowered.words().list()
  first = words.first() else fail Mistake.unknown_verb
  verb = Verb.from_name(first) else fail Mistake.unknown_verb
  match (verb, words[1..]) {
    (:build, []) => :order(:build(1))
    (:build, [count]) => :order(:build(parse_count(count) else fail Mistake.usage(verb)))
    (:local, [_, ..]) => :order(:add_shaft(:local, parse_stops(words[1..], height)))
    (:express, [_, ..]) => :order(:add_shaft(:express, parse_stops(words[1..], height)))
    (:serve, [_, _, ..]) => :order(parse_serve(words[1..], height))
    (:remove, [_, ..]) => :order(:remove(shaft_names(words[1..])))
    (:lobby, [floor]) => :order(:add_lobby(parse_floor(floor, height)))
    (:unlobby, [floor]) => :order(:remove_lobby(parse_floor(floor, height)))
    (:sign, [offer, floor]) => {
      number = parse_number(offer) else fail Mistake.usage(verb)
      :order(:sign(number, parse_floor(floor, height)))
    }
    (:move, [from, to]) => :order(:move(parse_floor(from, height), parse_floor(to, height)))
    (:evict, [floor]) => :order(:evict(parse_floor(floor, height)))
    (:undo, []) => :undo
    (:trial, []) => :trial
    (:trips, [floor]) => :trips(parse_any_floor(floor))
    (:route, [from, to]) => parse_route(from, to, height)
    (:next, []) => :next
    (:statement, []) => :statement
    (:offers, []) => :offers
    (:tenants, []) => :tenants
    (:tower, []) => :tower
    (:rules, []) => :rules
    (:help, []) => :help
    (:quit, []) => :quit
    else => fail Mistake.usage(verb)
  }
}

// The shafts end at the first space with no comma beside it, or else before the last word.
fn parse_serve(words: [Str], height: Floor) -> Order {
  var end = 1
  while end < words.size - 1 and (words[end - 1].ends_with(",") or words[end].starts_with(",")) {
    end += 1
  }

  :serve(shaft_names(words[..end]), parse_stops(words[end..], height))
}

fn parse_route(first: Str, second: Str, height: Floor) -> Command {
  from = parse_floor(first, height)
  to = parse_floor(second, height)
  if from == to { fail Mistake.same_floor }
  :route(from, to)
}

fn parse_number(word: Str) -> Size? { Size.of(try word.parse_digits(10)) }

fn parse_count(word: Str) -> Size? {
  count = try parse_number(word)
  if count > 0 { count } else { none }
}

fn parse_any_floor(word: Str) -> Floor {
  if word == "g" { return ground }
  parse_number(word) else fail Mistake.not_a_floor
}

fn parse_floor(word: Str, height: Floor) -> Floor {
  floor = parse_any_floor(word)
  if floor > height { fail Misfit.no_such_floor(floor) }
  floor
}

// Commas and spaces both separate the items of a list.
fn items(words: [Str]) -> List<Text> {
  words.join(" ").replace(",", " ").words().map(item => Text(item))
}

fn parse_stops(words: [Str], height: Floor) -> Stops {
  var floors = Set<Floor>()
  for item in items(words) {
    (first, last) = item.cut('-')
    from = parse_floor(first, height)
    to = parse_floor(last else first, height)
    for floor in min(from, to)..=max(from, to) { floors.add(floor) }
  }

  Stops.of(floors.keys().sorted()) else fail Mistake.too_few_stops
}

fn shaft_names(words: [Str]) -> List<Text> {
  names = Set.of(items(words).map(name => name.upper_ascii())).keys()
  if names.is_empty() { fail Mistake.no_shafts }
  names
}

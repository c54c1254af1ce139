// The building: its floors, and the space that shafts and transfer lobbies take from them.
import ./shaft { Floor, Shaft, floor_name, ground }

pub const floor_bays = 20
pub const lobby_bays = 3

pub type Misfit = no_such_floor(Int) | no_room(Floor) | already_a_lobby | no_transfer_lobby

pub Misfit is Shown {
  fn text(self) -> Text {
    match self {
      :no_such_floor(floor) => "The tower has no floor {floor}."
      :no_room(floor) => "There's no room for that on floor {floor_name(floor)}."
      :already_a_lobby => "People can already change cars there."
      :no_transfer_lobby => "There's no transfer lobby there."
    }
  }
}

pub type Tower {
  pub readonly height: Floor,
  pub readonly shafts: List<Shaft>,
  pub readonly lobbies: List<Floor>,
}
  // No floor gives up more space than it has.
  claim every floor: Floor { used_bays(@shafts, @lobbies, floor) <= floor_bays }
  // No shaft sticks out of the roof.
  claim every shaft in @shafts { shaft.top() <= @height }
  // A number names one shaft, so an order or a ride can't be put down to the wrong one.
  claim every number: Size { @shafts.count(shaft => shaft.number == number) <= 1 }
  // Towers that look the same are the same, however they were built, so they play the same day.
  claim every i in 1..@shafts.size { @shafts[i - 1].number < @shafts[i].number }
  claim every i in 1..@lobbies.size { @lobbies[i - 1] < @lobbies[i] }

fn used_bays(shafts: [Shaft], lobbies: [Floor], floor: Floor) -> Int {
  shafts.sum(shaft => shaft.bays_on(floor)) + if lobbies.has(floor) { lobby_bays } else { 0 }
}

pub fn Tower.new(height: Floor) -> Tower { Tower { height, shafts: [], lobbies: [] } }

// Returns the bays that are left for offices.
pub fn Tower.free_bays(self, floor: Floor) -> Int {
  claim 0 <= result <= floor_bays

  floor_bays - used_bays(@shafts, @lobbies, floor)
}

pub fn Tower.add_floor(edit self) { @height += 1 }

pub fn Tower.add_shaft(edit self, take shaft: Shaft) {
  proved require @shafts.all(other => other.number != shaft.number)

  // The shaft takes the same space on every floor from its lowest stop to its highest, and no more.
  claim if succeeds {
    every floor: Floor {
      (old self).free_bays(floor) - @free_bays(floor) == space_taken(old shaft, floor)
    }
  }

  // It's refused only if it doesn't fit.
  claim succeeds == (old self).has_room_for(old shaft)
  claim if fails { identical(self, old self) }

  if shaft.top() > @height { fail Misfit.no_such_floor(shaft.top()) }
  for floor in shaft.bottom()..shaft.top() + 1 {
    if @free_bays(floor) < shaft.model.bays { fail Misfit.no_room(floor) }
  }

  place = @shafts.find_where(other => other.number > shaft.number) else @shafts.size
  @shafts.insert(place, shaft)
}

pub fn Tower.remove_shaft(edit self, index: Size) -> Shaft {
  require index < @shafts.size

  // Every floor gets back just what the shaft took.
  claim every floor: Floor {
    @free_bays(floor) - (old self).free_bays(floor) == space_taken(result, floor)
  }

  // Its number is free to be used again.
  claim @shafts.all(other => other.number != result.number)

  @shafts.remove(index)
}

spec fn Tower.has_room_for(self, shaft: Shaft) -> Bool {
  shaft.top() <= @height and every floor: Floor { space_taken(shaft, floor) <= @free_bays(floor) }
}

spec fn space_taken(shaft: Shaft, floor: Int) -> Int {
  is_inside = shaft.stops[0] <= floor <= shaft.stops[shaft.stops.size - 1]
  if is_inside { shaft.model.bays } else { 0 }
}

// Returns the lowest number that no shaft has.
pub fn Tower.unused_number(self) -> Size {
  claim @shafts.all(shaft => shaft.number != result)

  var number: Size = 0
  while @shafts.any(shaft => shaft.number == number) { number += 1 }
  number
}

pub fn Tower.add_lobby(edit self, floor: Floor) {
  if floor > @height { fail Misfit.no_such_floor(floor) }
  if floor == ground or @lobbies.has(floor) { fail Misfit.already_a_lobby }
  if @free_bays(floor) < lobby_bays { fail Misfit.no_room(floor) }

  place = @lobbies.find_where(other => other > floor) else @lobbies.size
  @lobbies.insert(place, floor)
}

pub fn Tower.remove_lobby(edit self, floor: Floor) {
  index = @lobbies.find(floor) else fail Misfit.no_transfer_lobby
  _ = @lobbies.remove(index)
}

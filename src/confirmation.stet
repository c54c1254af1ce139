// Tells the player what an order did, by comparing the game before it with the game after.
import ./game { Game, Order }
import ./prices { dollars }
import ./routes

pub fn write(order: Order, before: Game, after: Game) -> Text {
  var sentences: List<Text> = [what_was_done(order, before, after)]
  if after.cash < before.cash {
    sentences.push("That cost {dollars(before.cash - after.cash)}.")
  }

  lost_rent = before.roll.full_rent(before.tower) - before.roll.full_rent(after.tower)
  if lost_rent > 0 {
    sentences.push("It takes space that paid {dollars(lost_rent)} a year.")
  }

  if lost_rent < 0 {
    sentences.push("The space it frees will pay {dollars(-lost_rent)} a year.")
  }

  ([sentences.join(" ")] + access_warnings(after)).join("\n")
}

fn what_was_done(order: Order, before: Game, after: Game) -> Text {
  match order {
    :build(_) => "The tower now has {after.tower.height} floors."
    :add_shaft(_, _) => {
      added = after.tower.shafts.first_where(shaft => not before.tower.shafts.has(shaft))
        else panic("a shaft was just added")
      "Shaft {added.name()} is built."
    }
    :serve(names, _) => after.tower.shafts
      .filter(shaft => names.has(shaft.name()))
      .map(shaft => "{shaft.name()} now stops at {shaft.stop_list()}.")
      .join(" ")
    :remove(names) => "Removed {names.join(", ")}."
    :add_lobby(floor) => "People can now change cars on floor {floor}."
    :remove_lobby(floor) => "Floor {floor} is all offices again."
    :sign(_, floor) => {
      lease = after.roll.on_floor(floor) else panic("the floor was just let")
      rent = dollars(lease.full_rent(after.tower))
      "{lease.tenant.name} takes {lease.address()} at {rent} a year."
    }
    :move(from, to) => {
      was = before.roll.on_floor(from) else panic("the floor was let")
      now = after.roll.on_floor(to) else panic("the floor was just let")
      (old_rent, new_rent) = (was.full_rent(before.tower), now.full_rent(after.tower))
      "{now.tenant.name} moves from {was.address()} to {now.address()}, "
        + "and its rent goes from {dollars(old_rent)} to {dollars(new_rent)} a year."
    }
    :evict(floor) => {
      lease = before.roll.on_floor(floor) else panic("the floor was let")
      "{lease.tenant.name} has moved out."
    }
  }
}

// Warns of tenants with a floor that has no way to it, which shuts them out.
fn access_warnings(game: Game) -> List<Text> {
  game.roll.leases
    .filter(lease => lease.floors().any(floor => not routes.is_reachable(game.tower, floor)))
    .map(
      lease => "Warning: {lease.tenant.name} ({lease.address()}) has a floor that nobody can reach."
    )
}

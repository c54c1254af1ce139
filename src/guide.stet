// Explains the game. Its figures come from the rules themselves, so that it can't go stale.
import unicode
import ./command { Verb }
import ./lease
import ./prices { dollars }
import ./routes { change_seconds, longest_walk, seconds_down, seconds_up }
import ./shaft { Model }
import ./tower { floor_bays, lobby_bays }
import ./verdict { Verdict, disgust_percent, grumbling_percent }

pub fn introduction(years: Int) -> Text {
  """
    You have {years.with_noun("year", "years")} to get rich. The higher floors pay the best rent, if people can reach them,
    but every shaft takes space from all the floors that it passes.

    """
}

pub fn commands() -> Text {
  unicode.format_table(Verb.all.map(verb => [verb.usage(), verb.purpose]), [])
}

pub fn rules() -> Text {
  """
    SPACE. A floor has {floor_bays} bays. Tenants take whole floors, and pay for the bays that are left, with
    {lease.premium_percent_per_floor}% added for each floor above the ground. A shaft runs from its lowest stop to its highest.
    People change cars only on G and at transfer lobbies, which take {lobby_bays} bays.
    A let floor keeps at least one bay, and a floor with none can't be let.

    {cars()}
    CHOOSING A WAY. On setting off, people reckon each way from the queues, take the quickest and keep to it.
    A ride counts as a car's run, plus a wait of S x (1 + 2L) / N. N cars stop at both ends, S is this car's
    run from its lowest stop to its highest, and L whole loads are already waiting to take it the same way.
    The best car's sum counts, rounded down to a second. A change of cars counts as {change_seconds}s. Ties go to the
    fewest rides, then to the lower last change, then the one before. Type route FROM TO to see a way.

    STAIRS. Staff can walk a whole trip of up to {longest_walk} floors, at {seconds_up}s a floor up and {seconds_down}s down, and do unless
    riding reckons quicker. Visitors never walk. The stairs are free and take no bays, but they serve only
    trips that cars could make too.

    LUNCH. A canteen pays little, but staff lunch at the one with a meal left that's quickest to reach from
    their desk with nobody waiting, if it's quicker than the street. Of two as quick, they choose the lower.
    A canteen with no way from the street serves nobody, and people choose as if its floor were vacant.

    SERVICE. A trip is slow if it takes longer than the tenant's patience, from setting off to
    reaching the floor. Each tenant counts the trips of its own staff and visitors, walks included.
      over {grumbling_percent}% slow   it grumbles and pays {Verdict.grumbling.percent_paid}%, and leaves if that happens two years running
      over {disgust_percent}% slow   it pays {Verdict.disgusted.percent_paid}% and leaves in disgust
      no way up       it pays nothing and leaves
    Each walkout costs a star of reputation, and a year with everyone content earns one. Every star
    brings an offer.

    MONEY. Floor 5 costs {dollars(prices.floor_cost(5))}, and each floor {dollars(prices.floor_cost(6) - prices.floor_cost(5))} more than the last. Upkeep is {dollars(prices.floor_upkeep)} a floor.
    A lobby costs {dollars(prices.lobby_cost)}. Signing costs {dollars(prices.fit_out_per_floor)} a floor, and evicting {dollars(prices.buyout_per_floor)}. Moving a tenant
    costs {dollars(prices.moving_per_floor)} for each floor that it rents, even one that it keeps. Changing stops is free,
    unless the shaft has to grow. End a year in debt and you lose the tower. After the last year it
    sells for {prices.years_of_profit} years of the profit from the tenants who are staying.
    """
}

fn cars() -> Text {
  var rows: List<List<Text>> = [["Car", "Bays", "Holds", "A run takes", "Cost", "Upkeep"]]
  for model in Model.all {
    rows.push([
      model.name,
      "{model.bays}",
      "{model.capacity}",
      "{model.start} + {model.per_floor.float_seconds()}s a floor",
      "{dollars(prices.car_cost(model))} + {dollars(prices.cost_per_bay_cut * model.bays)} a floor",
      dollars(prices.car_upkeep(model)),
    ])
  }

  unicode.format_table(rows, [:left, :right, :right])
}
